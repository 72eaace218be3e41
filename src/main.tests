// These tests run the real main on a simulated machine.
import server/scenarios { CommandResult, run_command }

fn with_tool(scene: fn()) { scenarios.run(main, autostart: false, scene) }

test "lists the designs" with scenarios {
  with_tool(() => {
    expect run_command("list --rings 3") == CommandResult { stdout: "1 2 3: 30\n3 2 1: 80\n" }
  })
}

test "refuses a number of rings that's out of range" with scenarios {
  rings = each("0", "12", "-1")
  with_tool(() => {
    refusal = run_command("list --rings {rings}")
    expect refusal.exit_code == 2 and refusal.stdout == ""
    expect refusal.stderr.contains("has to be from 1 to 11")
  })
}
