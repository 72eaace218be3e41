// These tests run the real main on a simulated machine.
import server/scenarios { CommandResult, run_command }

fn with_tool(scene: fn()) { scenarios.run(main, autostart: false, scene) }

test "lists the designs, best first" with scenarios {
  expected = """
    3 designs found, 1 reversed duplicate set aside, 2 left.
    A path 0.75 m wide, with 0.25 m of grass between rings, needs a lawn 12.0 m across.

    Rank  Ring order  Rhythm   Round   Square  Features
       1  1 4 3 2         77  85.0 m  114.0 m  early-center far-finish gentle
       2  1 2 3 4         30  87.9 m  114.0 m  gentle symmetric

    """
  with_tool(() => {
    expect run_command("list --rings 4 --width 0.75 --gap 0.25")
      == CommandResult { stdout: expected }
  })
}

test "filters by what's required, and then ranks by what's preferred" with scenarios {
  with_tool(() => {
    lines = run_command("list -r 5 --require deep-entry --prefer gentle").stdout
      .lines()
      .map(line => "{line}")
    expect lines[0]
      == "8 designs found, 3 without a required feature, 1 reversed duplicate set aside, 4 left."
    expect lines[4].contains("3 2 1 4 5")
  })
}

test "says so when no design has the required features" with scenarios {
  stderr = "labyrinths: no design with 2 rings has all the required features\n"
  with_tool(() => {
    expect run_command("list -r 2 --require deep-entry") == CommandResult { exit_code: 1, stderr }
  })
}

test "refuses a number of rings that's out of range" with scenarios {
  rings = each("0", "12", "-1")
  with_tool(() => {
    refusal = run_command("list --rings {rings}")
    expect refusal.exit_code == 2 and refusal.stdout == ""
    expect refusal.stderr.contains("has to be from 1 to 11")
  })
}

test "refuses a width or a gap that isn't a positive number of whole millimeters" with scenarios {
  option = each("--width", "--gap")
  value = each("0", "-1", "0.0001", "nan", "wide")
  with_tool(() => {
    refusal = run_command("list {option} {value}")
    expect refusal.exit_code == 2 and refusal.stdout == "" and refusal.stderr.contains(option)
  })
}
