// These tests run the real main on a simulated machine.
import server/scenarios { CommandResult, read_file, run_command }

fn with_tool(scene: fn()) { scenarios.run(main, autostart: false, scene) }

test "lists the designs, best first" with scenarios {
  expected = """
    3 designs found, 1 reversed duplicate set aside, 2 left.
    A path 0.75 m wide, with 0.25 m of grass between rings, needs a lawn 12.0 m across.

    Rank  Ring order  Rhythm   Round   Square  Features
       1  1 4 3 2         77  85.0 m  114.0 m  early-center far-finish gentle
       2  1 2 3 4         30  87.9 m  114.0 m  gentle symmetric

    """
  with_tool(() => {
    expect run_command("list --rings 4 --width 0.75 --gap 0.25")
      == CommandResult { stdout: expected }
  })
}

test "filters by what's required, and then ranks by what's preferred" with scenarios {
  with_tool(() => {
    lines = run_command("list -r 5 --require deep-entry --prefer gentle").stdout
      .lines()
      .map(line => "{line}")
    expect lines[0]
      == "8 designs found, 3 without a required feature, 1 reversed duplicate set aside, 4 left."
    expect lines[4].contains("3 2 1 4 5")
  })
}

test "says so when no design has the required features" with scenarios {
  stderr = "labyrinths: no design with 2 rings has all the required features\n"
  with_tool(() => {
    expect run_command("list -r 2 --require deep-entry") == CommandResult { exit_code: 1, stderr }
  })
}

test "refuses a number of rings that's out of range" with scenarios {
  rings = each("0", "12", "-1")
  with_tool(() => {
    refusal = run_command("list --rings {rings}")
    expect refusal.exit_code == 2 and refusal.stdout == ""
    expect refusal.stderr.contains("has to be from 1 to 11")
  })
}

test "refuses a width or a gap that isn't a positive number of whole millimeters" with scenarios {
  option = each("--width", "--gap")
  value = each("0", "-1", "0.0001", "nan", "wide")
  with_tool(() => {
    refusal = run_command("list {option} {value}")
    expect refusal.exit_code == 2 and refusal.stdout == "" and refusal.stderr.contains(option)
  })
}

// Returns the ranks that head the rows of a sheet.
fn ranks_drawn(arguments: Str) -> List<Text> {
  svg = run_command("draw {arguments}").stdout
  svg.split_text(">No. ").list()[1..].map(rest => "{rest.cut('<').0}")
}

test "draws the ranks that are asked for, as far as they go" with scenarios {
  with_tool(() => {
    expect ranks_drawn("") == ["1", "2", "3"]
    expect ranks_drawn("--from 5 --top 2") == ["5", "6"]
    expect ranks_drawn("--rings 4 --from 2 --top 9223372036854775807") == ["2"]
    expect run_command("draw --top 0").exit_code == 2
    expect run_command("draw --from 0").exit_code == 2
  })
}

test "draws the design that's listed at the same rank" with scenarios {
  with_tool(() => {
    svg = run_command("draw --rings 4 --width 0.75 --gap 0.25 --from 2").stdout
    expect svg.contains(">1 2 3 4<") and not svg.contains(">1 4 3 2<")
    expect svg.contains(">87.9 m to the center, in round form<")
    expect svg.contains(">114.0 m to the center, in square form<")
  })
}

test "saves what it would have printed" with scenarios {
  command = each("list", "draw")
  with_tool(() => {
    expect run_command("{command} --out saved") == CommandResult {}
    expect read_file("saved") == run_command(command).stdout
  })
}

test "saves nothing when there's nothing to draw" with scenarios {
  stderr = "labyrinths: there's no design at rank 3: the last is 2\n"
  with_tool(() => {
    expect run_command("draw -r 4 --from 3 -o plan.svg") == CommandResult { exit_code: 1, stderr }
    expect read_file("plan.svg") is none
  })
}

test "says so when it can't save" with scenarios {
  with_tool(() => {
    failure = run_command("draw --out missing/plan.svg")
    expect failure.exit_code == 3 and failure.stderr.contains("no such file or folder")
  })
}
