// What the commands and the help say of the size and shape of lawn that's needed.
import server/scenarios { run_command }
import ../main { expect_table, with_tool }

test "a labyrinth that takes 13.05 m needs a lawn of 13.1 m" with scenarios {
  command = each("list", "draw")
  with_tool(() => {
    expect run_command("{command} --rings 7 --width 0.6 --gap 0.125").stdout
      .contains("needs a lawn 13.1 m across.")
  })
}

test "rounds the lawn up unless it's whole tenths, and a walk to the nearest" with scenarios {
  with_tool(() => {
    expect_table("list --rings 3 --width 0.9 --gap 0.001", "list-just-over-nine-meters.txt")
    expect_table("list --rings 3 --width 0.8 --gap 0.4", "list-exactly-twelve-meters.txt")
    expect_table("list --rings 1 --width 0.001 --gap 0.001", "list-smallest.txt")
  })
}

test "a square form that takes 7.21 m needs a lawn of 7.3 m on each side" with scenarios {
  with_tool(() => {
    expect_table("stake --order '3 2 1' --form square --gap 0.121", "stake-square-rounded-up.txt")
  })
}

// Nine of these pegs would be off a round lawn of that size.
test "says that the square form needs a square lawn" with scenarios {
  with_tool(() => expect_table("stake --lawn 15 --form square", "lawn-square.txt"))
}

test "the list says which form needs a square lawn" with scenarios {
  with_tool(() => expect_table("list --lawn 16", "lawn-with-room-to-spare.txt"))
}

test "the help says what a lawn's size means for each form" with scenarios {
  command = each("", "list", "draw", "stake")
  with_tool(() => {
    help = run_command("{command} --help").stdout
    rest = help.cut_text("--lawn METERS").1 else panic("the help describes --lawn")
    description = rest.cut_text("\n  -").0
    expect description.contains("the round form's diameter, and the square form's side")
    expect description.contains("the square form needs a square lawn")
  })
}
