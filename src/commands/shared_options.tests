// The options that every command takes: their defaults, their wrong values and their clashes.
import server/scenarios { run_command }
import ../main { expect_exact_refusal, expect_refusal, with_tool }

test "the defaults and the short options are those in the README" with scenarios {
  with_tool(() => {
    expect run_command("draw")
      == run_command("draw --rings 7 --width 0.6 --gap 0.3 --top 3 --from 1")
    expect run_command("draw -r 5 -w 0.9 -n 2") == run_command("draw --rings 5 --width 0.9 --top 2")
  })
}

test "refuses a number of rings that's out of range" with scenarios {
  rings = each("0", "12", "-1")
  with_tool(() => expect_refusal("list --rings {rings}", 2, "has to be from 1 to 11"))
}

test "refuses a width or a gap that isn't a positive number of whole millimeters" with scenarios {
  option = each("--width", "--gap")
  value = each("0", "-1", "0.0001", "nan", "wide")
  with_tool(() => expect_refusal("list {option} {value}", 2, option))
}

// All but the last have a later reason too, and the design lacks a required feature.
test "gives the first reason why the options can't be used together" with scenarios {
  with_tool(() => {
    for (arguments, reason) in [
      ("--rings 7 --lawn 15 --width 1", "--rings disagrees with --order"),
      ("--lawn 0.1 --width 1", "--lawn can't be used with --width"),
      ("--lawn 15 --gap 1000", "--lawn is too small for a path of one centimeter"),
      (
        "--lawn 922337203685477580.7",
        "--lawn is so large that its path would be wider than any --width",
      ),
      ("--lawn 2000", "the lawn would be over 1,000 m wide, which is too large to stake"),
    ] {
      command = "stake --order '1 2 3' --require deep-entry {arguments}"
      expect_exact_refusal(command, 2, "{reason} (see --help)")
    }
  })
}
