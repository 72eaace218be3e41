// The defaults, and the values that are refused, of the options that every command takes.
import server/scenarios { run_command }
import ../main { expect_refusal, with_tool }

test "the defaults and the short options are those in the README" with scenarios {
  with_tool(() => {
    expect run_command("draw")
      == run_command("draw --rings 7 --width 0.6 --gap 0.3 --top 3 --from 1")
    expect run_command("draw -r 5 -w 0.9 -n 2") == run_command("draw --rings 5 --width 0.9 --top 2")
  })
}

test "refuses a number of rings that's out of range" with scenarios {
  rings = each("0", "12", "-1")
  with_tool(() => expect_refusal("list --rings {rings}", 2, "has to be from 1 to 11"))
}

test "refuses a width or a gap that isn't a positive number of whole millimeters" with scenarios {
  option = each("--width", "--gap")
  value = each("0", "-1", "0.0001", "nan", "wide")
  with_tool(() => expect_refusal("list {option} {value}", 2, option))
}
