// `--lawn`, which fits the path to the planner's lawn.
import server/scenarios { run_command }
import ../designs { RingCount }
import ../features { Feature }
import ../helpers
import ../lawn { Span }
import ../main { expect_no_pegs, expect_refusal, expect_table, with_tool }
import ../route { Form }
import ../widths { Width }
import ./draw { note_drawn }
import ./model { Small, word_for }

test "lists with the widest path that fits on a lawn" with scenarios {
  with_tool(() => expect_table("list --lawn 15", "lawn-list.txt"))
}

test "a path that fits the lawn exactly counts" with scenarios {
  with_tool(() => {
    expect_table("list --rings 5 --lawn 14 --require far-finish", "lawn-exact-fit.txt")
  })
}

test "the path that's fitted is whole centimeters, though the gap isn't" with scenarios {
  with_tool(() => expect_table("list --rings 3 --lawn 10 --gap 0.122", "lawn-odd-gap.txt"))
}

test "a lawn's size goes by its value, so 15.20 is whole tenths" with scenarios {
  command = "list --rings 4 --lawn 15.20 --require deep-entry"
  with_tool(() => expect_table(command, "lawn-trailing-zero.txt"))
}

test "fits a path of one centimeter" with scenarios {
  with_tool(() => expect_table("list --rings 1 --lawn 1.9", "lawn-one-centimeter.txt"))
}

test "fits the path to a lawn by an order's own rings" with scenarios {
  with_tool(() => expect_table("stake --order '3 2 1 4' --lawn 12.2", "lawn-order.txt"))
}

test "draws with the widest path that fits on a lawn" with scenarios {
  with_tool(() => {
    expect note_drawn("--rings 2 --lawn 7.5")
      == "A path 0.63 m wide, with 0.3 m of grass between rings, needs a lawn 7.5 m across."
    drawn = run_command("draw --rings 2 --lawn 7.5")
    expect drawn == run_command("draw --rings 2 --width 0.63")
    expect drawn.stdout.contains(`<path class="walk" stroke-width="44.03"`)
    expect drawn.stdout.contains(">30.0 m to the center, in round form<")
    expect drawn.stdout.contains(">39.1 m to the center, in square form<")
  })
}

// The labyrinth takes 15.84 m, and the lawn that's told is never 0.1 m larger (NOTES.md, rule 9).
test "tells the lawn that's needed, where the one that's given has 0.1 m to spare" with scenarios {
  command = each("list", "draw", "stake")
  with_tool(() => {
    expect run_command("{command} --lawn 16").stdout.contains(
      "A path 0.58 m wide, with 0.3 m of grass between rings, needs a lawn 15.9 m across."
    )
  })
}

// The output, the exit code and the reason for any failure are all as if the width had been typed.
fn expect_as_if_typed(command: Str, rings: Int, span: Span, gap: Width, shape: Form = :round) {
  with_lawn = "{command} --gap {gap} --lawn {span}"
  widths =
    helpers.widest_by_trial(span, rings, gap) else return expect_refusal(with_lawn, 2, "small")
  outcome = run_command(with_lawn)
  expect outcome == run_command("{command} --gap {gap} --width {widths.path_width}")
  if outcome.exit_code == 0 {
    helpers.expect_lawn_fits(outcome.stdout, rings, widths, shape)
  }
}

// These keep the search by trial short. lawn.tests has the largest lawn.
type LawnTenths = Int where 1 <= it <= 1000
type GapMillimeters = Int where 1 <= it <= 2000

test "a lawn gives what typing its widest path does" (
  rings: RingCount,
  tenths: LawnTenths,
  millimeters: GapMillimeters,
  required: Feature,
  preferred: Feature,
  rank: Small,
  form: Form,
) with scenarios {
  set_time_limit(120s)
  (span, gap) = (Span.units(tenths), Width.units(millimeters))
  wishes = "--require {word_for(required)} --prefer {word_for(preferred)}"
  with_tool(() => {
    for (command, shape) in [
      ("list --rings {rings}", Form.round),
      ("draw --rings {rings} --from {rank} --top 1", Form.round),
      ("stake --rings {rings} --rank {rank} --form {form.name}", form),
      ("stake --order '{helpers.any_design(rings, u16(rank))}' --form {form.name}", form),
    ] {
      expect_as_if_typed("{command} {wishes}", rings, span, gap, shape)
    }
  })
}

// With eleven rings, the first lawn's labyrinth takes 999.96 m, and the second's 1,000.22 m.
test "the limit on staking goes by the labyrinth that's fitted" with scenarios {
  order = "--order '1 2 3 4 5 6 7 8 9 10 11'"
  with_tool(() => {
    expect run_command("stake {order} --lawn 1000.2").stdout.contains("a lawn 1000.0 m across")
    expect_no_pegs("{order} --lawn 1000.3", 2, "over 1,000 m")
    for command in ["list", "draw", "stake"] { expect_as_if_typed(command, 7, 1000.1, 0.3) }
  })
}

test "refuses a lawn that's no size, holds no path, or comes with a width" with scenarios {
  command = each("list", "draw", "stake")
  with_tool(() => {
    for (arguments, reason) in [
      ("--lawn 16.2 --width 0.6", "--width"),
      ("-w 0.5 --lawn 16.2", "--width"),
      ("--lawn 0", "more than 0"),
      ("--lawn -15", "more than 0"),
      ("--lawn 15.25", "--lawn has to be a number"),
      ("--lawn 15.0001", "--lawn has to be a number"),
      ("--lawn nan", "--lawn has to be a number"),
      ("--lawn wide", "--lawn has to be a number"),
      ("--rings 1 --lawn 1.8", "small"),
      ("--rings 1 --lawn 1.8 --gap 0.291", "small"),
      ("--rings 2 --lawn 0.1 --require deep-entry", "small"),
      ("--lawn 15 --gap 9223372036854775.807", "small"),
      ("--lawn 922337203685477580.7", "large"),
    ] {
      expect_refusal("{command} {arguments}", 2, reason)
    }
  })
}
