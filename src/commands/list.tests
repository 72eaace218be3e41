// The `list` command.
import server/scenarios { run_command }
import ../designs
import ../features { Feature }
import ../helpers
import ../main { expect_exact_refusal, expect_refusal, expect_table, with_tool }
import ../rhythm
import ../wording
import ./model { Request, word_for }

test "lists the designs, best first" with scenarios {
  with_tool(() => expect_table("list --rings 4 --width 0.75 --gap 0.25", "list-four-rings.txt"))
}

test "filters by what's required, and then ranks by what's preferred" with scenarios {
  with_tool(() => {
    lines = run_command("list -r 5 --require deep-entry --prefer gentle").stdout
      .lines()
      .map(line => "{line}")
    expect lines[0]
      == "8 designs found, 3 without a required feature, 1 reversed duplicate set aside, 4 left."
    expect lines[5].contains("3 2 1 4 5")
  })
}

test "a preference that's given twice counts once" with scenarios {
  command = "-r 5 list --prefer gentle --prefer early-center --prefer gentle"
  with_tool(() => expect_table(command, "list-preferences.txt"))
}

test "says so when no design has the required features" with scenarios {
  message = "no design with 2 rings has all the required features"
  with_tool(() => expect_exact_refusal("list -r 2 --require deep-entry", 1, message))
}

fn expect_list(request: Request) {
  best_first = request.best_first()
  command = "list {request.arguments()}"
  if best_first.is_empty() { return expect_refusal(command, 1, "no design") }

  outcome = run_command(command)
  expect outcome.exit_code == 0
  lines = outcome.stdout.lines()
  (possible, allowed) = (designs.all(request.rings).size, request.allowed().size)
  lacking: List<Int> = if allowed < possible { [possible - allowed] } else { [] }
  expect lines[0].words().filter_map(word => word.replace(",", "").to_int())
    == [possible] + lacking + [allowed - best_first.size, best_first.size]
  expect lines[1] == wording.lawn_for_both_forms(request.rings, request.widths)
  helpers.expect_lawn_fits(lines[1], request.rings, request.widths)
  expect lines[2] == "The square form needs a square lawn of that size." and lines[3] == ""

  expect lines.size == 5 + best_first.size
  for index, design in best_first {
    var cells: List<Text> = ["{index + 1}"]
    cells.append(design.stops[1..=request.rings].map(ring => "{ring}"))
    cells.push("{rhythm.of(design).total()}")
    cells.append([request.length(design, :round), request.length(design, :square)])
    for feature in Feature.all {
      if features.has(design, feature) { cells.push(word_for(feature)) }
    }

    expect lines[5 + index].words().list().join(" ") == cells.join(" ")
  }
}

test "lists what a simple model does" (request: Request) with scenarios {
  set_time_limit(120s)
  with_tool(() => expect_list(request))
}

test "lists as the model does with eleven rings" with scenarios {
  set_time_limit(120s)
  request = each(model.eleven_ring_requests())
  with_tool(() => expect_list(request))
}
