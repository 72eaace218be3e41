// The `draw` command.
import server/scenarios { run_command }
import ../helpers
import ../main { expect_refusal, with_tool }
import ../picture
import ../sheet_rows
import ../svg
import ../wording
import ./model { Request, Small }

fn sheet_drawn(arguments: Str) -> svg.Element { svg.parse(run_command("draw {arguments}").stdout) }

fn ranks_drawn(arguments: Str) -> List<Text> {
  sheet_rows.all(sheet_drawn(arguments)).map(row => row.rank())
}

fn orders_drawn(arguments: Str) -> List<Text> {
  sheet_rows.all(sheet_drawn(arguments)).map(row => row.order())
}

pub fn note_drawn(arguments: Str) -> Text {
  page = sheet_drawn(arguments)
  picture.expect_picture(page)
  page.only("text.note").text
}

test "draws the ranks that are asked for, as far as they go" with scenarios {
  with_tool(() => {
    expect ranks_drawn("") == ["No. 1", "No. 2", "No. 3"]
    expect ranks_drawn("--from 5 --top 2") == ["No. 5", "No. 6"]
    expect ranks_drawn("--rings 4 --from 2 --top 9223372036854775807") == ["No. 2"]
    expect_refusal("draw --top 0", 2, "has to be at least 1")
    expect_refusal("draw --from 0", 2, "has to be at least 1")
  })
}

test "draws the design that's listed at the same rank" with scenarios {
  with_tool(() => {
    svg = run_command("draw --rings 4 --width 0.75 --gap 0.25 --from 2").stdout
    expect svg.contains(">1 2 3 4<") and not svg.contains(">1 4 3 2<")
    expect svg.contains(">87.9 m to the center, in round form<")
    expect svg.contains(">114.0 m to the center, in square form<")
  })
}

test "draws only what's required, and what's preferred first" with scenarios {
  with_tool(() => {
    expect orders_drawn("-r 4") == ["1 4 3 2", "1 2 3 4"]
    expect orders_drawn("-r 4 --require deep-entry") == ["3 2 1 4"]
    expect orders_drawn("-r 4 --prefer deep-entry") == ["3 2 1 4", "1 2 3 4"]
    expect orders_drawn("-r 4 --prefer symmetric") == ["1 2 3 4", "1 4 3 2"]
    expect orders_drawn("-r 4 --require symmetric --prefer deep-entry") == ["1 2 3 4"]
    expect orders_drawn("-r 4 --require gentle --require far-finish") == ["1 4 3 2"]
  })
}

test "a sheet says when it isn't to scale, and which strip is drawn wider" with scenarios {
  with_tool(() => {
    expect note_drawn("--rings 2 --width 0.641 --gap 0.01")
      == "A path 0.641 m wide, with 0.01 m of grass between rings, needs a lawn 5.3 m across."
        + " Not to scale: the grass is drawn wider so that it shows."
    expect note_drawn("--rings 2 --width 0.64 --gap 0.01")
      == "A path 0.64 m wide, with 0.01 m of grass between rings, needs a lawn 5.2 m across."
    expect note_drawn("--rings 1 --width 0.01 --gap 2")
      == "A path 0.01 m wide, with 2 m of grass between rings, needs a lawn 12.1 m across."
        + " Not to scale: the path is drawn wider so that it shows."
    expect note_drawn("--rings 1")
      == "A path 0.6 m wide, with 0.3 m of grass between rings, needs a lawn 5.4 m across."
  })
}

fn expect_sheet(request: Request, from: Int, top: Int) {
  best_first = request.best_first()
  command = "draw {request.arguments()} --from {from} --top {top}"
  if best_first.size < from { return expect_refusal(command, 1, "no design") }

  outcome = run_command(command)
  expect outcome.exit_code == 0
  page = svg.parse(outcome.stdout)
  picture.expect_picture(page)

  note = page.only("text.note").text
  expect note
    == wording.lawn_for_both_forms(request.rings, request.widths)
      + helpers.scale_warning(request.rings, request.widths)
  helpers.expect_lawn_fits(note, request.rings, request.widths)

  rows = sheet_rows.all(page)
  expect rows.size == min(top, best_first.size + 1 - from)
  for index, row in rows {
    design = best_first[from + index - 1]
    expect row.rank() == "No. {from + index}"
    expect row.order() == "{design}"
    expect row.round.only("text.caption").text.starts_with(request.length(design, :round))
    expect row.square.only("text.caption").text.starts_with(request.length(design, :square))
  }
}

test "draws what a simple model does" (request: Request, from: Small, top: Small) with scenarios {
  set_time_limit(120s)
  with_tool(() => expect_sheet(request, from, top))
}

test "draws as the model does with eleven rings, down to the last rank" with scenarios {
  set_time_limit(120s)
  request = each(model.eleven_ring_requests())
  with_tool(() => {
    expect_sheet(request, 1, 3)
    expect_sheet(request, request.best_first().size - 1, 3)
  })
}
