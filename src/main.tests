// These tests run the real main on a simulated machine.
import server/scenarios { CommandResult, check_all_or_nothing, read_file, run_command, write_file }
import ./commands/model { Request, Small, word_for }
import ./helpers
import ./picture
import ./rhythm
import ./svg

pub fn with_tool(scene: fn()) { scenarios.run(main, autostart: false, scene) }

const tables = embed "commands/tables/"

// The command succeeds, and prints just what's in this file of commands/tables/.
pub fn expect_table(command: Str, file: Str) {
  (_, contents) = tables.first_where(((name, _)) => name == file) else panic("the file is there")
  stdout = contents.utf8() else panic("a table is text")
  expect run_command(command) == CommandResult { stdout }
}

test "lists the designs, best first" with scenarios {
  with_tool(() => expect_table("list --rings 4 --width 0.75 --gap 0.25", "list-four-rings.txt"))
}

test "a labyrinth that takes 13.05 m needs a lawn of 13.1 m" with scenarios {
  command = each("list", "draw")
  with_tool(() => {
    expect run_command("{command} --rings 7 --width 0.6 --gap 0.125").stdout
      .contains("needs a lawn 13.1 m across.")
  })
}

test "rounds the lawn up unless it's whole tenths, and a walk to the nearest" with scenarios {
  with_tool(() => {
    expect_table("list --rings 3 --width 0.9 --gap 0.001", "list-just-over-nine-meters.txt")
    expect_table("list --rings 3 --width 0.8 --gap 0.4", "list-exactly-twelve-meters.txt")
    expect_table("list --rings 1 --width 0.001 --gap 0.001", "list-smallest.txt")
  })
}

pub fn note_drawn(arguments: Str) -> Text {
  page = svg.parse(run_command("draw {arguments}").stdout)
  picture.expect_picture(page)
  page.only("text.note").text
}

test "a sheet says when it isn't to scale, and which strip is drawn wider" with scenarios {
  with_tool(() => {
    expect note_drawn("--rings 2 --width 0.641 --gap 0.01")
      == "A path 0.641 m wide, with 0.01 m of grass between rings, needs a lawn 5.3 m across."
        + " Not to scale: the grass is drawn wider so that it shows."
    expect note_drawn("--rings 2 --width 0.64 --gap 0.01")
      == "A path 0.64 m wide, with 0.01 m of grass between rings, needs a lawn 5.2 m across."
    expect note_drawn("--rings 1 --width 0.01 --gap 2")
      == "A path 0.01 m wide, with 2 m of grass between rings, needs a lawn 12.1 m across."
        + " Not to scale: the path is drawn wider so that it shows."
    expect note_drawn("--rings 1")
      == "A path 0.6 m wide, with 0.3 m of grass between rings, needs a lawn 5.4 m across."
  })
}

test "the defaults and the short options are those in the README" with scenarios {
  with_tool(() => {
    expect run_command("draw")
      == run_command("draw --rings 7 --width 0.6 --gap 0.3 --top 3 --from 1")
    expect run_command("draw -r 5 -w 0.9 -n 2") == run_command("draw --rings 5 --width 0.9 --top 2")
  })
}

test "filters by what's required, and then ranks by what's preferred" with scenarios {
  with_tool(() => {
    lines = run_command("list -r 5 --require deep-entry --prefer gentle").stdout
      .lines()
      .map(line => "{line}")
    expect lines[0]
      == "8 designs found, 3 without a required feature, 1 reversed duplicate set aside, 4 left."
    expect lines[5].contains("3 2 1 4 5")
  })
}

test "says so when no design has the required features" with scenarios {
  stderr = "labyrinths: no design with 2 rings has all the required features\n"
  with_tool(() => {
    expect run_command("list -r 2 --require deep-entry") == CommandResult { exit_code: 1, stderr }
  })
}

test "refuses a number of rings that's out of range" with scenarios {
  rings = each("0", "12", "-1")
  with_tool(() => {
    refusal = run_command("list --rings {rings}")
    expect refusal.exit_code == 2 and refusal.stdout == ""
    expect refusal.stderr.contains("has to be from 1 to 11")
  })
}

test "refuses a width or a gap that isn't a positive number of whole millimeters" with scenarios {
  option = each("--width", "--gap")
  value = each("0", "-1", "0.0001", "nan", "wide")
  with_tool(() => {
    refusal = run_command("list {option} {value}")
    expect refusal.exit_code == 2 and refusal.stdout == "" and refusal.stderr.contains(option)
  })
}

// Returns the ranks that head the rows of a sheet.
fn ranks_drawn(arguments: Str) -> List<Text> {
  svg = run_command("draw {arguments}").stdout
  svg.split_text(">No. ").list()[1..].map(rest => "{rest.cut('<').0}")
}

test "draws the ranks that are asked for, as far as they go" with scenarios {
  with_tool(() => {
    expect ranks_drawn("") == ["1", "2", "3"]
    expect ranks_drawn("--from 5 --top 2") == ["5", "6"]
    expect ranks_drawn("--rings 4 --from 2 --top 9223372036854775807") == ["2"]
    expect run_command("draw --top 0").exit_code == 2
    expect run_command("draw --from 0").exit_code == 2
  })
}

test "draws the design that's listed at the same rank" with scenarios {
  with_tool(() => {
    svg = run_command("draw --rings 4 --width 0.75 --gap 0.25 --from 2").stdout
    expect svg.contains(">1 2 3 4<") and not svg.contains(">1 4 3 2<")
    expect svg.contains(">87.9 m to the center, in round form<")
    expect svg.contains(">114.0 m to the center, in square form<")
  })
}

// Returns the ring orders on a sheet.
fn orders_drawn(arguments: Str) -> List<Text> {
  rows = svg.parse(run_command("draw {arguments}").stdout).all("g")
  rows.map(row => row.all("g")[0].only("text.order").text)
}

test "draws only what's required, and what's preferred first" with scenarios {
  with_tool(() => {
    expect orders_drawn("-r 4") == ["1 4 3 2", "1 2 3 4"]
    expect orders_drawn("-r 4 --require deep-entry") == ["3 2 1 4"]
    expect orders_drawn("-r 4 --prefer deep-entry") == ["3 2 1 4", "1 2 3 4"]
    expect orders_drawn("-r 4 --prefer symmetric") == ["1 2 3 4", "1 4 3 2"]
    expect orders_drawn("-r 4 --require symmetric --prefer deep-entry") == ["1 2 3 4"]
    expect orders_drawn("-r 4 --require gentle --require far-finish") == ["1 4 3 2"]
  })
}

fn expect_list(request: Request) {
  best_first = request.best_first()
  outcome = run_command("list {request.arguments()}")
  if best_first.is_empty() {
    expect outcome.exit_code == 1 and outcome.stdout == ""
    return
  }

  expect outcome.exit_code == 0
  lines = outcome.stdout.lines()
  (possible, allowed) = (designs.all(request.rings).size, request.allowed().size)
  lacking: List<Int> = if allowed < possible { [possible - allowed] } else { [] }
  expect lines[0].words().filter_map(word => word.replace(",", "").to_int())
    == [possible] + lacking + [allowed - best_first.size, best_first.size]
  expect lines[1] == request.site.describe(request.rings, :round)
  helpers.expect_lawn_fits(lines[1], request.rings, request.site)
  expect lines[2] == "The square form needs a square lawn of that size." and lines[3] == ""

  expect lines.size == 5 + best_first.size
  for index, design in best_first {
    var cells: List<Text> = ["{index + 1}"]
    cells.append(design.stops[1..=request.rings].map(ring => "{ring}"))
    cells.push("{rhythm.of(design).total()}")
    cells.append([request.length(design, :round), request.length(design, :square)])
    for feature in Feature.all {
      if features.has(design, feature) { cells.push(word_for(feature)) }
    }

    expect lines[5 + index].words().list().join(" ") == cells.join(" ")
  }
}

fn expect_sheet(request: Request, from: Int, top: Int) {
  best_first = request.best_first()
  outcome = run_command("draw {request.arguments()} --from {from} --top {top}")
  if best_first.size < from {
    expect outcome.exit_code == 1 and outcome.stdout == ""
    return
  }

  expect outcome.exit_code == 0
  page = svg.parse(outcome.stdout)
  picture.expect_picture(page)

  note = page.only("text.note").text
  expect note
    == request.site.describe(request.rings, :round)
      + helpers.scale_warning(request.rings, request.site)
  helpers.expect_lawn_fits(note, request.rings, request.site)

  rows = page.all("g")
  expect rows.size == min(top, best_first.size + 1 - from)
  for index, row in rows {
    design = best_first[from + index - 1]
    [words, round, square] = row.all("g") else panic("a row has a description and two plans")
    expect words.only("text.title rank").text == "No. {from + index}"
    expect words.only("text.order").text == "{design}"
    expect round.only("text.caption").text.starts_with(request.length(design, :round))
    expect square.only("text.caption").text.starts_with(request.length(design, :square))
  }
}

test "lists what a simple model does" (request: Request) with scenarios {
  set_time_limit(120s)
  with_tool(() => expect_list(request))
}

test "draws what a simple model does" (request: Request, from: Small, top: Small) with scenarios {
  set_time_limit(120s)
  with_tool(() => expect_sheet(request, from, top))
}

test "lists and draws as the model does with eleven rings, down to the last rank" with scenarios {
  set_time_limit(120s)
  request = Request {
    rings: 11,
    required: each([], [:late_edge], [:deep_entry, :gentle]),
    preferred: [:early_center, :symmetric, :early_center],
    site: Lawn { path_width: 0.9, gap: 0.15 },
  }

  with_tool(() => {
    expect_list(request)
    expect_sheet(request, 1, 3)
    expect_sheet(request, request.best_first().size - 1, 3)
  })
}

test "saves what it would have printed" with scenarios {
  command = each("list", "draw", "stake")
  with_tool(() => {
    expect run_command("{command} --out saved") == CommandResult {}
    expect read_file("saved") == run_command(command).stdout
  })
}

test "replaces an earlier plan whole or not at all, whatever fails" with scenarios {
  with_tool(() => {
    write_file("plan.svg", "an earlier plan")
    check_all_or_nothing("draw --rings 1 --out plan.svg")
    expect read_file("plan.svg") == run_command("draw --rings 1").stdout
  })
}

test "saves nothing when there's nothing to draw" with scenarios {
  stderr = "labyrinths: there's no design at rank 3: the last is 2\n"
  with_tool(() => {
    expect run_command("draw -r 4 --from 3 -o plan.svg") == CommandResult { exit_code: 1, stderr }
    expect read_file("plan.svg") is none
  })
}

test "says so when it can't save" with scenarios {
  with_tool(() => {
    failure = run_command("draw --out missing/plan.svg")
    expect failure.exit_code == 3 and failure.stderr.contains("no such file or folder")
  })
}

test "stakes out one ring" with scenarios {
  with_tool(() => expect_table("stake --rings 1", "stake-one-ring.txt"))
}

test "stakes out the best round design of seven rings by default" with scenarios {
  with_tool(() => expect_table("stake", "stake-defaults.txt"))
}

test "stakes out the square form" with scenarios {
  with_tool(() => expect_table("stake --rings 2 --form square --width 0.5", "stake-square.txt"))
}

test "stakes out the design at a rank, with its true widths" with scenarios {
  with_tool(() => {
    expect_table(
      "stake --rings 5 --width 0.9 --gap 0.01 --require deep-entry --prefer early-center --rank 2",
      "stake-second-rank.txt",
    )
  })
}

// A refusal gives its reason, and prints and saves nothing.
pub fn expect_refusal(command: Str, exit_code: Int, reason: Str) {
  for out in ["", "--out saved"] {
    refusal = run_command("{command} {out}")
    expect refusal.exit_code == exit_code and refusal.stdout == ""
    expect refusal.stderr.contains(reason) and read_file("saved") is none
  }
}

pub fn expect_no_pegs(arguments: Str, exit_code: Int, reason: Str) {
  expect_refusal("stake {arguments}", exit_code, reason)
}

test "gives no pegs when there's no design at the rank" with scenarios {
  with_tool(() => {
    expect_no_pegs("--rings 3 --rank 3", 1, "there's no design at rank 3: the last is 2")
    expect_no_pegs("--rings 2 --require deep-entry", 1, "no design with 2 rings has all")
    expect_no_pegs("--rank 0", 2, "has to be at least 1")
    expect_no_pegs("--form oval", 2, "--form")
  })
}

test "stakes a lawn of 1,000 m and no more, though a larger one is listed and drawn"
    with scenarios {
  with_tool(() => {
    expect run_command("stake --rings 3 --width 20 --gap 80").stdout
      .contains("needs a lawn 1000.0 m across.\nThe clearing is 220 m across.")
    for widths in ["--width 20 --gap 80.001", "--width 9223372036854775.807"] {
      expect_no_pegs("--rings 3 {widths}", 2, "over 1,000 m")
      expect_no_pegs("--rings 3 {widths} --rank 3", 2, "over 1,000 m")
      expect run_command("list --rings 3 {widths}").exit_code == 0
      expect run_command("draw --rings 3 {widths}").exit_code == 0
    }
  })
}

fn expect_pegs(request: Request, rank: Int, form: Form) {
  best_first = request.best_first()
  arguments = "{request.arguments()} --rank {rank} --form {form.name}"
  if helpers.millimeters_across(request.rings, request.site) > 1_000_000 {
    expect_no_pegs(arguments, 2, "over 1,000 m")
  } else if best_first.size < rank {
    expect_no_pegs(arguments, 1, "no design")
  } else {
    stdout = pegs.text(best_first[rank - 1], form, request.site)
    expect run_command("stake {arguments}") == CommandResult { stdout }
  }
}

test "stakes what a simple model does" (request: Request, rank: Small, form: Form) with scenarios {
  set_time_limit(120s)
  with_tool(() => {
    expect_pegs(request, rank, form)

    // Generated widths are often too large to stake.
    expect_pegs(Request { ..request, site: Lawn { path_width: 0.9, gap: 0.15 } }, rank, form)
  })
}

// Nine of these pegs would be off a round lawn of that size.
test "says that the square form needs a square lawn" with scenarios {
  with_tool(() => expect_table("stake --lawn 15 --form square", "lawn-square.txt"))
}

test "a square form that takes 7.21 m needs a lawn of 7.3 m on each side" with scenarios {
  with_tool(() => {
    expect_table("stake --order '3 2 1' --form square --gap 0.121", "stake-square-rounded-up.txt")
  })
}

test "the list says which form needs a square lawn" with scenarios {
  with_tool(() => expect_table("list --lawn 16", "lawn-with-room-to-spare.txt"))
}

test "the help says what a lawn's size means for each form" with scenarios {
  command = each("", "list", "draw", "stake")
  with_tool(() => {
    help = run_command("{command} --help").stdout
    rest = help.cut_text("--lawn METERS").1 else panic("the help describes --lawn")
    description = rest.cut_text("\n  -").0
    expect description.contains("the round form's diameter, and the square form's side")
    expect description.contains("the square form needs a square lawn")
  })
}
