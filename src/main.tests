// These tests run the real main on a simulated machine.
import server/scenarios { CommandResult, check_all_or_nothing, read_file, run_command, write_file }
import ./helpers
import ./picture
import ./rhythm
import ./route
import ./svg

fn with_tool(scene: fn()) { scenarios.run(main, autostart: false, scene) }

test "lists the designs, best first" with scenarios {
  expected = """
    3 designs found, 1 reversed duplicate set aside, 2 left.
    A path 0.75 m wide, with 0.25 m of grass between rings, needs a lawn 12.0 m across.

    Rank  Ring order  Rhythm   Round   Square  Features
       1  1 4 3 2         77  85.0 m  114.0 m  early-center far-finish gentle
       2  1 2 3 4         30  87.9 m  114.0 m  gentle symmetric

    """
  with_tool(() => {
    expect run_command("list --rings 4 --width 0.75 --gap 0.25")
      == CommandResult { stdout: expected }
  })
}

test "a labyrinth that takes 13.05 m needs a lawn of 13.1 m" with scenarios {
  command = each("list", "draw")
  with_tool(() => {
    expect run_command("{command} --rings 7 --width 0.6 --gap 0.125").stdout
      .contains("needs a lawn 13.1 m across.")
  })
}

test "rounds the lawn up unless it's whole tenths, and a walk to the nearest" with scenarios {
  just_over_nine = """
    2 designs found, 0 reversed duplicates set aside, 2 left.
    A path 0.9 m wide, with 0.001 m of grass between rings, needs a lawn 9.1 m across.

    Rank  Ring order  Rhythm   Round  Square  Features
       1  3 2 1           80  50.2 m  66.7 m  early-center late-edge deep-entry far-finish gentle symmetric
       2  1 2 3           30  51.4 m  66.7 m  gentle symmetric

    """
  exactly_twelve = """
    2 designs found, 0 reversed duplicates set aside, 2 left.
    A path 0.8 m wide, with 0.4 m of grass between rings, needs a lawn 12.0 m across.

    Rank  Ring order  Rhythm   Round  Square  Features
       1  3 2 1           80  66.8 m  88.8 m  early-center late-edge deep-entry far-finish gentle symmetric
       2  1 2 3           30  68.5 m  88.8 m  gentle symmetric

    """
  smallest = """
    1 design found, 0 reversed duplicates set aside, 1 left.
    A path 0.001 m wide, with 0.001 m of grass between rings, needs a lawn 0.1 m across.

    Rank  Ring order  Rhythm  Round  Square  Features
       1  1               30  0.0 m   0.0 m  early-center late-edge gentle symmetric

    """
  with_tool(() => {
    expect run_command("list --rings 3 --width 0.9 --gap 0.001")
      == CommandResult { stdout: just_over_nine }
    expect run_command("list --rings 3 --width 0.8 --gap 0.4")
      == CommandResult { stdout: exactly_twelve }
    expect run_command("list --rings 1 --width 0.001 --gap 0.001")
      == CommandResult { stdout: smallest }
  })
}

fn note_drawn(arguments: Str) -> Text {
  page = svg.parse(run_command("draw {arguments}").stdout)
  picture.expect_picture(page)
  page.only("text.note").text
}

test "a sheet says when it isn't to scale, and which strip is drawn wider" with scenarios {
  with_tool(() => {
    expect note_drawn("--rings 2 --width 0.641 --gap 0.01")
      == "A path 0.641 m wide, with 0.01 m of grass between rings, needs a lawn 5.3 m across."
        + " Not to scale: the grass is drawn wider so that it shows."
    expect note_drawn("--rings 2 --width 0.64 --gap 0.01")
      == "A path 0.64 m wide, with 0.01 m of grass between rings, needs a lawn 5.2 m across."
    expect note_drawn("--rings 1 --width 0.01 --gap 2")
      == "A path 0.01 m wide, with 2 m of grass between rings, needs a lawn 12.1 m across."
        + " Not to scale: the path is drawn wider so that it shows."
    expect note_drawn("--rings 1")
      == "A path 0.6 m wide, with 0.3 m of grass between rings, needs a lawn 5.4 m across."
  })
}

test "the defaults and the short options are those in the README" with scenarios {
  with_tool(() => {
    expect run_command("draw")
      == run_command("draw --rings 7 --width 0.6 --gap 0.3 --top 3 --from 1")
    expect run_command("draw -r 5 -w 0.9 -n 2") == run_command("draw --rings 5 --width 0.9 --top 2")
  })
}

test "filters by what's required, and then ranks by what's preferred" with scenarios {
  with_tool(() => {
    lines = run_command("list -r 5 --require deep-entry --prefer gentle").stdout
      .lines()
      .map(line => "{line}")
    expect lines[0]
      == "8 designs found, 3 without a required feature, 1 reversed duplicate set aside, 4 left."
    expect lines[4].contains("3 2 1 4 5")
  })
}

test "says so when no design has the required features" with scenarios {
  stderr = "labyrinths: no design with 2 rings has all the required features\n"
  with_tool(() => {
    expect run_command("list -r 2 --require deep-entry") == CommandResult { exit_code: 1, stderr }
  })
}

test "refuses a number of rings that's out of range" with scenarios {
  rings = each("0", "12", "-1")
  with_tool(() => {
    refusal = run_command("list --rings {rings}")
    expect refusal.exit_code == 2 and refusal.stdout == ""
    expect refusal.stderr.contains("has to be from 1 to 11")
  })
}

test "refuses a width or a gap that isn't a positive number of whole millimeters" with scenarios {
  option = each("--width", "--gap")
  value = each("0", "-1", "0.0001", "nan", "wide")
  with_tool(() => {
    refusal = run_command("list {option} {value}")
    expect refusal.exit_code == 2 and refusal.stdout == "" and refusal.stderr.contains(option)
  })
}

// Returns the ranks that head the rows of a sheet.
fn ranks_drawn(arguments: Str) -> List<Text> {
  svg = run_command("draw {arguments}").stdout
  svg.split_text(">No. ").list()[1..].map(rest => "{rest.cut('<').0}")
}

test "draws the ranks that are asked for, as far as they go" with scenarios {
  with_tool(() => {
    expect ranks_drawn("") == ["1", "2", "3"]
    expect ranks_drawn("--from 5 --top 2") == ["5", "6"]
    expect ranks_drawn("--rings 4 --from 2 --top 9223372036854775807") == ["2"]
    expect run_command("draw --top 0").exit_code == 2
    expect run_command("draw --from 0").exit_code == 2
  })
}

test "draws the design that's listed at the same rank" with scenarios {
  with_tool(() => {
    svg = run_command("draw --rings 4 --width 0.75 --gap 0.25 --from 2").stdout
    expect svg.contains(">1 2 3 4<") and not svg.contains(">1 4 3 2<")
    expect svg.contains(">87.9 m to the center, in round form<")
    expect svg.contains(">114.0 m to the center, in square form<")
  })
}

// Returns the ring orders on a sheet.
fn orders_drawn(arguments: Str) -> List<Text> {
  rows = svg.parse(run_command("draw {arguments}").stdout).all("g")
  rows.map(row => row.all("g")[0].only("text.order").text)
}

test "draws only what's required, and what's preferred first" with scenarios {
  with_tool(() => {
    expect orders_drawn("-r 4") == ["1 4 3 2", "1 2 3 4"]
    expect orders_drawn("-r 4 --require deep-entry") == ["3 2 1 4"]
    expect orders_drawn("-r 4 --prefer deep-entry") == ["3 2 1 4", "1 2 3 4"]
    expect orders_drawn("-r 4 --prefer symmetric") == ["1 2 3 4", "1 4 3 2"]
    expect orders_drawn("-r 4 --require symmetric --prefer deep-entry") == ["1 2 3 4"]
    expect orders_drawn("-r 4 --require gentle --require far-finish") == ["1 4 3 2"]
  })
}

table word_for(feature: Feature) -> Str {
  :early_center => "early-center"
  :late_edge    => "late-edge"
  :deep_entry   => "deep-entry"
  :far_finish   => "far-finish"
  :gentle       => "gentle"
  :symmetric    => "symmetric"
}

// With more required features than this, most requests would have nothing to show.
type Few = List<Feature> where it.size <= 3
type Small = Int where 1 <= it <= 6

data Request { rings: RingCount, required: Few, preferred: List<Feature>, site: Lawn }

fn Request.arguments(self) -> Text {
  var words = "--rings {@rings} --width {@site.path_width} --gap {@site.gap}"
  for feature in @required { words.add(" --require {word_for(feature)}") }
  for feature in @preferred { words.add(" --prefer {word_for(feature)}") }
  words
}

fn Request.allowed(self) -> List<Design> {
  designs.all(@rings).filter(design => @required.all(feature => features.has(design, feature)))
}

// Goes through the allowed designs from best to worst, and skips any whose reversal it has seen.
fn Request.best_first(self) -> List<Design> {
  preferred = Set.of(@preferred)
  scored = @allowed().map(design => {
    met = preferred.count(feature => features.has(design, feature))
    (-1000 * met - rhythm.of(design).total(), design)
  })

  var shown = List<Design>(), seen = Set<Text>()
  for (_, design) in scored.sorted_by(row => (row.0, row.1.stops)) {
    if not seen.has("{design.reversed()}") { shown.push(design) }
    seen.add("{design}")
  }

  shown
}

fn Request.length(self, design: Design, form: route.Form) -> Text {
  "{@site.walking_length(design, form).to_fixed(1)} m"
}

fn expect_list(request: Request) {
  best_first = request.best_first()
  outcome = run_command("list {request.arguments()}")
  if best_first.is_empty() {
    expect outcome.exit_code == 1 and outcome.stdout == ""
    return
  }

  expect outcome.exit_code == 0
  lines = outcome.stdout.lines()
  (possible, allowed) = (designs.all(request.rings).size, request.allowed().size)
  lacking: List<Int> = if allowed < possible { [possible - allowed] } else { [] }
  expect lines[0].words().filter_map(word => word.replace(",", "").to_int())
    == [possible] + lacking + [allowed - best_first.size, best_first.size]
  expect lines[1] == request.site.describe(request.rings)
  helpers.expect_lawn_fits(lines[1], request.rings, request.site)

  expect lines.size == 4 + best_first.size
  for index, design in best_first {
    var cells: List<Text> = ["{index + 1}"]
    cells.append(design.stops[1..=request.rings].map(ring => "{ring}"))
    cells.push("{rhythm.of(design).total()}")
    cells.append([request.length(design, :round), request.length(design, :square)])
    for feature in Feature.all {
      if features.has(design, feature) { cells.push(word_for(feature)) }
    }

    expect lines[4 + index].words().list().join(" ") == cells.join(" ")
  }
}

fn expect_sheet(request: Request, from: Int, top: Int) {
  best_first = request.best_first()
  outcome = run_command("draw {request.arguments()} --from {from} --top {top}")
  if best_first.size < from {
    expect outcome.exit_code == 1 and outcome.stdout == ""
    return
  }

  expect outcome.exit_code == 0
  page = svg.parse(outcome.stdout)
  picture.expect_picture(page)

  note = page.only("text.note").text
  expect note
    == request.site.describe(request.rings) + helpers.scale_warning(request.rings, request.site)
  helpers.expect_lawn_fits(note, request.rings, request.site)

  rows = page.all("g")
  expect rows.size == min(top, best_first.size + 1 - from)
  for index, row in rows {
    design = best_first[from + index - 1]
    [words, round, square] = row.all("g") else panic("a row has a description and two plans")
    expect words.only("text.title rank").text == "No. {from + index}"
    expect words.only("text.order").text == "{design}"
    expect round.only("text.caption").text.starts_with(request.length(design, :round))
    expect square.only("text.caption").text.starts_with(request.length(design, :square))
  }
}

test "lists what a simple model does" (request: Request) with scenarios {
  set_time_limit(120s)
  with_tool(() => expect_list(request))
}

test "draws what a simple model does" (request: Request, from: Small, top: Small) with scenarios {
  set_time_limit(120s)
  with_tool(() => expect_sheet(request, from, top))
}

test "lists and draws as the model does with eleven rings, down to the last rank" with scenarios {
  set_time_limit(120s)
  request = Request {
    rings: 11,
    required: each([], [:late_edge], [:deep_entry, :gentle]),
    preferred: [:early_center, :symmetric, :early_center],
    site: Lawn { path_width: 0.9, gap: 0.15 },
  }

  with_tool(() => {
    expect_list(request)
    expect_sheet(request, 1, 3)
    expect_sheet(request, request.best_first().size - 1, 3)
  })
}

test "saves what it would have printed" with scenarios {
  command = each("list", "draw")
  with_tool(() => {
    expect run_command("{command} --out saved") == CommandResult {}
    expect read_file("saved") == run_command(command).stdout
  })
}

test "replaces an earlier plan whole or not at all, whatever fails" with scenarios {
  with_tool(() => {
    write_file("plan.svg", "an earlier plan")
    check_all_or_nothing("draw --rings 1 --out plan.svg")
    expect read_file("plan.svg") == run_command("draw --rings 1").stdout
  })
}

test "saves nothing when there's nothing to draw" with scenarios {
  stderr = "labyrinths: there's no design at rank 3: the last is 2\n"
  with_tool(() => {
    expect run_command("draw -r 4 --from 3 -o plan.svg") == CommandResult { exit_code: 1, stderr }
    expect read_file("plan.svg") is none
  })
}

test "says so when it can't save" with scenarios {
  with_tool(() => {
    failure = run_command("draw --out missing/plan.svg")
    expect failure.exit_code == 3 and failure.stderr.contains("no such file or folder")
  })
}
