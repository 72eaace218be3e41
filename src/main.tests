// These tests run the real main on a simulated machine.
import server/scenarios { CommandResult, check_all_or_nothing, read_file, run_command, write_file }
import ./helpers
import ./picture
import ./rhythm
import ./route
import ./svg

fn with_tool(scene: fn()) { scenarios.run(main, autostart: false, scene) }

test "lists the designs, best first" with scenarios {
  expected = """
    3 designs found, 1 reversed duplicate set aside, 2 left.
    A path 0.75 m wide, with 0.25 m of grass between rings, needs a lawn 12.0 m across.
    The square form needs a square lawn of that size.

    Rank  Ring order  Rhythm   Round   Square  Features
       1  1 4 3 2         77  85.0 m  114.0 m  early-center far-finish gentle
       2  1 2 3 4         30  87.9 m  114.0 m  gentle symmetric

    """
  with_tool(() => {
    expect run_command("list --rings 4 --width 0.75 --gap 0.25")
      == CommandResult { stdout: expected }
  })
}

test "a labyrinth that takes 13.05 m needs a lawn of 13.1 m" with scenarios {
  command = each("list", "draw")
  with_tool(() => {
    expect run_command("{command} --rings 7 --width 0.6 --gap 0.125").stdout
      .contains("needs a lawn 13.1 m across.")
  })
}

test "rounds the lawn up unless it's whole tenths, and a walk to the nearest" with scenarios {
  just_over_nine = """
    2 designs found, 0 reversed duplicates set aside, 2 left.
    A path 0.9 m wide, with 0.001 m of grass between rings, needs a lawn 9.1 m across.
    The square form needs a square lawn of that size.

    Rank  Ring order  Rhythm   Round  Square  Features
       1  3 2 1           80  50.2 m  66.7 m  early-center late-edge deep-entry far-finish gentle symmetric
       2  1 2 3           30  51.4 m  66.7 m  gentle symmetric

    """
  exactly_twelve = """
    2 designs found, 0 reversed duplicates set aside, 2 left.
    A path 0.8 m wide, with 0.4 m of grass between rings, needs a lawn 12.0 m across.
    The square form needs a square lawn of that size.

    Rank  Ring order  Rhythm   Round  Square  Features
       1  3 2 1           80  66.8 m  88.8 m  early-center late-edge deep-entry far-finish gentle symmetric
       2  1 2 3           30  68.5 m  88.8 m  gentle symmetric

    """
  smallest = """
    1 design found, 0 reversed duplicates set aside, 1 left.
    A path 0.001 m wide, with 0.001 m of grass between rings, needs a lawn 0.1 m across.
    The square form needs a square lawn of that size.

    Rank  Ring order  Rhythm  Round  Square  Features
       1  1               30  0.0 m   0.0 m  early-center late-edge gentle symmetric

    """
  with_tool(() => {
    expect run_command("list --rings 3 --width 0.9 --gap 0.001")
      == CommandResult { stdout: just_over_nine }
    expect run_command("list --rings 3 --width 0.8 --gap 0.4")
      == CommandResult { stdout: exactly_twelve }
    expect run_command("list --rings 1 --width 0.001 --gap 0.001")
      == CommandResult { stdout: smallest }
  })
}

fn note_drawn(arguments: Str) -> Text {
  page = svg.parse(run_command("draw {arguments}").stdout)
  picture.expect_picture(page)
  page.only("text.note").text
}

test "a sheet says when it isn't to scale, and which strip is drawn wider" with scenarios {
  with_tool(() => {
    expect note_drawn("--rings 2 --width 0.641 --gap 0.01")
      == "A path 0.641 m wide, with 0.01 m of grass between rings, needs a lawn 5.3 m across."
        + " Not to scale: the grass is drawn wider so that it shows."
    expect note_drawn("--rings 2 --width 0.64 --gap 0.01")
      == "A path 0.64 m wide, with 0.01 m of grass between rings, needs a lawn 5.2 m across."
    expect note_drawn("--rings 1 --width 0.01 --gap 2")
      == "A path 0.01 m wide, with 2 m of grass between rings, needs a lawn 12.1 m across."
        + " Not to scale: the path is drawn wider so that it shows."
    expect note_drawn("--rings 1")
      == "A path 0.6 m wide, with 0.3 m of grass between rings, needs a lawn 5.4 m across."
  })
}

test "the defaults and the short options are those in the README" with scenarios {
  with_tool(() => {
    expect run_command("draw")
      == run_command("draw --rings 7 --width 0.6 --gap 0.3 --top 3 --from 1")
    expect run_command("draw -r 5 -w 0.9 -n 2") == run_command("draw --rings 5 --width 0.9 --top 2")
  })
}

test "filters by what's required, and then ranks by what's preferred" with scenarios {
  with_tool(() => {
    lines = run_command("list -r 5 --require deep-entry --prefer gentle").stdout
      .lines()
      .map(line => "{line}")
    expect lines[0]
      == "8 designs found, 3 without a required feature, 1 reversed duplicate set aside, 4 left."
    expect lines[5].contains("3 2 1 4 5")
  })
}

test "says so when no design has the required features" with scenarios {
  stderr = "labyrinths: no design with 2 rings has all the required features\n"
  with_tool(() => {
    expect run_command("list -r 2 --require deep-entry") == CommandResult { exit_code: 1, stderr }
  })
}

test "refuses a number of rings that's out of range" with scenarios {
  rings = each("0", "12", "-1")
  with_tool(() => {
    refusal = run_command("list --rings {rings}")
    expect refusal.exit_code == 2 and refusal.stdout == ""
    expect refusal.stderr.contains("has to be from 1 to 11")
  })
}

test "refuses a width or a gap that isn't a positive number of whole millimeters" with scenarios {
  option = each("--width", "--gap")
  value = each("0", "-1", "0.0001", "nan", "wide")
  with_tool(() => {
    refusal = run_command("list {option} {value}")
    expect refusal.exit_code == 2 and refusal.stdout == "" and refusal.stderr.contains(option)
  })
}

// Returns the ranks that head the rows of a sheet.
fn ranks_drawn(arguments: Str) -> List<Text> {
  svg = run_command("draw {arguments}").stdout
  svg.split_text(">No. ").list()[1..].map(rest => "{rest.cut('<').0}")
}

test "draws the ranks that are asked for, as far as they go" with scenarios {
  with_tool(() => {
    expect ranks_drawn("") == ["1", "2", "3"]
    expect ranks_drawn("--from 5 --top 2") == ["5", "6"]
    expect ranks_drawn("--rings 4 --from 2 --top 9223372036854775807") == ["2"]
    expect run_command("draw --top 0").exit_code == 2
    expect run_command("draw --from 0").exit_code == 2
  })
}

test "draws the design that's listed at the same rank" with scenarios {
  with_tool(() => {
    svg = run_command("draw --rings 4 --width 0.75 --gap 0.25 --from 2").stdout
    expect svg.contains(">1 2 3 4<") and not svg.contains(">1 4 3 2<")
    expect svg.contains(">87.9 m to the center, in round form<")
    expect svg.contains(">114.0 m to the center, in square form<")
  })
}

// Returns the ring orders on a sheet.
fn orders_drawn(arguments: Str) -> List<Text> {
  rows = svg.parse(run_command("draw {arguments}").stdout).all("g")
  rows.map(row => row.all("g")[0].only("text.order").text)
}

test "draws only what's required, and what's preferred first" with scenarios {
  with_tool(() => {
    expect orders_drawn("-r 4") == ["1 4 3 2", "1 2 3 4"]
    expect orders_drawn("-r 4 --require deep-entry") == ["3 2 1 4"]
    expect orders_drawn("-r 4 --prefer deep-entry") == ["3 2 1 4", "1 2 3 4"]
    expect orders_drawn("-r 4 --prefer symmetric") == ["1 2 3 4", "1 4 3 2"]
    expect orders_drawn("-r 4 --require symmetric --prefer deep-entry") == ["1 2 3 4"]
    expect orders_drawn("-r 4 --require gentle --require far-finish") == ["1 4 3 2"]
  })
}

table word_for(feature: Feature) -> Str {
  :early_center => "early-center"
  :late_edge    => "late-edge"
  :deep_entry   => "deep-entry"
  :far_finish   => "far-finish"
  :gentle       => "gentle"
  :symmetric    => "symmetric"
}

// With more required features than this, most requests would have nothing to show.
type Few = List<Feature> where it.size <= 3
type Small = Int where 1 <= it <= 6

data Request { rings: RingCount, required: Few, preferred: List<Feature>, site: Lawn }

fn Request.arguments(self) -> Text {
  var words = "--rings {@rings} --width {@site.path_width} --gap {@site.gap}"
  for feature in @required { words.add(" --require {word_for(feature)}") }
  for feature in @preferred { words.add(" --prefer {word_for(feature)}") }
  words
}

fn Request.allowed(self) -> List<Design> {
  designs.all(@rings).filter(design => @required.all(feature => features.has(design, feature)))
}

// Goes through the allowed designs from best to worst, and skips any whose reversal it has seen.
fn Request.best_first(self) -> List<Design> {
  preferred = Set.of(@preferred)
  scored = @allowed().map(design => {
    met = preferred.count(feature => features.has(design, feature))
    (-1000 * met - rhythm.of(design).total(), design)
  })

  var shown = List<Design>(), seen = Set<Text>()
  for (_, design) in scored.sorted_by(row => (row.0, row.1.stops)) {
    if not seen.has("{design.reversed()}") { shown.push(design) }
    seen.add("{design}")
  }

  shown
}

fn Request.length(self, design: Design, form: route.Form) -> Text {
  "{@site.walking_length(design, form).to_fixed(1)} m"
}

fn expect_list(request: Request) {
  best_first = request.best_first()
  outcome = run_command("list {request.arguments()}")
  if best_first.is_empty() {
    expect outcome.exit_code == 1 and outcome.stdout == ""
    return
  }

  expect outcome.exit_code == 0
  lines = outcome.stdout.lines()
  (possible, allowed) = (designs.all(request.rings).size, request.allowed().size)
  lacking: List<Int> = if allowed < possible { [possible - allowed] } else { [] }
  expect lines[0].words().filter_map(word => word.replace(",", "").to_int())
    == [possible] + lacking + [allowed - best_first.size, best_first.size]
  expect lines[1] == request.site.describe(request.rings, :round)
  helpers.expect_lawn_fits(lines[1], request.rings, request.site)
  expect lines[2] == "The square form needs a square lawn of that size." and lines[3] == ""

  expect lines.size == 5 + best_first.size
  for index, design in best_first {
    var cells: List<Text> = ["{index + 1}"]
    cells.append(design.stops[1..=request.rings].map(ring => "{ring}"))
    cells.push("{rhythm.of(design).total()}")
    cells.append([request.length(design, :round), request.length(design, :square)])
    for feature in Feature.all {
      if features.has(design, feature) { cells.push(word_for(feature)) }
    }

    expect lines[5 + index].words().list().join(" ") == cells.join(" ")
  }
}

fn expect_sheet(request: Request, from: Int, top: Int) {
  best_first = request.best_first()
  outcome = run_command("draw {request.arguments()} --from {from} --top {top}")
  if best_first.size < from {
    expect outcome.exit_code == 1 and outcome.stdout == ""
    return
  }

  expect outcome.exit_code == 0
  page = svg.parse(outcome.stdout)
  picture.expect_picture(page)

  note = page.only("text.note").text
  expect note
    == request.site.describe(request.rings, :round)
      + helpers.scale_warning(request.rings, request.site)
  helpers.expect_lawn_fits(note, request.rings, request.site)

  rows = page.all("g")
  expect rows.size == min(top, best_first.size + 1 - from)
  for index, row in rows {
    design = best_first[from + index - 1]
    [words, round, square] = row.all("g") else panic("a row has a description and two plans")
    expect words.only("text.title rank").text == "No. {from + index}"
    expect words.only("text.order").text == "{design}"
    expect round.only("text.caption").text.starts_with(request.length(design, :round))
    expect square.only("text.caption").text.starts_with(request.length(design, :square))
  }
}

test "lists what a simple model does" (request: Request) with scenarios {
  set_time_limit(120s)
  with_tool(() => expect_list(request))
}

test "draws what a simple model does" (request: Request, from: Small, top: Small) with scenarios {
  set_time_limit(120s)
  with_tool(() => expect_sheet(request, from, top))
}

test "lists and draws as the model does with eleven rings, down to the last rank" with scenarios {
  set_time_limit(120s)
  request = Request {
    rings: 11,
    required: each([], [:late_edge], [:deep_entry, :gentle]),
    preferred: [:early_center, :symmetric, :early_center],
    site: Lawn { path_width: 0.9, gap: 0.15 },
  }

  with_tool(() => {
    expect_list(request)
    expect_sheet(request, 1, 3)
    expect_sheet(request, request.best_first().size - 1, 3)
  })
}

test "saves what it would have printed" with scenarios {
  command = each("list", "draw", "stake")
  with_tool(() => {
    expect run_command("{command} --out saved") == CommandResult {}
    expect read_file("saved") == run_command(command).stdout
  })
}

test "replaces an earlier plan whole or not at all, whatever fails" with scenarios {
  with_tool(() => {
    write_file("plan.svg", "an earlier plan")
    check_all_or_nothing("draw --rings 1 --out plan.svg")
    expect read_file("plan.svg") == run_command("draw --rings 1").stdout
  })
}

test "saves nothing when there's nothing to draw" with scenarios {
  stderr = "labyrinths: there's no design at rank 3: the last is 2\n"
  with_tool(() => {
    expect run_command("draw -r 4 --from 3 -o plan.svg") == CommandResult { exit_code: 1, stderr }
    expect read_file("plan.svg") is none
  })
}

test "says so when it can't save" with scenarios {
  with_tool(() => {
    failure = run_command("draw --out missing/plan.svg")
    expect failure.exit_code == 3 and failure.stderr.contains("no such file or folder")
  })
}

test "stakes out one ring" with scenarios {
  stdout = """
    Ring order 1, in round form.
    A path 0.6 m wide, with 0.3 m of grass between rings, needs a lawn 5.4 m across.
    The clearing is 2.4 m across. It all takes 12 sq m of surface and 31 m of edging.

    Peg       X      Y   Tape  Walked  Way       Pivot X  Pivot Y  Inner  Outer
      1  -0.900  2.546  2.700   0.000  start
      2  -0.900  1.800  2.012   0.746  straight
      3  -1.080  1.440  1.800   1.163  left       -1.350    1.800  0.150  0.750
      4   0.600  1.697  1.800  10.703  right       0.000    0.000  1.500  2.100
      5   0.000  1.273  1.273  11.562  right       0.450    1.273  0.150  0.750
      6   0.000  0.000  0.000  12.835  straight

    """
  with_tool(() => {
    expect run_command("stake --rings 1") == CommandResult { stdout }
  })
}

test "stakes out the best round design of seven rings by default" with scenarios {
  stdout = """
    Ring order 3 2 1 4 7 6 5, in round form.
    A path 0.6 m wide, with 0.3 m of grass between rings, needs a lawn 16.2 m across.
    The clearing is 2.4 m across. It all takes 120 sq m of surface and 391 m of edging.

    Peg       X      Y   Tape   Walked  Way       Pivot X  Pivot Y  Inner  Outer
      1  -0.900  8.050  8.100    0.000  start
      2  -0.900  6.364  6.427    1.686  straight
      3  -1.800  5.091  5.400    3.348  left       -2.250    6.364  1.050  1.650
      4   1.246  5.254  5.400   34.184  right       0.000    0.000  5.100  5.700
      5   1.454  6.130  6.300   35.598  left        1.350    5.692  0.150  0.750
      6  -2.100  5.940  6.300   71.574  left        0.000    0.000  6.000  6.600
      7  -2.400  6.788  7.200   72.988  right      -2.250    6.364  0.150  0.750
      8   1.662  7.006  7.200  114.103  right       0.000    0.000  6.900  7.500
      9   1.038  4.379  4.500  118.344  right       1.350    5.692  1.050  1.650
     10  -3.214  3.149  4.500  141.991  left        0.000    0.000  4.200  4.800
     11  -1.286  1.260  1.800  146.232  left       -2.250    2.205  1.050  1.650
     12   1.080  1.440  1.800  154.951  right       0.000    0.000  1.500  2.100
     13   1.620  2.160  2.700  156.365  left        1.350    1.800  0.150  0.750
     14  -1.929  1.890  2.700  169.444  left        0.000    0.000  2.400  3.000
     15  -2.571  2.519  3.600  170.858  right      -2.250    2.205  0.150  0.750
     16   2.160  2.880  3.600  188.296  right       0.000    0.000  3.300  3.900
     17   0.000  1.800  1.800  191.285  right       1.350    1.800  1.050  1.650
     18   0.000  0.000  0.000  193.085  straight

    """
  with_tool(() => { expect run_command("stake") == CommandResult { stdout } })
}

test "stakes out the square form" with scenarios {
  stdout = """
    Ring order 1 2, in square form.
    A path 0.5 m wide, with 0.3 m of grass between rings, needs a square lawn 6.4 m on each side.
    The clearing is 2.1 m across. It all takes 21 sq m of surface and 73 m of edging.

    Peg       X       Y   Tape  Walked  Way       Pivot X  Pivot Y  Inner  Outer
      1   0.000   3.200  3.200   0.000  start
      2   0.000   2.400  2.400   0.800  straight
      3   2.400   2.400  3.394   3.200  straight
      4   2.400  -2.400  3.394   8.000  straight
      5  -2.400  -2.400  3.394  12.800  straight
      6  -2.400   2.400  3.394  17.600  straight
      7  -0.800   2.400  2.530  19.200  straight
      8  -0.800   1.600  1.789  20.000  straight
      9  -1.600   1.600  2.263  20.800  straight
     10  -1.600  -1.600  2.263  24.000  straight
     11   1.600  -1.600  2.263  27.200  straight
     12   1.600   1.600  2.263  30.400  straight
     13   0.000   1.600  1.600  32.000  straight
     14   0.000   0.000  0.000  33.600  straight

    """
  with_tool(() => {
    expect run_command("stake --rings 2 --form square --width 0.5") == CommandResult { stdout }
  })
}

test "stakes out the design at a rank, with its true widths" with scenarios {
  stdout = """
    Ring order 5 4 1 2 3, in round form.
    A path 0.9 m wide, with 0.01 m of grass between rings, needs a lawn 12.8 m across.
    The clearing is 2.72 m across. It all takes 105 sq m of surface and 227 m of edging.

    Peg       X      Y   Tape   Walked  Way       Pivot X  Pivot Y  Inner  Outer
      1  -0.910  6.305  6.370    0.000  start
      2  -0.910  2.574  2.730    3.731  straight
      3  -1.416  1.144  1.820    5.277  left       -3.185    2.574  1.825  2.725
      4   1.092  1.456  1.820   13.919  right       0.000    0.000  1.370  2.270
      5   1.638  2.184  2.730   15.349  left        1.365    1.820  0.005  0.905
      6  -2.123  1.716  2.730   28.312  left        0.000    0.000  2.280  3.180
      7  -4.247  3.432  5.460   32.601  right      -3.185    2.574  0.915  1.815
      8   0.496  5.437  5.460   61.544  right       0.000    0.000  5.010  5.910
      9   0.414  4.531  4.550   62.974  right       0.455    4.984  0.005  0.905
     10  -3.539  2.860  4.550   87.093  left        0.000    0.000  4.100  5.000
     11  -2.831  2.288  3.640   88.523  left       -3.185    2.574  0.005  0.905
     12   2.184  2.912  3.640  105.808  right       0.000    0.000  3.190  4.090
     13   0.000  1.820  1.820  108.830  right       1.365    1.820  0.915  1.815
     14   0.000  0.000  0.000  110.650  straight

    """
  with_tool(() => {
    expect run_command(
      "stake --rings 5 --width 0.9 --gap 0.01 --require deep-entry --prefer early-center --rank 2"
    ) == CommandResult { stdout }
  })
}

// A refusal gives its reason, and prints and saves nothing.
fn expect_refusal(command: Str, exit_code: Int, reason: Str) {
  for out in ["", "--out saved"] {
    refusal = run_command("{command} {out}")
    expect refusal.exit_code == exit_code and refusal.stdout == ""
    expect refusal.stderr.contains(reason) and read_file("saved") is none
  }
}

fn expect_no_pegs(arguments: Str, exit_code: Int, reason: Str) {
  expect_refusal("stake {arguments}", exit_code, reason)
}

test "gives no pegs when there's no design at the rank" with scenarios {
  with_tool(() => {
    expect_no_pegs("--rings 3 --rank 3", 1, "there's no design at rank 3: the last is 2")
    expect_no_pegs("--rings 2 --require deep-entry", 1, "no design with 2 rings has all")
    expect_no_pegs("--rank 0", 2, "has to be at least 1")
    expect_no_pegs("--form oval", 2, "--form")
  })
}

test "stakes a lawn of 1,000 m and no more, though a larger one is listed and drawn"
    with scenarios {
  with_tool(() => {
    expect run_command("stake --rings 3 --width 20 --gap 80").stdout
      .contains("needs a lawn 1000.0 m across.\nThe clearing is 220 m across.")
    for widths in ["--width 20 --gap 80.001", "--width 9223372036854775.807"] {
      expect_no_pegs("--rings 3 {widths}", 2, "over 1,000 m")
      expect_no_pegs("--rings 3 {widths} --rank 3", 2, "over 1,000 m")
      expect run_command("list --rings 3 {widths}").exit_code == 0
      expect run_command("draw --rings 3 {widths}").exit_code == 0
    }
  })
}

fn expect_pegs(request: Request, rank: Int, form: Form) {
  best_first = request.best_first()
  arguments = "{request.arguments()} --rank {rank} --form {form.name}"
  if helpers.millimeters_across(request.rings, request.site) > 1_000_000 {
    expect_no_pegs(arguments, 2, "over 1,000 m")
  } else if best_first.size < rank {
    expect_no_pegs(arguments, 1, "no design")
  } else {
    stdout = pegs.text(best_first[rank - 1], form, request.site)
    expect run_command("stake {arguments}") == CommandResult { stdout }
  }
}

test "stakes what a simple model does" (request: Request, rank: Small, form: Form) with scenarios {
  set_time_limit(120s)
  with_tool(() => {
    expect_pegs(request, rank, form)

    // Generated widths are often too large to stake.
    expect_pegs(Request { ..request, site: Lawn { path_width: 0.9, gap: 0.15 } }, rank, form)
  })
}

test "stakes out a ring order that's set aside as a reversal" with scenarios {
  stdout = """
    Ring order 3 2 1 4, in round form.
    A path 1.2 m wide, with 0.4 m of grass between rings, needs a lawn 19.2 m across.
    The clearing is 4.4 m across. It all takes 178 sq m of surface and 284 m of edging.

    Peg       X      Y   Tape   Walked  Way       Pivot X  Pivot Y  Inner  Outer
      1   0.000  9.600  9.600    0.000  start
      2   0.000  6.788  6.788    2.812  straight
      3   1.600  4.525  4.800    5.766  right       2.400    6.788  1.800  3.000
      4  -3.429  3.359  4.800   30.475  left        0.000    0.000  4.200  5.400
      5  -4.571  4.479  6.400   32.989  right      -4.000    3.919  0.200  1.400
      6   2.133  6.034  6.400   65.934  right       0.000    0.000  5.800  7.000
      7   2.667  7.542  8.000   68.447  left        2.400    6.788  0.200  1.400
      8  -5.714  5.599  8.000  109.629  left        0.000    0.000  7.400  8.600
      9  -2.286  2.240  3.200  117.169  left       -4.000    3.919  1.800  3.000
     10   1.067  3.017  3.200  133.642  right       0.000    0.000  2.600  3.800
     11   0.000  2.263  2.263  135.170  right       0.800    2.263  0.200  1.400
     12   0.000  0.000  0.000  137.433  straight

    """
  with_tool(() => {
    expect run_command("stake --order '3 2 1 4' --width 1.2 --gap 0.4") == CommandResult { stdout }
  })
}

test "an order sets the rings, whatever is preferred or agrees with it" with scenarios {
  extra = each("", "--rings 4", "--prefer symmetric", "--require deep-entry --require gentle")
  order = each("3 2 1 4", " 3  2 1 4 ")
  with_tool(() => {
    stdout = pegs.text(helpers.design([3, 2, 1, 4]), :square, Lawn { path_width: 0.6, gap: 0.3 })
    expect run_command("stake --order '{order}' --form square {extra}") == CommandResult { stdout }
  })
}

test "stakes any design by its order, if it has what's required" (
  rings: RingCount,
  pick: u16,
  required: Few,
  form: Form,
) with scenarios {
  set_time_limit(120s)
  design = helpers.any_design(rings, pick)
  var arguments = "--order '{design}' --form {form.name}"
  for feature in required { arguments.add(" --require {word_for(feature)}") }
  lacking = required.filter(feature => not features.has(design, feature))
  with_tool(() => {
    if lacking.is_empty() {
      stdout = pegs.text(design, form, Lawn { path_width: 0.6, gap: 0.3 })
      expect run_command("stake {arguments}") == CommandResult { stdout }
    }

    for feature in lacking { expect_no_pegs(arguments, 1, word_for(feature)) }
  })
}

test "names just the required features that an order lacks" with scenarios {
  stderr = "labyrinths: ring order 1 2 3 lacks what's required: deep-entry, far-finish\n"
  required = "--require far-finish --require gentle --require deep-entry --require far-finish"
  with_tool(() => {
    expect_no_pegs("--order '1 2 3' --require deep-entry", 1, "deep-entry")
    expect run_command("stake --order '1 2 3' {required}") == CommandResult { exit_code: 1, stderr }
  })
}

// Exiting with 2 comes first, even where the order also lacks a required feature.
test "refuses an order that can't be walked, or that clashes with other options" with scenarios {
  required = each("", "--require deep-entry")
  with_tool(() => {
    for (arguments, reason) in [
      ("--order '2 1 3'", "cross"),
      ("--order '2 1'", "cross"),
      ("--order '1 2 3 4 5 6 7 8 9 11 10'", "cross"),
      ("--order '1 1 2'", "once each"),
      ("--order '1 2 4'", "once each"),
      ("--order '0 1 2'", "once each"),
      ("--order ''", "from 1 to 11 rings"),
      ("--order '1 2 3 4 5 6 7 8 9 10 11 12'", "from 1 to 11 rings"),
      ("--order '1,2,3'", "ring numbers"),
      ("--order '1 -2 3'", "ring numbers"),
      ("--order '1 99999999999999999999'", "ring numbers"),
      ("--order '1 2 3' --rank 1", "--rank"),
      ("--order '1 2 3' --rings 7", "--rings"),
      ("--order '1 2 3' --rings 2", "--rings"),
    ] {
      expect_no_pegs("{arguments} {required}", 2, reason)
    }
  })
}

test "the limit on the lawn goes by an order's own rings" with scenarios {
  with_tool(() => {
    expect run_command("stake --order '1 2 3' --width 20 --gap 80").exit_code == 0
    expect_no_pegs("--order '1 2 3' --width 20 --gap 80.001 --require deep-entry", 2, "1,000 m")
    expect_no_pegs("--order '1 2 3 4 5 6 7 8 9' --width 20 --gap 30", 2, "1,000 m")
  })
}

test "lists with the widest path that fits on a lawn" with scenarios {
  stdout = """
    42 designs found, 16 reversed duplicates set aside, 26 left.
    A path 0.53 m wide, with 0.3 m of grass between rings, needs a lawn 15.0 m across.
    The square form needs a square lawn of that size.

    Rank  Ring order     Rhythm    Round   Square  Features
       1  3 2 1 4 7 6 5     100  178.1 m  234.1 m  deep-entry far-finish gentle symmetric
       2  1 6 3 4 5 2 7      88  174.4 m  234.1 m  symmetric
       3  1 2 7 4 5 6 3      78  173.6 m  234.1 m  early-center far-finish
       4  3 6 5 4 7 2 1      77  172.3 m  234.1 m  late-edge deep-entry far-finish
       5  5 4 3 6 7 2 1      77  173.7 m  234.1 m  late-edge deep-entry far-finish
       6  7 6 3 4 5 2 1      76  176.9 m  234.1 m  early-center late-edge deep-entry far-finish symmetric
       7  5 6 7 2 3 4 1      75  177.5 m  234.1 m  early-center late-edge deep-entry far-finish
       8  1 4 3 2 7 6 5      74  178.7 m  234.1 m  far-finish
       9  5 6 7 4 1 2 3      71  176.6 m  234.1 m  early-center late-edge deep-entry far-finish symmetric
      10  7 4 5 6 3 2 1      71  177.2 m  234.1 m  early-center late-edge deep-entry far-finish
      11  7 2 3 4 5 6 1      68  177.4 m  234.1 m  early-center late-edge deep-entry far-finish symmetric
      12  7 2 5 4 3 6 1      61  168.3 m  234.1 m  early-center late-edge deep-entry far-finish symmetric
      13  3 4 7 6 5 2 1      60  177.4 m  234.1 m  early-center late-edge deep-entry far-finish
      14  7 2 3 6 5 4 1      59  172.5 m  234.1 m  early-center late-edge deep-entry far-finish
      15  1 2 7 6 3 4 5      56  176.0 m  234.1 m  early-center far-finish
      16  1 4 5 6 3 2 7      55  176.2 m  234.1 m
      17  1 2 5 6 7 4 3      54  177.1 m  234.1 m  far-finish
      18  3 4 5 6 7 2 1      54  178.7 m  234.1 m  late-edge deep-entry far-finish
      19  5 6 7 4 3 2 1      54  179.1 m  234.1 m  early-center late-edge deep-entry far-finish
      20  1 2 3 6 5 4 7      53  179.2 m  234.1 m  gentle
      21  1 2 5 4 3 6 7      53  179.7 m  234.1 m  gentle symmetric
      22  1 6 5 4 3 2 7      53  179.6 m  234.1 m  symmetric
      23  1 2 3 4 7 6 5      52  179.0 m  234.1 m  far-finish gentle
      24  1 2 7 6 5 4 3      52  179.6 m  234.1 m  early-center far-finish
      25  7 6 5 4 3 2 1      49  180.4 m  234.1 m  early-center late-edge deep-entry far-finish symmetric
      26  1 2 3 4 5 6 7      30  181.4 m  234.1 m  gentle symmetric

    """
  with_tool(() => {
    expect run_command("list --lawn 15") == CommandResult { stdout }
  })
}

test "a path that fits the lawn exactly counts" with scenarios {
  stdout = """
    8 designs found, 3 without a required feature, 1 reversed duplicate set aside, 4 left.
    A path 0.7 m wide, with 0.3 m of grass between rings, needs a lawn 14.0 m across.
    The square form needs a square lawn of that size.

    Rank  Ring order  Rhythm    Round   Square  Features
       1  5 2 3 4 1       70  118.7 m  162.0 m  early-center late-edge deep-entry far-finish symmetric
       2  3 4 5 2 1       66  120.9 m  162.0 m  late-edge deep-entry far-finish
       3  1 2 5 4 3       62  122.4 m  162.0 m  far-finish gentle
       4  5 4 3 2 1       58  124.0 m  162.0 m  early-center late-edge deep-entry far-finish symmetric

    """
  with_tool(() => {
    expect run_command("list --rings 5 --lawn 14 --require far-finish") == CommandResult { stdout }
  })
}

test "the path that's fitted is whole centimeters, though the gap isn't" with scenarios {
  stdout = """
    2 designs found, 0 reversed duplicates set aside, 2 left.
    A path 0.87 m wide, with 0.122 m of grass between rings, needs a lawn 10.0 m across.
    The square form needs a square lawn of that size.

    Rank  Ring order  Rhythm   Round  Square  Features
       1  3 2 1           80  55.2 m  73.4 m  early-center late-edge deep-entry far-finish gentle symmetric
       2  1 2 3           30  56.6 m  73.4 m  gentle symmetric

    """
  with_tool(() => {
    expect run_command("list --rings 3 --lawn 10 --gap 0.122") == CommandResult { stdout }
  })
}

test "fits the path to a lawn by an order's own rings" with scenarios {
  stdout = """
    Ring order 3 2 1 4, in round form.
    A path 0.71 m wide, with 0.3 m of grass between rings, needs a lawn 12.2 m across.
    The clearing is 2.73 m across. It all takes 67 sq m of surface and 179 m of edging.

    Peg       X      Y   Tape  Walked  Way       Pivot X  Pivot Y  Inner  Outer
      1   0.000  6.060  6.060   0.000  start
      2   0.000  4.285  4.285   1.775  straight
      3   1.010  2.857  3.030   3.640  right       1.515    4.285  1.160  1.870
      4  -2.164  2.121  3.030  19.238  left        0.000    0.000  2.675  3.385
      5  -2.886  2.827  4.040  20.824  right      -2.525    2.474  0.150  0.860
      6   1.347  3.809  4.040  41.621  right       0.000    0.000  3.685  4.395
      7   1.683  4.761  5.050  43.207  left        1.515    4.285  0.150  0.860
      8  -3.607  3.534  5.050  69.204  left        0.000    0.000  4.695  5.405
      9  -1.443  1.414  2.020  73.963  left       -2.525    2.474  1.160  1.870
     10   0.673  1.904  2.020  84.361  right       0.000    0.000  1.665  2.375
     11   0.000  1.428  1.428  85.326  right       0.505    1.428  0.150  0.860
     12   0.000  0.000  0.000  86.755  straight

    """
  with_tool(() => {
    expect run_command("stake --order '3 2 1 4' --lawn 12.2") == CommandResult { stdout }
  })
}

test "fits a path of one centimeter" with scenarios {
  stdout = """
    1 design found, 0 reversed duplicates set aside, 1 left.
    A path 0.01 m wide, with 0.3 m of grass between rings, needs a lawn 1.9 m across.
    The square form needs a square lawn of that size.

    Rank  Ring order  Rhythm  Round  Square  Features
       1  1               30  4.4 m   5.6 m  early-center late-edge gentle symmetric

    """
  with_tool(() => {
    expect run_command("list --rings 1 --lawn 1.9") == CommandResult { stdout }
  })
}

test "draws with the widest path that fits on a lawn" with scenarios {
  with_tool(() => {
    expect note_drawn("--rings 2 --lawn 7.5")
      == "A path 0.63 m wide, with 0.3 m of grass between rings, needs a lawn 7.5 m across."
    drawn = run_command("draw --rings 2 --lawn 7.5")
    expect drawn == run_command("draw --rings 2 --width 0.63")
    expect drawn.stdout.contains(`<path class="walk" stroke-width="44.03"`)
    expect drawn.stdout.contains(">30.0 m to the center, in round form<")
    expect drawn.stdout.contains(">39.1 m to the center, in square form<")
  })
}

// The labyrinth takes 15.84 m, and the lawn that's told is never 0.1 m larger (NOTES.md, rule 9).
test "tells the lawn that's needed, where the one that's given has 0.1 m to spare" with scenarios {
  command = each("list", "draw", "stake")
  with_tool(() => {
    expect run_command("{command} --lawn 16").stdout.contains(
      "A path 0.58 m wide, with 0.3 m of grass between rings, needs a lawn 15.9 m across."
    )
  })
}

test "refuses a lawn that's no size, holds no path, or comes with a width" with scenarios {
  command = each("list", "draw", "stake")
  with_tool(() => {
    for (arguments, reason) in [
      ("--lawn 16.2 --width 0.6", "--width"),
      ("-w 0.5 --lawn 16.2", "--width"),
      ("--lawn 0", "more than 0"),
      ("--lawn -15", "more than 0"),
      ("--lawn 15.25", "--lawn has to be a number"),
      ("--lawn 15.0001", "--lawn has to be a number"),
      ("--lawn nan", "--lawn has to be a number"),
      ("--lawn wide", "--lawn has to be a number"),
      ("--rings 1 --lawn 1.8", "small"),
      ("--rings 1 --lawn 1.8 --gap 0.291", "small"),
      ("--rings 2 --lawn 0.1 --require deep-entry", "small"),
      ("--lawn 15 --gap 9223372036854775.807", "small"),
      ("--lawn 922337203685477580.7", "large"),
    ] {
      expect_refusal("{command} {arguments}", 2, reason)
    }
  })
}

// The output, the exit code and the reason for any failure are all as if the width had been typed.
fn expect_as_if_typed(command: Str, rings: Int, span: Span, gap: Width, shape: Form = :round) {
  with_lawn = "{command} --gap {gap} --lawn {span}"
  site = helpers.widest_by_trial(span, rings, gap) else return expect_refusal(with_lawn, 2, "small")
  outcome = run_command(with_lawn)
  expect outcome == run_command("{command} --gap {gap} --width {site.path_width}")
  if outcome.exit_code == 0 { helpers.expect_lawn_fits(outcome.stdout, rings, site, shape) }
}

// These keep the search by trial short. lawn.tests has the largest lawn.
type Tenths = Int where 1 <= it <= 1000
type Millimeters = Int where 1 <= it <= 2000

test "a lawn gives what typing its widest path does" (
  rings: RingCount,
  tenths: Tenths,
  millimeters: Millimeters,
  required: Feature,
  preferred: Feature,
  rank: Small,
  form: Form,
) with scenarios {
  set_time_limit(120s)
  (span, gap) = (Span.units(tenths), Width.units(millimeters))
  wishes = "--require {word_for(required)} --prefer {word_for(preferred)}"
  with_tool(() => {
    for (command, shape) in [
      ("list --rings {rings}", Form.round),
      ("draw --rings {rings} --from {rank} --top 1", Form.round),
      ("stake --rings {rings} --rank {rank} --form {form.name}", form),
      ("stake --order '{helpers.any_design(rings, u16(rank))}' --form {form.name}", form),
    ] {
      expect_as_if_typed("{command} {wishes}", rings, span, gap, shape)
    }
  })
}

// With eleven rings, the first lawn's labyrinth takes 999.96 m, and the second's 1,000.22 m.
test "the limit on staking goes by the labyrinth that's fitted" with scenarios {
  order = "--order '1 2 3 4 5 6 7 8 9 10 11'"
  with_tool(() => {
    expect run_command("stake {order} --lawn 1000.2").stdout.contains("a lawn 1000.0 m across")
    expect_no_pegs("{order} --lawn 1000.3", 2, "over 1,000 m")
    for command in ["list", "draw", "stake"] { expect_as_if_typed(command, 7, 1000.1, 0.3) }
  })
}

// Nine of these pegs would be off a round lawn of that size.
test "says that the square form needs a square lawn" with scenarios {
  stdout = """
    Ring order 3 2 1 4 7 6 5, in square form.
    A path 0.53 m wide, with 0.3 m of grass between rings, needs a square lawn 15.0 m on each side.
    The clearing is 2.19 m across. It all takes 129 sq m of surface and 475 m of edging.

    Peg       X       Y   Tape   Walked  Way       Pivot X  Pivot Y  Inner  Outer
      1  -0.830   7.470  7.516    0.000  start
      2  -0.830   4.980  5.049    2.490  straight
      3  -4.980   4.980  7.043    6.640  straight
      4  -4.980  -4.980  7.043   16.600  straight
      5   4.980  -4.980  7.043   26.560  straight
      6   4.980   4.980  7.043   36.520  straight
      7   0.830   4.980  5.049   40.670  straight
      8   0.830   5.810  5.869   41.500  straight
      9   5.810   5.810  8.217   46.480  straight
     10   5.810  -5.810  8.217   58.100  straight
     11  -5.810  -5.810  8.217   69.720  straight
     12  -5.810   5.810  8.217   81.340  straight
     13  -1.660   5.810  6.042   85.490  straight
     14  -1.660   6.640  6.844   86.320  straight
     15  -6.640   6.640  9.390   91.300  straight
     16  -6.640  -6.640  9.390  104.580  straight
     17   6.640  -6.640  9.390  117.860  straight
     18   6.640   6.640  9.390  131.140  straight
     19   0.000   6.640  6.640  137.780  straight
     20   0.000   4.150  4.150  140.270  straight
     21   4.150   4.150  5.869  144.420  straight
     22   4.150  -4.150  5.869  152.720  straight
     23  -4.150  -4.150  5.869  161.020  straight
     24  -4.150   4.150  5.869  169.320  straight
     25  -0.830   4.150  4.232  172.640  straight
     26  -0.830   1.660  1.856  175.130  straight
     27  -1.660   1.660  2.348  175.960  straight
     28  -1.660  -1.660  2.348  179.280  straight
     29   1.660  -1.660  2.348  182.600  straight
     30   1.660   1.660  2.348  185.920  straight
     31   0.830   1.660  1.856  186.750  straight
     32   0.830   2.490  2.625  187.580  straight
     33   2.490   2.490  3.521  189.240  straight
     34   2.490  -2.490  3.521  194.220  straight
     35  -2.490  -2.490  3.521  199.200  straight
     36  -2.490   2.490  3.521  204.180  straight
     37  -1.660   2.490  2.993  205.010  straight
     38  -1.660   3.320  3.712  205.840  straight
     39  -3.320   3.320  4.695  207.500  straight
     40  -3.320  -3.320  4.695  214.140  straight
     41   3.320  -3.320  4.695  220.780  straight
     42   3.320   3.320  4.695  227.420  straight
     43   0.000   3.320  3.320  230.740  straight
     44   0.000   0.000  0.000  234.060  straight

    """
  with_tool(() => {
    expect run_command("stake --lawn 15 --form square") == CommandResult { stdout }
  })
}

test "a square form that takes 7.21 m needs a lawn of 7.3 m on each side" with scenarios {
  stdout = """
    Ring order 3 2 1, in square form.
    A path 0.6 m wide, with 0.121 m of grass between rings, needs a square lawn 7.3 m on each side.
    The clearing is 2.042 m across. It all takes 36 sq m of surface and 113 m of edging.

    Peg       X       Y   Tape  Walked  Way       Pivot X  Pivot Y  Inner  Outer
      1  -0.721   3.605  3.676   0.000  start
      2  -0.721   1.442  1.612   2.163  straight
      3  -1.442   1.442  2.039   2.884  straight
      4  -1.442  -1.442  2.039   5.768  straight
      5   1.442  -1.442  2.039   8.652  straight
      6   1.442   1.442  2.039  11.536  straight
      7   0.721   1.442  1.612  12.257  straight
      8   0.721   2.163  2.280  12.978  straight
      9   2.163   2.163  3.059  14.420  straight
     10   2.163  -2.163  3.059  18.746  straight
     11  -2.163  -2.163  3.059  23.072  straight
     12  -2.163   2.163  3.059  27.398  straight
     13  -1.442   2.163  2.600  28.119  straight
     14  -1.442   2.884  3.224  28.840  straight
     15  -2.884   2.884  4.079  30.282  straight
     16  -2.884  -2.884  4.079  36.050  straight
     17   2.884  -2.884  4.079  41.818  straight
     18   2.884   2.884  4.079  47.586  straight
     19   0.000   2.884  2.884  50.470  straight
     20   0.000   0.000  0.000  53.354  straight

    """
  with_tool(() => {
    expect run_command("stake --order '3 2 1' --form square --gap 0.121")
      == CommandResult { stdout }
  })
}

test "the list says which form needs a square lawn" with scenarios {
  stdout = """
    42 designs found, 16 reversed duplicates set aside, 26 left.
    A path 0.58 m wide, with 0.3 m of grass between rings, needs a lawn 15.9 m across.
    The square form needs a square lawn of that size.

    Rank  Ring order     Rhythm    Round   Square  Features
       1  3 2 1 4 7 6 5     100  188.8 m  248.2 m  deep-entry far-finish gentle symmetric
       2  1 6 3 4 5 2 7      88  184.9 m  248.2 m  symmetric
       3  1 2 7 4 5 6 3      78  184.1 m  248.2 m  early-center far-finish
       4  3 6 5 4 7 2 1      77  182.7 m  248.2 m  late-edge deep-entry far-finish
       5  5 4 3 6 7 2 1      77  184.2 m  248.2 m  late-edge deep-entry far-finish
       6  7 6 3 4 5 2 1      76  187.6 m  248.2 m  early-center late-edge deep-entry far-finish symmetric
       7  5 6 7 2 3 4 1      75  188.2 m  248.2 m  early-center late-edge deep-entry far-finish
       8  1 4 3 2 7 6 5      74  189.4 m  248.2 m  far-finish
       9  5 6 7 4 1 2 3      71  187.2 m  248.2 m  early-center late-edge deep-entry far-finish symmetric
      10  7 4 5 6 3 2 1      71  187.9 m  248.2 m  early-center late-edge deep-entry far-finish
      11  7 2 3 4 5 6 1      68  188.1 m  248.2 m  early-center late-edge deep-entry far-finish symmetric
      12  7 2 5 4 3 6 1      61  178.5 m  248.2 m  early-center late-edge deep-entry far-finish symmetric
      13  3 4 7 6 5 2 1      60  188.1 m  248.2 m  early-center late-edge deep-entry far-finish
      14  7 2 3 6 5 4 1      59  182.9 m  248.2 m  early-center late-edge deep-entry far-finish
      15  1 2 7 6 3 4 5      56  186.6 m  248.2 m  early-center far-finish
      16  1 4 5 6 3 2 7      55  186.8 m  248.2 m
      17  1 2 5 6 7 4 3      54  187.7 m  248.2 m  far-finish
      18  3 4 5 6 7 2 1      54  189.5 m  248.2 m  late-edge deep-entry far-finish
      19  5 6 7 4 3 2 1      54  189.9 m  248.2 m  early-center late-edge deep-entry far-finish
      20  1 2 3 6 5 4 7      53  190.0 m  248.2 m  gentle
      21  1 2 5 4 3 6 7      53  190.5 m  248.2 m  gentle symmetric
      22  1 6 5 4 3 2 7      53  190.5 m  248.2 m  symmetric
      23  1 2 3 4 7 6 5      52  189.8 m  248.2 m  far-finish gentle
      24  1 2 7 6 5 4 3      52  190.5 m  248.2 m  early-center far-finish
      25  7 6 5 4 3 2 1      49  191.3 m  248.2 m  early-center late-edge deep-entry far-finish symmetric
      26  1 2 3 4 5 6 7      30  192.3 m  248.2 m  gentle symmetric

    """
  with_tool(() => {
    expect run_command("list --lawn 16") == CommandResult { stdout }
  })
}

test "the help says what a lawn's size means for each form" with scenarios {
  command = each("", "list", "draw", "stake")
  with_tool(() => {
    help = run_command("{command} --help").stdout
    rest = help.cut_text("--lawn METERS").1 else panic("the help describes --lawn")
    description = rest.cut_text("\n  -").0
    expect description.contains("the round form's diameter, and the square form's side")
    expect description.contains("the square form needs a square lawn")
  })
}

test "stakes out a ring order that's pasted with no-break spaces" with scenarios {
  stdout = """
    Ring order 3 2 1 4, in round form.
    A path 0.6 m wide, with 0.3 m of grass between rings, needs a lawn 10.8 m across.
    The clearing is 2.4 m across. It all takes 51 sq m of surface and 160 m of edging.

    Peg       X      Y   Tape  Walked  Way       Pivot X  Pivot Y  Inner  Outer
      1   0.000  5.400  5.400   0.000  start
      2   0.000  3.818  3.818   1.582  straight
      3   0.900  2.546  2.700   3.243  right       1.350    3.818  1.050  1.650
      4  -1.929  1.890  2.700  17.142  left        0.000    0.000  2.400  3.000
      5  -2.571  2.519  3.600  18.556  right      -2.250    2.205  0.150  0.750
      6   1.200  3.394  3.600  37.088  right       0.000    0.000  3.300  3.900
      7   1.500  4.243  4.500  38.502  left        1.350    3.818  0.150  0.750
      8  -3.214  3.149  4.500  61.667  left        0.000    0.000  4.200  4.800
      9  -1.286  1.260  1.800  65.908  left       -2.250    2.205  1.050  1.650
     10   0.600  1.697  1.800  75.174  right       0.000    0.000  1.500  2.100
     11   0.000  1.273  1.273  76.033  right       0.450    1.273  0.150  0.750
     12   0.000  0.000  0.000  77.306  straight

    """
  with_tool(() => {
    expect run_command("stake --order '3\u{a0}2\u{a0}1\u{a0}4'") == CommandResult { stdout }
    expect_no_pegs("--order '2\u{a0}1\u{a0}3'", 2, "cross")
  })
}

test "stakes out a ring order that has several kinds of space" with scenarios {
  stdout = """
    Ring order 1 2 3, in square form.
    A path 0.6 m wide, with 0.3 m of grass between rings, needs a square lawn 9.0 m on each side.
    The clearing is 2.4 m across. It all takes 45 sq m of surface and 140 m of edging.

    Peg       X       Y   Tape  Walked  Way       Pivot X  Pivot Y  Inner  Outer
      1  -0.900   4.500  4.589   0.000  start
      2  -0.900   3.600  3.711   0.900  straight
      3  -3.600   3.600  5.091   3.600  straight
      4  -3.600  -3.600  5.091  10.800  straight
      5   3.600  -3.600  5.091  18.000  straight
      6   3.600   3.600  5.091  25.200  straight
      7   0.000   3.600  3.600  28.800  straight
      8   0.000   2.700  2.700  29.700  straight
      9   2.700   2.700  3.818  32.400  straight
     10   2.700  -2.700  3.818  37.800  straight
     11  -2.700  -2.700  3.818  43.200  straight
     12  -2.700   2.700  3.818  48.600  straight
     13  -0.900   2.700  2.846  50.400  straight
     14  -0.900   1.800  2.012  51.300  straight
     15  -1.800   1.800  2.546  52.200  straight
     16  -1.800  -1.800  2.546  55.800  straight
     17   1.800  -1.800  2.546  59.400  straight
     18   1.800   1.800  2.546  63.000  straight
     19   0.000   1.800  1.800  64.800  straight
     20   0.000   0.000  0.000  66.600  straight

    """
  order = "\u{a0}1\u{2009} 2\u{3000}3\u{202f}"
  with_tool(() => {
    expect run_command("stake --order '{order}' --form square") == CommandResult { stdout }
  })
}

// These are the 25 characters with Unicode's White_Space property.
const white_space = "\t\n\u{b}\u{c}\r \u{85}\u{a0}\u{1680}"
  + "\u{2000}\u{2001}\u{2002}\u{2003}\u{2004}\u{2005}\u{2006}\u{2007}\u{2008}\u{2009}\u{200a}"
  + "\u{2028}\u{2029}\u{202f}\u{205f}\u{3000}"

// The answer may be a refusal, whose reason is the same too.
test "an order gives the same answer, whatever white space is between or around it" with scenarios {
  set_time_limit(120s)
  order = each("3 2 1 4", "1 2 3 4 5 6 7 8 11 10 9", "1", "2 1 3", "1 1 2", "1, 2", "")
  with_tool(() => {
    plain = run_command("stake --order '{order}'")
    for space in white_space.char_list().map(char => "{char}") + [white_space] {
      spaced = order.replace(" ", space)
      expect run_command("stake --order '{spaced}'") == plain
      expect run_command("stake --order '{space}{spaced}{space}'") == plain
    }
  })
}

test "refuses an order with a blank that isn't white space" with scenarios {
  blank = each("\u{200b}", "\u{1f}", "\u{180e}", "\u{2060}", "\u{2800}", "\u{feff}")
  with_tool(() => {
    for order in ["3{blank}2{blank}1", "{blank}3 2 1", "3 2 1 {blank}"] {
      expect_no_pegs("--order '{order}'", 2, "has to be ring numbers with spaces between them")
    }
  })
}
