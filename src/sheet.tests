// These tests read the SVG back, and measure it as a planner with a ruler would.
import ./designs
import ./helpers { default_widths }
import ./sheet_rows
import ./svg { Element, read_number }
import ./widths { Meters, Width }

// Returns the length of a path, which has to end at (0, 0). Each arc has to set out in the
// direction that the walker is facing, so none can bulge the wrong way.
fn measure(path: svg.Stroke) -> F64 {
  var heading = 0.0
  for segment in path.segments {
    if segment.curvature != 0.0 { expect (segment.heading - heading).cos() > 0.999 }
    heading = segment.final_heading()
  }

  expect path.end() == helpers.center
  path.length()
}

// Returns the number of meters that a piece of text begins with.
fn meters_in(text: Str) -> F64 { read_number(text.cut_text(" m ").0) }

test "the widths and the walking lengths are those of the paths as drawn" {
  set_time_limit(120s)
  rings = each(1..=11)
  for design in designs.all(rings) {
    sheet = svg.parse(draw(rings, [design], 1, Widths { path_width: 0.75, gap: 0.25 }))
    row = sheet_rows.only(sheet)
    expect row.round.only("circle.grass").number("r") == 260.0
    square = row.square.only("rect.grass")
    expect square.number("x") == -260.0 and square.number("y") == -260.0
    expect square.number("width") == 520.0 and square.number("height") == 520.0

    told = helpers.lawn_told(sheet.only("text.note").text)
    expect told.shape == :round
    meters_per_pixel = helpers.meters_per_pixel(told.millimeters)

    for plan in row.plans() {
      walk = plan.only("path.walk")
      expect (walk.number("stroke-width") * meters_per_pixel - 0.75).abs() < 0.001

      caption = plan.only("text.caption").text
      is_round = walk.attribute("d").contains("A")
      expect caption.ends_with(if is_round { "round form" } else { "square form" })

      // The caption is rounded to 0.1 m, and the path to 0.01 pixels.
      expect (measure(walk.stroke()) * meters_per_pixel - meters_in(caption)).abs() < 0.06
    }
  }
}

fn expect_true_sizes(design: Design, widths: Widths) {
  rings = design.ring_count()
  sheet = svg.parse(draw(rings, [design], 1, widths))
  path = read_number(widths.path_width.text())
  gap = read_number(widths.gap.text())
  pixel = helpers.meters_per_pixel(helpers.millimeters_across(rings, widths))
  note = sheet.only("text.note").text
  helpers.expect_lawn_fits(note, rings, widths)
  expect note.cut_text(" m across.").1 == helpers.scale_warning(rings, widths)

  for plan in sheet_rows.only(sheet).plans() {
    walk = plan.only("path.walk")
    width = walk.number("stroke-width") * pixel

    // The thinner of the path and the grass is to scale, or else one pixel wide.
    thinner = if path < gap { width } else { path + gap - width }
    expect (thinner - max(min(path, gap), pixel)).abs() < 0.006 * pixel

    // A strip that measures more than it should is named, and one that measures less never is.
    for (name, excess) in [("path", width - path), ("grass", path - width)] {
      if excess.abs() > 0.006 * pixel { expect note.contains("the {name} is") == (excess > 0.0) }
    }

    // Rounding the path's points adds up to less than half a pixel.
    told = meters_in(plan.only("text.caption").text)
    expect (measure(walk.stroke()) * pixel - told).abs() < 0.05 + 0.5 * pixel
  }
}

test "the sizes are true for any width and gap" (rings: RingCount, pick: u16, widths: Widths) {
  expect_true_sizes(helpers.any_design(rings, pick), widths)
}

// A pitch is 260 / (rings + 2) pixels, so these strips are exactly a pixel wide. At the largest
// scale, a float can't tell the extra millimeter.
test "a strip of one pixel is to scale, and isn't if the other is a millimeter wider" {
  rings = each(1..=11)
  scale = each(1, 7, 10_000_000_000_000_001)
  extra = each(-1, 0, 1)
  thin: Width = Meters.units(scale * (rings + 2))
  thick: Width = Meters.units(scale * (260 - (rings + 2)) + extra)
  design = helpers.any_design(rings, 0)
  for widths in [Widths { path_width: thin, gap: thick }, Widths { path_width: thick, gap: thin }] {
    expect draw(rings, [design], 1, widths).contains("Not to scale") == (extra > 0)
    expect_true_sizes(design, widths)
  }
}

// Here 0.1 m is much less than a pixel, so a caption's rounding can't hide a difference.
test "the sizes are true for every design on a vast lawn" {
  set_time_limit(120s)
  for design in designs.all(each(1..=11)) {
    expect_true_sizes(design, Widths { path_width: 700.0, gap: 300.0 })
  }
}

// Returns the stop that each of a chart's points is level with. The chart is 190 pixels high.
fn stops_charted(trace: Element, center: Int) -> List<Int> {
  points = trace.attribute("points")
  points.words().map(point => {
    y = read_number(point.cut(',').1 else panic("a point has two numbers"))
    (F64(center) * (1.0 - y / 190.0)).round().to_int() else panic("it's on the chart")
  })
}

test "each row's rank, order, scores, features, chart and plans are of its own design" {
  set_time_limit(120s)
  rings = each(1..=11)
  chosen = designs.all(rings)
  sheet = svg.parse(draw(rings, chosen, 5, default_widths))
  expect sheet.only("text.title").text.starts_with("Labyrinths of {rings} ring")

  rows = sheet_rows.all(sheet)
  expect rows.size == chosen.size
  for index, design in chosen {
    score = rhythm.of(design)
    expected: List<Text> = [
      "No. {5 + index}",
      design.order().map(ring => "{ring}").join(" "),
      "Rhythm {score.sway + score.variety + score.echo} of 100",
      "sway {score.sway}, variety {score.variety}, echo {score.echo}",
    ]

    row = rows[index]
    lines = row.lines().map(line => line.text)
    expect lines == expected + features.of(design).map(feature => feature.label())
    expect stops_charted(row.chart().only("polyline.trace"), rings + 1) == design.stops

    // The other tests measure each design on a sheet of its own.
    expect row.plans() == sheet_rows.drawn_alone(design, default_widths).plans()
  }
}

// rhythm.tests works these scores out by hand.
test "each part of a rhythm is printed beside its own name" {
  sheet = draw(7, [helpers.design([1, 6, 3, 4, 5, 2, 7])], 1, default_widths)
  expect sheet.contains(">Rhythm 88 of 100<") and sheet.contains(">sway 40, variety 30, echo 18<")
}

// Only "3 2 1" has all six features, so its description is the longest.
test "a description's lines stay in their row, and the chart has the center at the top" {
  sheet = svg.parse(draw(3, [helpers.design([3, 2, 1])], 1, default_widths))
  row = sheet_rows.only(sheet)
  lines = row.lines()
  expect lines.size == 4 + features.Feature.all.size
  expect lines.all(line => 0.0 < line.number("y") < sheet.number("height") - row.offset.y)

  [top, bottom] = row.chart().all("text.small") else panic("the chart has two labels")
  expect top.text == "center" and top.number("y") < 0.0
  expect bottom.text == "outside" and bottom.number("y") > 190.0
}

test "no plan overlaps another, or runs off the sheet" {
  sheet = svg.parse(draw(7, designs.all(7)[..each(1..=3)], 1, default_widths))
  (width, height) = (sheet.number("width"), sheet.number("height"))
  expect sheet.attribute("viewBox") == "0 0 {width} {height}"

  // A plan reaches 260 pixels from its center, and down as far as its caption.
  var bottom = sheet.only("text.note").number("y")
  for row in sheet_rows.all(sheet) {
    var right = row.description.offset().x + 290.0, row_bottom = bottom
    for plan in row.plans() {
      (x, y) = (row.offset.x + plan.offset().x, row.offset.y + plan.offset().y)
      expect x - 260.0 > right and y - 260.0 > bottom
      right = x + 260.0
      row_bottom = max(row_bottom, y + max(260.0, plan.only("text.caption").number("y")))
    }

    bottom = row_bottom
    expect right < width and bottom < height
  }
}
