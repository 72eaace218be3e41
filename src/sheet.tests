// These tests read the SVG back, and measure it as a planner with a ruler would.
import ./designs
import ./helpers
import ./svg { Element, Point, read_number }

// Returns the length of a path, which has to end at (0, 0). Each arc has to set out in the
// direction that the walker is facing, so none can bulge the wrong way.
fn measure(path: svg.Stroke) -> F64 {
  var heading = 0.0
  for segment in path.segments {
    if segment.curvature != 0.0 { expect (segment.heading - heading).cos() > 0.999 }
    heading = segment.final_heading()
  }

  expect path.end() == Point { x: 0.0, y: 0.0 }
  path.length()
}

// Returns the number of meters that a piece of text begins with.
fn meters_in(text: Str) -> F64 { read_number(text.cut_text(" m ").0) }

fn meters_across(sheet: Element) -> F64 {
  note = sheet.only("text.note").text
  meters_in(note.cut_text("needs a lawn ").1 else panic("the note gives the lawn's size"))
}

test "the widths and the walking lengths are those of the paths as drawn" {
  set_time_limit(120s)
  rings = each(1..=11)
  for design in designs.all(rings) {
    sheet = svg.parse(draw(rings, [design], 1, Lawn { path_width: 0.75, gap: 0.25 }))
    plans = sheet.only("g").all("g")[1..]
    expect plans.size == 2
    expect plans[0].only("circle.grass").number("r") == 260.0
    square = plans[1].only("rect.grass")
    expect square.number("x") == -260.0 and square.number("y") == -260.0
    expect square.number("width") == 520.0 and square.number("height") == 520.0
    meters_per_pixel = meters_across(sheet) / 520.0

    for plan in plans {
      walk = plan.only("path.walk")
      expect (walk.number("stroke-width") * meters_per_pixel - 0.75).abs() < 0.001

      caption = plan.only("text.caption").text
      is_round = walk.attribute("d").contains("A")
      expect caption.ends_with(if is_round { "round form" } else { "square form" })

      // The caption is rounded to 0.1 m, and the path to 0.01 pixels.
      expect (measure(walk.stroke()) * meters_per_pixel - meters_in(caption)).abs() < 0.06
    }
  }
}

fn expect_true_sizes(design: Design, site: Lawn) {
  rings = design.ring_count()
  sheet = svg.parse(draw(rings, [design], 1, site))
  path = read_number(site.path_width.text())
  gap = read_number(site.gap.text())

  // The clearing has a gap and a path around it for each ring, and then a gap and half a path.
  across = 3.0 * path + 2.0 * gap + 2.0 * (F64(rings) * (gap + path) + gap + path / 2.0)
  pixel = across / 520.0
  expect (meters_across(sheet) - across).abs() < 0.05 + 0.001 * pixel

  for plan in sheet.only("g").all("g")[1..] {
    walk = plan.only("path.walk")
    width = walk.number("stroke-width") * pixel
    is_to_scale = min(path, gap) >= 0.1 * pixel
    expect (width - path).abs() < pixel * if is_to_scale { 0.006 } else { 0.106 }

    // Rounding the path's points adds up to less than half a pixel.
    told = meters_in(plan.only("text.caption").text)
    expect (measure(walk.stroke()) * pixel - told).abs() < 0.05 + 0.5 * pixel
  }
}

test "the sizes are true for any width and gap" (rings: RingCount, pick: u16, site: Lawn) {
  expect_true_sizes(helpers.any_design(rings, pick), site)
}

// Here 0.1 m is much less than a pixel, so a caption's rounding can't hide a difference.
test "the sizes are true for every design on a vast lawn" {
  set_time_limit(120s)
  for design in designs.all(each(1..=11)) {
    expect_true_sizes(design, Lawn { path_width: 700.0, gap: 300.0 })
  }
}
