// These tests join the pegs as a planner would, and lay the result over the plan on a sheet. They
// know nothing of the route that both were made from. Distances are in meters.
import math { tau }
import ./designs
import ./helpers { LawnTold, StakableMillimeters, center, default_widths }
import ./listing
import ./ranking
import ./sheet_rows
import ./svg

// A figure is out by at most this much, and a distance between two points by three times as much.
const rounding = 0.0005001

fn distance(a: svg.Point, b: svg.Point) -> F64 { (a.x - b.x).hypot(a.y - b.y) }

// `turning` is 1 for a curve to the right, and -1 for one to the left.
data Curve { turning: F64, pivot: svg.Point, inner: F64, outer: F64 }

fn Curve.radius(self) -> F64 { (@inner + @outer) / 2.0 }

data Peg { spot: svg.Point, tape: F64, walked: F64, curve: Curve? }

fn read_figure(cell: Str) -> F64 {
  expect cell != "-0.000" and cell.cut('.').1?.size == 3
  svg.read_number(cell)
}

fn read_pegs(text: Str) -> List<Peg> {
  var pegs = List<Peg>()
  for index, line in text.lines()[1..] {
    cells = line.words().list()
    expect cells[0] == "{index + 1}" and (cells[5] == "start") == (index == 0)

    [x, y, tape, walked] = cells[1..5].map(read_figure) else panic("a peg has four figures")
    var curve: Curve? = none
    if cells[5] is "left" | "right" {
      [across, down, inner, outer] = cells[6..].map(read_figure) else panic("so has a curve")
      turning = if cells[5] == "right" { 1.0 } else { -1.0 }
      curve = Curve { turning, pivot: svg.Point { x: across, y: down }, inner, outer }
    } else {
      expect cells[5] is "start" | "straight" and cells.size == 6
    }

    pegs.push(Peg { spot: svg.Point { x, y }, tape, walked, curve })
  }

  pegs
}

// Returns the point that's this fraction of the way from one peg to the next. The entrance is at
// the bottom and X grows to the right, so angles grow as a walker curves to the right.
fn point_between(from: Peg, to: Peg, fraction: F64) -> svg.Point {
  (a, b) = (from.spot, to.spot)
  curve = to.curve
    else return svg.Point { x: a.x + (b.x - a.x) * fraction, y: a.y + (b.y - a.y) * fraction }

  pivot = curve.pivot
  start = (a.y - pivot.y).atan2(a.x - pivot.x)
  var sweep = curve.turning * ((b.y - pivot.y).atan2(b.x - pivot.x) - start)
  if sweep < 0.0 { sweep += tau }
  angle = start + curve.turning * sweep * fraction
  svg.Point { x: pivot.x + curve.radius() * angle.cos(), y: pivot.y + curve.radius() * angle.sin() }
}

// The tape and the rope agree with where the pegs are, and the rope marks a path of the true width.
fn expect_true_measures(pegs: [Peg], widths: Widths) {
  width = svg.read_number(widths.path_width.text())
  for at, peg in pegs {
    expect (distance(peg.spot, center) - peg.tape).abs() < 3.0 * rounding
    curve = peg.curve else continue
    expect curve.inner >= 0.0 and (curve.outer - curve.inner - width).abs() < 2.0 * rounding
    for end in [pegs[at - 1].spot, peg.spot] {
      expect (distance(end, curve.pivot) - curve.radius()).abs() < 4.0 * rounding
    }
  }
}

// No peg could be left out, and none is where another is.
fn expect_no_spare_peg(pegs: [Peg]) {
  expect Set.of(pegs.map(peg => "{peg.spot.x} {peg.spot.y}")).size == pegs.size
  for at in 2..pegs.size {
    (a, b, c) = (pegs[at - 2].spot, pegs[at - 1].spot, pegs[at].spot)
    match (pegs[at - 1].curve, pegs[at].curve) {
      (none, none) => expect (b.x - a.x) * (c.y - b.y) != (b.y - a.y) * (c.x - b.x)
      (some(first), some(second)) => expect first.pivot != second.pivot
      else => {}
    }
  }
}

// After any distance along the pegs, a walker is where one who followed the plan would be.
fn expect_path_drawn(pegs: [Peg], design: Design, form: Form, widths: Widths) {
  rings = design.ring_count()
  drawn = sheet_rows.drawn_alone(design, widths).plan(form).only("path.walk").stroke()
  pixel = helpers.meters_per_pixel(helpers.millimeters_across(rings, widths))

  // Rounding the plan's points adds up to less than half a pixel.
  slack = 0.5 * pixel + 6.0 * rounding
  last = pegs[pegs.size - 1]
  expect pegs[0].walked == 0.0 and last.spot == center
  expect (last.walked - drawn.length() * pixel).abs() < slack

  stride = 260.0 / F64(rings + 2)
  var next = 1
  for step, point in drawn.footsteps(stride) {
    walked = F64(step) * stride * pixel
    while next < pegs.size - 1 and pegs[next].walked <= walked { next += 1 }
    (from, to) = (pegs[next - 1], pegs[next])
    staked = point_between(from, to, (walked - from.walked) / (to.walked - from.walked))
    expect distance(staked, svg.Point { x: point.x * pixel, y: point.y * pixel }) < slack
  }
}

fn expect_on_lawn(pegs: [Peg], told: LawnTold) {
  to_edge = F64(told.millimeters) / 2000.0
  for peg in pegs {
    match told.shape {
      :round => expect distance(peg.spot, center) < to_edge + rounding.hypot(rounding)
      :square => expect max(peg.spot.x.abs(), peg.spot.y.abs()) < to_edge + rounding
    }
  }
}

fn expect_true_pegs(design: Design, form: Form, widths: Widths) {
  guide = text(design, form, widths)
  (heading, some(rows)) = guide.cut_text("\n\n") else panic("a table follows the heading")
  pegs = read_pegs(rows)
  expect_on_lawn(pegs, helpers.lawn_told(heading))
  expect_true_measures(pegs, widths)
  expect_no_spare_peg(pegs)
  expect_path_drawn(pegs, design, form, widths)
}

test "the pegs of every design give the path that's drawn, on the lawn that's told" {
  set_time_limit(120s)
  form = each(Form.all)
  for design in designs.all(each(1..=11)) { expect_true_pegs(design, form, default_widths) }
}

test "the pegs give the path that's drawn, on the lawn that's told, at any widths" (
  rings: designs.RingCount,
  pick: u16,
  path: StakableMillimeters,
  gap: StakableMillimeters,
) {
  widths = Widths { path_width: Meters.units(path), gap: Meters.units(gap) }
  for form in Form.all {
    expect_true_pegs(helpers.any_design(rings, pick), form, widths)
  }
}

test "the pegs of each form stand on the lawn that the list gives for it" (
  rings: designs.RingCount,
  pick: u16,
  path: StakableMillimeters,
  gap: StakableMillimeters,
) {
  set_time_limit(120s)
  widths = Widths { path_width: Meters.units(path), gap: Meters.units(gap) }
  list = listing.text(ranking.rank(rings, ranking.Wishes { required: [], preferred: [] }), widths)
  for form in Form.all {
    var told = helpers.lawn_told(list)
    if list.contains("The {form.name} form needs a square lawn of that size.") {
      told.shape = :square
    }

    expect_on_lawn(read_pegs(table_of(helpers.any_design(rings, pick), form, widths)), told)
  }
}

test "the rope marks the true width where a sheet draws a strip wider" {
  widths = each(Widths { path_width: 5.0, gap: 0.001 }, Widths { path_width: 0.001, gap: 5.0 })
  form = each(Form.all)
  for design in designs.all(each(1..=7)) { expect_true_pegs(design, form, widths) }
}

// Pegs are over 0.4 of a pitch apart, so only at these pitches could two be rounded to one spot.
test "the pegs of every design stay apart at the narrowest widths" {
  set_time_limit(120s)
  (form, widths) = (each(Form.all), Widths { path_width: 0.001, gap: each(0.001, 0.002) })
  for design in designs.all(each(1..=11)) {
    expect_no_spare_peg(read_pegs(table_of(design, form, widths)))
  }
}
