// These tests cut a plan out of a finished sheet, and measure it against the rules in NOTES.md.
// They know nothing of the route that it was drawn from. Distances are in pixels.
import ./designs
import ./sheet
import ./svg

// Each number in the SVG is rounded to 0.01, and a measurement can depend on several.
const tolerance = 0.03

fn is_near(a: F64, b: F64) -> Bool { (a - b).abs() < tolerance }

const center = svg.Point { x: 0.0, y: 0.0 }

data Plan {
  form: Form,
  group: svg.Element,
  path: svg.Stroke,
  width: F64,  // of the path
  edge: F64,   // from the center to the edge of the lawn
  pitch: F64,  // a path and a gap
}

fn Plan.of(design: Design, form: Form, site: Lawn) -> Plan {
  rings = design.ring_count()
  row = svg.parse(sheet.draw(rings, [design], 1, site)).only("g")
  group = row.all("g")[if form is :round { 1 } else { 2 }]
  walk = group.only("path.walk")
  edge = reach(group.children[0], form)

  // Half the clearing and the grass outside ring 1 add up to two pitches.
  pitch = edge / F64(rings + 2)
  Plan { form, group, path: walk.stroke(), width: walk.number("stroke-width"), edge, pitch }
}

// Returns how far a circle or a square reaches from the center, which it has to be centered on.
fn reach(shape: svg.Element, form: Form) -> F64 {
  if form is :round {
    expect shape.name == "circle" and shape.number("cx") == 0.0 and shape.number("cy") == 0.0
    return shape.number("r")
  }

  half = shape.number("width") / 2.0
  expect shape.name == "rect" and shape.number("height") == shape.number("width")
  expect is_near(shape.number("x"), -half) and is_near(shape.number("y"), -half)
  half
}

// A square path's corners are filled in, so only the larger of the two distances keeps it clear.
fn Plan.distance(self, a: svg.Point, b: svg.Point) -> F64 {
  (across, down) = ((a.x - b.x).abs(), (a.y - b.y).abs())
  match @form {
    :round => (across * across + down * down).sqrt()
    :square => max(across, down)
  }
}

// Returns the number of the ring whose middle the point has to be on.
fn Plan.ring_at(self, point: svg.Point) -> Int {
  from_edge = @edge - @distance(point, center)
  ring = (from_edge / @pitch).round()
  expect is_near(from_edge, ring * @pitch)
  ring.to_int() else panic("it's on the lawn")
}

const footsteps_per_pitch = 4

fn Plan.stride(self) -> F64 { @pitch / F64(footsteps_per_pitch) }

// The far half of the lawn has nothing but rings, so each visit to it goes halfway around one.
fn Plan.rings_walked(self) -> List<Int> {
  var rings = List<Int>(), visit = List<svg.Point>()
  for point in @path.footsteps(@stride()) {
    if point.y < -tolerance {
      visit.push(point)
    } else if not visit.is_empty() {
      ring = @ring_at(visit[0])
      expect visit.all(other => @ring_at(other) == ring)
      expect visit[0].x * visit[visit.size - 1].x < 0.0
      rings.push(ring)
      visit.clear()
    }
  }

  expect visit.is_empty()
  rings
}

// The round form has no kink, and no bend so tight that it would close up. The square form has only
// straight lines and right angles.
fn Plan.expect_clean_corners(self) {
  var heading = @path.segments[0].heading
  for segment in @path.segments {
    straight_on = (segment.heading - heading).cos()
    if @form is :round {
      expect straight_on > 0.999
      expect segment.curvature.abs() * (@pitch / 2.0 - tolerance) < 1.0
    } else {
      expect segment.curvature == 0.0 and straight_on > -0.001
      expect segment.from.x == segment.to.x or segment.from.y == segment.to.y
    }

    heading = segment.final_heading()
  }
}

// Off the rings, the path only moves inward: once from the edge, and once to the center.
fn Plan.expect_one_way_in(self) {
  expect is_near(@distance(@path.start(), center), @edge) and @path.end() == center

  radii = @path.footsteps(@stride()).map(point => @distance(point, center))
  for at, radius in radii {
    if 2.0 * @pitch - tolerance < radius < @edge - @pitch + tolerance { continue }
    expect at == 0 or radii[at - 1] > radius
    expect at == radii.size - 1 or radius > radii[at + 1]
  }
}

// Any two parts of the path are a pitch apart, and the path is narrower than that.
fn Plan.expect_grass_between(self) {
  expect 0.0 < @width < @pitch - 2.0 * tolerance

  stride = @stride()
  points = @path.footsteps(stride)

  // It takes this many footsteps to get a pitch away, around the tightest bend or a corner.
  around_bend = if @form is :round { 7 } else { 8 }
  for at, point in points {
    var later = at + around_bend
    while later < points.size {
      apart = @distance(point, points[later])
      expect apart > @pitch - tolerance

      // None of these is nearer.
      later += 1 + ((apart - @pitch) / stride).to_int_clamped(0, points.size)
    }
  }
}

fn expect_true_plan(design: Design, form: Form, site: Lawn) {
  plan = Plan.of(design, form, site)
  expect plan.rings_walked() == design.order()
  plan.expect_clean_corners()
  plan.expect_one_way_in()
  plan.expect_grass_between()
}

test "every plan is drawn as its design says, and never touches itself" {
  set_time_limit(120s)
  form = each(Form.all)
  for design in designs.all(each(1..=11)) {
    expect_true_plan(design, form, Lawn { path_width: 0.6, gap: 0.3 })
  }
}
