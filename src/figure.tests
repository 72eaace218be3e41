// These tests cut a plan out of a finished sheet, and measure it against the rules in NOTES.md.
// They know nothing of the route that it was drawn from. Distances are in pixels.
import ./designs
import ./helpers { center, default_widths }
import ./sheet
import ./sheet_rows
import ./svg

// Each number in the SVG is rounded to 0.01, and a measurement can depend on several.
const tolerance = 0.03

fn is_near(a: F64, b: F64) -> Bool { (a - b).abs() < tolerance }

// A browser can leave out all or part of a strip that's thinner than a pixel.
fn is_visible(thickness: F64) -> Bool { thickness > 1.0 - tolerance }

data Plan {
  form: Form,
  group: svg.Element,
  path: svg.Stroke,
  width: F64,  // of the path
  edge: F64,   // from the center to the edge of the lawn
  pitch: F64,  // a path and a gap
}

fn Plan.of(design: Design, form: Form, widths: Widths) -> Plan {
  rings = design.ring_count()
  row = sheet_rows.drawn_alone(design, widths)
  group = row.plan(form)
  walk = group.only("path.walk")
  edge = reach(group.children[0], form)

  // Half the clearing and the grass outside ring 1 add up to two pitches.
  pitch = edge / F64(rings + 2)
  Plan { form, group, path: walk.stroke(), width: walk.number("stroke-width"), edge, pitch }
}

// Returns how far a circle or a square reaches from the center, which it has to be centered on.
fn reach(shape: svg.Element, form: Form) -> F64 {
  if form is :round {
    expect shape.name == "circle" and shape.number("cx") == 0.0 and shape.number("cy") == 0.0
    return shape.number("r")
  }

  half = shape.number("width") / 2.0
  expect shape.name == "rect" and shape.number("height") == shape.number("width")
  expect is_near(shape.number("x"), -half) and is_near(shape.number("y"), -half)
  half
}

// A square path's corners are filled in, so only the larger of the two distances keeps it clear.
fn Plan.distance(self, a: svg.Point, b: svg.Point) -> F64 {
  (across, down) = ((a.x - b.x).abs(), (a.y - b.y).abs())
  match @form {
    :round => (across * across + down * down).sqrt()
    :square => max(across, down)
  }
}

// Returns the number of the ring whose middle the point has to be on.
fn Plan.ring_at(self, point: svg.Point) -> Int {
  from_edge = @edge - @distance(point, center)
  ring = (from_edge / @pitch).round()
  expect is_near(from_edge, ring * @pitch)
  ring.to_int() else panic("it's on the lawn")
}

const footsteps_per_pitch = 4

fn Plan.stride(self) -> F64 { @pitch / F64(footsteps_per_pitch) }

// The far half of the lawn has nothing but rings, so each visit to it goes halfway around one.
fn Plan.rings_walked(self) -> List<Int> {
  var rings = List<Int>(), visit = List<svg.Point>()
  for point in @path.footsteps(@stride()) {
    if point.y < -tolerance {
      visit.push(point)
    } else if not visit.is_empty() {
      ring = @ring_at(visit[0])
      expect visit.all(other => @ring_at(other) == ring)
      expect visit[0].x * visit[visit.size - 1].x < 0.0
      rings.push(ring)
      visit.clear()
    }
  }

  expect visit.is_empty()
  rings
}

// The round form has no kink, and no bend so tight that it would close up. The square form has only
// straight lines and right angles.
fn Plan.expect_clean_corners(self) {
  var heading = @path.segments[0].heading
  for segment in @path.segments {
    straight_on = (segment.heading - heading).cos()
    if @form is :round {
      expect straight_on > 0.999
      expect segment.curvature.abs() * (@pitch / 2.0 - tolerance) < 1.0
    } else {
      expect segment.curvature == 0.0 and straight_on > -0.001
      expect segment.from.x == segment.to.x or segment.from.y == segment.to.y
    }

    heading = segment.final_heading()
  }
}

// Off the rings, the path only moves inward: once from the edge, and once to the center.
fn Plan.expect_one_way_in(self) {
  expect is_near(@distance(@path.start(), center), @edge) and @path.end() == center

  radii = @path.footsteps(@stride()).map(point => @distance(point, center))
  for at, radius in radii {
    if 2.0 * @pitch - tolerance < radius < @edge - @pitch + tolerance { continue }
    expect at == 0 or radii[at - 1] > radius
    expect at == radii.size - 1 or radius > radii[at + 1]
  }
}

// Any two parts of the path are a pitch apart, and both the path and the grass in a pitch show.
fn Plan.expect_grass_between(self) {
  expect is_visible(@width) and is_visible(@pitch - @width)

  stride = @stride()
  points = @path.footsteps(stride)

  // It takes this many footsteps to get a pitch away, around the tightest bend or a corner.
  around_bend = if @form is :round { 7 } else { 8 }
  for at, point in points {
    var later = at + around_bend
    while later < points.size {
      apart = @distance(point, points[later])
      expect apart > @pitch - tolerance

      // None of these is nearer.
      later += 1 + ((apart - @pitch) / stride).to_int_clamped(0, points.size)
    }
  }
}

// The clearing is three paths and two gaps across. Only the end of the path comes near it, so a
// walker can't cut across to it from a ring.
fn Plan.expect_clearing(self) {
  gap = @pitch - @width
  clearing = reach(@group.children[4], @form)
  expect is_near(2.0 * clearing, 3.0 * @width + 2.0 * gap)

  var has_arrived = false
  for point in @path.footsteps(@stride()) {
    grass = @distance(point, center) - @width / 2.0 - clearing
    is_near_clearing = grass < gap - tolerance
    expect is_near_clearing or not has_arrived
    has_arrived = is_near_clearing
  }

  // The ornament stays in the clearing.
  for disk in @group.only("g.rosette").children + @group.all("circle.accent") {
    expect disk.number("cx").hypot(disk.number("cy")) + disk.number("r") < clearing
  }
}

// The entrance carries the start of the path past the lawn's edge, and the arrow points up it.
fn Plan.expect_entrance(self) {
  start = @path.start()
  expect @path.segments[0].heading.sin() < -0.999

  entrance = @group.children[1]
  (left, top) = (entrance.number("x"), entrance.number("y"))
  (right, bottom) = (left + entrance.number("width"), top + entrance.number("height"))
  expect is_near(left, start.x - @width / 2.0) and is_near(right, start.x + @width / 2.0)
  expect top < start.y and bottom > @edge

  nearest = svg.Point { x: 0.0.clamp(left, right), y: top }
  first_ring = @edge - @pitch + @width / 2.0
  expect is_visible(@distance(nearest, center) - first_ring)

  arrow = @group.only("path.accent").attribute("d")
  (tip, outline) = arrow.trim_prefix("M").cut('l')
  (x, some(y)) = tip.cut(' ') else panic("the tip is a point")
  expect outline == "7 11h-14z"
  expect is_near(svg.read_number(x), start.x) and bottom < svg.read_number(y) < bottom + 10.0
}

// Each ring has its own number, counted from the outside, on a disk that touches no other ring.
fn Plan.expect_ring_numbers(self, rings: Int) {
  marks = @group.only("g.ring").children
  expect marks.size == 2 * rings

  var numbered = List<Int>()
  for pair in marks.chunks(2) {
    (disk, label) = (pair[0], pair[1])
    expect disk.kind() == "circle.sand" and label.kind() == "text"

    middle = svg.Point { x: disk.number("cx"), y: disk.number("cy") }
    ring = @ring_at(middle)
    expect middle.x == 0.0 and middle.y < 0.0 and is_visible(@pitch - 2.0 * disk.number("r"))
    expect label.text == "{ring}"
    expect label.number("x") == 0.0 and (label.number("y") - middle.y).abs() < disk.number("r")
    numbered.push(ring)
  }

  expect numbered.sorted() == List.filled_by(rings, index => index + 1)
}

// A shape that's added, moved or given another stroke could join or cut the path, and the
// measurements wouldn't see it.
fn Plan.expect_nothing_else(self) {
  ground = if @form is :round { "circle" } else { "rect" }
  expect @group.children.map(shape => shape.kind()).join(" ")
    == "{ground}.grass rect.sand path.accent path.walk {ground}.sand g.rosette circle.accent g.ring text.caption"

  measured = "class d stroke-width x y width height cx cy r font-size".words().list()
  for shape in @group.children.flat_map(child => [child] + child.children) {
    expect shape.attributes.all((name, _) => measured.has(name))
  }
}

fn expect_true_plan(design: Design, form: Form, widths: Widths) {
  plan = Plan.of(design, form, widths)
  plan.expect_nothing_else()
  expect plan.rings_walked() == design.order()
  plan.expect_clean_corners()
  plan.expect_one_way_in()
  plan.expect_grass_between()
  plan.expect_clearing()
  plan.expect_entrance()
  plan.expect_ring_numbers(design.ring_count())
}

test "every plan is drawn as its design says, and never touches itself" {
  set_time_limit(120s)
  form = each(Form.all)
  for design in designs.all(each(1..=11)) { expect_true_plan(design, form, default_widths) }
}

test "a plan is true for any width and gap" (rings: designs.RingCount, pick: u16, widths: Widths) {
  for form in Form.all {
    expect_true_plan(helpers.any_design(rings, pick), form, widths)
  }
}

// These once gave a path that filled the whole pitch, and a path with no width at all.
test "a plan is true when the path or the grass is too thin to draw to scale" {
  widths = each(Widths { path_width: 5.0, gap: 0.001 }, Widths { path_width: 0.001, gap: 5.0 })
  for design in designs.all(each(1..=7)) + [helpers.design([5, 2, 3, 4, 1, 6, 11, 8, 9, 10, 7])] {
    for form in Form.all { expect_true_plan(design, form, widths) }
  }
}

// In a browser, the first of these was a slab of sand, and the second a lawn with no path.
test "a rope between the rings, or for the path, is drawn a whole pixel wide" {
  widths = each(Widths { path_width: 0.9, gap: 0.01 }, Widths { path_width: 0.01, gap: 2.0 })
  plan = Plan.of(helpers.design([3, 2, 1, 4, 7, 6, 5, 8, 11, 10, 9]), each(Form.all), widths)
  expect min(plan.width, plan.pitch - plan.width) >= 1.0
}

// A style outranks an attribute, so a fill or a width there would undo what was measured.
test "the path is an unfilled stroke of sand, which stands out from the grass" {
  source = sheet.draw(1, designs.all(1), 1, default_widths)
  rules = svg.parse(source).style_rules()

  [sand] = rules[".sand"] else panic("sand has only a fill")
  [grass] = rules[".grass"] else panic("grass has only a fill")
  expect sand.starts_with("fill: #") and grass.starts_with("fill: #") and sand != grass
  expect rules[".walk"] == ["fill: none", sand.replace("fill", "stroke")]

  // No other rule reaches the path, or gives a plan's shapes an outline.
  for selector, declarations in rules {
    if selector is ".walk" | ".trace" | ".rule" { continue }
    is_one_class = selector.starts_with(".") and selector[1..].bytes.all(byte => byte.is_letter())
    expect is_one_class or selector is "svg" | "text" | ".ring text" | ".caption, .ring"
    for declaration in declarations {
      expect declaration.cut(':').0 is "fill" | "font-family" | "font-size" | "text-anchor"
        | "word-spacing"
    }
  }
}
