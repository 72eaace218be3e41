// There are few enough designs that these tests try every one.
import ./designs

fn Point.cell(self) -> (Int, Int) {
  (
    @x.round().to_int() else panic("it's on the lawn"),
    @y.round().to_int() else panic("it's on the lawn"),
  )
}

// Returns the cells of a grid that a square route passes through, in order.
fn cells(route: Route) -> List<(Int, Int)> {
  var walked: List<(Int, Int)> = [route.pieces[0].point_at(0.0).cell()]
  for piece in route.pieces {
    expect piece.point_at(0.0).cell() == walked.last()
    (goal_x, goal_y) = piece.point_at(1.0).cell()
    while walked.last() is some((x, y)) and (x, y) != (goal_x, goal_y) {
      expect x == goal_x or y == goal_y
      walked.push((x + (goal_x - x).sign(), y + (goal_y - y).sign()))
    }
  }

  walked
}

test "a square route steps on each cell around the clearing exactly once" {
  rings = each(1..=11)
  for design in designs.all(rings) {
    route = square(design)
    walked = cells(route)
    expect Set.of(walked).size == walked.size
    expect walked[0].1 == rings + 2
    expect walked.last_items(2) == [(0, 1), (0, 0)]

    between = walked[1..walked.size - 2]
    expect between.all(((x, y)) => 2 <= max(x.abs(), y.abs()) <= rings + 1)
    expect between.size == (2 * rings + 3).pow(2) - 9
    expect route.length() == F64(walked.size - 1)
  }
}

test "a square route passes behind the center once on each ring, in the design's order" {
  rings = each(1..=11)
  for design in designs.all(rings) {
    behind = cells(square(design)).filter(((x, y)) => x == 0 and y < 0)
    expect behind.map(((_, y)) => rings + 2 + y) == design.order()
  }
}

const tolerance = 0.000001

// Returns the direction of travel, as a step of length 1.
fn Piece.heading(self, fraction: F64) -> Point {
  (from, to) = (@point_at(fraction - tolerance), @point_at(fraction + tolerance))
  length = from.distance_to(to)
  Point { x: (to.x - from.x) / length, y: (to.y - from.y) / length }
}

test "a round route runs from the edge to the center, with no gap or kink" {
  rings = each(1..=11)
  for design in designs.all(rings) {
    // The two bends of a hairpin meet, and leave no lane between them.
    pieces = round(design).pieces.filter(piece => piece.length() != 0.0)
    expect (pieces[0].point_at(0.0).distance_to(origin) - F64(rings + 2)).abs() < tolerance
    expect pieces[pieces.size - 1].point_at(1.0) == origin
    for at in 1..pieces.size {
      expect pieces[at - 1].point_at(1.0).distance_to(pieces[at].point_at(0.0)) < tolerance
      expect pieces[at - 1].heading(1.0).distance_to(pieces[at].heading(0.0)) < tolerance
    }
  }
}

const spacing = 0.25

// Returns points at equal distances along a route.
fn footsteps(route: Route, stride: F64 = spacing) -> List<Point> {
  var points = List<Point>(), along = 0.0
  for piece in route.pieces {
    length = piece.length()
    while along < length {
      points.push(piece.point_at(along / length))
      along += stride
    }

    along -= length
  }

  points
}

test "a round route passes behind the center once on each ring, in the design's order" {
  rings = each(1..=11)
  for design in designs.all(rings) {
    points = footsteps(round(design))
    var behind = List<Int>()
    for at in 1..points.size {
      if points[at].y < 0.0 and (points[at].x < 0.0) != (points[at - 1].x < 0.0) {
        behind.push(rings + 2 + points[at].cell().1)
      }
    }

    expect behind == design.order()
  }
}

// A path is narrower than a pitch, so this leaves grass between any two parts of it.
test "a round route stays a pitch away from itself, the clearing and the edge" {
  set_time_limit(120s)
  rings = each(1..=11)
  for design in designs.all(rings) {
    points = footsteps(round(design))
    for at, point in points {
      from_origin = point.distance_to(origin)
      is_on_way_in = at < 8
      is_on_way_to_center = at >= points.size - 12
      expect is_on_way_in or from_origin < F64(rings + 1) + tolerance
      expect is_on_way_to_center or from_origin > 2.0 - tolerance

      // Going around the tightest bend takes seven footsteps.
      var later = at + 7
      while later < points.size {
        apart = point.distance_to(points[later])
        expect apart > 1.0 - tolerance

        // None of these is nearer.
        later += 1 + ((apart - 1.0) / spacing).to_int_clamped(0, points.size)
      }
    }
  }
}

// One ring of radius 2 is walked between two bends of radius 0.5, whose centers are at (-1.5, 2)
// and (0.5, sqrt(2)). The way in starts at (-1, sqrt(8)).
test "the length of the smallest round route, worked out by hand" {
  (angle_on, angle_off) = ((1.5 / 2.5).asin(), (0.5 / 1.5).asin())
  lanes = (8.0.sqrt() - 2.0) + 2.0.sqrt()
  bends = 0.5 * (tau / 4.0 - angle_on) + 0.5 * (tau / 4.0 + angle_off)
  ring = 2.0 * (tau - angle_on - angle_off)
  expect (round(designs.all(1)[0]).length() - (lanes + bends + ring)).abs() < tolerance
}

fn is_on_one_line_or_circle(first: Piece, second: Piece) -> Bool {
  match (first, second) {
    (:line(_, _), :line(_, _)) => first.heading(1.0).distance_to(second.heading(0.0)) < tolerance
    (:arc(a), :arc(b)) => a.center.distance_to(b.center) < tolerance
    else => false
  }
}

test "a route's legs follow it, and each is on another line or circle than the last" {
  set_time_limit(120s)
  form = each(Form.all)
  for design in designs.all(each(1..=11)) {
    route = of(design, form)
    legs = route.legs()
    expect legs.all(leg => leg.length() > 0.01)
    for at in 1..legs.size { expect not is_on_one_line_or_circle(legs[at - 1], legs[at]) }

    // This is out of step with the grid, so that no footstep falls at the very end.
    stride = 2.0.sqrt()
    (expected, walked) = (footsteps(route, stride), footsteps(Route { pieces: legs }, stride))
    expect walked.size == expected.size
    for at, point in walked { expect point.distance_to(expected[at]) < tolerance }
  }
}
