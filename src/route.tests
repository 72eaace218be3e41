// There are few enough designs that these tests try every one.
import ./designs

fn Point.cell(self) -> (Int, Int) {
  (
    @x.round().to_int() else panic("it's on the lawn"),
    @y.round().to_int() else panic("it's on the lawn"),
  )
}

// Returns the cells of a grid that a square route passes through, in order.
fn cells(route: Route) -> List<(Int, Int)> {
  var walked: List<(Int, Int)> = [route.pieces[0].point_at(0.0).cell()]
  for piece in route.pieces {
    expect piece.point_at(0.0).cell() == walked.last()
    (goal_x, goal_y) = piece.point_at(1.0).cell()
    while walked.last() is some((x, y)) and (x, y) != (goal_x, goal_y) {
      expect x == goal_x or y == goal_y
      walked.push((x + (goal_x - x).sign(), y + (goal_y - y).sign()))
    }
  }

  walked
}

test "a square route steps on each cell around the clearing exactly once" {
  rings = each(1..=11)
  for design in designs.all(rings) {
    route = square(design)
    walked = cells(route)
    expect Set.of(walked).size == walked.size
    expect walked[0].1 == rings + 2
    expect walked.last_items(2) == [(0, 1), (0, 0)]

    between = walked[1..walked.size - 2]
    expect between.all(((x, y)) => 2 <= max(x.abs(), y.abs()) <= rings + 1)
    expect between.size == (2 * rings + 3).pow(2) - 9
    expect route.length() == F64(walked.size - 1)
  }
}

test "a square route passes behind the center once on each ring, in the design's order" {
  rings = each(1..=11)
  for design in designs.all(rings) {
    behind = cells(square(design)).filter(((x, y)) => x == 0 and y < 0)
    expect behind.map(((_, y)) => rings + 2 + y) == design.order()
  }
}
