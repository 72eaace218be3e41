// The middle line of a path, as it lies on the lawn.
//
// Distances are in pitches. A pitch is the distance from the middle of one ring to the middle of
// the next. The labyrinth's center is at (0, 0), and y grows toward the entrance.
import ./designs { Design }
import ./turns

pub data Point { x: F64, y: F64 }

pub fn Point.distance_to(self, other: Point) -> F64 { (other.x - @x).hypot(other.y - @y) }

pub type Piece = | line(from: Point, to: Point)

pub fn Piece.length(self) -> F64 {
  match self {
    :line(from, to) => from.distance_to(to)
  }
}

// Returns the point that's this fraction of the way along.
pub fn Piece.point_at(self, fraction: F64) -> Point {
  match self {
    :line(from, to) => Point {
      x: from.x + (to.x - from.x) * fraction,
      y: from.y + (to.y - from.y) * fraction,
    }
  }
}

// The pieces run from the edge of the lawn to the center.
pub data Route { pieces: List<Piece> }

pub fn Route.length(self) -> F64 { @pieces.sum(piece => piece.length()) }

// Returns how far a ring is from the center. For stop 0, that's the edge of the lawn. The innermost
// ring is at 2, which leaves room for a clearing, and for the lanes of the turns next to it.
pub fn radius(design: Design, stop: Int) -> F64 { F64(design.ring_count() + 2 - stop) }

pub fn square(design: Design) -> Route {
  all_turns = turns.of(design)
  var corners = List<Point>()
  for turn in all_turns {
    lane = F64(turn.lane(all_turns))
    corners.push(Point { x: lane, y: radius(design, turn.from) })
    if turn.to > design.ring_count() { break }

    y = radius(design, turn.to)
    x = y * F64(turn.side.sign)
    corners.push(Point { x: lane, y })
    corners.extend([Point { x, y }, Point { x, y: -y }, Point { x: -x, y: -y }, Point { x: -x, y }])
  }

  corners.push(Point { x: 0.0, y: 0.0 })
  Route { pieces: List.filled_by(corners.size - 1, at => :line(corners[at], corners[at + 1])) }
}
