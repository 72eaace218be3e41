// The middle line of a path, as it lies on the lawn.
//
// Distances are in pitches. A pitch is the distance from the middle of one ring to the middle of
// the next. The labyrinth's center is at (0, 0), and y grows toward the entrance.
import math { tau }
import ./designs { Design, RingCount }
import ./turns { Turn }

pub data Point { x: F64, y: F64 }

pub fn Point.distance_to(self, other: Point) -> F64 { (other.x - @x).hypot(other.y - @y) }

fn Point.angle_to(self, other: Point) -> F64 { (other.y - @y).atan2(other.x - @x) }

const origin = Point { x: 0.0, y: 0.0 }

// Angles are in radians, and grow clockwise as seen from above.
pub data Arc { center: Point, radius: F64, start: F64, sweep: F64 }

pub type Piece = line(from: Point, to: Point) | arc(Arc)

pub fn Piece.length(self) -> F64 {
  match self {
    :line(from, to) => from.distance_to(to)
    :arc(arc) => arc.radius * arc.sweep.abs()
  }
}

// Returns the point that's this fraction of the way along.
pub fn Piece.point_at(self, fraction: F64) -> Point {
  match self {
    :line(from, to) => Point {
      x: from.x + (to.x - from.x) * fraction,
      y: from.y + (to.y - from.y) * fraction,
    }
    :arc(arc) => {
      angle = arc.start + arc.sweep * fraction
      Point {
        x: arc.center.x + arc.radius * angle.cos(),
        y: arc.center.y + arc.radius * angle.sin(),
      }
    }
  }
}

// Returns the one piece that these two make, if `next` carries on along the same line or circle. A
// route never doubles back. The comparisons are exact, since a lane's x and a square route's
// corners are whole numbers, and bends that share a center work it out from the same numbers.
fn Piece.joined_to(self, next: Piece) -> Piece? {
  match (self, next) {
    (:line(from, _), :line(_, to)) if from.x == to.x or from.y == to.y => :line(from, to)
    (:arc(first), :arc(second)) if first.center == second.center => {
      :arc(Arc { ..first, sweep: first.sweep + second.sweep })
    }
    else => none
  }
}

// The pieces run from the edge of the lawn to the center.
pub data Route { pieces: List<Piece> }

pub fn Route.length(self) -> F64 { @pieces.sum(piece => piece.length()) }

// Returns the same route, with one piece for each straight line or circle that it follows.
pub fn Route.legs(self) -> List<Piece> {
  var legs = List<Piece>()
  for piece in @pieces {
    if piece.length() == 0.0 { continue }
    if legs.last()?.joined_to(piece) is some(longer) {
      legs[legs.size - 1] = longer
    } else {
      legs.push(piece)
    }
  }

  legs
}

// Returns how far a ring is from the center. For stop 0, that's the edge of the lawn. The innermost
// ring is at 2, which leaves room for a clearing, and for the lanes of the turns next to it.
pub fn whole_radius(rings: RingCount, stop: Int) -> Int { rings + 2 - stop }

pub fn radius(rings: RingCount, stop: Int) -> F64 { F64(whole_radius(rings, stop)) }

pub type Form = round | square

pub fn of(design: Design, form: Form) -> Route {
  match form {
    :round => round(design)
    :square => square(design)
  }
}

fn square(design: Design) -> Route {
  rings = design.ring_count()
  all_turns = turns.of(design)
  var corners = List<Point>()
  for turn in all_turns {
    lane = F64(turn.lane(all_turns))
    corners.push(Point { x: lane, y: radius(rings, turn.from) })
    if turn.to > rings { break }

    y = radius(rings, turn.to)
    x = y * F64(turn.side.sign)
    corners.push(Point { x: lane, y })
    corners.extend([Point { x, y }, Point { x, y: -y }, Point { x: -x, y: -y }, Point { x: -x, y }])
  }

  corners.push(origin)
  Route { pieces: List.filled_by(corners.size - 1, at => :line(corners[at], corners[at + 1])) }
}

fn round(design: Design) -> Route {
  rings = design.ring_count()
  all_turns = turns.of(design)
  lane = F64(all_turns[0].lane(all_turns))
  var at = Point { x: lane, y: (radius(rings, 0).powi(2) - lane.powi(2)).sqrt() }
  var pieces = List<Piece>()
  for index, ring in design.order() {
    arriving = all_turns[index]
    on = bend(rings, ring, arriving, all_turns)
    off = bend(rings, ring, all_turns[index + 1], all_turns)

    // The entrance is at the bottom, so a walker who sets out on the left goes clockwise.
    clockwise = arriving.side is :left
    pieces.push(:line(at, on.on_lane))
    pieces.push(arc(on.center, on.on_lane, on.on_ring, clockwise == on.is_inside_ring))
    pieces.push(arc(origin, on.on_ring, off.on_ring, clockwise))
    pieces.push(arc(off.center, off.on_ring, off.on_lane, clockwise == off.is_inside_ring))
    at = off.on_lane
  }

  pieces.push(:line(at, origin))
  Route { pieces }
}

// The curve that joins a turn's lane to one of its rings. It's part of a circle that touches both.
data Bend { center: Point, on_lane: Point, on_ring: Point, is_inside_ring: Bool }

fn bend(rings: RingCount, ring: Int, turn: Turn, all_turns: [Turn]) -> Bend {
  // Each nested turn widens the bend by a pitch, so that they all curve around the same point.
  size = 0.5 + F64(turn.nested_at(ring, all_turns))
  is_inside_ring = ring == turn.outer()
  ring_radius = radius(rings, ring)
  from_origin = if is_inside_ring { ring_radius - size } else { ring_radius + size }

  lane = F64(turn.lane(all_turns))
  x = lane + size * F64(turn.side.sign)
  y = (from_origin.powi(2) - x.powi(2)).sqrt()
  scale = ring_radius / from_origin
  Bend {
    center: Point { x, y },
    on_lane: Point { x: lane, y },
    on_ring: Point { x: x * scale, y: y * scale },
    is_inside_ring,
  }
}

fn arc(center: Point, from: Point, to: Point, clockwise: Bool) -> Piece {
  start = center.angle_to(from)
  var sweep = center.angle_to(to) - start
  if clockwise and sweep < 0.0 { sweep += tau }
  if not clockwise and sweep > 0.0 { sweep -= tau }
  :arc(Arc { center, radius: center.distance_to(from), start, sweep })
}
