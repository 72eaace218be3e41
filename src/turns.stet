// Gives each of a design's turns a lane. Lanes run side by side from the entrance to the center,
// and are the same in the round form and the square one.
import ./designs { Design }

// The sides are as seen from the entrance.
pub table Side | sign: Int {
  left         | -1
  right        | 1
}

pub data Turn { from: Int, to: Int, side: Side }

pub fn Turn.outer(self) -> Int { min(@from, @to) }
pub fn Turn.inner(self) -> Int { max(@from, @to) }

// Returns the turns in the order that they're walked. The last is always on the right.
pub fn of(design: Design) -> List<Turn> {
  last = design.ring_count()
  List.filled_by(last + 1, at => Turn {
    from: design.stops[at],
    to: design.stops[at + 1],
    side: if at % 2 == last % 2 { :right } else { :left },
  })
}

// Returns how many lanes the turn is to the right of the center. A turn lies one lane further out
// than the one around it. The right side begins at lane 0, so that the path meets the center head
// on.
pub fn Turn.lane(self, turns: [Turn]) -> Int {
  depth = turns.count(other => {
    other.side == @side and other.outer() < @outer() and @inner() < other.inner()
  })

  match @side {
    :left => -1 - depth
    :right => depth
  }
}

// Returns how many turns lie snugly inside this one at one of its ends, each beginning on the ring
// next to the last. Together they go around the same corner.
pub fn Turn.nested_at(self, stop: Int, turns: [Turn]) -> Int {
  same_side = turns.filter(other => other.side == @side)
  is_outer = stop == @outer()
  ends = same_side.map(other => if is_outer { other.outer() } else { other.inner() })
  direction = if is_outer { 1 } else { -1 }

  var nested = 0
  while ends.has(stop + direction * (nested + 1)) { nested += 1 }
  nested
}
