// The ways that one path can visit concentric rings without crossing itself.
//
// A design is a list of stops. Stop 0 is the outside, the rings are numbered inward from 1, and the
// center is the stop after the last ring. The path goes nearly all the way around a ring, and then
// takes a turn to its next stop. Turn i joins stops i and i + 1, so the way in and the way to the
// center count as turns too. Turns alternate between the two sides of the labyrinth's axis.

pub const max_rings = 11

pub type RingCount = Int where 1 <= it <= max_rings, "has to be from 1 to 11"

pub type Design { pub readonly stops: List<Int> }
  claim 3 <= @stops.size <= max_rings + 2
  claim is_labyrinth(@stops)

// Two turns on one side are clear of each other if they lie apart, or one is inside the other.
spec fn are_clear(a: Int, b: Int, c: Int, d: Int) -> Bool {
  are_apart = max(a, b) < min(c, d) or max(c, d) < min(a, b)
  first_is_outside = min(a, b) < min(c, d) and max(c, d) < max(a, b)
  first_is_inside = min(c, d) < min(a, b) and max(a, b) < max(c, d)
  are_apart or first_is_outside or first_is_inside
}

// True of a path from the outside that hasn't yet repeated a stop or crossed itself.
spec fn is_walk(stops: [Int], center: Int) -> Bool {
  stops.size > 0
    and stops[0] == 0
    and (every i in 0..stops.size { 0 <= stops[i] <= center })
    and (every j in 0..stops.size {
      every i in 0..j { stops[i] != stops[j] }
    })
    and every j in 0..stops.size - 1 {
      every i in 0..j {
        if i % 2 == j % 2 { are_clear(stops[i], stops[i + 1], stops[j], stops[j + 1]) }
      }
    }
}

spec fn is_labyrinth(stops: [Int]) -> Bool {
  center = stops.size - 1
  is_walk(stops, center) and stops[center] == center
}

// Each design comes before the next in numerical order, so none is there twice.
pub spec fn is_ascending(list: [Design]) -> Bool {
  every j in 0..list.size {
    every i in 0..j { list[i].stops < list[j].stops }
  }
}

fn is_between(stop: Int, a: Int, b: Int) -> Bool { a < stop < b or b < stop < a }

// A new turn crosses an earlier one on its side if just one of its ends is inside that turn.
fn can_go_to(walk: [Int], next: Int) -> Bool {
  proved require walk.size > 0
  claim result
    == (not walk.has(next) and every turn in 0..walk.size - 1 {
      if turn % 2 == (walk.size - 1) % 2 {
        is_between(walk[walk.size - 1], walk[turn], walk[turn + 1])
          == is_between(next, walk[turn], walk[turn + 1])
      }
    })

  if walk.has(next) { return false }

  last = walk.size - 1
  for turn in 0..last {
    if turn % 2 != last % 2 { continue }
    starts_inside = is_between(walk[last], walk[turn], walk[turn + 1])
    if starts_inside != is_between(next, walk[turn], walk[turn + 1]) { return false }
  }

  true
}

// Returns every way to finish a walk, in numerical order.
fn completions(walk: [Int], rings: RingCount) -> List<Design> {
  proved require is_walk(walk, rings + 1) and walk.size <= rings + 1
  proved require every stop in walk { stop <= rings }
  claim every design in result {
    design.stops.size == rings + 2 and walk.is_prefix_of(design.stops)
  }

  claim is_ascending(result)
  claim every design: Design {
    if design.stops.size == rings + 2 and walk.is_prefix_of(design.stops) { result.has(design) }
  }

  center = rings + 1
  var found = List<Design>()
  if walk.size == center {
    if can_go_to(walk, center) { found.push(Design { stops: walk + [center] }) }
    return found
  }

  for ring in 1..center {
    invariant every design in found {
      design.stops.size == rings + 2
        and walk.is_prefix_of(design.stops)
        and design.stops[walk.size] < ring
    }

    invariant every design: Design {
      if design.stops.size == rings + 2 and walk.is_prefix_of(design.stops) {
        if design.stops[walk.size] < ring { found.has(design) }
      }
    }

    if can_go_to(walk, ring) { found.append(completions(walk + [ring], rings)) }
  }

  found
}

// Returns every design with this many rings, in numerical order.
pub fn all(rings: RingCount) -> List<Design> {
  claim every design in result { design.stops.size == rings + 2 }
  claim is_ascending(result)
  claim every design: Design {
    if design.stops.size == rings + 2 { result.has(design) }
  }

  completions([0], rings)
}

// Returns the design that walks its rings in this order, if there is one.
pub fn with_order(order: [Int]) -> Design? {
  claim if result is some(design) { design.order() == order }
  claim every design: Design {
    if design.order() == order { result is not none }
  }

  rings = try RingCount.of(order.size)
  all(rings).first_where(design => design.order() == order)
}

pub fn Design.ring_count(self) -> RingCount { @stops.size - 2 }

// Returns the rings in the order that they're walked.
pub fn Design.order(self) -> [Int] { @stops[1..@stops.size - 1] }

// Returns how many rings each turn moves toward the center, which is negative for a move outward.
pub fn Design.steps(self) -> List<Int> {
  claim result.size == @stops.size - 1
  claim every turn in 0..result.size { @stops[turn] + result[turn] == @stops[turn + 1] }

  List.filled_by(@stops.size - 1, turn => @stops[turn + 1] - @stops[turn])
}

// Returns the same walk turned inside out, as if it began at the center and the center were
// outside.
pub fn Design.reversed(self) -> Design {
  claim result.stops.size == @stops.size
  claim every i in 0..@stops.size {
    result.stops[i] + @stops[@stops.size - 1 - i] == @stops.size - 1
  }

  center = @stops.size - 1
  Design { stops: List.filled_by(@stops.size, i => center - @stops[center - i]) }
}

pub Design is Shown {
  fn text(self) -> Text { @order().map(ring => "{ring}").join(" ") }
}

pub proof fn visits_every_ring_once(design: Design, ring: Int) {
  require 1 <= ring <= design.ring_count()
  claim design.order().count_of(ring) == 1

  order = design.order()
  pigeonhole_in_range(order, stop => stop, 1, order.size + 1)
}

pub proof fn reversing_twice_changes_nothing(design: Design) {
  claim design.reversed().reversed() == design
}
