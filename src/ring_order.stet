// A ring order that the planner types, such as "3 2 1 4".
import unicode
import ./designs { Design, RingCount, max_rings }

pub data Numbers { rings: List<Int> }

pub Numbers is Shown {
  fn text(self) -> Text { @rings.map(ring => "{ring}").join(" ") }
}

pub Numbers is FromText {
  misfit = "has to be ring numbers with spaces between them"

  fn read(text: Str) -> Numbers? {
    var rings = List<Int>()
    for word in unicode.words(text) { rings.push(try word.parse_digits(10)) }
    Numbers { rings }
  }
}

fn has_each_ring_once(rings: [Int]) -> Bool {
  rings.sorted() == List.filled_by(rings.size, index => index + 1)
}

pub type RingOrder = Numbers
  where 1 <= it.rings.size <= max_rings, "has to have from 1 to 11 rings",
    has_each_ring_once(it.rings), "has to be the numbers from 1 to its count of rings, once each",
    designs.with_order(it.rings) is not none, "its turns would cross"

pub fn design(order: RingOrder) -> Design {
  claim never panics except ["deep recursion"]
  claim result.order() == order.rings

  designs.with_order(order.rings) else never
}
