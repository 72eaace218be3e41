// Chooses the designs to show, and their order.
import ./designs { Design, RingCount }
import ./features { Feature }
import ./rhythm

pub data Wishes { required: List<Feature> = [], preferred: List<Feature> = [] }

fn Wishes.allow(self, design: Design) -> Bool {
  @required.all(feature => features.has(design, feature))
}

// A preference that's given twice counts once.
pub fn Wishes.preferences_met(self, design: Design) -> Int {
  claim result
    == Feature.all.count(feature => @preferred.has(feature) and features.has(design, feature))

  features.of(design).count(feature => @preferred.has(feature))
}

// The better design has the smaller key.
fn Wishes.sort_key(self, design: Design) -> (Int, Int) {
  claim never panics
  claim result.0 == -@preferences_met(design) and result.1 == -rhythm.of(design).total()

  (-@preferences_met(design), -rhythm.of(design).total())
}

// A design only gives way to a reversal that the planner could have in its place. Between equals,
// the first in numerical order stays.
fn Wishes.sets_aside(self, design: Design) -> Bool {
  claim never panics

  reversal = design.reversed()
  @allow(reversal) and (@sort_key(reversal), reversal.stops) < (@sort_key(design), design.stops)
}

// Other modules can't make or change one, so each that they see is as `rank` left it.
pub type Ranking {
  pub readonly rings: RingCount,
  pub readonly possible: Size,            // how many designs have this many rings
  pub readonly allowed: Size,             // how many of those have the required features
  pub readonly best_first: List<Design>,  // those left once reversed duplicates are set aside
}

spec fn has_required(design: Design, wishes: Wishes) -> Bool {
  every feature in wishes.required { features.has(design, feature) }
}

spec fn is_no_worse(a: Design, b: Design, wishes: Wishes) -> Bool {
  if wishes.preferences_met(a) == wishes.preferences_met(b) {
    rhythm.of(a).total() >= rhythm.of(b).total()
  } else {
    wishes.preferences_met(a) > wishes.preferences_met(b)
  }
}

// Between equals, the first in numerical order is ahead. No design is ahead of itself.
spec fn is_ahead(a: Design, b: Design, wishes: Wishes) -> Bool {
  is_no_worse(a, b, wishes) and (not is_no_worse(b, a, wishes) or a.stops < b.stops)
}

pub fn rank(rings: RingCount, wishes: Wishes) -> Ranking {
  spec shown = result.best_first

  claim result.rings == rings
  claim every design in shown {
    design.ring_count() == rings and has_required(design, wishes)
  }

  claim every design in shown {
    if shown.has(design.reversed()) { design.reversed() == design }
  }

  claim every j in 0..shown.size {
    every i in 0..j { is_ahead(shown[i], shown[j], wishes) }
  }

  claim every j in 0..shown.size {
    every i in 0..j { shown[i] != shown[j] }
  }

  // Nothing that the planner could have is lost, unless it's for a reversal that's ahead of it.
  claim every design: Design {
    if design.ring_count() == rings and has_required(design, wishes) and not shown.has(design) {
      shown.has(design.reversed()) and is_ahead(design.reversed(), design, wishes)
    }
  }

  possible = designs.all(rings)
  allowed = possible.filter(design => wishes.allow(design))
  distinct = allowed.filter(design => not wishes.sets_aside(design))
  best_first = wishes.sorted(distinct)

  prove every design: Design {
    best_first.has(design)
      == (design.ring_count() == rings and wishes.allow(design) and not wishes.sets_aside(design))
  } by {
    prove allowed.has(design) == (possible.has(design) and wishes.allow(design))
    prove distinct.has(design) == (allowed.has(design) and not wishes.sets_aside(design))
  }

  prove every design: Design {
    if design.ring_count() == rings
        and has_required(design, wishes)
        and not best_first.has(design) {
      best_first.has(design.reversed()) and is_ahead(design.reversed(), design, wishes)
    }
  } by {
    keeps_just_one(design, wishes)
  }

  Ranking { rings, possible: possible.size, allowed: allowed.size, best_first }
}

fn Wishes.sorted(self, unsorted: [Design]) -> List<Design> {
  proved require designs.is_ascending(unsorted)
  claim every design: Design { result.has(design) == unsorted.has(design) }
  claim every j in 0..result.size {
    every i in 0..j { is_ahead(result[i], result[j], self) }
  }

  sorted = unsorted.sorted_by(design => @sort_key(design))
  prove every j in 0..sorted.size {
    every i in 0..j { not (@sort_key(sorted[j]) < @sort_key(sorted[i])) }
  }

  sorted
}

// Of a design and its reversal, the planner's wishes never set aside both, and never keep both.
proof fn keeps_just_one(design: Design, wishes: Wishes) {
  spec reversal = design.reversed()
  claim if wishes.sets_aside(design) {
    wishes.allow(reversal)
      and not wishes.sets_aside(reversal)
      and is_ahead(reversal, design, wishes)
  }

  claim if wishes.allow(design) and wishes.allow(reversal) and reversal != design {
    wishes.sets_aside(design) or wishes.sets_aside(reversal)
  }

  designs.reversing_twice_changes_nothing(design)
}
