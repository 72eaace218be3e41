// The features that a planner can require or prefer.
import ./designs { Design }

pub type Feature =
  | early_center  // reaches the innermost ring in the first third of its rings
  | late_edge     // reaches the outermost ring in the last third of its rings
  | deep_entry    // doesn't begin on the outermost ring
  | far_finish    // doesn't end on the innermost ring
  | gentle        // never moves more than three rings at once
  | symmetric     // is its own reversal

// Returns the name that's typed on the command line.
pub fn Feature.label(self) -> Text { @name.replace("_", "-") }

// The table of features in README.md, in terms of a design's stops. A ring is in the first third,
// rounded up, if fewer than a third of the rings are walked before it.
spec fn is_true_of(feature: Feature, stops: [Int]) -> Bool {
  rings = stops.size - 2
  match feature {
    :early_center => any at in 1..=rings { stops[at] == rings and 3 * (at - 1) < rings }
    :late_edge => any at in 1..=rings { stops[at] == 1 and 3 * (rings - at) < rings }
    :deep_entry => stops.get(1) != 1
    :far_finish => stops.get(rings) != rings
    :gentle => every at in 0..=rings { (stops[at + 1] - stops[at]).abs() <= 3 }
    :symmetric => every at in 0..stops.size { stops[at] + stops[rings + 1 - at] == rings + 1 }
  }
}

pub fn has(design: Design, feature: Feature) -> Bool {
  claim result == is_true_of(feature, design.stops)

  order = design.order()
  innermost = design.ring_count()
  third = innermost.ceil_div(3)
  match feature {
    :early_center => order.first_items(third).has(innermost)
    :late_edge => order.last_items(third).has(1)
    :deep_entry => order.first() != 1
    :far_finish => order.last() != innermost
    :gentle => design.steps().all(step => -3 <= step <= 3)
    :symmetric => design == design.reversed()
  }
}

pub fn of(design: Design) -> List<Feature> {
  claim every feature: Feature {
    result.count_of(feature) == if has(design, feature) { 1 } else { 0 }
  }

  Feature.all.filter(feature => has(design, feature))
}
