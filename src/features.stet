// The features that a planner can require or prefer.
import ./designs { Design }

pub type Feature =
  | early_center  // reaches the innermost ring in the first third of its rings
  | late_edge     // reaches the outermost ring in the last third of its rings
  | deep_entry    // doesn't begin on the outermost ring
  | far_finish    // doesn't end on the innermost ring
  | gentle        // never moves more than three rings at once
  | symmetric     // is its own reversal

// Returns the name that's typed on the command line.
pub fn Feature.label(self) -> Text { @name.replace("_", "-") }

pub fn has(design: Design, feature: Feature) -> Bool {
  order = design.order()
  innermost = design.ring_count()
  third = innermost.ceil_div(3)
  match feature {
    :early_center => order.first_items(third).has(innermost)
    :late_edge => order.last_items(third).has(1)
    :deep_entry => order.first() != 1
    :far_finish => order.last() != innermost
    :gentle => design.steps().all(step => -3 <= step <= 3)
    :symmetric => design == design.reversed()
  }
}

pub fn of(design: Design) -> List<Feature> { Feature.all.filter(feature => has(design, feature)) }
