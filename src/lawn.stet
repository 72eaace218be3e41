// How large a lawn a labyrinth needs, and how wide a path fits on the planner's lawn.
import ./designs { RingCount }
import ./route
import ./widths { Meters, Width, Widths }

// How far across the planner's own lawn is, in meters.
pub type Span = Decimal(1) where it > 0, "has to be more than 0"

// The clearing, a gap and a path on each side for each ring, and then a gap and half a path.
spec fn millimeters_with(path: Int, gap: Int, rings: Int) -> Int {
  (3 * path + 2 * gap) + 2 * rings * (gap + path) + (2 * gap + path)
}

pub spec fn millimeters_taken(widths: Widths, rings: Int) -> Int {
  millimeters_with(widths.path_width.units, widths.gap.units, rings)
}

// Returns the size of lawn to ask for, in tenths of a meter.
pub fn tenths_needed(rings: RingCount, widths: Widths) -> i128 {
  claim never panics
  claim millimeters_taken(widths, rings) <= 100 * result < millimeters_taken(widths, rings) + 100

  widths.millimeters_across(rings).div_round(100, :ceiling) else never
}

// `path` is in millimeters.
pub spec fn fits(span: Span, rings: Int, path: Int, gap: Width) -> Bool {
  millimeters_with(path, gap.units, rings) <= 100 * span.units
}

// The path is whole centimeters, and fits, and wouldn't if it were a centimeter wider.
pub spec fn is_widest(widths: Widths, span: Span, rings: Int) -> Bool {
  path = widths.path_width.units
  path % 10 == 0
    and fits(span, rings, path, widths.gap)
    and not fits(span, rings, path + 10, widths.gap)
}

// Returns the width of the widest path that fits, in whole centimeters. It's below 1 if none does.
fn centimeters_that_fit(span: Span, rings: RingCount, gap: Width) -> i128 {
  widest_pitch = 100 * i128(span.units) / (2 * route.whole_radius(rings, 0))
  (widest_pitch - gap.units) / 10
}

pub fn has_room(span: Span, rings: RingCount, gap: Width) -> Bool {
  claim never panics
  claim result == fits(span, rings, 10, gap)

  centimeters_that_fit(span, rings, gap) >= 1
}

// A Width counts its millimeters in an Int, so this is the widest path of whole centimeters that
// it can hold.
const max_path_millimeters = Int.max_value() / 10 * 10

// Returns the widths that fill a lawn, or none if it has no room or a Width can't hold its path.
pub fn fitted(span: Span, rings: RingCount, gap: Width) -> Widths? {
  claim never panics
  claim if result is some(widths) { widths.gap == gap and is_widest(widths, span, rings) }
  claim (result is none)
    == (not fits(span, rings, 10, gap) or fits(span, rings, max_path_millimeters + 10, gap))

  millimeters = try Int.of(10 * centimeters_that_fit(span, rings, gap))
  Widths { path_width: try Width.of(Meters.units(millimeters)), gap }
}
