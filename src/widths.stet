// The widths of the path and the grass, which turn a route's pitches into meters.
import ./designs { Design, RingCount }
import ./route { Form }

pub type Meters = Decimal(3)

pub type Width = Meters where it > 0, "has to be more than 0"

// `gap` is the strip of grass between one ring and the next.
pub data Widths { path_width: Width, gap: Width }

fn meters(width: Width) -> F64 { F64(width.units) / 1000.0 }

pub fn Widths.pitch(self) -> F64 { meters(@path_width) + meters(@gap) }

// Returns the fraction of a pitch that the path takes up.
pub fn Widths.path_share(self) -> F64 { meters(@path_width) / @pitch() }

// Returns the length of the path's middle line, from the edge of the lawn to the very center.
pub fn Widths.walking_length(self, design: Design, form: Form) -> F64 {
  route.of(design, form).length() * @pitch()
}

// Returns the diameter of the round clearing, which is also the side of the square one.
pub fn Widths.clearing(self) -> Meters { @path_width * 3 + @gap * 2 }

// Returns the diameter of the round form, which is also the side of the square one. It's exact for
// any widths, which neither a float nor an Int would be.
pub fn Widths.millimeters_across(self, rings: RingCount) -> i128 {
  2 * route.whole_radius(rings, 0) * (i128(@path_width.units) + @gap.units)
}
