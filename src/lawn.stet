// Turns a route's pitches into meters.
import ./designs { Design, RingCount }
import ./route { Form }

pub type Meters = Decimal(3)

pub type Width = Meters where it > 0, "has to be more than 0"

// `gap` is the strip of grass between one ring and the next.
pub data Lawn { path_width: Width, gap: Width }

fn meters(width: Width) -> F64 { F64(width.units) / 1000.0 }

pub fn Lawn.pitch(self) -> F64 { meters(@path_width) + meters(@gap) }

// Returns the fraction of a pitch that the path takes up.
pub fn Lawn.path_share(self) -> F64 { meters(@path_width) / @pitch() }

// Returns the length of the path's middle line, from the edge of the lawn to the very center.
pub fn Lawn.walking_length(self, design: Design, form: Form) -> F64 {
  route.of(design, form).length() * @pitch()
}

// Returns the diameter of the round form, which is also the side of the square one.
pub fn Lawn.across(self, rings: RingCount) -> F64 { 2.0 * route.radius(rings, 0) * @pitch() }

pub fn Lawn.describe(self, rings: RingCount) -> Text {
  path = @path_width.text().without_trailing_zeros()
  gap = @gap.text().without_trailing_zeros()
  "A path {path} m wide, with {gap} m of grass between rings, needs a lawn {length_text(@across(rings))} across."
}

pub fn length_text(length: F64) -> Text { "{length.to_fixed(1)} m" }
