// What the tests of several modules share. The formulas here have to stay apart from the code that
// they check.
import ./designs { Design }
import ./lawn { Span }
import ./route { Form }
import ./svg
import ./widths { Width, Widths }

// These are the defaults that README.md gives.
pub const default_widths = Widths { path_width: 0.6, gap: 0.3 }

// A width that's never too large to stake. With eleven rings, a path and a gap of the largest take
// a lawn of almost 1,000 m.
pub type StakableMillimeters = Int where 1 <= it <= 19_230

// A plan and a table of pegs both measure from here.
pub const center = svg.Point { x: 0.0, y: 0.0 }

// Returns the design that walks its rings in this order.
pub fn design(order: [Int]) -> Design {
  designs.all(order.size).first_where(found => found.order() == order)
    else panic("the order's turns don't cross")
}

// Returns one of the designs with this many rings. Any number picks one.
pub fn any_design(rings: designs.RingCount, pick: u16) -> Design {
  found = designs.all(rings)
  found[Int(pick) % found.size]
}

// The clearing has a gap and a path around it for each ring, and then a gap and half a path.
pub fn millimeters_across(rings: Int, widths: Widths) -> i128 {
  (path, gap) = (i128(widths.path_width.units), i128(widths.gap.units))
  3 * path + 2 * gap + 2 * rings * (gap + path) + 2 * gap + path
}

// Widens the path by a centimeter at a time, for as long as the labyrinth fits.
pub fn widest_by_trial(span: Span, rings: Int, gap: Width) -> Widths? {
  var widest: Widths? = none, next = Widths { path_width: 0.01, gap }
  while millimeters_across(rings, next) <= 100 * span.units {
    widest = next
    next.path_width += 0.01
  }

  widest
}

// `millimeters` is a round lawn's diameter, or a square one's side.
pub data LawnTold { shape: Form, millimeters: i128 }

// Reads the sentence on the lawn as a planner would: the lawn is round, unless it says otherwise.
pub fn lawn_told(text: Str) -> LawnTold {
  for (shape, before, after) in [
    (Form.round, "needs a lawn ", " m across."),
    (Form.square, "needs a square lawn ", " m on each side."),
  ] {
    rest = text.cut_text(before).1 else continue
    (meters, some(tenths)) = rest.cut_text(after).0.cut('.') else panic("the size has a point")
    expect tenths.size == 1
    return LawnTold { shape, millimeters: 1000 * i128.parse(meters) + 100 * i128.parse(tenths) }
  }

  panic("a sentence gives the lawn's size")
}

// The size in a sentence on the lawn has to hold the labyrinth, with less than 0.1 m to spare.
pub fn expect_lawn_fits(sentence: Str, rings: Int, widths: Widths, shape: Form = :round) {
  told = lawn_told(sentence)
  needed = millimeters_across(rings, widths)
  expect told.shape == shape and needed <= told.millimeters < needed + 100
}

// A pixel is a 520th of the labyrinth's true size.
const pixels_across = 520

pub fn meters_per_pixel(lawn_millimeters: i128) -> F64 {
  F64(lawn_millimeters) / 1000.0 / F64(pixels_across)
}

// Returns what a sheet adds to its sentence on the lawn.
pub fn scale_warning(rings: Int, widths: Widths) -> Text {
  var warning = ""
  for (name, width) in [("path", widths.path_width), ("grass", widths.gap)] {
    if pixels_across * i128(width.units) < millimeters_across(rings, widths) {
      warning.add(" Not to scale: the {name} is drawn wider so that it shows.")
    }
  }

  warning
}
