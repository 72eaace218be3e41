// Draws one form of one design in SVG, with its center at (0, 0).
import markup
import math { tau }
import ./designs { Design, RingCount }
import ./lawn
import ./route { Arc, Form, Piece, Point, Route }
import ./widths { Widths }

// Every lawn is drawn this many pixels across.
const pixels_across = 520
pub const size = F64(pixels_across)

// Neither the path nor the grass is drawn thinner than this many pixels. A browser could otherwise
// erase the path, or join each ring to the next.
const hairline = 1

pub type Strip = path | grass

// Returns the strip that's too thin to draw to scale, if either is. It compares whole numbers, so
// that a strip of exactly a pixel is never taken for a thinner one.
pub fn widened_strip(rings: RingCount, widths: Widths) -> Strip? {
  claim never panics
  claim (result is some(:path))
    == (520 * widths.path_width.units < lawn.millimeters_taken(widths, rings))
  claim (result is some(:grass)) == (520 * widths.gap.units < lawn.millimeters_taken(widths, rings))

  thinnest = i128(min(widths.path_width, widths.gap).units)
  if thinnest * pixels_across >= hairline * widths.millimeters_across(rings) { return none }
  if widths.path_width < widths.gap { :path } else { :grass }
}

pub fn number(value: F64) -> Text { value.to_fixed(2).without_trailing_zeros() }

pub fn draw(design: Design, form: Form, widths: Widths) -> Html {
  rings = design.ring_count()
  pitch = size / 2.0 / route.radius(rings, 0)
  width = match widened_strip(rings, widths) {
    none => pitch * widths.path_share()
    some(:path) => F64(hairline)
    some(:grass) => pitch - F64(hairline)
  }

  walk = route.of(design, form)

  // The clearing has the same strip of grass around it as lies between two rings.
  clearing = pitch * (route.radius(rings, rings) - 1.0) + width / 2.0
  """
    {ground(form, size / 2.0, "grass")}
    {entrance(walk.pieces[0].point_at(0.0), pitch, width)}
    <path class="walk" stroke-width="{number(width)}" d="{path_data(walk, pitch)}"/>
    {ground(form, clearing, "sand")}
    {rosette(0.7 * clearing)}
    {ring_numbers(design, pitch)}
    """
}

fn ground(form: Form, radius: F64, class: Str) -> Html {
  (corner, side) = (number(-radius), number(2.0 * radius))
  match form {
    :round => "<circle class='{class}' r='{number(radius)}'/>"
    :square => "<rect class='{class}' x='{corner}' y='{corner}' width='{side}' height='{side}'/>"
  }
}

// Carries the path a little past the edge of the lawn, with an arrow to show the way in.
fn entrance(start: Point, pitch: F64, width: F64) -> Html {
  x = start.x * pitch
  top = start.y * pitch - 1.0  // An overlap leaves no seam.
  bottom = size / 2.0 + 6.0
  """
    <rect class="sand" x="{number(x - width / 2.0)}" y="{number(top)}" width="{number(width)}" height="{number(bottom - top)}"/>
    <path class="accent" d="M{number(x)} {number(bottom + 4.0)}l7 11h-14z"/>
    """
}

fn rosette(radius: F64) -> Html {
  petal = radius / 3.0
  var petals = List<Html>()
  for index in 0..6 {
    angle = tau * F64(index) / 6.0
    (x, y) = (2.0 * petal * angle.cos(), 2.0 * petal * angle.sin())
    petals.push("<circle cx='{number(x)}' cy='{number(y)}' r='{number(petal)}'/>")
  }

  "<g class='rosette'>{petals}</g><circle class='accent' r='{number(petal / 2.0)}'/>"
}

fn ring_numbers(design: Design, pitch: F64) -> Html {
  font_size = min(0.55 * pitch, 16.0)
  var labels = List<Html>()
  for ring in design.order() {
    // The disk keeps the number readable where the path is narrower than it is.
    y = -pitch * route.radius(design.ring_count(), ring)
    labels.push("<circle class='sand' cy='{number(y)}' r='{number(0.6 * font_size)}'/>")
    labels.push("<text y='{number(y + 0.35 * font_size)}'>{ring}</text>")
  }

  "<g class='ring' font-size='{number(font_size)}'>{labels}</g>"
}

fn path_data(walk: Route, pitch: F64) -> Text {
  var data = "M {position(walk.pieces[0], 0.0, pitch)}"
  for piece in walk.pieces {
    match piece {
      :line(_, _) => data.add(" L {position(piece, 1.0, pitch)}")
      :arc(arc) => {
        // SVG finds an arc's center from its ends. On a long arc, rounding them would shift it.
        parts = (arc.sweep.abs() / (tau / 4.0)).ceil().to_int() else panic("a sweep is finite")
        radius = number(arc.radius * pitch)
        clockwise = if arc.sweep > 0.0 { 1 } else { 0 }
        for part in 1..=parts {
          end = position(piece, F64(part) / F64(parts), pitch)
          data.add(" A {radius} {radius} 0 0 {clockwise} {end}")
        }
      }
    }
  }

  data
}

fn position(piece: Piece, fraction: F64, pitch: F64) -> Text {
  point = piece.point_at(fraction)
  "{number(point.x * pitch)} {number(point.y * pitch)}"
}
