// Draws a design's rhythm in SVG, as a line that rises toward the center and falls away from it.
import markup
import ./designs { Design }
import ./figure { number }

const width = 290.0
const height = 190.0

// The chart's top left corner is at (0, 0).
pub fn draw(design: Design) -> Html {
  center = F64(design.ring_count() + 1)
  var points = List<Text>(), levels = List<Html>(), dots = List<Html>()
  for at, stop in design.stops {
    x = number(width * F64(at) / center)
    y = number(height * (1.0 - F64(stop) / center))
    points.push("{x},{y}")
    levels.push("<path class='rule' d='M0 {y}H{number(width)}'/>")
    dots.push("<circle class='accent' cx='{x}' cy='{y}' r='4'/>")
  }

  """
    {levels}
    <polyline class="trace" points="{points.join(" ")}"/>
    {dots}
    <text class="small" y="-10">center</text>
    <text class="small" y="{number(height + 22.0)}">outside</text>
    """
}
