// These tests read the SVG back, and measure it as a planner with a ruler would.
import ./designs

// Returns each piece of text that lies between these two.
fn between(svg: Str, opening: Str, closing: Str) -> List<Text> {
  svg.split_text(opening).list()[1..].map(rest => "{rest.cut_text(closing).0}")
}

fn read_number(text: Str) -> F64 { text.to_float() else panic("it's a number") }

// Returns the length of an SVG path, which has to be one unbroken stroke that ends at (0, 0). Each
// arc has to set out in the direction that the walker is facing, so none can bulge the wrong way.
fn measure(data: Str) -> F64 {
  words = data.words().list()
  expect words[0] == "M"

  var x = read_number(words[1]), y = read_number(words[2]), at = 3, length = 0.0
  var heading = 0.0
  while at < words.size {
    is_arc = words[at] == "A"
    expect is_arc or words[at] == "L"
    next = at + if is_arc { 8 } else { 3 }
    (to_x, to_y) = (read_number(words[next - 2]), read_number(words[next - 1]))
    chord = (to_x - x).hypot(to_y - y)
    direction = (to_y - y).atan2(to_x - x)
    if is_arc {
      expect words[at + 4] == "0"  // It goes the short way around.
      radius = read_number(words[at + 1])
      half_sweep = (chord / radius / 2.0).asin()
      length += 2.0 * radius * half_sweep

      veer = if words[at + 5] == "1" { half_sweep } else { -half_sweep }
      expect (direction - veer - heading).cos() > 0.999
      heading = direction + veer
    } else if chord > 0.0 {
      length += chord
      heading = direction
    }

    x = to_x
    y = to_y
    at = next
  }

  expect x == 0.0 and y == 0.0
  length
}

test "the widths and the walking lengths are those of the paths as drawn" {
  set_time_limit(120s)
  rings = each(1..=11)
  for design in designs.all(rings) {
    svg = draw(rings, [design], 1, Lawn { path_width: 0.75, gap: 0.25 })
    across = read_number(between(svg, "needs a lawn ", " m")[0])
    expect between(svg, "<circle class='grass' r='", "'") == ["260"]
    expect svg.contains("<rect class='grass' x='-260' y='-260' width='520' height='520'/>")
    meters_per_pixel = across / 520.0

    paths = between(svg, `<path class="walk" `, "/>")
    captions = between(svg, `<text class="caption"`, " form<")
    expect paths.size == 2 and captions.size == 2
    for at, path in paths {
      width = read_number(between(path, `stroke-width="`, `"`)[0])
      expect (width * meters_per_pixel - 0.75).abs() < 0.001

      data = between(path, ` d="`, `"`)[0]
      expect captions[at].ends_with(if data.contains("A") { "round" } else { "square" })

      // The caption is rounded to 0.1 m, and the path to 0.01 pixels.
      told = read_number(between(captions[at], ">", " m ")[0])
      expect (measure(data) * meters_per_pixel - told).abs() < 0.06
    }
  }
}
