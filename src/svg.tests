// Reads SVG back for the tests. It shares no code with the program, so that it can't share a slip.

pub data Element {
  name: Text,
  attributes: Map<Text, Text> = Map(),
  text: Text = "",
  children: List<Element> = [],
}

// Returns the outermost element. A browser shows an error for XML that isn't well formed, so this
// accepts only that, and only the part of it with no entities, comments or text between elements.
pub fn parse(source: Str) -> Element {
  expect source.starts_with("<") and not source.has('&')

  var open: List<Element> = [Element { name: "document" }]
  for piece in source.split('<').list()[1..] {
    (tag, some(text)) = piece.cut('>') else panic("a tag ends")
    if tag.strip_prefix("/") is some(name) {
      closed = open.pop() else panic("an element is open")
      expect closed.name == name and text.is_blank()
      open[open.size - 1].children.push(closed)
    } else if tag.strip_suffix("/") is some(inside) {
      expect text.is_blank()
      open[open.size - 1].children.push(element(inside, ""))
    } else {
      open.push(element(tag, text))
    }
  }

  expect open.size == 1 and open[0].children.size == 1
  open[0].children[0]
}

// Each attribute comes once, after a space, with its value in quotes that match.
fn element(tag: Str, text: Str) -> Element {
  name = tag.cut(' ').0
  var attributes = Map<Text, Text>(), rest = tag[name.size..]
  while not rest.is_blank() {
    (key, some(quoted)) = rest.cut('=') else panic("an attribute has a value")
    expect key.starts_with(" ") and not attributes.has(key.trim())
    expect quoted[0] is '"' | '\''

    (value, some(after)) = quoted[1..].cut(quoted[0]) else panic("a value's quote is closed")
    attributes[key.trim()] = value
    rest = after
  }

  Element { name, attributes, text }
}

// Returns the name and the class, as in "circle.grass".
pub fn Element.kind(self) -> Text {
  if @attributes.get("class") is some(class) { "{@name}.{class}" } else { @name }
}

pub fn Element.all(self, kind: Str) -> List<Element> {
  @children.filter(child => child.kind() == kind)
}

pub fn Element.only(self, kind: Str) -> Element {
  found = @all(kind)
  expect found.size == 1
  found[0]
}

pub fn Element.attribute(self, name: Str) -> Text {
  @attributes.get(name) else panic("the attribute is there")
}

// A coordinate that's left out is 0.
pub fn Element.number(self, name: Str) -> F64 { read_number(@attributes.get(name) else "0") }

pub fn read_number(text: Str) -> F64 { text.to_float() else panic("it's a number") }

// Returns the declarations for each selector in a page's style. Each has to have one line.
pub fn Element.style_rules(self) -> Map<Text, List<Text>> {
  style = @only("style").text
  rules = Map.of(style.trim().lines(), line => {
    (selector, body) = line.cut_text(" \{ ")
    ("{selector}", (body else "").trim_suffix(" }").split_text("; ").map(part => "{part}"))
  })

  expect rules.size == style.trim().lines().size
  rules
}

pub data Point { x: F64, y: F64 }

// Returns how far a group is moved. It mustn't be scaled or turned.
pub fn Element.offset(self) -> Point {
  transform = @attribute("transform")
  (x, some(y)) = transform.trim_prefix("translate(").trim_suffix(")").cut(' ')
    else panic("it's moved across and down")
  Point { x: read_number(x), y: read_number(y) }
}

// A line, or an arc whose curvature is positive if it bends clockwise.
pub data Segment { from: Point, to: Point, heading: F64, curvature: F64, length: F64 }

pub fn Segment.final_heading(self) -> F64 { @heading + @curvature * @length }

fn Segment.point_after(self, distance: F64) -> Point {
  veer = @curvature * distance / 2.0
  chord = if @curvature == 0.0 { distance } else { 2.0 * veer.sin() / @curvature }
  Point {
    x: @from.x + chord * (@heading + veer).cos(),
    y: @from.y + chord * (@heading + veer).sin(),
  }
}

pub data Stroke { segments: List<Segment> }

// Reads a path, which has to be one unbroken stroke of lines and short circular arcs.
pub fn Element.stroke(self) -> Stroke {
  data = @attribute("d")
  words = data.words().list()
  expect words[0] == "M"

  var from = Point { x: read_number(words[1]), y: read_number(words[2]) }, at = 3
  var segments = List<Segment>()
  while at < words.size {
    is_arc = words[at] == "A"
    expect is_arc or words[at] == "L"
    next = at + if is_arc { 8 } else { 3 }
    to = Point { x: read_number(words[next - 2]), y: read_number(words[next - 1]) }
    chord = (to.x - from.x).hypot(to.y - from.y)
    direction = (to.y - from.y).atan2(to.x - from.x)
    if is_arc {
      expect words[at + 1] == words[at + 2] and words[at + 4] == "0"
      radius = read_number(words[at + 1])
      half_sweep = (chord / radius / 2.0).asin()
      sign = if words[at + 5] == "1" { 1.0 } else { -1.0 }
      heading = direction - sign * half_sweep
      length = 2.0 * radius * half_sweep
      segments.push(Segment { from, to, heading, curvature: sign / radius, length })
    } else if chord > 0.0 {
      segments.push(Segment { from, to, heading: direction, curvature: 0.0, length: chord })
    }

    from = to
    at = next
  }

  Stroke { segments }
}

pub fn Stroke.start(self) -> Point { @segments[0].from }
pub fn Stroke.end(self) -> Point { @segments[@segments.size - 1].to }
pub fn Stroke.length(self) -> F64 { @segments.sum(segment => segment.length) }

// Returns points at equal distances along the stroke.
pub fn Stroke.footsteps(self, spacing: F64) -> List<Point> {
  var points = List<Point>(), along = 0.0
  for segment in @segments {
    while along < segment.length {
      points.push(segment.point_after(along))
      along += spacing
    }

    along -= segment.length
  }

  points
}

test "reads a line and then a quarter circle" {
  path = parse(`<g><path class='a' d="M 0 0 L 0 -3 A 2 2 0 0 1 2 -5"/></g>`).only("path.a").stroke()
  expect (path.length() - 6.14159).abs() < 0.00001

  // This is halfway around the arc, whose center is at (2, -3).
  halfway = path.footsteps(4.570796)[1]
  expect (halfway.x - 0.58579).abs() < 0.00001 and (halfway.y + 4.41421).abs() < 0.00001
}
