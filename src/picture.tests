// These tests ask what a browser would show for a sheet. They know nothing of its layout.
import ./designs { RingCount }
import ./helpers
import ./sheet
import ./svg { Element, Point, read_number }
import ./widths { Width, Widths }

// Any other element or attribute might hide, clip or move what's drawn, or leave SVG's namespace.
table attributes_allowed(element: Str) -> Str? {
  "title" or "style" => ""
  "g"                => "class transform font-size"
  "rect"             => "class x y width height"
  "circle"           => "class cx cy r"
  "path"             => "class d stroke-width"
  "polyline"         => "class points"
  "text"             => "class x y"
  else               => none
}

fn expect_plain_svg(element: Element) {
  allowed = attributes_allowed(element.name) else panic("a sheet has no other elements")
  expect element.attributes.all((name, _) => allowed.words().has(name))
  expect element.name == "g" or element.children.is_empty()
  for child in element.children { expect_plain_svg(child) }
}

// A browser draws a file only if it's an svg element in SVG's namespace, and has a size.
fn expect_opens(page: Element) {
  expect page.name == "svg" and page.attribute("xmlns") == "http://www.w3.org/2000/svg"
  expect page.attributes.keys().sorted() == ["height", "viewBox", "width", "xmlns"]

  (width, height) = (page.number("width"), page.number("height"))
  expect width > 0.0 and height > 0.0 and page.attribute("viewBox") == "0 0 {width} {height}"
  for child in page.children { expect_plain_svg(child) }
}

data Bounds { left: F64, top: F64, right: F64, bottom: F64 }

fn Bounds.overlaps(self, other: Bounds) -> Bool {
  @left < other.right and other.left < @right and @top < other.bottom and other.top < @bottom
}

// What an element inherits from the groups that it's in.
data Context {
  origin: Point = Point { x: 0.0, y: 0.0 },
  style: Map<Text, Text> = Map(),
  selectors: List<Text> = [],  // those that pick out one of the groups
  plan: Int? = none,           // where the plan that it's part of begins, among the marks
}

fn Context.enter(self, element: Element, rules: Map<Text, List<Text>>) -> Context {
  var inner = copy self
  if element.attributes.has("transform") {
    inner.origin = Point { x: @origin.x + element.offset().x, y: @origin.y + element.offset().y }
  }

  for name in ["font-size", "stroke-width"] {
    if element.attributes.get(name) is some(value) { inner.style[name] = value }
  }

  classes = element.attributes.get("class") else ""
  own = [element.name] + classes.words().map(class => ".{class}")
  inner.selectors.append(own)
  for selectors, declarations in rules {
    applies = selectors.split_text(", ").any(selector => match selector.cut(' ') {
      (group, some(member)) => @selectors.has(group) and own.has(member)
      (_, none) => own.has(selector)
    })

    if not applies { continue }
    for declaration in declarations {
      (name, some(value)) = declaration.cut(':') else panic("a declaration has a value")
      expect name is "fill" | "stroke" | "stroke-width" | "font-family" | "font-size"
        | "text-anchor" | "word-spacing"
      inner.style[name] = value.trim()
    }
  }

  inner
}

fn Context.pixels(self, name: Str) -> F64 {
  read_number((@style.get(name) else "0").trim_suffix("px"))
}

// No font is at hand, so this goes by DejaVu Serif, the wider of the two that a sheet names. Its
// digits are 0.64 of its size across, and its other characters about half.
fn text_outline(text: Element, context: Context) -> List<Point> {
  size = context.pixels("font-size")
  width = text.text.bytes.sum(byte => size * if byte.is_digit() { 0.64 } else { 0.5 })
    + F64(text.text.count(" ")) * context.pixels("word-spacing")
  anchor = context.style.get("text-anchor") else "start"
  expect size > 0.0 and anchor is "start" | "middle"

  x = text.number("x") - if anchor == "middle" { width / 2.0 } else { 0.0 }
  y = text.number("y")
  [Point { x, y: y - 0.76 * size }, Point { x: x + width, y: y + 0.24 * size }]
}

// Reads a rule, as in "M48 0H1472", or an arrow, as in "M0 270l7 11h-14z".
fn ornament_outline(data: Str) -> List<Point> {
  numbers = data.split_in(ascii_set("MHlhz ")).filter_map(word => word.to_float())
  match ("{data.bytes.filter(byte => byte.is_letter()).utf8_lossy()}"[..], numbers[..]) {
    ("MH", [x, y, end]) => [Point { x, y }, Point { x: end, y }]
    ("Mlhz", [x, y, across, down, back]) => [
      Point { x, y },
      Point { x: x + across, y: y + down },
      Point { x: x + across + back, y },
    ]
    else => panic("a sheet has no other paths")
  }
}

// Returns points that reach as far as the shape does in each direction, but for its stroke.
fn outline(shape: Element, context: Context) -> List<Point> {
  match shape.name {
    "text" => text_outline(shape, context)
    "rect" => {
      (x, y) = (shape.number("x"), shape.number("y"))
      [Point { x, y }, Point { x: x + shape.number("width"), y: y + shape.number("height") }]
    }
    "circle" => {
      (x, y, r) = (shape.number("cx"), shape.number("cy"), shape.number("r"))
      [Point { x: x - r, y: y - r }, Point { x: x + r, y: y + r }]
    }
    "polyline" => shape.attribute("points").words().map(pair => {
      (x, some(y)) = pair.cut(',') else panic("a point has two numbers")
      Point { x: read_number(x), y: read_number(y) }
    })
    "path" if shape.kind() == "path.walk" => shape.stroke().footsteps(20.0)
    else => ornament_outline(shape.attribute("d"))
  }
}

// A shape or a line of text, as it's painted on the page.
data Mark { kind: Text, is_words: Bool, fill: Text?, plan: Int?, bounds: Bounds }

// Adds an element's marks, in the order that a browser paints them.
fn paint(element: Element, outer: Context, rules: Map<Text, List<Text>>, edit marks: List<Mark>) {
  var context = outer.enter(element, rules)
  if element.name is "svg" | "g" | "title" | "style" {
    if not element.all("path.walk").is_empty() { context.plan = marks.size }
    for child in element.children { paint(child, context, rules, edit marks) }
    return
  }

  points = outline(element, context)
  xs = points.map(point => context.origin.x + point.x).sorted_by(x => x)
  ys = points.map(point => context.origin.y + point.y).sorted_by(y => y)
  spread = max(context.pixels("stroke-width"), 1.0) / 2.0
  marks.push(Mark {
    kind: element.kind(),
    is_words: element.name == "text",
    fill: context.style.get("fill"),
    plan: context.plan,
    bounds: Bounds {
      left: xs[0] - spread,
      top: ys[0] - spread,
      right: xs[xs.size - 1] + spread,
      bottom: ys[ys.size - 1] + spread,
    },
  })
}

// Nothing is painted over words, and nothing over a plan but its own parts. figure.tests says what
// those are, and where they lie.
fn expect_nothing_covered(page: Element) {
  var marks = List<Mark>()
  paint(page, Context {}, page.style_rules(), edit marks)
  expect marks.any(mark => mark.is_words) and marks.any(mark => mark.kind == "path.walk")

  paper = marks[0]
  expect paper.kind == "rect.paper"
  for at, mark in marks {
    if not mark.is_words and mark.plan is none { continue }
    expect mark.bounds.overlaps(paper.bounds) and mark.fill != paper.fill

    covering = marks[at + 1..].filter(later => {
      later.bounds.overlaps(mark.bounds) and (mark.is_words or later.plan != mark.plan)
    })

    expect covering.map(later => "{later.kind} covers {mark.kind}") == []
  }
}

// This has to hold for every sheet.
pub fn expect_picture(page: Element) {
  expect_opens(page)
  expect_nothing_covered(page)
}

test "any sheet is a picture" (rings: RingCount, picks: [u16; 3], rank: u16, widths: Widths) {
  set_time_limit(120s)
  chosen = picks.map(pick => helpers.any_design(rings, pick))
  expect_picture(svg.parse(sheet.draw(rings, chosen, 1 + Int(rank) % 1828, widths)))
}

// The widest widths make the longest lines of text.
test "a sheet is a picture with any number of rings, and the narrowest and widest widths" {
  set_time_limit(120s)
  rings = each(1..=11)
  widest: Width = 9_223_372_036_854_775.807
  widths = each(
    helpers.default_widths,
    Widths { path_width: 0.001, gap: widest },
    Widths { path_width: widest, gap: 0.001 },
    Widths { path_width: widest, gap: widest },
  )

  expect_picture(svg.parse(sheet.draw(rings, designs.all(rings).first_items(2), 1, widths)))
}
