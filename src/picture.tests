// These tests ask what a browser would show for a sheet. They know nothing of its layout.
import ./designs { RingCount }
import ./helpers
import ./lawn { Lawn }
import ./sheet
import ./svg { Element }

// Any other element or attribute might hide, clip or move what's drawn, or leave SVG's namespace.
table attributes_allowed(element: Str) -> Str? {
  "title" or "style" => ""
  "g"                => "class transform font-size"
  "rect"             => "class x y width height"
  "circle"           => "class cx cy r"
  "path"             => "class d stroke-width"
  "polyline"         => "class points"
  "text"             => "class x y"
  else               => none
}

fn expect_plain_svg(element: Element) {
  allowed = attributes_allowed(element.name) else panic("a sheet has no other elements")
  expect element.attributes.all((name, _) => allowed.words().has(name))
  expect element.name == "g" or element.children.is_empty()
  for child in element.children { expect_plain_svg(child) }
}

// A browser draws a file only if it's an svg element in SVG's namespace, and has a size.
fn expect_opens(page: Element) {
  expect page.name == "svg" and page.attribute("xmlns") == "http://www.w3.org/2000/svg"
  expect page.attributes.keys().sorted() == ["height", "viewBox", "width", "xmlns"]

  (width, height) = (page.number("width"), page.number("height"))
  expect width > 0.0 and height > 0.0 and page.attribute("viewBox") == "0 0 {width} {height}"
  for child in page.children { expect_plain_svg(child) }
}

// This has to hold for every sheet.
pub fn expect_picture(page: Element) { expect_opens(page) }

test "any sheet is a picture" (rings: RingCount, picks: [u16; 3], rank: u16, site: Lawn) {
  chosen = picks.map(pick => helpers.any_design(rings, pick))
  expect_picture(svg.parse(sheet.draw(rings, chosen, 1 + Int(rank) % 1828, site)))
}

// The widest widths make the longest lines of text.
test "a sheet is a picture with any number of rings, and the narrowest and widest widths" {
  rings = each(1..=11)
  widest: lawn.Width = 9_223_372_036_854_775.807
  site = each(
    Lawn { path_width: 0.6, gap: 0.3 },
    Lawn { path_width: 0.001, gap: widest },
    Lawn { path_width: widest, gap: 0.001 },
    Lawn { path_width: widest, gap: widest },
  )

  expect_picture(svg.parse(sheet.draw(rings, designs.all(rings).first_items(2), 1, site)))
}
