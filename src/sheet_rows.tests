// Finds the parts of a sheet's rows, for the tests that read one back.
import ./designs { Design }
import ./route { Form }
import ./sheet
import ./svg { Element, Point }
import ./widths { Widths }

// `offset` is where the row begins on its sheet.
pub data Row { offset: Point, description: Element, round: Element, square: Element }

fn Row.of(group: Element) -> Row {
  [description, round, square] = group.all("g") else panic("a row has a description and two plans")
  Row { offset: group.offset(), description, round, square }
}

pub fn all(page: Element) -> List<Row> { page.all("g").map(group => Row.of(group)) }

pub fn only(page: Element) -> Row { Row.of(page.only("g")) }

// Returns the row that a design has on a sheet of its own.
pub fn drawn_alone(design: Design, widths: Widths) -> Row {
  only(svg.parse(sheet.draw(design.ring_count(), [design], 1, widths)))
}

pub fn Row.plan(self, form: Form) -> read Element {
  match form {
    :round => @round
    :square => @square
  }
}

// Returns the plans from left to right.
pub fn Row.plans(self) -> List<Element> { [@round, @square] }

pub fn Row.rank(self) -> Text { @description.only("text.title rank").text }

pub fn Row.order(self) -> Text { @description.only("text.order").text }

// Returns the description's lines of text, without the chart's labels.
pub fn Row.lines(self) -> List<Element> {
  @description.children.filter(child => child.name == "text")
}

pub fn Row.chart(self) -> Element { @description.only("g") }
