// Says where to put the pegs that set a design out on the lawn.
import unicode
import ./designs { Design, RingCount }
import ./lawn
import ./materials
import ./route { Form, Piece, Point }
import ./widths { Meters, Widths }
import ./wording

const max_meters_across = 1000

pub fn can_stake(rings: RingCount, widths: Widths) -> Bool {
  claim never panics
  claim result == (lawn.millimeters_taken(widths, rings) <= 1_000_000)

  widths.millimeters_across(rings) <= 1000 * max_meters_across
}

pub fn text(design: Design, form: Form, widths: Widths) -> Text {
  proved require can_stake(design.ring_count(), widths)

  clearing = widths.clearing().text().without_trailing_zeros()
  amounts = materials.amounts(design, form, widths)
  """
    Ring order {design}, in {form.name} form.
    {wording.lawn_for_form(design.ring_count(), widths, form)}
    The clearing is {clearing} m across. It all takes {amounts.surface} sq m of surface and {amounts.edging} m of edging.

    {table_of(design, form, widths)}
    """
}

// Returns a table with a peg at the start of the route, and one at the end of each of its legs.
fn table_of(design: Design, form: Form, widths: Widths) -> Text {
  legs = route.of(design, form).legs()
  var rows: List<List<Text>> = [
    ["Peg", "X", "Y", "Tape", "Walked", "Way", "Pivot X", "Pivot Y", "Inner", "Outer"],
    peg_cells(1, legs[0].point_at(0.0), 0.0, widths) + ["start"],
  ]

  var walked = 0.0
  for index, leg in legs {
    walked += leg.length()
    rows.push(peg_cells(index + 2, leg.point_at(1.0), walked, widths) + way_cells(leg, widths))
  }

  unicode.format_table(rows, rows[0].map(title => if title == "Way" { :left } else { :right }))
}

fn peg_cells(number: Int, spot: Point, walked: F64, widths: Widths) -> List<Text> {
  ["{number}"] + figures([spot.x, spot.y, spot.x.hypot(spot.y), walked], widths)
}

fn way_cells(leg: Piece, widths: Widths) -> List<Text> {
  :arc(arc) = leg else return ["straight"]

  // A walker who goes clockwise is curving to the right.
  way = if arc.sweep > 0.0 { "right" } else { "left" }
  half_path = widths.path_share() / 2.0
  (inner, outer) = (arc.radius - half_path, arc.radius + half_path)
  [way] + figures([arc.center.x, arc.center.y, inner, outer], widths)
}

// Writes distances in pitches as meters. Unlike a float, a Meters has no negative zero.
fn figures(distances: [F64], widths: Widths) -> List<Text> {
  distances.map(pitches => {
    meters = Meters.from_float(pitches * widths.pitch(), :half_even) else panic("it's on the lawn")
    meters.text()
  })
}
