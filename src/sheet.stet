// Lays out an SVG sheet, with a row for each design.
import markup
import ./chart
import ./designs { Design, RingCount }
import ./features
import ./figure { number }
import ./route { Form }
import ./rhythm
import ./widths { Widths }
import ./wording { length_text }

const style: Html = embed "sheet.html"

const sheet_width = 1520
const margin = 48
const heading_height = 140
const row_height = 650

table column_center(form: Form) -> Int {
  :round  => 652
  :square => 1212
}

// `chosen` is in order of rank, beginning at `first_rank`.
pub fn draw(rings: RingCount, chosen: [Design], first_rank: Int, widths: Widths) -> Text {
  var rows = List<Html>()
  for index, design in chosen {
    top = heading_height + index * row_height
    rows.push("<g transform='translate(0 {top})'>\n{row(design, first_rank + index, widths)}</g>\n")
  }

  height = heading_height + chosen.size * row_height
  title = "Labyrinths of {rings.with_noun("ring", "rings")}"
  sheet: Html = """
    <svg xmlns="http://www.w3.org/2000/svg" width="{sheet_width}" height="{height}" viewBox="0 0 {sheet_width} {height}">
    <title>{title}</title>
    {style}
    <rect class="paper" width="{sheet_width}" height="{height}"/>
    <text class="title" x="{margin}" y="72">{title}</text>
    <text class="note" x="{margin}" y="106">{lawn_note(rings, widths)}</text>
    {rows}</svg>

    """
  sheet.xml()
}

fn lawn_note(rings: RingCount, widths: Widths) -> Text {
  sizes = wording.lawn_for_both_forms(rings, widths)
  strip = figure.widened_strip(rings, widths) else return sizes
  "{sizes} Not to scale: the {strip.name} is drawn wider so that it shows."
}

fn row(design: Design, rank: Int, widths: Widths) -> Html {
  """
    <path class="rule" d="M{margin} 0H{sheet_width - margin}"/>
    <g transform="translate({margin} 0)">{description(design, rank)}</g>
    {plan(design, :round, widths)}
    {plan(design, :square, widths)}
    """
}

fn description(design: Design, rank: Int) -> Html {
  var found = List<Html>()
  for index, feature in features.of(design) {
    found.push("<text class='note' y='{496 + 24 * index}'>{feature.label()}</text>")
  }

  score = rhythm.of(design)
  """
    <text class="title rank" y="72">No. {rank}</text>
    <text class="order" y="112">{design}</text>
    <g transform="translate(0 164)">{chart.draw(design)}</g>
    <text y="428">Rhythm {score.total()} of 100</text>
    <text class="small" y="452">sway {score.sway}, variety {score.variety}, echo {score.echo}</text>
    {found}
    """
}

fn plan(design: Design, form: Form, widths: Widths) -> Html {
  length = length_text(widths.walking_length(design, form))
  """
    <g transform="translate({column_center(form)} 300)">
    {figure.draw(design, form, widths)}
    <text class="caption" y="315">{length} to the center, in {form.name} form</text>
    </g>
    """
}
