// Writes a ranking as a table of plain text.
import unicode
import ./features
import ./ranking { Ranking }
import ./rhythm
import ./widths { Widths }
import ./wording { length_text }

pub fn text(ranked: Ranking, widths: Widths) -> Text {
  var rows: List<List<Text>> = [["Rank", "Ring order", "Rhythm", "Round", "Square", "Features"]]
  for index, design in ranked.best_first {
    rows.push([
      "{index + 1}",
      "{design}",
      "{rhythm.of(design).total()}",
      length_text(widths.walking_length(design, :round)),
      length_text(widths.walking_length(design, :square)),
      features.of(design).map(feature => feature.label()).join(" "),
    ])
  }

  body = unicode.format_table(rows, [:right, :left, :right, :right, :right, :left])
  """
    {summary(ranked)}
    {wording.lawn_for_both_forms(ranked.rings, widths)}
    {wording.square_form_note}

    {body}
    """
}

fn summary(ranked: Ranking) -> Text {
  lacking = ranked.possible - ranked.allowed
  duplicates = ranked.allowed - ranked.best_first.size
  var parts: List<Text> = ["{ranked.possible.with_noun("design", "designs")} found"]
  if lacking > 0 {
    parts.push("{lacking.with_commas()} without a required feature")
  }

  parts.push("{duplicates.with_noun("reversed duplicate", "reversed duplicates")} set aside")
  "{parts.join(", ")}, {ranked.best_first.size.with_commas()} left."
}
