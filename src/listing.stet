// Writes a ranking as a table of plain text.
import unicode
import ./features
import ./ranking { Ranking }
import ./rhythm

pub fn text(ranked: Ranking) -> Text {
  var rows: List<List<Text>> = [["Rank", "Ring order", "Rhythm", "Features"]]
  for index, design in ranked.best_first {
    rows.push([
      "{index + 1}",
      "{design}",
      "{rhythm.of(design).total()}",
      features.of(design).map(feature => feature.label()).join(" "),
    ])
  }

  "{summary(ranked)}\n\n{unicode.format_table(rows, [:right, :left, :right, :left])}"
}

fn summary(ranked: Ranking) -> Text {
  lacking = ranked.possible - ranked.allowed
  duplicates = ranked.allowed - ranked.best_first.size
  var parts: List<Text> = ["{ranked.possible.with_noun("design", "designs")} found"]
  if lacking > 0 {
    parts.push("{lacking.with_commas()} without a required feature")
  }

  parts.push("{duplicates.with_noun("reversed duplicate", "reversed duplicates")} set aside")
  "{parts.join(", ")}, {ranked.best_first.size.with_commas()} left."
}
