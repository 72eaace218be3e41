// A simple model of the ranking, for the tests that generate command lines. It has to stay apart
// from ranking.stet, which it checks.
import ../designs { Design, RingCount }
import ../features { Feature }
import ../rhythm
import ../route { Form }
import ../widths { Widths }

pub table word_for(feature: Feature) -> Str {
  :early_center => "early-center"
  :late_edge    => "late-edge"
  :deep_entry   => "deep-entry"
  :far_finish   => "far-finish"
  :gentle       => "gentle"
  :symmetric    => "symmetric"
}

// With more required features than this, most requests would have nothing to show.
pub type Few = List<Feature> where it.size <= 3
pub type Small = Int where 1 <= it <= 6

pub data Request { rings: RingCount, required: Few, preferred: List<Feature>, widths: Widths }

pub fn Request.arguments(self) -> Text {
  var words = "--rings {@rings} --width {@widths.path_width} --gap {@widths.gap}"
  for feature in @required { words.add(" --require {word_for(feature)}") }
  for feature in @preferred { words.add(" --prefer {word_for(feature)}") }
  words
}

pub fn Request.allowed(self) -> List<Design> {
  designs.all(@rings).filter(design => @required.all(feature => features.has(design, feature)))
}

// Goes through the allowed designs from best to worst, and skips any whose reversal it has seen.
pub fn Request.best_first(self) -> List<Design> {
  preferred = Set.of(@preferred)
  scored = @allowed().map(design => {
    met = preferred.count(feature => features.has(design, feature))
    (-1000 * met - rhythm.of(design).total(), design)
  })

  var shown = List<Design>(), seen = Set<Text>()
  for (_, design) in scored.sorted_by(row => (row.0, row.1.stops)) {
    if not seen.has("{design.reversed()}") { shown.push(design) }
    seen.add("{design}")
  }

  shown
}

pub fn Request.length(self, design: Design, form: Form) -> Text {
  "{@widths.walking_length(design, form).to_fixed(1)} m"
}

// These have the longest rankings.
pub fn eleven_ring_requests() -> List<Request> {
  requirements: List<Few> = [[], [:late_edge], [:deep_entry, :gentle]]
  requirements.map(required => Request {
    rings: 11,
    required,
    preferred: [:early_center, :symmetric, :early_center],
    widths: Widths { path_width: 0.9, gap: 0.15 },
  })
}
