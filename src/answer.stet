// Works out the answer to a command line.
import ./asked
import ./designs { Design }
import ./features { Feature }
import ./listing
import ./options { Draw, Options, Positive, ring_count, widths_for }
import ./pegs
import ./ranking { Ranking, Wishes }
import ./ring_order { RingOrder }
import ./sheet
import ./widths { Widths }

pub data NothingToShow { message: Text }

pub fn text(options: Options) -> Text {
  claim fails == asked.has_nothing_to_show(options)
  claim if succeeds {
    (any listing.text(_, _) returned list { result == list })
      or (any sheet.draw(_, _, _, _) returned svg { result == svg })
      or any pegs.text(_, _, _) returned guide { result == guide }
  }

  rings = ring_count(options.rings, options.command)
  widths = widths_for(options.width, options.span, options.gap, rings) else never
  if options.command is :stake(stake) and stake.order is some(order) {
    return pegs.text(design_with(order, options.required), stake.form, widths)
  }

  wishes = Wishes { required: options.required, preferred: options.preferred }
  ranked = ranking.rank(rings, wishes)
  if ranked.best_first.is_empty() {
    count = ranked.rings.with_noun("ring", "rings")
    fail NothingToShow { message: "no design with {count} has all the required features" }
  }

  match options.command {
    :list => listing.text(ranked, widths)
    :draw(draw) => drawing(ranked, draw, widths)
    :stake(stake) => pegs.text(from_rank(ranked, stake.rank else 1)[0], stake.form, widths)
  }
}

// Returns the designs from this rank on, of which there's at least one.
fn from_rank(ranked: Ranking, rank: Positive) -> [Design] {
  last_rank = ranked.best_first.size
  if rank > last_rank {
    fail NothingToShow { message: "there's no design at rank {rank}: the last is {last_rank}" }
  }

  ranked.best_first[rank - 1..]
}

fn drawing(ranked: Ranking, draw: Draw, widths: Widths) -> Text {
  chosen = from_rank(ranked, draw.from).first_items(draw.top)
  sheet.draw(ranked.rings, chosen, draw.from, widths)
}

fn design_with(order: RingOrder, required: [Feature]) -> Design {
  design = ring_order.design(order)
  lacking =
    Feature.all.filter(feature => required.has(feature) and not features.has(design, feature))
  if not lacking.is_empty() {
    names = lacking.map(feature => feature.label()).join(", ")
    fail NothingToShow { message: "ring order {design} lacks what's required: {names}" }
  }

  design
}
