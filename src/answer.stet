// Works out the answer to a command line.
import ./asked
import ./designs { Design, RingCount }
import ./features { Feature }
import ./listing
import ./options { Options, Positive, Refusal, Stake }
import ./pegs
import ./ranking { Ranking, Wishes }
import ./ring_order { RingOrder }
import ./sheet

pub data NothingToShow { message: Text }

// Returns what's to be printed or saved. A Refusal comes before NothingToShow.
pub fn text(options: Options) -> Text {
  claim (fails Refusal { .. }) == not asked.is_accepted(options)
  claim if asked.is_accepted(options) { fails == asked.has_nothing_to_show(options) }
  claim if succeeds {
    (any listing.text(_, _) returned list { result == list })
      or (any sheet.draw(_, _, _, _) returned svg { result == svg })
      or any pegs.text(_, _, _) returned guide { result == guide }
  }

  rings = options.ring_count()
  widths = options.widths(rings)
  wishes = Wishes { required: options.required, preferred: options.preferred }
  match options.command {
    :list => listing.text(ranking_to_show(rings, wishes), widths)
    :draw(draw) => {
      ranked = ranking_to_show(rings, wishes)
      sheet.draw(rings, from_rank(ranked, draw.from).first_items(draw.top), draw.from, widths)
    }
    :stake(stake) => {
      if not pegs.can_stake(rings, widths) {
        fail Refusal { reason: "the lawn would be over 1,000 m wide, which is too large to stake" }
      }

      pegs.text(design_to_stake(stake, rings, wishes), stake.form, widths)
    }
  }
}

// Returns a ranking that has at least one design.
fn ranking_to_show(rings: RingCount, wishes: Wishes) -> Ranking {
  ranked = ranking.rank(rings, wishes)
  if ranked.best_first.is_empty() {
    count = rings.with_noun("ring", "rings")
    fail NothingToShow { message: "no design with {count} has all the required features" }
  }

  ranked
}

// Returns the designs from this rank on, of which there's at least one.
fn from_rank(ranked: Ranking, rank: Positive) -> [Design] {
  last_rank = ranked.best_first.size
  if rank > last_rank {
    fail NothingToShow { message: "there's no design at rank {rank}: the last is {last_rank}" }
  }

  ranked.best_first[rank - 1..]
}

fn design_to_stake(stake: Stake, rings: RingCount, wishes: Wishes) -> Design {
  if stake.order is some(order) { return design_with(order, wishes.required) }
  ranked = ranking_to_show(rings, wishes)
  from_rank(ranked, stake.rank else 1)[0]
}

fn design_with(order: RingOrder, required: [Feature]) -> Design {
  design = ring_order.design(order)
  lacking =
    Feature.all.filter(feature => required.has(feature) and not features.has(design, feature))
  if not lacking.is_empty() {
    names = lacking.map(feature => feature.label()).join(", ")
    fail NothingToShow { message: "ring order {design} lacks what's required: {names}" }
  }

  design
}
