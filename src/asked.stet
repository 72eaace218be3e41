// What a command line asks for, in the terms of the claims in main.stet. None of this runs, and it
// has to stay apart from options.stet and answer.stet, which it checks.
import ./designs { Design, RingCount }
import ./features
import ./lawn
import ./options { Draw, Options, Stake }
import ./ranking { Wishes }
import ./ring_order
import ./widths { Widths }

pub spec fn rings_in(options: Options) -> RingCount { options.rings else 7 }

pub spec fn wishes_in(options: Options) -> Wishes {
  Wishes { required: options.required, preferred: options.preferred }
}

// The gap is the one that's given, and the path is too, unless it's the widest that the lawn holds.
pub spec fn are_widths_asked_for(widths: Widths, rings: Int, options: Options) -> Bool {
  if widths.gap != options.gap { return false }
  if options.span is some(size) { return lawn.is_widest(widths, size, rings) }
  widths.path_width == (options.width else 0.6)
}

spec fn rings_walked(options: Options) -> Int {
  if options.command is :stake(stake) and stake.order is some(order) { return order.rings.size }
  rings_in(options)
}

// No two options clash, and there are widths that do what's asked, and can be staked if need be.
pub spec fn is_accepted(options: Options) -> Bool {
  rings = rings_walked(options)
  (options.rings is none or options.rings == rings)
    and (options.span is none or options.width is none)
    and any widths: Widths {
      are_widths_asked_for(widths, rings, options)
        and (options.command is not :stake(_) or lawn.millimeters_taken(widths, rings) <= 1_000_000)
    }
}

pub spec fn are_ranks_asked_for(chosen: [Design], best_first: [Design], draw: Draw) -> Bool {
  chosen.size == min(draw.top, best_first.size - draw.from + 1)
    and every row in 0..chosen.size { best_first.get(draw.from + row - 1) == chosen[row] }
}

pub spec fn is_picked(design: Design, stake: Stake, options: Options) -> Bool {
  if stake.order is some(order) { return design.order() == order.rings }
  best_first = ranking.rank(rings_in(options), wishes_in(options)).best_first
  best_first.get((stake.rank else 1) - 1) == design
}

pub spec fn has_nothing_to_show(options: Options) -> Bool {
  if options.command is :stake(stake) and stake.order is some(order) {
    return any feature in options.required { not features.has(ring_order.design(order), feature) }
  }

  first_rank = match options.command {
    :list => 1
    :draw(draw) => draw.from
    :stake(stake) => stake.rank else 1
  }

  ranking.rank(rings_in(options), wishes_in(options)).best_first.size < first_rank
}
