// The command line.
import cli
import io
import system
import ./designs { Design, RingCount }
import ./features { Feature }
import ./lawn { Span }
import ./listing
import ./pegs
import ./ranking { Ranking, Wishes }
import ./ring_order { RingOrder }
import ./route { Form }
import ./sheet
import ./widths { Width, Widths }

// Finds the labyrinths that can be laid out on a lawn, and ranks them by their walking rhythm.
data Options {
  rings: RingCount?,  // how many rings, from 1 to 11 (7 by default)
  width: Width?,      // how wide the path is, in meters (0.600 by default)
  // use the widest path that fits a lawn of this size, to 0.1 m.
  // The size is the round form's diameter, and the square form's side,
  // so the square form needs a square lawn
  span: Span?,
  gap: Width = 0.3,          // how wide the grass between rings is, in meters
  required: List<Feature>,   // leave out the designs that lack this feature
  preferred: List<Feature>,  // rank the designs that have this feature first
  out: cli.File?,            // save to this file, and don't print
  command: Command,
}
  where rings is none or rings == ring_count(rings, command), "--rings disagrees with --order",
    span is none or width is none, "--lawn can't be used with --width",
    span is not some(size) or lawn.has_room(size, ring_count(rings, command), gap),
    "--lawn is too small for a path of one centimeter",
    widths_for(width, span, gap, ring_count(rings, command)) is not none,
    "--lawn is so large that its path would be wider than any --width",
    command is not :stake(_)
      or (widths_for(width, span, gap, ring_count(rings, command)) is some(widths)
        and pegs.can_stake(ring_count(rings, command), widths)),
    "the lawn would be over 1,000 m wide, which is too large to stake"

fn ring_count(rings: RingCount?, command: Command) -> RingCount {
  if command is :stake(stake) and stake.order is some(order) { return order.rings.size }
  rings else 7
}

fn widths_for(width: Width?, span: Span?, gap: Width, rings: RingCount) -> Widths? {
  if span is some(size) { return lawn.fitted(size, rings, gap) }
  Widths { path_width: width else 0.6, gap }
}

type Command =
  | list          // list the designs, best first
  | draw(Draw)    // draw the best designs as SVG, in round and square forms
  | stake(Stake)  // say where the pegs go for one design, and what materials it takes

type Positive = Int where it >= 1, "has to be at least 1"

data Draw {
  top: Positive = 3,   // how many designs to draw
  from: Positive = 1,  // the rank of the first design to draw
}

Draw is cli.Cli { top as "-n --top N", from as "--from RANK" }

data Stake {
  form: Form = :round,  // the shape to set out
  rank: Positive?,      // pick the design that's listed at this rank (1 by default)
  order: RingOrder?,    // pick the design with this ring order, such as "3 2 1 4"
} where rank is none or order is none, "--order can't be used with --rank"

Stake is cli.Cli {
  form as "--form", rank as "--rank N", order as "--order RINGS"
}

Options is cli.Cli {
  rings as "-r --rings N",
  width as "-w --width METERS",
  span as "--lawn METERS",
  gap as "--gap METERS",
  required as "--require",
  preferred as "--prefer",
  out as "-o --out FILE",
  command as "COMMAND"
}

spec fn rings_in(options: Options) -> RingCount { options.rings else 7 }

spec fn wishes_in(options: Options) -> Wishes {
  Wishes { required: options.required, preferred: options.preferred }
}

// The gap is the one that's given, and the path is too, unless it's the widest that the lawn holds.
spec fn are_widths_asked_for(widths: Widths, rings: Int, options: Options) -> Bool {
  if widths.gap != options.gap { return false }
  if options.span is some(size) { return lawn.is_widest(widths, size, rings) }
  widths.path_width == (options.width else 0.6)
}

spec fn are_ranks_asked_for(chosen: [Design], best_first: [Design], draw: Draw) -> Bool {
  chosen.size == min(draw.top, best_first.size - draw.from + 1)
    and every row in 0..chosen.size { best_first.get(draw.from + row - 1) == chosen[row] }
}

// The list is written from the ranking that the command line asks for, with the widths it gives.
claim before listing.text(ranked, widths) {
  any cli.read<Options>(_, _, _, _, _) returned options {
    options.command is :list
      and ranked == ranking.rank(rings_in(options), wishes_in(options))
      and are_widths_asked_for(widths, ranked.rings, options)
  }
}

// So is the sheet, which gets the ranks that were asked for, as far as the ranking goes.
claim before sheet.draw(rings, chosen, first_rank, widths) {
  any cli.read<Options>(_, _, _, _, _) returned options {
    options.command is :draw(draw)
      and are_ranks_asked_for(chosen, ranking.rank(rings, wishes_in(options)).best_first, draw)
      and rings == rings_in(options)
      and first_rank == draw.from
      and are_widths_asked_for(widths, rings, options)
  }
}

// However it was chosen, a design that the planner ruled out is never drawn.
claim before sheet.draw(_, chosen, _, _) {
  any cli.read<Options>(_, _, _, _, _) returned options {
    every design in chosen {
      every feature in options.required { features.has(design, feature) }
    }
  }
}

spec fn is_picked(design: Design, stake: Stake, options: Options) -> Bool {
  if stake.order is some(order) { return design.order() == order.rings }
  best_first = ranking.rank(rings_in(options), wishes_in(options)).best_first
  best_first.get((stake.rank else 1) - 1) == design
}

// The pegs are for the design that was picked, in the form and with the widths that were asked for.
claim before pegs.text(design, form, widths) {
  any cli.read<Options>(_, _, _, _, _) returned options {
    options.command is :stake(stake)
      and is_picked(design, stake, options)
      and form == stake.form
      and are_widths_asked_for(widths, design.ring_count(), options)
  }
}

// However it was picked, a design that the planner ruled out is never staked, and nor is one with
// another number of rings than they typed.
claim before pegs.text(design, _, _) {
  any cli.read<Options>(_, _, _, _, _) returned options {
    (every feature in options.required { features.has(design, feature) })
      and (options.rings is none or options.rings == design.ring_count())
  }
}

type NothingToShow { message: Text }

// Returns the designs from this rank on, of which there's at least one.
fn from_rank(ranked: Ranking, rank: Positive) -> [Design] {
  last_rank = ranked.best_first.size
  if rank > last_rank {
    fail NothingToShow { message: "there's no design at rank {rank}: the last is {last_rank}" }
  }

  ranked.best_first[rank - 1..]
}

fn drawing(ranked: Ranking, draw: Draw, widths: Widths) -> Text {
  chosen = from_rank(ranked, draw.from).first_items(draw.top)
  sheet.draw(ranked.rings, chosen, draw.from, widths)
}

fn design_with(order: RingOrder, required: [Feature]) -> Design {
  design = ring_order.design(order)
  lacking =
    Feature.all.filter(feature => required.has(feature) and not features.has(design, feature))
  if not lacking.is_empty() {
    names = lacking.map(feature => feature.label()).join(", ")
    fail NothingToShow { message: "ring order {design} lacks what's required: {names}" }
  }

  design
}

spec fn has_nothing_to_show(options: Options) -> Bool {
  if options.command is :stake(stake) and stake.order is some(order) {
    return any feature in options.required { not features.has(ring_order.design(order), feature) }
  }

  first_rank = match options.command {
    :list => 1
    :draw(draw) => draw.from
    :stake(stake) => stake.rank else 1
  }

  ranking.rank(rings_in(options), wishes_in(options)).best_first.size < first_rank
}

fn output(options: Options) -> Text {
  claim fails == has_nothing_to_show(options)
  claim if succeeds {
    (any listing.text(_, _) returned list { result == list })
      or (any sheet.draw(_, _, _, _) returned svg { result == svg })
      or any pegs.text(_, _, _) returned guide { result == guide }
  }

  rings = ring_count(options.rings, options.command)
  widths = widths_for(options.width, options.span, options.gap, rings) else never
  if options.command is :stake(stake) and stake.order is some(order) {
    return pegs.text(design_with(order, options.required), stake.form, widths)
  }

  wishes = Wishes { required: options.required, preferred: options.preferred }
  ranked = ranking.rank(rings, wishes)
  if ranked.best_first.is_empty() {
    count = ranked.rings.with_noun("ring", "rings")
    fail NothingToShow { message: "no design with {count} has all the required features" }
  }

  match options.command {
    :list => listing.text(ranked, widths)
    :draw(draw) => drawing(ranked, draw, widths)
    :stake(stake) => pegs.text(from_rank(ranked, stake.rank else 1)[0], stake.form, widths)
  }
}

fn main() -> u8 {
  claim every cli.read<Options>(_, _, _, _, _) returned options {
    (result == 1) == has_nothing_to_show(options)
  }

  // An earlier plan is never replaced with nothing.
  claim before io.save_or_print(_, _) {
    any cli.read<Options>(_, _, _, _, _) returned options { not has_nothing_to_show(options) }
  }

  // It only reports success once the output has been written.
  claim every cli.read<Options>(_, _, _, _, _) returned _ {
    (result == 0) == (io.save_or_print returned _)
  }

  options = cli.read<Options>("labyrinths") catch e { return cli.report(e) }
  text = output(options) catch e {
    return io.report(1, "labyrinths: {system.unquoted_line(e.message)}")
  }

  io.save_or_print(options.out?.path(), add => add(text)) catch e {
    return io.report(3, "labyrinths: {e}")
  }

  0
}
