// The commands and their options, and the rings and widths that they come to. The comments on the
// options are the text of --help.
import cli
import ./designs { RingCount }
import ./features { Feature }
import ./lawn { Span }
import ./ring_order { RingOrder }
import ./route { Form }
import ./widths { Width, Widths }

// Finds the labyrinths that can be laid out on a lawn, and ranks them by their walking rhythm.
pub data Options {
  rings: RingCount?,  // how many rings, from 1 to 11 (7 by default)
  width: Width?,      // how wide the path is, in meters (0.600 by default)
  // use the widest path that fits a lawn of this size, to 0.1 m.
  // The size is the round form's diameter, and the square form's side,
  // so the square form needs a square lawn
  span: Span?,
  gap: Width = 0.3,          // how wide the grass between rings is, in meters
  required: List<Feature>,   // leave out the designs that lack this feature
  preferred: List<Feature>,  // rank the designs that have this feature first
  out: cli.File?,            // save to this file, and don't print
  command: Command,
}

pub Options is cli.Cli {
  rings as "-r --rings N",
  width as "-w --width METERS",
  span as "--lawn METERS",
  gap as "--gap METERS",
  required as "--require",
  preferred as "--prefer",
  out as "-o --out FILE",
  command as "COMMAND"
}

pub type Command =
  | list          // list the designs, best first
  | draw(Draw)    // draw the best designs as SVG, in round and square forms
  | stake(Stake)  // say where the pegs go for one design, and what materials it takes

pub type Positive = Int where it >= 1, "has to be at least 1"

pub data Draw {
  top: Positive = 3,   // how many designs to draw
  from: Positive = 1,  // the rank of the first design to draw
}

pub Draw is cli.Cli { top as "-n --top N", from as "--from RANK" }

pub data Stake {
  form: Form = :round,  // the shape to set out
  rank: Positive?,      // pick the design that's listed at this rank (1 by default)
  order: RingOrder?,    // pick the design with this ring order, such as "3 2 1 4"
} where rank is none or order is none, "--order can't be used with --rank"

pub Stake is cli.Cli {
  form as "--form", rank as "--rank N", order as "--order RINGS"
}

// Each option is well formed, but they can't be used together.
pub data Refusal { reason: LogLine }

pub fn Options.ring_count(self) -> RingCount {
  if @command is :stake(stake) and stake.order is some(order) {
    if @rings is some(typed) and typed != order.rings.size {
      fail Refusal { reason: "--rings disagrees with --order" }
    }

    return order.rings.size
  }

  @rings else 7
}

pub fn Options.widths(self, rings: RingCount) -> Widths {
  span = @span else return Widths { path_width: @width else 0.6, gap: @gap }
  if @width is not none { fail Refusal { reason: "--lawn can't be used with --width" } }
  if not lawn.has_room(span, rings, @gap) {
    fail Refusal { reason: "--lawn is too small for a path of one centimeter" }
  }

  lawn.fitted(span, rings, @gap)
    else fail Refusal { reason: "--lawn is so large that its path would be wider than any --width" }
}
