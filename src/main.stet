// Reads the command line, prints or saves its answer, and chooses the exit code. The claims below
// main cover all that it calls, and asked.stet defines their terms.
import cli
import io
import system
import ./answer { NothingToShow }
import ./asked {
  are_ranks_asked_for, are_widths_asked_for, has_nothing_to_show, is_accepted, is_picked, rings_in,
  wishes_in,
}
import ./features
import ./listing
import ./options { Options, Refusal }
import ./pegs
import ./ranking
import ./sheet

fn main() -> u8 {
  claim every cli.read<Options>(_, _, _, _, _) returned options {
    (result == 1) == (is_accepted(options) and has_nothing_to_show(options))
      and (result == 2) == not is_accepted(options)
  }

  // An earlier plan is never replaced with nothing.
  claim before io.save_or_print(_, _) {
    any cli.read<Options>(_, _, _, _, _) returned options {
      is_accepted(options) and not has_nothing_to_show(options)
    }
  }

  // It only reports success once the output has been written.
  claim every cli.read<Options>(_, _, _, _, _) returned _ {
    (result == 0) == (io.save_or_print returned _)
  }

  options = cli.read<Options>("labyrinths") catch e { return cli.report(e) }
  text = answer.text(options) catch e {
    return match e {
      Refusal(refusal) => cli.report(cli.invalid("labyrinths", refusal.reason))
      NothingToShow(nothing) => io.report(1, "labyrinths: {system.unquoted_line(nothing.message)}")
    }
  }

  io.save_or_print(options.out?.path(), add => add(text)) catch e {
    return io.report(3, "labyrinths: {e}")
  }

  0
}

// The list is written from the ranking that the command line asks for, with the widths it gives.
claim before listing.text(ranked, widths) {
  any cli.read<Options>(_, _, _, _, _) returned options {
    options.command is :list
      and ranked == ranking.rank(rings_in(options), wishes_in(options))
      and are_widths_asked_for(widths, ranked.rings, options)
  }
}

// So is the sheet, which gets the ranks that were asked for, as far as the ranking goes.
claim before sheet.draw(rings, chosen, first_rank, widths) {
  any cli.read<Options>(_, _, _, _, _) returned options {
    options.command is :draw(draw)
      and are_ranks_asked_for(chosen, ranking.rank(rings, wishes_in(options)).best_first, draw)
      and rings == rings_in(options)
      and first_rank == draw.from
      and are_widths_asked_for(widths, rings, options)
  }
}

// However it was chosen, a design that the planner ruled out is never drawn.
claim before sheet.draw(_, chosen, _, _) {
  any cli.read<Options>(_, _, _, _, _) returned options {
    every design in chosen {
      every feature in options.required { features.has(design, feature) }
    }
  }
}

// The pegs are for the design that was picked, in the form and with the widths that were asked for.
claim before pegs.text(design, form, widths) {
  any cli.read<Options>(_, _, _, _, _) returned options {
    options.command is :stake(stake)
      and is_picked(design, stake, options)
      and form == stake.form
      and are_widths_asked_for(widths, design.ring_count(), options)
  }
}

// However it was picked, a design that the planner ruled out is never staked, and nor is one with
// another number of rings than they typed.
claim before pegs.text(design, _, _) {
  any cli.read<Options>(_, _, _, _, _) returned options {
    (every feature in options.required { features.has(design, feature) })
      and (options.rings is none or options.rings == design.ring_count())
  }
}
