// The command line.
import cli
import io
import system
import ./designs { RingCount }
import ./features { Feature }
import ./lawn { Lawn, Width }
import ./listing
import ./ranking { Wishes }

// Finds the labyrinths that can be laid out on a lawn, and ranks them by their walking rhythm.
data Options {
  rings: RingCount = 7,      // how many rings, from 1 to 11
  width: Width = 0.6,        // how wide the path is, in meters
  gap: Width = 0.3,          // how wide the grass between rings is, in meters
  required: List<Feature>,   // leave out the designs that lack this feature
  preferred: List<Feature>,  // rank the designs that have this feature first
  command: Command,
}

type Command =
  | list  // list the designs, best first

Options is cli.Cli {
  rings as "-r --rings N",
  width as "-w --width METERS",
  gap as "--gap METERS",
  required as "--require",
  preferred as "--prefer",
  command as "COMMAND"
}

fn report(exit_code: u8, message: Str) -> u8 {
  io.report(exit_code, "labyrinths: {system.unquoted_line(message)}")
}

fn main() -> u8 {
  options = cli.read<Options>("labyrinths") catch e { return cli.report(e) }
  wishes = Wishes { required: options.required, preferred: options.preferred }
  ranked = ranking.rank(options.rings, wishes)
  if ranked.best_first.is_empty() {
    rings = options.rings.with_noun("ring", "rings")
    return report(1, "no design with {rings} has all the required features")
  }

  site = Lawn { path_width: options.width, gap: options.gap }
  io.write_stdout(listing.text(ranked, site)) catch e { return report(3, "{e}") }

  0
}
