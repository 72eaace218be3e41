// The command line.
import cli
import io
import ./designs { RingCount }
import ./rhythm

// Finds the labyrinths that can be laid out on a lawn.
data Options {
  rings: RingCount = 7,  // how many rings, from 1 to 11
  command: Command,
}

type Command =
  | list  // list the designs

Options is cli.Cli { rings as "-r --rings N", command as "COMMAND" }

fn main() -> u8 {
  options = cli.read<Options>("labyrinths") catch e { return cli.report(e) }
  listing =
    designs.all(options.rings).map(design => "{design}: {rhythm.of(design).total()}\n").join("")
  io.write_stdout(listing) catch e { return io.report(3, "labyrinths: {e}") }

  0
}
