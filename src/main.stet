// The command line. This is the only module that reads or writes anything.
import cli
import io
import ./show

// Simulates a wall of consoles that stay in step by stretching their blank intervals.
data Options {
  show: cli.File,  // the consoles and the shapes, in JSON
}

Options is cli.Cli { show as "SHOW" }

fn main() -> u8 {
  options = cli.read<Options>("wall") catch e { return cli.report(e) }
  source = io.read(options.show.path()) catch e { return io.report(2, "wall: {e}") }
  plan = show.parse(source) catch e { return io.report(1, "wall: {options.show}: {e}") }
  Console.print(plan.consoles.size.with_noun("console", "consoles"))
  0
}
