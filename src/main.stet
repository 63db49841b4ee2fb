// The command line. This is the only module that reads or writes anything.
import cli
import io
import ./report
import ./show { Show }
import ./stage { PulseRate }
import ./timing { Timing }
import ./wall { Wall }

// A century keeps the distance that the fastest shape travels within an Int.
const longest_run = 100 * 365 * 24h

type RunLength = Duration where 0s < it <= longest_run, "must be more than 0s and at most 876000h"

// Simulates a wall of consoles that stay in step by stretching their blank intervals, and prints a
// timing report.
data Options {
  show: cli.File,          // the consoles and the shapes, in JSON
  length: RunLength = 1h,  // how long the wall runs
  outages: Size = 10,      // how many outages the report lists
}

Options is cli.Cli {
  show as "SHOW", length as "--for TIME", outages as "--outages N"
}

// How many frames start before this time, which is also the number of the first that doesn't.
fn frames_before(time: Duration, rate: PulseRate) -> Int {
  (time.micros() * rate).ceil_div(1_000_000)
}

fn run(plan: Show, options: Options) -> Text {
  var wall = Wall.new(plan), timing = Timing.new(plan.consoles.size, options.outages)
  for _ in 0..frames_before(options.length, plan.pulse_hz) {
    wall.next_frame()
    timing.record(wall)
  }

  report.text(plan, wall, timing)
}

fn main() -> u8 {
  options = cli.read<Options>("wall") catch e { return cli.report(e) }
  source = io.read(options.show.path()) catch e { return io.report(2, "wall: {e}") }
  plan = show.parse(source) catch e { return io.report(1, "wall: {options.show}: {e}") }
  text = run(plan, options)
  io.with_stdout(add => add(text)) catch e { return io.report(3, "wall: the report was lost: {e}") }
  0
}
