// The command line. This is the only module that reads or writes anything.
import cli
import io
import ./film { Film }
import ./report
import ./run { Run, Schedule }
import ./show { Show }
import ./stage { PulseRate }

// A century keeps the distance that the fastest shape travels within an Int.
const longest_run = 100 * 365 * 24h

type Time = Duration where 0s <= it <= longest_run, "must be from 0s to 876000h"
type Count = Int where it >= 1

// Simulates a wall of consoles that stay in step by stretching their blank intervals, and prints a
// timing report.
data Options {
  show: cli.File,       // the consoles and the shapes, in JSON
  length: Time = 1h,    // how long the wall runs
  outages: Size = 10,   // how many outages the report lists
  out: cli.File?,       // save the combined frames as an animated GIF
  from: Time = 0s,      // when the GIF starts
  frames: Count = 500,  // the most frames that the GIF has
  interval: Count = 1,  // film one frame in every N, for a time lapse
} where length > 0s, "--for has to be more than 0s"

Options is cli.Cli {
  show as "SHOW"
  length as "--for TIME"
  outages as "--outages N"
  out as "-o --out FILE"
  from as "--from TIME"
  frames as "--frames N"
  interval as "--every N"
}

// How many frames start before this time, which is also the number of the first that doesn't.
fn frames_before(time: Time, rate: PulseRate) -> Int { (time.micros() * rate).ceil_div(1_000_000) }

fn start(plan: Show, options: Options) -> Run {
  Run.new(plan, frames_before(options.length, plan.pulse_hz), options.outages)
}

fn run_and_film(plan: Show, options: Options, out: Path) -> Text {
  first = frames_before(options.from, plan.pulse_hz)
  if first >= frames_before(options.length, plan.pulse_hz) {
    fail cli.invalid("wall", "the run ends before --from, so give a longer --for")
  }

  if io.is_same_file(out, options.show.path()) { fail cli.invalid("wall", "--out is the show") }

  movie = Film.new(plan)
  var run = start(plan, options)
  var schedule = Schedule { next: first, interval: options.interval, left: options.frames }
  io.save_with(out, write => movie.write(() => run.next_shot(edit schedule), write))
  text = report.text(plan, run.finish())
  "{text}\nThe GIF has {report.count(options.frames - schedule.left, "frame")}.\n"
}

fn main() -> u8 {
  options = cli.read<Options>("wall") catch e { return cli.report(e) }
  source = io.read(options.show.path()) catch e { return io.report(2, "wall: {e}") }
  plan = show.parse(source) catch e { return io.report(1, "wall: {options.show}: {e}") }
  text = if options.out is some(out) {
    run_and_film(plan, options, out.path()) catch e {
      return match e {
        cli.Error(misuse) => cli.report(misuse)
        film.TooManyColors(problem) => io.report(1, "wall: {options.show}: {problem}")
        io.Error(problem) => io.report(3, "wall: {problem}")
      }
    }
  } else {
    report.text(plan, start(plan, options).finish())
  }

  io.with_stdout(add => add(text)) catch e { return io.report(3, "wall: the report was lost: {e}") }
  0
}
