// The command line. This is the only module that reads or writes anything.
import cli
import cores
import file_changes
import io
import parallel { Step }
import ./film { Film, Prints, Take }
import ./gif
import ./reel { Reel }
import ./report
import ./run { Run }
import ./show { Show }
import ./times { Time, frames_before }

// A core is given this many different frames at a time.
const takes_per_job = 4

type Count = Int where it >= 1

// Simulates a wall of consoles that stay in step by stretching their blank intervals, and prints a
// timing report.
data Options {
  show: cli.File,       // the consoles and the shapes, in JSON
  length: Time = 1h,    // how long the wall runs
  outages: Size = 10,   // how many outages the report lists
  out: cli.File?,       // save the combined frames as an animated GIF
  from: Time = 0s,      // when the GIF starts
  frames: Count = 500,  // the most frames that the GIF has
  interval: Count = 1,  // film one frame in every N, for a time lapse
} where length > 0s, "--for has to be more than 0s"

Options is cli.Cli {
  show as "SHOW"
  length as "--for TIME"
  outages as "--outages N"
  out as "-o --out FILE"
  from as "--from TIME"
  frames as "--frames N"
  interval as "--every N"
}

fn start(plan: Show, options: Options) -> Run {
  Run.new(plan, frames_before(options.length, plan.pulse_hz), options.outages)
}

fn run_and_film(plan: Show, options: Options, out: Path) -> Text {
  proved require plan.has_no_overlap()

  first = frames_before(options.from, plan.pulse_hz)
  if first >= frames_before(options.length, plan.pulse_hz) {
    fail cli.invalid("wall", "the run ends before --from, so give a longer --for")
  }

  if io.is_same_file(out, options.show.path()) { fail cli.invalid("wall", "--out is the show") }

  movie = Film.new(plan)
  var reel = Reel.new(start(plan, options), first, options.interval, options.frames)

  // Only `save_with` can write to /dev/null, which is the one thing besides a file that it takes.
  if movie.has_small_frames() and not is_special(out) {
    save_on_all_cores(movie, edit reel, out)
  } else {
    save_as_it_comes(movie, edit reel, out)
  }

  frames = report.count(reel.frames, "frame")
  "{report.text(plan, reel.finish())}\nThe GIF has {frames}.\n"
}

fn is_special(path: Path) -> Bool { io.stat(path) is some(stat) and stat.kind is not :file }

fn save_as_it_comes(movie: Film, edit reel: Reel, out: Path) {
  io.save_with(out, write => {
    write(movie.file_start())
    while reel.next_takes(1) is some([next]) { movie.write_take(next, write) }
    write(gif.file_end)
  })
}

fn save_on_all_cores(movie: Film, edit reel: Reel, out: Path) {
  shared = Frozen.of(movie)
  file_changes.save_by_writer(out, (edit writer) => {
    writer.add(movie.file_start())
    var slots = List<List<Prints>>()
    _ = parallel.run_ahead(
      next: (_, _) => reel.next_takes(takes_per_job),
      planner: shared,
      plan: (take lent, takes) => (lent, [Job { movie: lent, takes }]),
      edit slots,
      parallel.Limits { items: 2 * cores.count() + 2 },
      total: (),
      add: (_, prints) => movie.write_prints(prints, bytes => writer.add(bytes)),
    )

    writer.add(gif.file_end)
  })
}

// Jobs don't depend on each other, so they have no use for slots.
data Job { movie: Frozen<Film>, takes: List<Take> }

Job is Step {
  fn reads(self, _stage: Size, _slot: Size, _earlier: [Prints?]) -> Size? { none }
  fn writes(self, _slot: Size) -> Bool { false }
  fn run(take self, _stage: Size, take _work: Int?, take _inputs: List<Prints?>) -> (Prints, Int?) {
    (@movie.develop(@takes), none)
  }
}

fn main() -> u8 {
  options = cli.read<Options>("wall") catch e { return cli.report(e) }
  source = io.read(options.show.path()) catch e { return io.report(2, "wall: {e}") }
  plan = show.parse(source) catch e { return io.report(1, "wall: {options.show}: {e}") }
  text = if options.out is some(out) {
    run_and_film(plan, options, out.path()) catch e {
      return match e {
        cli.Error(misuse) => cli.report(misuse)
        film.TooManyColors(problem) => io.report(1, "wall: {options.show}: {problem}")
        io.Error(problem) => io.report(3, "wall: {problem}")
      }
    }
  } else {
    report.text(plan, start(plan, options).finish())
  }

  io.with_stdout(add => add(text)) catch e { return io.report(3, "wall: the report was lost: {e}") }
  0
}
