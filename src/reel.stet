// Picks out the frames of a run that are filmed, and puts those that look the same together.
import ./film { Take }
import ./picture { Shot }
import ./report { Outcome }
import ./run { Run }

pub type Reel {
  pub readonly frames: Int,  // How many are filmed in all.
  run: Run,
  first: Size,
  interval: Int,
  taken: Int = 0,
  shot: Shot,  // That of the next frame to be taken.
}

// Films one frame in every `interval` from `first` on, until it has `most` or the run ends.
pub fn Reel.new(take run: Run, first: Size, interval: Int, most: Int) -> Reel {
  require first < run.length, interval > 0, most > 0

  shot = run.shot_at(first)
  Reel { frames: min((run.length - first).ceil_div(interval), most), run, first, interval, shot }
}

// Returns up to this many takes, or none at the end.
pub fn Reel.next_takes(edit self, most: Size) -> List<Take>? {
  var takes = List<Take>()
  while takes.size < most and @taken < @frames { takes.push(@next_take()) }
  if takes.is_empty() { none } else { takes }
}

fn Reel.next_take(edit self) -> Take {
  (first_frame, shot) = (@taken, copy @shot)
  while @taken < @frames and @shot == shot {
    @taken += 1
    if @taken < @frames { @shot = @run.shot_at(@first + @taken * @interval) }
  }

  Take { first_frame, frames: @taken - first_frame, shot }
}

// Runs to the end.
pub fn Reel.finish(take self) -> Outcome { @run.finish() }
