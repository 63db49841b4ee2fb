// How many frames a console takes to draw a scene.
//
// That doesn't depend on its blank intervals, since it draws in every line and a frame is a whole
// number of lines. It only depends on how far into a line the beam is when the drawing starts.
import ./beam { Beam }
import ./pll { line }
import ./ready { Patience }
import ./show { DrawingSpeed }

pub data Pace {
  // The console is done after this many frames, or one sooner if it starts `short` or more into a
  // line. That can only happen if `short` is less than a line.
  frames: Int,
  short: Int,

  // Any work from `least` to `most` pixels would look the same to the ready signal.
  least: Int,
  most: Int,
}

pub fn Pace.is_sure(self) -> Bool { @short >= line }

pub fn Pace.fewest_frames(self) -> Int { @frames - Int(not @is_sure()) }

pub spec fn Pace.takes_time(self) -> Bool { @frames > 1 or (@frames == 1 and @short >= line) }

type PulsePeriod = Int where it > line

type Phase = Int where 0 <= it < line

// A console between two mishaps. Pulses are counted from when the wall was switched on, and `phase`
// is how far into a line the beam would have been then, if it had always run as it does now.
pub type Drawer {
  pulse_period: PulsePeriod,
  phase: Phase = 0,
  pixels_per_line: DrawingSpeed,
  patience: Patience,
}

// Takes the console's beam as it is at this pulse.
pub fn Drawer.new(
  beam: Beam,
  pulses: Size,
  pixels_per_line: DrawingSpeed,
  patience: Patience,
) -> Drawer {
  claim result.into_line_at(pulses) == beam.position % line

  pulse_period = beam.raster.pulse_period(beam.error)
  phase = (beam.position - pulses % line * (pulse_period % line)).floor_mod(line)
  Drawer { pulse_period, phase, pixels_per_line, patience }
}

pub spec fn Drawer.into_line_at(self, pulses: Int) -> Int {
  (@phase + pulses * @pulse_period).floor_mod(line)
}

fn Drawer.into_line(self, pulses: Size) -> Phase {
  claim result == @into_line_at(pulses)

  (@phase + pulses % line * (@pulse_period % line)) % line
}

// The pixels that it draws in some frames, one share for each line that ends in them.
spec fn Drawer.pixels_in(self, start: Int, frames: Int) -> Int {
  (@into_line_at(start) + frames * @pulse_period) / line * @pixels_per_line
}

spec fn Drawer.finishes_in(self, pixels: Int, start: Int, frames: Int) -> Bool {
  @pixels_in(start, frames - 1) < pixels <= @pixels_in(start, frames)
}

pub fn Drawer.pace(self, pixels: Int) -> Pace {
  require pixels > 0
  claim result.takes_time()

  // Whenever it starts, the pace gives just the frames that drawing line by line would take.
  claim every start: Size { @finishes_in(pixels, start, @need(result, start)) }

  // The time is `lines * line`, which is divided in two steps so that it can't overflow.
  lines = pixels.ceil_div(@pixels_per_line)
  rest = lines % @pulse_period * line
  frames = lines / @pulse_period * line + rest.ceil_div(@pulse_period)
  spare = rest.round_up(@pulse_period) - rest
  short = @pulse_period - spare
  prove short == lines * line - (frames - 1) * @pulse_period and 0 < short <= @pulse_period
  (fewest_lines, most_lines) = if short < line {
    (lines, lines)
  } else {
    (lines - short / line + 1, lines + spare / line)
  }

  // A blanked console aims at most patience + 1 scenes ahead, and each lasts at most as many
  // frames. So past this, it makes no difference how slow it is.
  is_hopeless = frames - 1 > (@patience + 1) * (@patience + 1)
  Pace {
    frames,
    short,
    least: (fewest_lines - 1) * @pixels_per_line + 1,
    most: if is_hopeless { Int.max_value() } else { most_lines * @pixels_per_line },
  }
}

// The frames for a drawing that starts this many pulses after the wall was switched on.
pub spec fn Drawer.need(self, pace: Pace, pulses: Int) -> Int {
  opaque

  claim result == pace.frames or (result == pace.frames - 1 and pace.short < line)

  pace.frames - if @into_line_at(pulses) >= pace.short { 1 } else { 0 }
}

pub fn Drawer.frames_needed(self, pace: Pace, pulses: Size) -> Int {
  claim result == @need(pace, pulses)

  if pace.is_sure() { return pace.frames }
  pace.frames - Int(@into_line(pulses) >= pace.short)
}

// What's left of some work that was started at one pulse, at a later one.
pub fn Drawer.pixels_left(self, pixels: Int, started: Size, frames: Size) -> Int {
  claim result == max(pixels - @pixels_in(started, frames), 0)

  // The time is split into whole lines and the rest, so that the longest run can't overflow.
  rest = @into_line(started) + frames * (@pulse_period % line)
  lines = frames * (@pulse_period / line) + rest / line
  if lines >= pixels.ceil_div(@pixels_per_line) { 0 } else { pixels - lines * @pixels_per_line }
}
