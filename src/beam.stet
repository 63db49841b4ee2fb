// One console's beam, which scans the visible lines of a frame and then its blank lines.
//
// Time is kept by the console's own crystal, in millionths of a line. A crystal that's off by some
// parts per million sees exactly that many more of them for each line between two pulses, so the
// drift has no rounding error to build up.
import ./pll { Pll, line }

// A beam is in step if its picture starts this many lines after the pulse, give or take the
// tolerance. Adding whole lines can bring it within half a line.
pub const lead_lines = 2
const tolerance_lines = 1

// A console's counter times the pulse to a thousandth of a line.
const cycle = line / 1000

pub const max_lines = 32_767

pub type VisibleLines = Int where 1 <= it <= max_lines
pub type BlankLines = Int where lead_lines + tolerance_lines < it <= max_lines
pub type Limit = Int where 0 <= it <= max_lines
pub type Ppm = Int where -100_000 <= it <= 100_000

// A frame that isn't stretched. With an exact crystal, it lasts from one pulse to the next.
pub data Raster { visible_lines: VisibleLines, blank_lines: BlankLines }

pub fn Raster.total_lines(self) -> Int { @visible_lines + @blank_lines }

// The true time between two pulses, as a crystal with this error counts it.
pub fn Raster.pulse_period(self, error: Ppm) -> Int { @total_lines() * (line + error) }

// Whether this crystal is fast enough to scan a whole picture between two pulses.
pub fn Raster.has_time_for_picture(self, error: Ppm) -> Bool {
  (lead_lines + tolerance_lines + @visible_lines) * line <= @pulse_period(error)
}

// Whether a frame still has a blank line after it has dropped all that the limit allows.
pub fn Raster.has_lines_to_drop(self, limit: Limit) -> Bool { limit < @blank_lines }

// What a beam has done to its blank intervals so far.
pub data Stretches { added: Int = 0, dropped: Int = 0, largest: Int = 0 }

fn Stretches.record(edit self, stretch: Int) {
  @added += max(stretch, 0)
  @dropped += max(-stretch, 0)
  @largest = max(@largest, stretch.abs())
}

pub type Beam {
  pub readonly raster: Raster,
  pub readonly error: Ppm,
  pub readonly limit: Limit,
  pub readonly position: Int,  // The time since the top of this frame.
  stretch: Int = 0,  // The lines added to the latest blank interval, or dropped if it's negative.
  pub readonly pll: Pll,
  pub readonly stretches: Stretches = Stretches {},
}
  // A frame is never stretched past the limit, and never cut so short that it loses a visible line.
  claim -@limit <= @stretch <= @limit and @raster.blank_lines + @stretch >= 1
  claim @raster.has_lines_to_drop(@limit) and @raster.has_time_for_picture(@error)
  claim 0 <= @stretches.largest <= @limit
  claim 0 <= @position < (@raster.total_lines() + @stretch) * line

// Switches a console on at a pulse, with its beam `head_start` lines ahead of where it should be.
pub fn Beam.new(raster: Raster, error: Ppm, limit: Limit, head_start: Int) -> Beam {
  require raster.has_lines_to_drop(limit), raster.has_time_for_picture(error)
  claim result.raster == raster and result.error == error and result.limit == limit

  total = raster.total_lines()
  position = (head_start.floor_mod(total) - lead_lines).floor_mod(total) * line
  Beam { raster, error, limit, position, pll: Pll.new(total * line, position) }
}

pub spec fn Beam.is_built_like(self, other: Beam) -> Bool {
  @raster == other.raster and @error == other.error and @limit == other.limit
}

fn Beam.picture_end(self) -> Int { @raster.visible_lines * line }

fn Beam.frame_end(self) -> Int { (@raster.total_lines() + @stretch) * line }

// Runs until the next pulse, and returns how many lines ended on the way.
pub fn Beam.run_to_pulse(edit self) -> Int {
  claim terminates
  claim @is_built_like(old self)

  var time_left = @raster.pulse_period(@error)
  lines = (@position % line + time_left) / line
  while time_left > 0 {
    decreases time_left

    time_left -= @jump(time_left)
  }

  @pll.observe(@measured_position())
  lines
}

// Only two lines of a frame have anything to decide: the last visible one and the last blank one.
// This jumps to the end of the next of those, or by `time` if that's less, and returns how far.
fn Beam.jump(edit self, time: Int) -> Int {
  require time > 0
  claim 0 < result <= time
  claim @is_built_like(old self)

  // The beam skips nothing and repeats nothing. It only goes back to the top from the very end of
  // the blank interval, whose length is settled as that interval begins.
  claim @position == old @position + result
    or (@position == 0 and old @position + result == (old self).frame_end())
  claim if @stretch != old @stretch { @position == @raster.visible_lines * line }

  is_in_picture = @position < @picture_end()
  event = if is_in_picture { @picture_end() } else { @frame_end() }
  distance = event - @position
  if time < distance {
    @position += time
    return time
  }

  if is_in_picture {
    @stretch = @pll.stretch((@raster.total_lines() - lead_lines) * line, @limit)
    @stretches.record(@stretch)
    @position = event
  } else {
    @pll.end_frame(event)
    @position = 0
  }

  distance
}

// A time as the console's counter reads it.
pub fn measured(time: Int) -> Int { time - time % cycle }

fn Beam.measured_position(self) -> Int { measured(@position) }

// Whether the console, at a pulse, may show the picture that it's about to scan.
pub fn Beam.is_in_step(self) -> Bool {
  // Scenes change at pulses, so the whole picture has to come between this pulse and the next.
  claim if result {
    @position >= @picture_end()
      and @frame_end() - @position + @picture_end() <= @raster.pulse_period(@error)
  }

  wait = @frame_end() - @measured_position()
  @position >= @picture_end() and (wait - lead_lines * line).abs() <= tolerance_lines * line
}

// The time until this frame ends.
pub fn Beam.wait(self) -> Int { @frame_end() - @position }

// For a beam that's in step at a pulse, how late its picture starts, in millionths of a true line.
pub fn Beam.skew(self) -> Int { @skew_of(@wait()) }

pub fn Beam.skew_of(self, wait: Int) -> Int { wait * line / (line + @error) - lead_lines * line }

// The time that the crystal gains in a frame.
pub fn Beam.drift(self) -> Int { @raster.total_lines() * @error }

// The crystal's error as the loop has learned it, to the nearest part per million.
pub fn Beam.learned_error(self) -> Int {
  total = @raster.total_lines()
  (@pll.period + total / 2) / total - line
}

// Whether the limit is more than the lines that the crystal gains or loses in a frame. If it isn't,
// the loop has nothing left to pull the beam into step with.
pub fn Beam.can_lock(self) -> Bool { @drift().abs() < @limit * line }
