// One console's beam, which scans the visible lines of a frame and then its blank lines.
//
// Time is kept by the console's own crystal, in millionths of a line. A crystal that's off by some
// parts per million sees exactly that many more of them for each line between two pulses, so the
// drift has no rounding error to build up.
import ./pll { Guess, Pll, largest_phase_error, line }

// A beam is in step if its picture starts this many lines after the pulse, give or take the
// tolerance. Adding whole lines can bring it within half a line.
pub const lead_lines = 2
const tolerance_lines = 1

// A console's counter times the pulse to a thousandth of a line.
const cycle = line / 1000

// Going the quicker way takes at most lines / (2 * limit) frames, and rule 10 has time for two such
// laps. A beam is overdue once it's been out of step for one, and for this many frames more. The
// rest of the rule's 300 are for its loop to settle in.
const grace_frames = 100

pub const max_lines = 32_767

pub type VisibleLines = Int where 1 <= it <= max_lines
pub type BlankLines = Int where lead_lines + tolerance_lines < it <= max_lines
pub type Limit = Int where 0 <= it <= max_lines
pub type Slack = Int where tolerance_lines <= it <= max_lines
pub type Ppm = Int where -100_000 <= it <= 100_000

// A frame that isn't stretched. With an exact crystal, it lasts from one pulse to the next.
pub data Raster { visible_lines: VisibleLines, blank_lines: BlankLines }

pub fn Raster.total_lines(self) -> Int { @visible_lines + @blank_lines }

// The true time between two pulses, as a crystal with this error counts it.
pub fn Raster.pulse_period(self, error: Ppm) -> Int { @total_lines() * (line + error) }

// The time that it gains or loses in a frame, with no sign.
pub fn Raster.drift_size(self, error: Ppm) -> Int { @total_lines() * error.abs() }

// Whether this crystal is fast enough to scan a whole picture between two pulses.
pub fn Raster.has_time_for_picture(self, error: Ppm) -> Bool {
  (lead_lines + tolerance_lines + @visible_lines) * line <= @pulse_period(error)
}

// Whether a frame still has a blank line after it has dropped all that the limit allows.
pub fn Raster.has_lines_to_drop(self, limit: Limit) -> Bool { limit < @blank_lines }

// What a beam has done to its blank intervals so far.
pub data Stretches { added: Int = 0, dropped: Int = 0, largest: Int = 0 }

pub spec fn Stretches.has_recorded(self, before: Stretches, stretch: Int) -> Bool {
  @added == before.added + max(stretch, 0)
    and @dropped == before.dropped + max(-stretch, 0)
    and @largest == max(before.largest, stretch.abs())
}

fn Stretches.record(edit self, stretch: Int) {
  @added += max(stretch, 0)
  @dropped += max(-stretch, 0)
  @largest = max(@largest, stretch.abs())
}

pub type Beam {
  pub readonly raster: Raster,
  pub readonly error: Ppm,
  pub readonly worst_error: Ppm,  // The largest that the crystal has had, fast or slow.
  pub readonly limit: Limit,
  pub readonly position: Int,  // The time since the top of this frame.
  stretch: Int = 0,  // The lines added to the latest blank interval, or dropped if it's negative.
  pub readonly pll: Pll,
  // How many in a row it has begun out of step, and ended by hearing the pulse.
  frames_out: Int = 0,
  pub readonly stretches: Stretches = Stretches {},
}
  // A frame is never stretched past the limit, and never cut so short that it loses a visible line.
  claim -@limit <= @stretch <= @limit and @raster.blank_lines + @stretch >= 1
  claim @raster.has_lines_to_drop(@limit) and @raster.has_time_for_picture(@error)
  claim 0 <= @stretches.largest <= @limit
  claim 0 <= @position < (@raster.total_lines() + @stretch) * line

// Switches a console on at a pulse, with its beam `head_start` lines ahead of where it should be.
pub fn Beam.new(raster: Raster, error: Ppm, limit: Limit, head_start: Int) -> Beam {
  require raster.has_lines_to_drop(limit), raster.has_time_for_picture(error)
  claim result.is_tracking()
  claim result.raster == raster and result.error == error and result.limit == limit

  total = raster.total_lines()
  position = (head_start.floor_mod(total) - lead_lines).floor_mod(total) * line
  Beam { raster, error, worst_error: error, limit, position, pll: Pll.new(total * line, position) }
}

// Switches it on again at a pulse, with nothing left of before but its totals.
pub fn Beam.restart(edit self, head_start: Int) {
  claim @is_tracking() and @is_built_like(old self) and @stretches == old @stretches

  fresh = Beam.new(@raster, @error, @limit, head_start)
  self = Beam { ..fresh, worst_error: @worst_error, stretches: @stretches }
}

// Gives the crystal this error from the pulse that the beam is at. The loop isn't told.
pub fn Beam.warm_to(edit self, error: Ppm) {
  require @raster.has_time_for_picture(error)
  claim self == Beam { ..old self, error, worst_error: @worst_error }
  claim @worst_error.abs() == max((old @worst_error).abs(), error.abs())

  @error = error
  if error.abs() > @worst_error.abs() { @worst_error = error }
}

// For a beam that's in step, puts it at another pulse at which its loop is out by just as much.
pub fn Beam.move_to(edit self, wait: Int, stretch: Int, stretches: Stretches) {
  require stretch.abs() <= @limit, 0 <= stretches.largest <= @limit
  require 0 < wait <= (@raster.blank_lines + stretch) * line
  claim @wait() == wait and @position >= @picture_end() and @stretches == stretches
  claim @guess() == (old self).guess() and @is_built_like(old self)

  position = (@raster.total_lines() + stretch) * line - wait
  @pll.end_frame(@position - position)
  (@position, @stretch, @stretches) = (position, stretch, stretches)
}

pub spec fn Beam.is_built_like(self, other: Beam) -> Bool {
  @raster == other.raster and @error == other.error and @limit == other.limit
}

fn Beam.picture_end(self) -> Int { @raster.visible_lines * line }

fn Beam.frame_end(self) -> Int { (@raster.total_lines() + @stretch) * line }

// How far out the loop is, for a beam that's at a pulse.
pub spec fn Beam.guess(self) -> Guess {
  @pll.guess(@position + @raster.pulse_period(@error), @raster.pulse_period(@error))
}

pub spec fn Beam.is_tracking(self) -> Bool { @guess().is_stable() }

// Whether it's in step, at a pulse after the one that switched it on.
pub spec fn Beam.has_locked(self) -> Bool { @is_tracking() and @guess().gear > 0 and @is_in_step() }

// What such a beam adds to its next frame, and the wait that this leaves at the next pulse.
pub spec fn Beam.next_stretch(self) -> Int {
  wanted = lead_lines * line - @wait() + @drift() + @guess().pulse
  (wanted + line / 2).floor_div(line).clamp(-@limit, @limit)
}

pub spec fn Beam.next_wait(self) -> Int { @wait() + @next_stretch() * line - @drift() }

// Whether a wait is as near to `lead_lines` as adding whole lines is sure to bring it.
pub spec fn is_centered(wait: Int) -> Bool {
  (wait - lead_lines * line).abs() <= line / 2 + largest_phase_error
}

// Runs until the next pulse, and returns how many lines ended on the way.
pub fn Beam.run_to_pulse(edit self, is_heard: Bool = true) -> Int {
  claim terminates
  claim @is_built_like(old self)
  spec was = old self
  spec period = was.raster.pulse_period(was.error)

  // Stretching takes no time from drawing, since every line counts.
  claim result == (was.position % line + period) / line

  // The loop's errors depend on nothing but the rounding, and stay small for good.
  claim @position % line == (was.position + period) % line
  claim if is_heard { @guess() == was.guess().next(@position % cycle) }
  claim if is_heard and was.is_tracking() { @is_tracking() }

  // A pulse that isn't heard teaches it nothing.
  claim if not is_heard { @pll.period == was.pll.period }

  // A locked beam scans one whole picture, and is in the next blank interval at the next pulse.
  spec is_regular = was.has_locked() and was.next_wait() > 0
  claim if is_regular {
    @wait() == was.next_wait()
      and @position >= @picture_end()
      and @stretches.has_recorded(was.stretches, was.next_stretch())
  }

  // If its limit covers its drift, it stays in step. It gains on the pulse by all that the limit
  // has to spare until it's centered, and so never leaves a true line of it once it's there.
  spec spare = was.limit * line - was.drift().abs()
  claim if is_heard and was.has_locked() and spare >= 0 {
    @has_locked()
      and (is_centered(@wait())
        or (not is_centered(was.wait())
          and (@wait() - lead_lines * line).abs()
            <= (was.wait() - lead_lines * line).abs() - spare))
      and (was.skew().abs() > line or @skew().abs() <= line)
  }

  was_in_step = @is_in_step()
  var time_left = @raster.pulse_period(@error)
  lines = (@position % line + time_left) / line
  while time_left > 0 {
    invariant time_left >= 0 and (@position + time_left) % line == (was.position + period) % line
    invariant @pll.guess(@position + time_left, period) == was.guess()
    invariant if is_regular {
      (self == was and time_left == period)
        or (@position == 0 and time_left == period - was.wait() and @stretches == was.stretches)
        or (@position >= @picture_end()
          and @position + time_left == period - was.wait()
          and @stretch == was.next_stretch()
          and @stretches.has_recorded(was.stretches, @stretch))
    }

    decreases time_left

    time_left -= @jump(time_left, was_in_step)
  }

  @frames_out = if is_heard and not was_in_step { @frames_out + 1 } else { 0 }
  if is_heard { @pll.observe(@measured_position()) } else { @pll.coast() }
  proof if was.is_tracking() { pll.stays_stable(was.guess(), @position % cycle) }
  lines
}

// Only two lines of a frame have anything to decide: the last visible one and the last blank one.
// This jumps to the end of the next of those, or by `time` if that's less, and returns how far.
fn Beam.jump(edit self, time: Int, was_in_step: Bool) -> Int {
  require time > 0
  claim 0 < result <= time
  claim @is_built_like(old self)

  // The beam skips nothing and repeats nothing. It only goes back to the top from the very end of
  // the blank interval, whose length is settled as that interval begins.
  claim @position == old @position + result
    or (@position == 0 and old @position + result == (old self).frame_end())
  claim if @stretch != old @stretch { @position == @raster.visible_lines * line }

  is_in_picture = @position < @picture_end()
  event = if is_in_picture { @picture_end() } else { @frame_end() }
  distance = event - @position
  if time < distance {
    @position += time
    return time
  }

  if is_in_picture {
    @stretch = @choose_stretch(was_in_step)
    @stretches.record(@stretch)
    @position = event
  } else {
    @pll.end_frame(event)
    @position = 0
  }

  distance
}

// The lines to add to the blank interval that's beginning, or to drop if it's negative.
fn Beam.choose_stretch(self, was_in_step: Bool) -> Int {
  (aim, tolerance) = ((@raster.total_lines() - lead_lines) * line, tolerance_lines * line)
  if was_in_step {
    @pll.stretch(aim, @limit)
  } else if @is_overdue() {
    @pll.pull_in_overdue(aim, tolerance, @limit)
  } else {
    @pll.pull_in(aim, tolerance, @limit)
  }
}

// Whether it has been out of step for longer than a lap and the grace. Each frame of a lap makes up
// the limit and a drift that's about as much. A beam that may not stretch is never overdue.
fn Beam.is_overdue(self) -> Bool {
  lines_per_frame = 2 * @limit
  (@frames_out - grace_frames) * lines_per_frame > @raster.total_lines()
}

// A time as the console's counter reads it.
pub fn measured(time: Int) -> Int { time - time % cycle }

fn Beam.measured_position(self) -> Int { measured(@position) }

// Scenes change at pulses, so a lit picture has to come whole between this pulse and the next.
pub spec fn Beam.is_between_pulses(self) -> Bool {
  @position >= @picture_end()
    and @frame_end() - @position + @picture_end() <= @raster.pulse_period(@error)
}

// Whether the beam, at a pulse, is in step with no slack. That's all that its loop goes by.
pub fn Beam.is_in_step(self) -> Bool {
  claim if result { @is_between_pulses() }
  claim if @position >= @picture_end() and is_centered(@wait()) { result }

  @position >= @picture_end() and @time_out() <= tolerance_lines * line
}

// Whether a console with this slack, at a pulse, may show the picture that it's about to scan.
pub fn Beam.is_within(self, slack: Slack) -> Bool {
  // No slack lets a scene change part way down a picture, and none is stricter than having none.
  claim if result { @is_between_pulses() }
  claim if @is_in_step() { result }
  claim if slack == 1 { result == @is_in_step() }

  // Otherwise it has all of its slack and no more, as nearly as its counter can tell.
  spec out = (@wait() - lead_lines * line).abs()
  claim if result { out < slack * line + cycle }
  claim if @is_between_pulses() and out <= slack * line - cycle { result }

  @position >= @picture_end()
    and @time_out() <= slack * line
    and @wait() + @picture_end() <= @raster.pulse_period(@error)
}

// For a beam that's in its blank interval at a pulse, how early or late its counter says it is.
fn Beam.time_out(self) -> Int {
  (@frame_end() - @measured_position() - lead_lines * line).abs()
}

// The time until this frame ends.
pub fn Beam.wait(self) -> Int { @frame_end() - @position }

// For a beam that may be lit at a pulse, how late its picture starts, in millionths of a true line.
pub fn Beam.skew(self) -> Int {
  claim result == @wait() * line / (line + @error) - lead_lines * line

  // In step is within one of the console's own lines, which a slow crystal makes longer.
  claim if @is_in_step() { 3 * result.abs() <= 4 * line }

  @skew_of(@wait())
}

pub fn Beam.skew_of(self, wait: Int) -> Int {
  claim if is_centered(wait) { result.abs() < line }

  // The crystal counts `line + error` in each true line.
  spec true_wait = result + lead_lines * line
  claim if wait >= 0 {
    true_wait * (line + @error) <= wait * line < (true_wait + 1) * (line + @error)
  }

  wait * line / (line + @error) - lead_lines * line
}

// The time that the crystal gains in a frame, or loses if it's negative.
pub fn Beam.drift(self) -> Int { @raster.total_lines() * @error }

// The crystal's error as the loop has learned it, to the nearest part per million.
pub fn Beam.learned_error(self) -> Int {
  total = @raster.total_lines()
  (@pll.period + total / 2) / total - line
}
