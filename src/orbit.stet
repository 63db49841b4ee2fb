// A beam that has locked for good, whose state at any later pulse follows from a formula.
//
// The loop's error in predicting a pulse doesn't depend on the lines that it adds or drops. It only
// depends on how the pulse's time is rounded, which repeats, and so in the end the errors do too.
// Once they're small and the limit never binds, each frame ends on the line that's nearest to
// `lead_lines` after the predicted pulse, whatever the frames before it did.
part proofs/orbit

import ./beam { Beam, Stretches, is_centered, lead_lines, measured }
import ./pll { Guess, largest_phase_error, line }

// The rounding repeats after this many pulses, and the errors within a few such rounds.
pub const round = 1000
const most_rounds = 6

// How many pulses a vector takes.
pub const lanes = 16

// With no error, a pulse is at most this long before its frame ends, and more than a line less.
const longest_wait = lead_lines * line + line / 2

pub type Orbit {
  pub readonly beam: Beam,  // As it was at pulse 0.

  // How late the loop expects each pulse of a lap, over and over, and then a row of padding.
  lap: Size,
  errors: List<i16>,

  // How far into a line the latest end for pulse 0's frame is, and how far each pulse moves that.
  phase: Int,
  step: Int,
  offsets: [u32; lanes],  // From a row's first phase to each of the others.

  stretch: StretchRange,

  // The skews repeat after this many pulses. They stay within these two, and reach both.
  pub readonly period: Int,
  pub readonly earliest: Int = 0,
  pub readonly latest: Int = 0,
}
  claim @lap > 0 and @lap % round == 0 and @errors.size == @lap + lanes
  claim every error in @errors { -largest_phase_error <= error <= largest_phase_error }
  claim 0 <= @phase < line and @step == @beam.drift().floor_mod(line)
  claim every k in 0..lanes { @offsets[k] == k * @step % line }
  claim @beam.has_locked() and @beam.wait() == @wait_at(0)
  claim is_lap(@beam, @errors[..@lap])
  claim @stretch.suits(@beam) and @stretch.covers(@beam, @errors[..@lap])

// The lines that a frame may add, or drop if they're negative.
data StretchRange { fewest: Int, most: Int }

// The formula. The loop aims for this time, and whole lines bring the frame's end as near as they
// can.
spec fn Orbit.aim(self, pulse: Int) -> Int { @phase + pulse * @beam.drift() + @error_at(pulse) }

spec fn Orbit.error_at(self, pulse: Int) -> Int { @errors[pulse.floor_mod(@lap)] }

pub spec fn Orbit.wait_at(self, pulse: Int) -> Int {
  opaque

  claim is_centered(result)

  longest_wait + @error_at(pulse) - @aim(pulse).floor_mod(line)
}

pub spec fn Orbit.skew_at(self, pulse: Int) -> Int { @skew_for(@wait_at(pulse)) }

spec fn Orbit.skew_for(self, wait: Int) -> Int {
  wait * line / (line + @beam.error) - lead_lines * line
}

// The lines that are added between two pulses, less those that are dropped.
pub spec fn Orbit.lines_added(self, from: Int, to: Int) -> Int {
  @aim(to).floor_div(line) - @aim(from).floor_div(line)
}

// The beam's totals at a pulse. It only ever adds lines or only drops them, as evenly as it can.
pub spec fn Orbit.has_stretched(self, totals: Stretches, pulse: Int) -> Bool {
  net = @lines_added(0, pulse)
  totals.added == @beam.stretches.added + max(net, 0)
    and totals.dropped == @beam.stretches.dropped + max(-net, 0)
    and totals.largest == max(@beam.stretches.largest, largest_share(net, pulse))
}

spec fn largest_share(lines: Int, frames: Int) -> Int {
  if frames > 0 { lines.abs().ceil_div(frames) } else { 0 }
}

// Rules 1 and 6 hold of the formula at every pulse.
pub proof fn keeps_the_rules(orbit: Orbit, pulse: Size) {
  spec stretch = orbit.lines_added(pulse, pulse + 1)
  claim stretch.abs() <= orbit.beam.limit and orbit.beam.raster.blank_lines + stretch > lead_lines
  claim is_centered(orbit.wait_at(pulse))

  stretch_is_in_range(orbit, pulse)
}

// Returns none unless the beam, which is at a pulse, is sure to follow the formula from now on.
pub fn Orbit.of(beam: Beam) -> Orbit? {
  claim if result is some(orbit) { orbit.beam == beam }

  period = beam.raster.pulse_period(beam.error)
  if not (beam.is_in_step() and beam.pll.has_settled(beam.position + period, period)) {
    return none
  }

  var errors = try errors_of(beam), offsets = [u32(0); lanes]
  (lap, step) = (errors.size, beam.drift().floor_mod(line))
  phase = (beam.position + longest_wait) % line
  if wait_for(phase, errors[0]) != beam.wait() { return none }
  stretch = try stretch_range(beam, errors)

  spec one_lap = errors
  errors.grow_by(lanes, 0)
  prove errors[..lap] == one_lap
  for k in 0..lanes { offsets[k] = u32(k * step % line) }
  var orbit = Orbit {
    beam,
    lap,
    errors,
    phase,
    step,
    offsets,
    stretch,
    period: lap * (line / (lap * step).gcd(line)),
  }

  (orbit.earliest, orbit.latest) = orbit.skew_range()
  orbit
}

// Runs a copy of the loop until it's back as it started, if it ever is.
fn errors_of(beam: Beam) -> List<i16>? {
  claim if result is some(errors) {
    is_lap(beam, errors)
      and errors.size % round == 0
      and beam.guess().gear > 0
      and every error in errors { -largest_phase_error <= error <= largest_phase_error }
  }

  var pll = beam.pll, errors: List<i16> = [0]
  period = beam.raster.pulse_period(beam.error)
  for pulse in 1..=most_rounds * round {
    invariant errors.size == pulse
    invariant pll.guess(beam.position + period, period) == guess_at(beam, pulse - 1)
    invariant every i in 1..pulse { errors[i] == guess_at(beam, i - 1).pulse }

    error = pll.next_pulse - (beam.position + period)
    if error.abs() > largest_phase_error { return none }
    errors.push(i16(error))
    pll.observe(measured(beam.position + pulse * period) - (pulse - 1) * period)
    pll.end_frame(period)
    if pulse % round == 0 and pll == beam.pll {
      errors[0] = i16(error)
      errors.truncate(pulse)
      return errors
    }
  }

  none
}

// Returns none unless every stretch is within the limit and leaves the pulse in the blank interval.
// So that they can be added up, they also have to be one of two neighboring numbers.
fn stretch_range(beam: Beam, errors: [i16]) -> StretchRange? {
  claim if result is some(range) { range.suits(beam) and range.covers(beam, errors) }

  var least = Int.max_value(), most = Int.min_value(), before = errors[errors.size - 1]
  for error in errors {
    gain = beam.drift() + error - before
    (least, most, before) = (min(least, gain), max(most, gain), error)
  }

  range = StretchRange { fewest: least.floor_div(line), most: most.ceil_div(line) }
  is_free = range.most - range.fewest <= 1
    and max(-range.fewest, range.most) <= beam.limit
    and beam.raster.blank_lines + range.fewest > lead_lines
  if is_free { range } else { none }
}

// The pulses that share an error take every phase that's a multiple of some spacing from the first.
fn Orbit.skew_range(self) -> (Int, Int) {
  spacing = (@lap * @step).gcd(line)
  var shortest = Int.max_value(), longest = Int.min_value()
  for pulse, error in @errors[..@lap] {
    wait = longest_wait + Int(error) - (@phase + pulse * @step + error).floor_mod(spacing)
    (shortest, longest) = (min(shortest, wait - line + spacing), max(longest, wait))
  }

  (@beam.skew_of(shortest), @beam.skew_of(longest))
}

fn Orbit.phase_at(self, pulse: Size) -> Int {
  claim result == @phase_of(pulse)

  (@phase + pulse % line * @step) % line
}

fn wait_for(phase: Int, error: i16) -> Int {
  longest_wait + Int(error) - (phase + error).floor_mod(line)
}

// The time from a pulse to the end of its frame.
fn Orbit.wait(self, pulse: Size) -> Int {
  claim result == @wait_at(pulse)

  wait_for(@phase_at(pulse), @errors[pulse % @lap])
}

type Waits = [i32; lanes]

// Calls `visit` with the waits of the pulses from this one on, a row at a time, and how many came
// before that row. They have to be within one round, and the last row may go past them.
inline fn Orbit.visit_waits(self, from: Size, count: Size, visit: fn(Size, Waits)) {
  require count <= round
  proved require from % round + count <= round

  errors = @errors[from % @lap..]
  (first, stride) = (u32(@phase_at(from)), u32(lanes * @step % line))
  var phases = [u32(0); lanes]
  prove every k in 0..lanes { @phase_of(from + k) == (first + @offsets[k]) % line }

  for k in 0..lanes { phases[k] = add_phases(first, @offsets[k]) }
  for done in 0..count by lanes {
    invariant every k in 0..lanes { phases[k] == @phase_of(from + done + k) }

    row = errors[done..done + lanes]
    var waits = [i32(0); lanes]
    for k in 0..lanes {
      expected = i32.wrap(phases[k]) +% i32(row[k])
      lines: i32 = if expected < 0 { -line } else if expected >= line { line } else { 0 }
      waits[k] = (lines + longest_wait) -% i32.wrap(phases[k])
    }

    prove every k in 0..lanes {
      if done + k < count { waits[k] == @wait_at(from + done + k) }
    } by {
      wait_in_row(self, from, done + k)
    }

    visit(done, waits)
    for k in 0..lanes { phases[k] = add_phases(phases[k], stride) }
  }
}

// The difference wraps around to a large number unless it's the answer.
inline fn add_phases(a: u32, b: u32) -> u32 {
  claim if a < line and b < line { result == (a + b) % line }

  min(a +% b, a +% b -% line)
}

// A skew for each pulse of a round, with room for the last row.
pub type Skews = [i32; round + lanes]

// Widens each of `count` pulses' range of skews to take in this beam's.
pub simd fn Orbit.widen(self, from: Size, count: Size, edit earliest: Skews, edit latest: Skews) {
  proved require from % round + count <= round

  // Floats let a vector divide. A quotient that isn't whole is at least 9e-7 from one that is, and
  // is off by less than 1e-8, so this nudge makes it round down to the exact answer.
  to_true_time = F64(line) / F64(line + @beam.error)
  @visit_waits(from, count, (done, waits) => {
    for k in 0..lanes {
      true_wait = (F64(waits[k]) * to_true_time + 1e-7).to_int_clamped(0, 4 * line)
      skew = i32(true_wait) - lead_lines * line
      earliest[done + k] = min(earliest[done + k], skew)
      latest[done + k] = max(latest[done + k], skew)
    }
  })
}

pub simd fn Orbit.worst_skew(self, from: Size, count: Size) -> Int {
  require 0 < count <= round
  proved require from % round + count <= round

  // It's the worst of these pulses' skews, and is less than a line.
  claim every pulse in from..from + count { @skew_at(pulse).abs() <= result }
  claim any pulse in from..from + count { @skew_at(pulse).abs() == result }
  claim result < line

  var shortest = [i32.max_value(); lanes], longest = [i32(0); lanes]
  spec var seen = 0
  @visit_waits(from, count, (done, waits) => {
    // Each lane has the extremes of the pulses that have gone through it.
    invariant @has_extremes(from, min(seen, count), shortest, longest)

    prove seen == done and done < count
    spec before = (shortest, longest)
    take_in(waits, count - done, edit shortest, edit longest)
    proof next_extremes(self, from, done, count, waits, before.0, before.1, shortest, longest)
    spec seen += lanes
  })

  var least = i32.max_value(), most: i32 = 0
  for k in 0..lanes {
    invariant every j in 0..k { least <= shortest[j] and longest[j] <= most }

    (least, most) = (min(least, shortest[k]), max(most, longest[k]))
  }

  proof all_extremes(self, from, count, shortest, longest, least, most)
  proof worst_of_waits(self, from, count, least, most)
  max(-@beam.skew_of(least), @beam.skew_of(most))
}

// Widens the ranges of the first `count` lanes to take in these waits.
inline fn take_in(waits: Waits, count: Int, edit shortest: Waits, edit longest: Waits) {
  claim have_taken_in(waits, count, old shortest, old longest, shortest, longest)

  for k in 0..lanes {
    is_wanted = i32(k) < i32(count)
    shortest[k] = if is_wanted { min(shortest[k], waits[k]) } else { shortest[k] }
    longest[k] = if is_wanted { max(longest[k], waits[k]) } else { longest[k] }
  }
}

pub fn Orbit.stretches_at(self, pulse: Size) -> Stretches {
  claim @has_stretched(result, pulse)
  claim result.largest <= @beam.limit

  if pulse == 0 { return @beam.stretches }

  // The drift is split into whole lines and the rest, so that the longest run can't overflow.
  whole_lines = @beam.drift().floor_div(line)
  net = pulse * whole_lines + (pulse * @step + @wait(pulse) - @wait(0)) / line
  prove net == @lines_added(0, pulse)
  proof adds_up(self, pulse)
  Stretches {
    added: @beam.stretches.added + max(net, 0),
    dropped: @beam.stretches.dropped + max(-net, 0),
    largest: max(@beam.stretches.largest, net.abs().ceil_div(pulse)),
  }
}

// The beam at a pulse, however far off. Its loop is the same in every lap, and the formula has the
// rest.
pub fn Orbit.jump_to(self, pulse: Size) -> Beam {
  claim result.is_built_like(@beam) and result.has_locked()
  claim @describes(result, pulse) and @has_stretched(result.stretches, pulse)

  var beam = @beam_at(pulse % @lap)
  if pulse >= @lap {
    wait = @wait(pulse)
    stretch = (beam.drift() + wait - @wait(pulse - 1)) / line
    proof guesses_repeat(@beam, @lap, pulse)
    beam.move_to(wait, stretch, @stretches_at(pulse))
  }

  beam
}

// Runs the beam itself to this pulse.
fn Orbit.beam_at(self, pulse: Size) -> Beam {
  // However long it runs, it's in step, and just where the formula says.
  claim result.is_in_step() and result.wait() == @wait_at(pulse)
  claim @describes(result, pulse) and @has_stretched(result.stretches, pulse)

  var beam = @beam
  for done in 0..pulse {
    // The formula has held at each pulse so far.
    invariant @describes(beam, done) and @has_stretched(beam.stretches, done)

    proof next_pulse(self, beam, done)
    proof next_stretch(self, done)
    _ = beam.run_to_pulse()
  }

  beam
}
