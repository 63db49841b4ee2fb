// A beam that has locked for good, whose state at any later pulse follows from a formula.
//
// The loop's error in predicting a pulse doesn't depend on the lines that it adds or drops. It only
// depends on how the pulse's time is rounded, which repeats, and so in the end the errors do too.
// Once they're small and the limit never binds, each frame ends on the line that's nearest to
// `lead_lines` after the predicted pulse, whatever the frames before it did.
import ./beam { Beam, Stretches, lead_lines, measured }
import ./pll { line }

// The rounding repeats after this many pulses, and the errors within a few such rounds.
pub const round = 1000
const most_rounds = 6

// Real errors are a few thousand. These are small enough to keep the beam in step.
const largest_error = 30_000

// With no error, a pulse is at most this long before its frame ends, and more than a line less.
const longest_wait = lead_lines * line + line / 2

pub type Orbit {
  pub readonly beam: Beam,  // As it was at pulse 0.

  // How late the loop expects each pulse, over and over.
  errors: List<i16>,

  // How far into a line the latest end for pulse 0's frame is, and how far each pulse moves that.
  phase: Int,
  step: Int,

  // The skews repeat after this many pulses. They stay within these two, and reach both.
  pub readonly period: Int,
  pub readonly earliest: Int = 0,
  pub readonly latest: Int = 0,
}

// Returns none unless the beam, which is at a pulse, is sure to follow the formula from now on.
pub fn Orbit.of(beam: Beam) -> Orbit? {
  if not beam.is_in_step() { return none }
  errors = try errors_of(beam)
  step = beam.drift().floor_mod(line)
  period = errors.size * (line / (errors.size * step).gcd(line))
  var orbit = Orbit { beam, errors, phase: (beam.position + longest_wait) % line, step, period }
  if orbit.wait(0) != beam.wait() or not orbit.stretches_freely() { return none }
  (orbit.earliest, orbit.latest) = orbit.skew_range()
  orbit
}

// Runs a copy of the loop until it's back as it started, if it ever is.
fn errors_of(beam: Beam) -> List<i16>? {
  var pll = beam.pll, errors: List<i16> = [0]
  period = beam.raster.pulse_period(beam.error)
  for pulse in 1..=most_rounds * round {
    error = pll.next_pulse - (beam.position + period)
    if error.abs() > largest_error { return none }
    errors.push(i16(error))
    pll.observe(measured(beam.position + pulse * period) - (pulse - 1) * period)
    pll.end_frame(period)
    if pulse % round == 0 and pll == beam.pll {
      errors[0] = i16(error)
      errors.truncate(pulse)
      return errors
    }
  }

  none
}

// Whether every stretch is within the limit and leaves the pulse in the blank interval. So that
// they can be added up, they also have to be one of two neighboring numbers.
fn Orbit.stretches_freely(self) -> Bool {
  var least = Int.max_value(), most = Int.min_value(), before = @errors[@errors.size - 1]
  for error in @errors {
    gain = @beam.drift() + error - before
    (least, most, before) = (min(least, gain), max(most, gain), error)
  }

  (fewest_lines, most_lines) = (least.floor_div(line), most.ceil_div(line))
  most_lines - fewest_lines <= 1
    and max(-fewest_lines, most_lines) <= @beam.limit
    and @beam.raster.blank_lines + fewest_lines > lead_lines
}

// The pulses that share an error take every phase that's a multiple of some spacing from the first.
fn Orbit.skew_range(self) -> (Int, Int) {
  spacing = (@errors.size * @step).gcd(line)
  var shortest = Int.max_value(), longest = Int.min_value()
  for pulse, error in @errors {
    wait = longest_wait + Int(error) - (@phase + pulse * @step + error).floor_mod(spacing)
    (shortest, longest) = (min(shortest, wait - line + spacing), max(longest, wait))
  }

  (@beam.skew_of(shortest), @beam.skew_of(longest))
}

fn Orbit.phase_at(self, pulse: Size) -> Int { (@phase + pulse % line * @step) % line }

// The time from a pulse to the end of its frame.
fn Orbit.wait(self, pulse: Size) -> Int {
  error = @errors[pulse % @errors.size]
  longest_wait + Int(error) - (@phase_at(pulse) + error).floor_mod(line)
}

// Calls `visit` with the index and the skew of each pulse from this one on. They have to be within
// one round. A skew is rounded down to give the beam's own.
//
// Floats let a vector do the divisions. The sums are whole numbers below 2^31, so they're exact,
// and a quotient that isn't whole is at least 1e-7 from the next, which is far more than it can be
// off.
inline fn Orbit.visit_skews(self, from: Size, count: Size, visit: fn(Int, F64)) {
  require count <= round

  first = from % @errors.size
  errors = @errors[first..first + count]
  (phase, step) = (F64(@phase_at(from)), F64(@step))
  to_true_time = F64(line) / F64(line + @beam.error)
  for k in 0..count {
    due = phase + F64(i32(k)) * step
    lines = ((due + F64(errors[k]) + 0.5) * (1.0 / F64(line))).floor()
    wait = lines * F64(line) + F64(longest_wait) - due
    visit(k, wait * to_true_time + (1e-7 - F64(lead_lines * line)))
  }
}

// Widens each pulse's range of skews to take in this beam's.
pub simd fn Orbit.widen(self, from: Size, edit earliest: [i32], edit latest: [i32]) {
  require earliest.size == latest.size

  @visit_skews(from, earliest.size, (k, skew) => {
    whole = whole_skew(skew)
    (earliest[k], latest[k]) = (min(earliest[k], whole), max(latest[k], whole))
  })
}

pub simd fn Orbit.worst_skew(self, from: Size, count: Size) -> Int {
  var worst: i32 = 0
  @visit_skews(from, count, (_, skew) => {
    whole = whole_skew(skew)
    worst = max(worst, max(whole, -whole))
  })

  worst
}

// A beam that's in step is always well within these bounds.
inline fn whole_skew(skew: F64) -> i32 { i32(skew.floor().to_int_clamped(-2 * line, 2 * line)) }

pub fn Orbit.stretches_at(self, pulse: Size) -> Stretches {
  if pulse == 0 { return @beam.stretches }

  // The drift is split into whole lines and the rest, so that the longest run can't overflow.
  whole_lines = @beam.drift().floor_div(line)
  net = pulse * whole_lines + (pulse * @step + @wait(pulse) - @wait(0)) / line
  Stretches {
    added: @beam.stretches.added + max(net, 0),
    dropped: @beam.stretches.dropped + max(-net, 0),
    largest: max(@beam.stretches.largest, net.abs().ceil_div(pulse)),
  }
}

pub fn Orbit.learned_error_at(self, pulse: Size) -> Int {
  var beam = @beam
  for _ in 0..pulse % @errors.size { _ = beam.run_to_pulse() }
  beam.learned_error()
}
