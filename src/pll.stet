// The phase-locked loop that each console runs, in integers alone. It learns when the shared pulse
// comes by the console's own clock, and says how many blank lines to add or drop to stay with it.
//
// Times are in millionths of one of the console's own lines, counted from the top of the frame that
// it's scanning, so they stay small however long the show runs.

// The length of one line.
pub const line = 1_000_000

// The loop starts with its full gain, to lock quickly. At each of the next pulses it halves the
// gain, this many times, so that the rounding in single measurements averages out.
const top_gear = 3

// A loop that has missed the latest pulse is in this gear, where it only looks for the phase.
const neutral = -1

type Gear = Int where neutral <= it <= top_gear

pub type Pll {
  nominal_period: Int,
  pub readonly period: Int,  // The time between two pulses, as far as the loop has learned it.
  pub readonly next_pulse: Int,
  gear: Gear = 0,
}

// How far a loop's next pulse and its period are from the true ones.
pub spec data Guess { pulse: Int, period: Int, gear: Int }

pub spec fn Pll.guess(self, true_pulse: Int, true_period: Int) -> Guess {
  Guess { pulse: @next_pulse - true_pulse, period: @period - true_period, gear: @gear }
}

// The next guess, after a pulse whose time was rounded down by this much.
pub spec fn Guess.next(self, rounding: Int) -> Guess {
  miss = -rounding - @pulse
  (to_phase, to_period) = match @gear {
    -1 => (miss, 0)
    0 => (miss, miss)
    1 => (miss.floor_div(2), miss.floor_div(4))
    2 => (miss.floor_div(4), miss.floor_div(16))
    else => (miss.floor_div(8), miss.floor_div(64))
  }

  period = @period + to_period
  Guess { pulse: @pulse + to_phase + period, period, gear: min(@gear + 1, top_gear) }
}

// Once a loop has timed one period, it never expects a pulse further than this from when it comes.
// Real errors are a few thousand.
pub const largest_phase_error = 30_000

// Nor is the period that it has learned out by more than this.
const largest_period_error = 4000

// In top gear the two errors spiral inward, and never leave this hexagon.
pub spec fn Guess.is_stable(self) -> Bool {
  match @gear {
    0 => 0 <= @period - @pulse < 1000
    1 => @pulse.abs() <= 2000 and @period.abs() <= 1000
    2 => @pulse.abs() <= 4000 and @period.abs() <= 1800
    else => @gear == top_gear
      and @pulse.abs() <= largest_phase_error
      and @period.abs() <= largest_period_error
      and (8 * @period - @pulse).abs() <= largest_phase_error
  }
}

pub proof fn stays_stable(guess: Guess, rounding: Int) {
  require guess.is_stable(), 0 <= rounding < line / 1000
  claim guess.next(rounding).is_stable()
}

// Whether a loop is in top gear and inside that hexagon. After a mishap, it may not be.
pub fn Pll.has_settled(self, true_pulse: Int, true_period: Int) -> Bool {
  claim result == (@gear == top_gear and @guess(true_pulse, true_period).is_stable())

  (pulse, period) = (@next_pulse - true_pulse, @period - true_period)
  @gear == top_gear
    and max(pulse.abs(), (8 * period - pulse).abs()) <= largest_phase_error
    and period.abs() <= largest_period_error
}

// Starts a loop that has just seen its first pulse, and takes its crystal to be exact.
pub fn Pll.new(nominal_period: Int, first_pulse: Int) -> Pll {
  Pll { nominal_period, period: nominal_period, next_pulse: first_pulse + nominal_period }
}

// Corrects the phase and the period by how far a pulse was from where the loop expected it.
pub fn Pll.observe(edit self, pulse: Int) {
  miss = pulse - @next_pulse
  if @gear == neutral {
    @next_pulse = pulse + @period
  } else {
    @period += miss >> (2 * @gear)
    @next_pulse += (miss >> @gear) + @period
  }

  @gear = min(@gear + 1, top_gear)
}

// Takes a pulse that it didn't hear to have come just when it was expected.
pub fn Pll.coast(edit self) {
  // It learns nothing, and goes on expecting pulses a whole number of periods from that one.
  claim @period == old @period and (@next_pulse - old @next_pulse).floor_mod(@period) == 0

  // Any pulse will do to aim at, and a near one keeps the time small however far the beam strays.
  @next_pulse = @next_pulse.floor_mod(@period) + @period
  @gear = neutral
}

// Counts from the top of the next frame, now that one of this length has ended.
pub fn Pll.end_frame(edit self, length: Int) { @next_pulse -= length }

// Returns how many lines a beam that's in step adds to this frame, or drops if it's negative. `aim`
// is where the pulse would fall if the frame needed neither.
pub fn Pll.stretch(self, aim: Int, limit: Size) -> Int {
  claim -limit <= result <= limit
  claim if (@next_pulse - aim).abs() < @period / 2 {
    result == (@next_pulse - aim + line / 2).floor_div(line).clamp(-limit, limit)
  }

  lines_for(@shorter_way(aim), limit)
}

// The same for a beam that's out of step. It takes its last step if it can, and otherwise goes the
// quicker way to within `tolerance`.
pub inline fn Pll.pull_in(self, aim: Int, tolerance: Int, limit: Size) -> Int {
  claim -limit <= result <= limit
  claim not @fights_drift(result, limit)

  shorter = @shorter_way(aim)
  if @is_last_step(shorter, limit) { return lines_for(shorter, limit) }
  longer = @other_way(shorter)
  lines_for(if @is_quicker(longer, shorter, tolerance, limit) { longer } else { shorter }, limit)
}

// The same for one that's overdue. A gain that's in doubt can keep a beam creeping in for a
// thousand frames, so this one stops going by it, and goes round with its drift.
pub fn Pll.pull_in_overdue(self, aim: Int, tolerance: Int, limit: Size) -> Int {
  claim -limit <= result <= limit
  claim not @fights_drift(result, limit)

  shorter = @shorter_way(aim)
  if not @is_gain_in_doubt(shorter, limit) { return @pull_in(aim, tolerance, limit) }

  // A lap can end half a line more than a limit past the aim. So that the beam doesn't go round
  // again, its last step is any that's sure to end within the tolerance.
  is_within_reach = shorter.abs() <= limit * line + tolerance - largest_phase_error
  lines_for(if is_within_reach { shorter } else { @other_way(shorter) }, limit)
}

// Whether a stretch works against a drift that's sure to be more than the limit.
spec fn Pll.fights_drift(self, stretch: Int, limit: Int) -> Bool {
  @period > 0
    and stretch.sign() * (@period - @nominal_period) >= limit * line + largest_period_error
}

// A *way* is the time to add so that a pulse falls at the aim, or to drop if it's negative. Any
// pulse will do, so there's one in each direction. Both take in this frame's drift.
fn Pll.shorter_way(self, aim: Int) -> Int {
  (way, half) = (@next_pulse - aim, @period / 2)

  // It's nearly always the next pulse, which saves a division.
  if -half < way < half { way } else { (way + half).floor_mod(@period) - half }
}

fn Pll.other_way(self, way: Int) -> Int { way - way.sign() * @period }

// How much of a way a frame at the full limit makes up, after the drift that the loop has learned.
fn Pll.gain(self, way: Int, limit: Size) -> Int {
  limit * line - way.sign() * (@period - @nominal_period)
}

// Whether the loop can't tell a way's gain from none.
fn Pll.is_gain_in_doubt(self, way: Int, limit: Size) -> Bool {
  @gain(way, limit).abs() < largest_period_error
}

// Whether one frame can go the whole way, and isn't sure to lose ground. A limit with very little
// to spare can seem to have none, and a beam that stopped short for that could go round and round.
fn Pll.is_last_step(self, way: Int, limit: Size) -> Bool {
  way.abs() <= limit * line and @gain(way, limit) > -largest_period_error
}

// Whether a way takes fewer frames at the full limit than its rival. One that gains nothing
// never does.
inline fn Pll.is_quicker(self, way: Int, rival: Int, tolerance: Int, limit: Size) -> Bool {
  (gain, rival_gain) = (@gain(way, limit), @gain(rival, limit))
  if gain <= 0 or rival_gain <= 0 { return gain > 0 }

  // This frame makes up the whole limit, and the last may leave the tolerance.
  allowance = limit * line + tolerance
  max(way.abs() - allowance, 0).ceil_div(gain)
    < max(rival.abs() - allowance, 0).ceil_div(rival_gain)
}

// What the limit or the rounding leaves over is still in the phase at the next frame.
fn lines_for(way: Int, limit: Size) -> Int { (way + line / 2).floor_div(line).clamp(-limit, limit) }
