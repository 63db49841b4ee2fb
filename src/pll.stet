// The phase-locked loop that each console runs, in integers alone. It learns when the shared pulse
// comes by the console's own clock, and says how many blank lines to add or drop to stay with it.
//
// Times are in millionths of one of the console's own lines, counted from the top of the frame that
// it's scanning, so they stay small however long the show runs.

// The length of one line.
pub const line = 1_000_000

// The loop starts with its full gain, to lock quickly. At each of the next pulses it halves the
// gain, this many times, so that the rounding in single measurements averages out.
const top_gear = 3

type Gear = Int where 0 <= it <= top_gear

pub type Pll {
  pub readonly period: Int,  // The time between two pulses, as far as the loop has learned it.
  pub readonly next_pulse: Int,
  gear: Gear = 0,
}

// Starts a loop that has just seen its first pulse, and takes its crystal to be exact.
pub fn Pll.new(nominal_period: Int, first_pulse: Int) -> Pll {
  Pll { period: nominal_period, next_pulse: first_pulse + nominal_period }
}

// Corrects the phase and the period by how far a pulse was from where the loop expected it.
pub fn Pll.observe(edit self, pulse: Int) {
  miss = pulse - @next_pulse
  @period += miss >> (2 * @gear)
  @next_pulse += (miss >> @gear) + @period
  @gear = min(@gear + 1, top_gear)
}

// Counts from the top of the next frame, now that one of this length has ended.
pub fn Pll.end_frame(edit self, length: Int) { @next_pulse -= length }

// Returns how many lines to add to this frame, or to drop if it's negative. `aim` is where the
// pulse would fall if the frame needed neither.
pub fn Pll.stretch(self, aim: Int, limit: Size) -> Int {
  claim -limit <= result <= limit

  // Any pulse will do, so go the shorter way around.
  half = @period / 2
  error = (@next_pulse - aim + half).floor_mod(@period) - half

  // What the limit or the rounding leaves over is still in the phase at the next frame.
  (error + line / 2).floor_div(line).clamp(-limit, limit)
}
