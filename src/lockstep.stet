// The skews of a wall whose beams all have orbits, apart from those that are off.
//
// The report only wants the worst that a lit screen had, so most frames needn't be looked at.
// Either a record already stands at the most that the orbits allow, or the same frames have come
// around before and were no worse with every screen lit.
import ./beam { Beam }
import ./orbit { Orbit, Skews, lanes, round }
import ./power { Power }

// What a console's beam does until the next event.
pub type Course =
  | on(Orbit)
  | off(Beam)  // It stays as it was when its power was cut.

pub type Lockstep {
  pub readonly courses: List<Course>,
  first_frame: Size,  // This starts at pulse 0 of the orbits.

  widest: Int,  // No spread can be more than this.
  period: Int,  // The orbits all repeat together after this many pulses.

  // The worst spread in each round of that period with every screen lit, once it's been needed.
  spreads: List<i32?>,
}

pub fn Lockstep.new(take courses: List<Course>, first_frame: Size) -> Lockstep {
  claim result.courses == old courses

  var period = round, earliest = Int.max_value(), latest = Int.min_value()
  for course in courses {
    :on(orbit) = course else continue
    period = period / period.gcd(orbit.period) * orbit.period
    (earliest, latest) = (min(earliest, orbit.earliest), max(latest, orbit.latest))
  }

  widest = if earliest <= latest { latest - earliest } else { 0 }
  Lockstep { courses, first_frame, widest, period, spreads: [] }
}

pub fn Lockstep.power(self, console: Int) -> Power {
  require 0 <= console < @courses.size
  claim never panics

  match @courses[console] {
    :on(_) => :on
    :off(_) => :off
  }
}

// A console's beam at this frame's pulse.
pub fn Lockstep.beam_in(self, console: Int, frame: Size) -> Beam {
  match @courses[console] {
    :on(orbit) => orbit.jump_to(frame - @first_frame)
    :off(beam) => beam
  }
}

// Returns the record, or a console's worst skew in these frames if that's more.
pub fn Lockstep.worst_skew(self, console: Int, from: Size, to: Size, record: Int) -> Int {
  :on(orbit) = @courses[console] else panic("a lit screen has power")
  var worst = record, pulse = from - @first_frame
  end = min(to - @first_frame, pulse + orbit.period)
  while pulse < end and worst < max(-orbit.earliest, orbit.latest) {
    count = min(round - pulse % round, end - pulse)
    worst = max(worst, orbit.worst_skew(pulse, count))
    pulse += count
  }

  worst
}

// Returns the record, or the lit screens' worst spread in these frames if that's more.
pub fn Lockstep.worst_spread(
  edit self,
  from: Size,
  to: Size,
  record: Int,
  is_lit: fn(Int) -> Bool,
) -> Int {
  var worst = record, pulse = from - @first_frame
  end = min(to - @first_frame, pulse + @period)
  while pulse < end and worst < @widest {
    count = min(round - pulse % round, end - pulse)
    if @spread_of_round(pulse % @period / round) > worst {
      worst = max(worst, @spread(pulse, count, is_lit))
    }

    pulse += count
  }

  worst
}

fn Lockstep.spread_of_round(edit self, number: Size) -> i32 {
  @spreads.grow_to(max(@spreads.size, number + 1), none)
  spread = @spreads[number] else @spread(number * round, round, _ => true)
  @spreads[number] = spread
  spread
}

fn Lockstep.spread(self, pulse: Size, count: Size, is_lit: fn(Int) -> Bool) -> i32 {
  proved require pulse % round + count <= round

  var earliest: Skews = [i32.max_value(); round + lanes]
  var latest: Skews = [i32.min_value(); round + lanes]
  var is_any_lit = false
  for console, course in @courses {
    if course is :on(orbit) and is_lit(console) {
      orbit.widen(pulse, count, edit earliest, edit latest)
      is_any_lit = true
    }
  }

  if is_any_lit { widest_gap(earliest[..count], latest[..count]) } else { 0 }
}

simd fn widest_gap(earliest: [i32], latest: [i32]) -> i32 {
  require earliest.size == latest.size

  var widest: i32 = 0
  for k in 0..earliest.size { widest = max(widest, latest[k] - earliest[k]) }
  widest
}
