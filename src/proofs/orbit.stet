// Why a beam keeps to its orbit.
part of orbit

// When a pulse comes, by the beam's clock, from the top of pulse 0's frame.
spec fn time_of(beam: Beam, pulse: Int) -> Int {
  beam.position + pulse * beam.raster.pulse_period(beam.error)
}

// How far out the loop is after a pulse.
spec fn guess_at(beam: Beam, pulse: Int) -> Guess {
  if pulse <= 0 { return beam.guess() }
  guess_at(beam, pulse - 1).next(time_of(beam, pulse) % 1000)
}

// Whether these are the loop's errors, up to a pulse at which it's back as it started.
spec fn is_lap(beam: Beam, errors: [i16]) -> Bool {
  errors.size > 0
    and guess_at(beam, errors.size) == beam.guess()
    and errors[0] == guess_at(beam, errors.size - 1).pulse
    and every i in 1..errors.size { errors[i] == guess_at(beam, i - 1).pulse }
}

spec fn error_before(errors: [i16], at: Int) -> Int {
  errors.get(if at == 0 { errors.size - 1 } else { at - 1 }) else 0
}

// How far the aim moves from one pulse of a lap to the next.
spec fn gain_at(beam: Beam, errors: [i16], at: Int) -> Int {
  beam.drift() + (errors.get(at) else 0) - error_before(errors, at)
}

spec fn StretchRange.covers(self, beam: Beam, errors: [i16]) -> Bool {
  every i in 0..errors.size { @fewest * line <= gain_at(beam, errors, i) <= @most * line }
}

spec fn StretchRange.suits(self, beam: Beam) -> Bool {
  @most - @fewest <= 1
    and -beam.limit <= @fewest
    and @most <= beam.limit
    and beam.raster.blank_lines + @fewest > lead_lines
}

proof fn stretch_is_in_range(orbit: Orbit, pulse: Int) {
  require pulse >= 0
  claim orbit.stretch.fewest <= orbit.lines_added(pulse, pulse + 1) <= orbit.stretch.most
}

proof fn next_lap(beam: Beam, lap: Int, pulse: Int) {
  require lap > 0, lap % round == 0, pulse >= 0, guess_at(beam, lap) == beam.guess()
  claim guess_at(beam, pulse + lap) == guess_at(beam, pulse)
  decreases pulse

  if pulse > 0 { next_lap(beam, lap, pulse - 1) }
}

proof fn guesses_repeat(beam: Beam, lap: Int, pulse: Int) {
  require lap > 0, lap % round == 0, pulse >= 0, guess_at(beam, lap) == beam.guess()
  claim guess_at(beam, pulse) == guess_at(beam, pulse % lap)
  decreases pulse

  if pulse >= lap {
    guesses_repeat(beam, lap, pulse - lap)
    next_lap(beam, lap, pulse - lap)
  }
}

// Whether this is the orbit's beam at a later pulse.
spec fn Orbit.describes(self, beam: Beam, pulse: Int) -> Bool {
  beam.is_built_like(@beam)
    and beam.has_locked()
    and beam.guess() == guess_at(@beam, pulse)
    and beam.position % line == time_of(@beam, pulse) % line
    and beam.wait() == @wait_at(pulse)
}

proof fn next_pulse(orbit: Orbit, beam: Beam, pulse: Size) {
  require orbit.describes(beam, pulse)
  claim beam.next_stretch() == orbit.lines_added(pulse, pulse + 1)
  claim beam.next_wait() == orbit.wait_at(pulse + 1) and is_centered(beam.next_wait())

  stretch_is_in_range(orbit, pulse)
  guesses_repeat(orbit.beam, orbit.lap, pulse)
  prove beam.guess().pulse == orbit.error_at(pulse + 1)
}

proof fn adds_up(orbit: Orbit, pulse: Int) {
  require pulse >= 0

  spec net = orbit.lines_added(0, pulse)
  claim pulse * orbit.stretch.fewest <= net <= pulse * orbit.stretch.most
  claim largest_share(net, pulse) <= orbit.beam.limit

  decreases pulse

  if pulse > 0 {
    adds_up(orbit, pulse - 1)
    stretch_is_in_range(orbit, pulse - 1)
    prove net.abs() <= pulse * orbit.beam.limit
  }
}

proof fn next_share(lines: Int, frames: Int, fewest: Int, more: Int) {
  require frames >= 0, fewest >= 0, frames * fewest <= lines <= frames * (fewest + 1)
  require fewest <= more <= fewest + 1
  claim largest_share(lines + more, frames + 1) == max(largest_share(lines, frames), more)
}

proof fn next_stretch(orbit: Orbit, pulse: Int) {
  require pulse >= 0

  spec net = orbit.lines_added(0, pulse)
  spec stretch = orbit.lines_added(pulse, pulse + 1)
  claim (net >= 0 and stretch >= 0) or (net <= 0 and stretch <= 0)
  claim largest_share(net + stretch, pulse + 1) == max(largest_share(net, pulse), stretch.abs())

  adds_up(orbit, pulse)
  stretch_is_in_range(orbit, pulse)
  fewest = orbit.stretch.fewest
  prove pulse * orbit.stretch.most <= pulse * (fewest + 1)
  if fewest < 0 { next_share(-net, pulse, -fewest - 1, -stretch) }
}

spec fn Orbit.phase_of(self, pulse: Int) -> Int { (@phase + pulse * @beam.drift()).floor_mod(line) }

// The pulses of one round have their errors side by side.
proof fn wait_in_row(orbit: Orbit, from: Int, later: Int) {
  require from >= 0, later >= 0, from % round + later < round
  claim from % orbit.lap + later < orbit.lap
  claim orbit.error_at(from + later) == orbit.errors[from % orbit.lap + later]
}

spec fn Orbit.has_wait(self, from: Int, count: Int, wait: Int) -> Bool {
  any pulse in from..from + count { @wait_at(pulse) == wait }
}

proof fn skews_rise(orbit: Orbit, shorter: Int, longer: Int) {
  require 0 <= shorter <= longer
  claim orbit.skew_for(shorter) <= orbit.skew_for(longer)
}

proof fn worst_of_waits(orbit: Orbit, from: Size, count: Size, least: Int, most: Int) {
  require every pulse in from..from + count { least <= orbit.wait_at(pulse) <= most }
  require orbit.has_wait(from, count, least), orbit.has_wait(from, count, most)

  spec worst = max(-orbit.skew_for(least), orbit.skew_for(most))
  claim is_centered(least) and is_centered(most)
  claim every pulse in from..from + count { orbit.skew_at(pulse).abs() <= worst }
  claim any pulse in from..from + count { orbit.skew_at(pulse).abs() == worst }

  prove every pulse in from..from + count {
    orbit.skew_for(least) <= orbit.skew_at(pulse) <= orbit.skew_for(most)
  } by {
    // A skew rises with its wait, from the shortest to this one.
    skews_rise(orbit, least, orbit.wait_at(pulse))

    // And likewise up to the longest wait.
    skews_rise(orbit, orbit.wait_at(pulse), most)
  }
}

// Whether each lane has the shortest and the longest of its own waits, among these pulses.
spec fn Orbit.has_extremes(self, from: Int, count: Int, shortest: Waits, longest: Waits) -> Bool {
  opaque

  (every pulse in from..from + count {
    any k in 0..lanes { shortest[k] <= @wait_at(pulse) <= longest[k] }
  })
    and every k in 0..lanes {
      (shortest[k] == i32.max_value() or @has_wait(from, count, shortest[k]))
        and (longest[k] == 0 or @has_wait(from, count, longest[k]))
    }
}

spec fn have_taken_in(
  waits: Waits,
  count: Int,
  low: Waits,
  high: Waits,
  shortest: Waits,
  longest: Waits,
) -> Bool {
  every k in 0..lanes {
    shortest[k] == (if k < count { min(low[k], waits[k]) } else { low[k] })
      and longest[k] == (if k < count { max(high[k], waits[k]) } else { high[k] })
  }
}

proof fn next_extremes(
  orbit: Orbit,
  from: Size,
  done: Size,
  count: Size,
  waits: Waits,
  low: Waits,
  high: Waits,
  shortest: Waits,
  longest: Waits,
) {
  require done < count, orbit.has_extremes(from, done, low, high)
  require have_taken_in(waits, count - done, low, high, shortest, longest)
  require every k in 0..lanes {
    if done + k < count { waits[k] == orbit.wait_at(from + done + k) }
  }

  spec seen = min(done + lanes, count)
  claim orbit.has_extremes(from, seen, shortest, longest)

  prove every pulse in from + done..from + seen {
    shortest[pulse - from - done] <= orbit.wait_at(pulse) <= longest[pulse - from - done]
  }

  prove every k in 0..lanes {
    shortest[k] == i32.max_value() or orbit.has_wait(from, seen, shortest[k])
  }

  prove every k in 0..lanes { longest[k] == 0 or orbit.has_wait(from, seen, longest[k]) }
}

proof fn all_extremes(
  orbit: Orbit,
  from: Size,
  count: Size,
  shortest: Waits,
  longest: Waits,
  least: Int,
  most: Int,
) {
  require count > 0, orbit.has_extremes(from, count, shortest, longest)
  require least == i32.max_value() or any k in 0..lanes { least == shortest[k] }
  require most == 0 or any k in 0..lanes { most == longest[k] }
  require every k in 0..lanes { least <= shortest[k] and longest[k] <= most }
  claim every pulse in from..from + count { least <= orbit.wait_at(pulse) <= most }
  claim orbit.has_wait(from, count, least) and orbit.has_wait(from, count, most)

  prove least <= orbit.wait_at(from) <= most
}
