// Why a beam keeps to its orbit.
part of orbit

// When a pulse comes, by the beam's clock, from the top of pulse 0's frame.
spec fn time_of(beam: Beam, pulse: Int) -> Int {
  beam.position + pulse * beam.raster.pulse_period(beam.error)
}

// How far out the loop is after a pulse.
spec fn guess_at(beam: Beam, pulse: Int) -> Guess {
  if pulse <= 0 { return beam.guess() }
  guess_at(beam, pulse - 1).next(time_of(beam, pulse) % 1000)
}

// Whether these are the loop's errors, up to a pulse at which it's back as it started.
spec fn is_lap(beam: Beam, errors: [i16]) -> Bool {
  errors.size > 0
    and guess_at(beam, errors.size) == beam.guess()
    and errors[0] == guess_at(beam, errors.size - 1).pulse
    and every i in 1..errors.size { errors[i] == guess_at(beam, i - 1).pulse }
}

spec fn error_before(errors: [i16], at: Int) -> Int {
  errors.get(if at == 0 { errors.size - 1 } else { at - 1 }) else 0
}

// How far the aim moves from one pulse of a lap to the next.
spec fn gain_at(beam: Beam, errors: [i16], at: Int) -> Int {
  beam.drift() + (errors.get(at) else 0) - error_before(errors, at)
}

spec fn StretchRange.covers(self, beam: Beam, errors: [i16]) -> Bool {
  every i in 0..errors.size { @fewest * line <= gain_at(beam, errors, i) <= @most * line }
}

spec fn StretchRange.suits(self, beam: Beam) -> Bool {
  @most - @fewest <= 1
    and -beam.limit <= @fewest
    and @most <= beam.limit
    and beam.raster.blank_lines + @fewest > lead_lines
}

proof fn next_in_lap(pulse: Int, lap: Int) {
  require pulse >= 0, lap >= 1
  claim (pulse + 1) % lap == if pulse % lap + 1 == lap { 0 } else { pulse % lap + 1 }
}

proof fn stretch_is_in_range(orbit: Orbit, pulse: Int) {
  require pulse >= 0
  claim orbit.stretch.fewest <= orbit.lines_added(pulse, pulse + 1) <= orbit.stretch.most

  next_in_lap(pulse, orbit.lap)
  prove orbit.aim(pulse + 1) - orbit.aim(pulse)
    == gain_at(orbit.beam, orbit.errors[..orbit.lap], (pulse + 1) % orbit.lap)
}

proof fn rounding_repeats(beam: Beam, lap: Int, pulse: Int) {
  require lap > 0, lap % round == 0, pulse >= 0
  claim time_of(beam, pulse + lap) % 1000 == time_of(beam, pulse) % 1000

  prove time_of(beam, pulse + lap)
    == time_of(beam, pulse) + 1000 * (lap / 1000 * beam.raster.pulse_period(beam.error))
}

proof fn next_lap(beam: Beam, lap: Int, pulse: Int) {
  require lap > 0, lap % round == 0, pulse >= 0, guess_at(beam, lap) == beam.guess()
  claim guess_at(beam, pulse + lap) == guess_at(beam, pulse)
  decreases pulse

  if pulse > 0 {
    next_lap(beam, lap, pulse - 1)
    rounding_repeats(beam, lap, pulse)
  }
}

proof fn guesses_repeat(beam: Beam, lap: Int, pulse: Int) {
  require lap > 0, lap % round == 0, pulse >= 0, guess_at(beam, lap) == beam.guess()
  claim guess_at(beam, pulse) == guess_at(beam, pulse % lap)
  decreases pulse

  if pulse >= lap {
    guesses_repeat(beam, lap, pulse - lap)
    next_lap(beam, lap, pulse - lap)
    prove (pulse - lap) % lap == pulse % lap
  }
}

// Whether this is the orbit's beam at a later pulse.
spec fn Orbit.describes(self, beam: Beam, pulse: Int) -> Bool {
  beam.is_built_like(@beam)
    and beam.has_locked()
    and beam.guess() == guess_at(@beam, pulse)
    and beam.position % line == time_of(@beam, pulse) % line
    and beam.wait() == @wait_at(pulse)
}

proof fn next_pulse(orbit: Orbit, beam: Beam, pulse: Size) {
  require orbit.describes(beam, pulse)
  claim beam.next_stretch() == orbit.lines_added(pulse, pulse + 1)
  claim beam.next_wait() == orbit.wait_at(pulse + 1) and is_centered(beam.next_wait())

  stretch_is_in_range(orbit, pulse)
  guesses_repeat(orbit.beam, orbit.lap, pulse)
  next_in_lap(pulse, orbit.lap)
  prove beam.guess().pulse == orbit.error_at(pulse + 1)
}
