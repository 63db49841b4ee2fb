import ./beam { Ppm, Raster }

// Runs a beam until it has an orbit, if it gets one soon enough.
fn settle(edit beam: Beam) -> Orbit? {
  for _ in 0..20 {
    if Orbit.of(beam) is some(orbit) { return orbit }
    for _ in 0..128 { _ = beam.run_to_pulse() }
  }

  none
}

fn skews_of(orbit: Orbit, from: Size, count: Size) -> List<i32> {
  var lows = [i32.max_value(); round + lanes], highs = [i32.min_value(); round + lanes]
  orbit.widen(from, count, edit lows, edit highs)
  expect lows[..count] == highs[..count]
  copy lows[..count]
}

fn check(take beam: Beam, orbit: Orbit, rounds: Int) {
  var earliest = Int.max_value(), latest = Int.min_value()
  for start in 0..rounds * round by round {
    skews = skews_of(orbit, start, 300) + skews_of(orbit, start + 300, round - 300)
    for k in 0..round {
      skew = beam.skew()
      expect beam.is_in_step() and skews[k] == skew
      expect orbit.stretches_at(start + k) == beam.stretches
      (earliest, latest) = (min(earliest, skew), max(latest, skew))
      if k == 0 or k == 7 { expect orbit.jump_to(start + k) == beam }
      _ = beam.run_to_pulse()
    }

    for (from, count) in [(0, round), (5, 1), (7, 17), (990, 10)] {
      worst = skews[from..from + count].map(skew => Int(skew).abs()).max()
      expect orbit.worst_skew(start + from, count) == worst
    }
  }

  expect orbit.earliest <= earliest and latest <= orbit.latest
  if rounds * round >= orbit.period { expect (earliest, latest) == (orbit.earliest, orbit.latest) }
}

type Lines = Int where 4 <= it <= 60
type Limit = Int where 0 <= it <= 3
type Divisor = Int where 1 <= it <= 300

test "an orbit gives what its beam goes on to do" (
  visible: Lines,
  blank: Lines,
  ppm: Ppm,
  divisor: Divisor,
  limit: Limit,
  head_start: i8,
) {
  (raster, error) = (Raster { visible_lines: visible, blank_lines: blank }, ppm / divisor)
  if not raster.has_time_for_picture(error) { return }
  var beam = Beam.new(raster, error, limit, head_start)
  if settle(edit beam) is some(orbit) { check(beam, orbit, 4) }
}

test "ordinary crystals all settle" {
  raster = Raster { visible_lines: 120, blank_lines: each(4, 11, 30) }
  var beam = Beam.new(raster, each(-301, -40, -1, 0, 1, 2, 125, 333), 1, 40)
  orbit = settle(edit beam) else panic("it didn't settle")
  check(beam, orbit, 21)
}

test "the errors may take several rounds to repeat" {
  var longer = 0
  for error in 1..200 {
    var beam = Beam.new(Raster { visible_lines: 120, blank_lines: 11 }, error, 1, 0)
    orbit = settle(edit beam) else panic("it didn't settle")
    if orbit.lap == round { continue }
    check(beam, orbit, 7)
    longer += 1
  }

  expect longer > 0
}

test "the largest frames and errors have orbits, which last a century" {
  raster = Raster { visible_lines: 32_767, blank_lines: 32_767 }
  error = each(-100_000, -99_999, 99_999, 100_000)
  var beam = Beam.new(raster, error, 32_766, 0)
  orbit = settle(edit beam) else panic("it didn't settle")
  check(beam, orbit, 2)
  stretches = orbit.stretches_at(3_153_600_000_000)
  lines = stretches.added + stretches.dropped - beam.stretches.added - beam.stretches.dropped
  expect (lines - 3_153_600 * 65_534 * error.abs()).abs() <= 1
}

test "a beam that can't lock, or that both adds and drops lines, has no orbit" {
  (error, limit) = each((100, 0), (30_000, 1), (1, 2))
  var beam = Beam.new(Raster { visible_lines: 30, blank_lines: 10 }, error, limit, 0)
  expect settle(edit beam) is none
}
