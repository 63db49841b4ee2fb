const nominal = 100 * line

// Returns the stretch for a pulse that's expected this many tenths of a line after the aim.
fn stretch_for(tenths: Int, limit: Size) -> Int {
  Pll.new(nominal, tenths * line / 10).stretch(nominal, limit)
}

test stretch_for {
  0, 5    => 0
  4, 5    => 0
  6, 5    => 1
  -4, 5   => 0
  -6, 5   => -1
  30, 5   => 3
  300, 5  => 5
  -300, 5 => -5
  300, 0  => 0
  980, 5  => -2
  -970, 5 => 3
}

// A loop that expects such a pulse, and has learned a drift, also in tenths of a line.
fn drifting(tenths: Int, drift: Int) -> Pll {
  period = nominal + drift * line / 10
  Pll { nominal_period: nominal, period, next_pulse: nominal + tenths * line / 10 }
}

// Its stretch for a beam that's out of step.
fn pull_for(tenths: Int, drift: Int, limit: Size) -> Int {
  drifting(tenths, drift).pull_in(nominal, line, limit)
}

test pull_for {
  // With no drift, the shorter way is the quicker.
  490, 0, 2    => 2
  510, 0, 2    => -2

  // Adding gains 1 line in a frame and dropping 3, so from 27 lines both take 25 frames.
  270, 10, 2   => 2
  271, 10, 2   => -2
  -250, -10, 2 => -2
  -290, -10, 2 => 2

  // A way that gains nothing isn't taken, however short it is.
  25, 20, 2    => -2
  15, 21, 2    => -2
  -15, -21, 2  => 2
  -10, 21, 2   => -1
  300, 10, 0   => 0

  // But this limit might have a little to spare, so it takes the last step.
  10, 20, 2    => 1
}

test "an overdue beam takes a longer last step, unless its drift is sure to be too much" {
  expect drifting(29, 20).pull_in_overdue(nominal, line, 2) == 2
  expect drifting(-29, -20).pull_in_overdue(nominal, line, 2) == -2
  expect drifting(30, 20).pull_in_overdue(nominal, line, 2) == -2
  expect drifting(25, 21).pull_in_overdue(nominal, line, 2) == -2
}

test "an overdue beam doesn't creep in on a gain that may be none" {
  // It seems to gain 3 thousandths of a line in a frame, or 4, and to need one such frame more.
  pll = Pll { nominal_period: nominal, period: nominal + 997_000, next_pulse: nominal + 2_002_000 }
  expect pll.pull_in(nominal, line, 1) == 1 and pll.pull_in_overdue(nominal, line, 1) == -1
  expect Pll { ..pll, period: nominal + 996_000 }.pull_in_overdue(nominal, line, 1) == 1
}

// Shows the loop pulses that are `period` apart, measured to a thousandth of a line.
fn follow(edit pll: Pll, edit now: Int, period: Int, pulses: Int) {
  for _ in 0..pulses {
    now += period
    pll.observe(now / 1000 * 1000)
  }
}

type Ppm = Int where -100_000 <= it <= 100_000

test "a loop learns a crystal's error to within one part in a million" (ppm: Ppm) {
  period = 100 * (line + ppm)
  var pll = Pll.new(nominal, 0), now = 0
  follow(edit pll, edit now, period, 200)
  expect (pll.period - period).abs() <= 100
  expect (pll.next_pulse - (now + period)).abs() <= line / 500
}

test "a loop follows a crystal that changes after it has locked" (before: Ppm, after: Ppm) {
  var pll = Pll.new(nominal, 0), now = 0
  follow(edit pll, edit now, 100 * (line + before), 50)
  period = 100 * (line + after)
  follow(edit pll, edit now, period, 400)
  expect (pll.period - period).abs() <= 100
  expect (pll.next_pulse - (now + period)).abs() <= line / 500
}

test "a line that was added isn't asked for again" {
  var pll = Pll.new(nominal, 3 * line)
  expect pll.stretch(nominal, 2) == 2
  pll.observe(nominal + 3 * line)
  pll.end_frame(nominal + 2 * line)
  expect pll.stretch(nominal, 2) == 1
}

test "after a lost pulse, the first that a loop hears only sets the phase" (
  before: Ppm,
  after: Ppm,
) {
  var pll = Pll.new(nominal, 0), now = 0
  follow(edit pll, edit now, 100 * (line + before), 50)
  learned = pll.period
  pll.coast()
  pll.observe(7 * line)
  expect pll.period == learned and pll.next_pulse == 7 * line + learned

  // From there it's just like a new loop.
  var fresh = Pll.new(nominal, 7 * line)
  for pulse in 1..20 {
    time = (7 * line + pulse * 100 * (line + after)) / 1000 * 1000
    pll.observe(time)
    fresh.observe(time)
    expect pll == fresh
  }
}

test "a loop that hears nothing stretches as if each pulse came when it was expected" (ppm: Ppm) {
  var deaf = Pll.new(nominal, 0), now = 0
  follow(edit deaf, edit now, 100 * (line + ppm), 50)
  var hearing = copy deaf
  for _ in 0..200 {
    deaf.coast()
    hearing.observe(hearing.next_pulse)
    expect deaf.stretch(nominal, 20) == hearing.stretch(nominal, 20)
    expect deaf.pull_in(nominal, line, 20) == hearing.pull_in(nominal, line, 20)
    expect 0 < deaf.next_pulse < 3 * nominal
    deaf.end_frame(nominal)
    hearing.end_frame(nominal)
  }
}
