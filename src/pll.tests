const nominal = 100 * line

// Returns the stretch for a pulse that's expected this many tenths of a line after the aim.
fn stretch_for(tenths: Int, limit: Size) -> Int {
  Pll.new(nominal, tenths * line / 10).stretch(nominal, limit)
}

test stretch_for {
  0, 5    => 0
  4, 5    => 0
  6, 5    => 1
  -4, 5   => 0
  -6, 5   => -1
  30, 5   => 3
  300, 5  => 5
  -300, 5 => -5
  300, 0  => 0
  980, 5  => -2
  -970, 5 => 3
}

// Shows the loop pulses that are `period` apart, measured to a thousandth of a line.
fn follow(edit pll: Pll, edit now: Int, period: Int, pulses: Int) {
  for _ in 0..pulses {
    now += period
    pll.observe(now / 1000 * 1000)
  }
}

type Ppm = Int where -100_000 <= it <= 100_000

test "it learns a crystal's error to within one part in a million" (ppm: Ppm) {
  period = 100 * (line + ppm)
  var pll = Pll.new(nominal, 0), now = 0
  follow(edit pll, edit now, period, 200)
  expect (pll.period - period).abs() <= 100
  expect (pll.next_pulse - (now + period)).abs() <= line / 500
}

test "it follows a crystal that changes after it has locked" (before: Ppm, after: Ppm) {
  var pll = Pll.new(nominal, 0), now = 0
  follow(edit pll, edit now, 100 * (line + before), 50)
  period = 100 * (line + after)
  follow(edit pll, edit now, period, 400)
  expect (pll.period - period).abs() <= 100
  expect (pll.next_pulse - (now + period)).abs() <= line / 500
}

test "a line that was added isn't asked for again" {
  var pll = Pll.new(nominal, 3 * line)
  expect pll.stretch(nominal, 2) == 2
  pll.observe(nominal + 3 * line)
  pll.end_frame(nominal + 2 * line)
  expect pll.stretch(nominal, 2) == 1
}
