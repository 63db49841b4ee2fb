import random { Rng }
import ./plain_wall { choose_stretch }

const small = Raster { visible_lines: 40, blank_lines: 10 }

type SmallLimit = Int where 0 <= it <= 9

fn Beam.can_lock(self) -> Bool { @raster.drift_size(@error) < @limit * line }

// A plain beam, which counts off every line. It shares only the loop with the real one.
type SlowBeam {
  line_number: Int,
  into_line: Int = 0,
  blank_lines: Int = 10,
  frames_out: Int = 0,
  pll: Pll,
}

// Returns how many lines ended before the next pulse.
fn SlowBeam.run_to_pulse(edit self, error: Ppm, limit: Limit, edit blanks: List<Int>) -> Int {
  thousandths = 1000 * (40 + @blank_lines - @line_number) - @into_line / 1000
  was_in_step = @line_number >= 40 and 1000 <= thousandths <= 3000
  var lines = 0
  @into_line += 50 * (1_000_000 + error)
  while @into_line >= 1_000_000 {
    @into_line -= 1_000_000
    @line_number += 1
    lines += 1
    if @line_number == 40 {
      @blank_lines = 10 + choose_stretch(@pll, 50, limit, was_in_step, @frames_out)
      blanks.push(@blank_lines)
    } else if @line_number == 40 + @blank_lines {
      @pll.end_frame(@line_number * 1_000_000)
      @line_number = 0
    }
  }

  if was_in_step { @frames_out = 0 } else { @frames_out += 1 }
  @pll.observe(@line_number * 1_000_000 + @into_line / 1000 * 1000)
  lines
}

test "jumping between events matches scanning every line" (
  error: Ppm,
  limit: SmallLimit,
  head_start: i8,
) {
  first_line = (48 + Int(head_start)).floor_mod(50)
  var slow = SlowBeam { line_number: first_line, pll: Pll.new(50 * line, first_line * line) }
  var beam = Beam.new(small, error, limit, head_start), blanks = List<Int>()
  for _ in 0..120 {
    expect beam.run_to_pulse() == slow.run_to_pulse(error, limit, edit blanks)
    expect beam.position == slow.line_number * line + slow.into_line
  }

  expect blanks.all(lines => 10 - limit <= lines <= 10 + limit)
  expect beam.stretches == Stretches {
    added: blanks.sum(lines => max(lines - 10, 0)),
    dropped: blanks.sum(lines => max(10 - lines, 0)),
    largest: blanks.map(lines => (lines - 10).abs()).max() else panic("no frame ended"),
  }
}

test "a beam whose limit covers its drift locks from anywhere, and stays locked" (
  error: Ppm,
  head_start: i8,
) {
  // This leaves a quarter of a line or more in each frame, for the 25 lines that it may be out by.
  limit = (50 * error.abs() + line / 4).ceil_div(line)
  var beam = Beam.new(small, error, limit, head_start)
  expect beam.can_lock()
  for _ in 0..120 { _ = beam.run_to_pulse() }
  for _ in 0..500 {
    _ = beam.run_to_pulse()
    expect beam.is_in_step() and beam.skew().abs() < line
  }

  expect (beam.learned_error() - error).abs() <= 1
}

test "a fast crystal adds lines, and a slow one drops them" {
  // In 1,000 frames of 50 lines, 200 parts per million come to 10 lines.
  var fast = Beam.new(small, 200, 2, 0), slow = Beam.new(small, -200, 2, 0)
  for _ in 0..1000 {
    _ = fast.run_to_pulse()
    _ = slow.run_to_pulse()
    expect fast.is_in_step() and slow.is_in_step()
  }

  expect fast.stretches == Stretches { added: 10, largest: 1 }
  expect slow.stretches == Stretches { dropped: 10, largest: 1 }
}

test "a beam that may not stretch drifts out of step" {
  // It gains a tenth of a line in each frame, so it comes around again after 500.
  var beam = Beam.new(small, 2000, 0, 0)
  expect not beam.can_lock()
  for frame in 1..=500 {
    _ = beam.run_to_pulse()
    expect beam.is_in_step() == (frame <= 10 or frame >= 490)
  }

  expect beam.stretches == Stretches {}
}

test "the largest frames and errors lock too" {
  raster = Raster { visible_lines: max_lines, blank_lines: max_lines }
  head_start = each(0, 30_000, Int.min_value(), Int.max_value())
  var beam = Beam.new(raster, each(-100_000, 100_000), max_lines - 1, head_start)
  for _ in 0..10 { _ = beam.run_to_pulse() }
  expect beam.is_in_step() and beam.skew().abs() < line
}

test "a limit that only just covers the drift is enough, even with the shortest blank interval" {
  // A frame has 100 lines, so the beam drifts by 0.99 of one, and may have 99 to make up.
  raster = Raster { visible_lines: 96, blank_lines: 4 }
  var beam = Beam.new(raster, each(-9900, 9900), 1, each(0, 3, 49, 50, 51, 97))
  expect beam.can_lock()
  for _ in 0..10_000 { _ = beam.run_to_pulse() }
  for _ in 0..1000 {
    _ = beam.run_to_pulse()
    expect beam.is_in_step() and beam.skew().abs() < line
  }

  expect not Beam.new(raster, 10_000, 1, 0).can_lock()
}

fn frames_to_lock(take beam: Beam, most: Int) -> Int? {
  for frame in 0..most {
    _ = beam.run_to_pulse()
    if beam.is_in_step() { return frame }
  }

  none
}

test "the loop goes the quicker way around, if its limit has little or nothing to spare" {
  // A frame has 500 lines, so these drift by a line, or by 0.995 of one.
  raster = Raster { visible_lines: 480, blank_lines: 20 }
  expect frames_to_lock(Beam.new(raster, 2000, 1, 5), 50_000) == 247
  expect frames_to_lock(Beam.new(raster, 1990, 1, 200), 50_000) == 150
  expect frames_to_lock(Beam.new(raster, 1990, 1, -200), 50_000) == 99

  // Adding gains 0.05 of a line in a frame, and dropping 1.95. Adding 13 lines would take 260.
  expect frames_to_lock(Beam.new(raster, 1900, 1, 13), 50_000) == 239
  expect frames_to_lock(Beam.new(raster, 1900, 1, 14), 50_000) == 249
}

test "a beam takes its last step, though its loop has learned that the limit gains nothing" {
  // The limit has 3 millionths of a line to spare, and the pulse is timed to a thousandth.
  check_locks_in_time(Raster { visible_lines: 6, blank_lines: 75 }, -37_037, 3, -4)
}

test "a beam that can't lock holds on while it's in step, and then goes round with its drift" {
  // It gains 1.1 lines in a frame. Its first frame drops a line, and leaves it 0.1 ahead.
  var beam = Beam.new(small, 22_000, 1, -2)
  _ = beam.run_to_pulse()
  while beam.is_in_step() { _ = beam.run_to_pulse() }
  expect beam.stretches == Stretches { added: 10, dropped: 1, largest: 1 }
  while not beam.is_in_step() { _ = beam.run_to_pulse() }
  expect beam.stretches == Stretches { added: 10, dropped: 25, largest: 1 }
}

test "in a short frame a beam locks from every line, however large the limit is" {
  raster = Raster { visible_lines: each(1, 2, 5, 16), blank_lines: each(4, 7, 12) }
  total = raster.total_lines()
  for limit in 1..raster.blank_lines {
    most = min((limit * line - line / 10) / total, 100_000)
    for error in [-most, -most / 2, -1, 0, 1, most / 2, most] {
      if not raster.has_time_for_picture(error) { continue }
      for head_start in 0..total {
        expect frames_to_lock(Beam.new(raster, error, limit, head_start), 6 * total) is not none
      }
    }
  }
}

test "a slow crystal can be lit a little over a true line out, until it has been pulled in" {
  (visible_lines, error, limit, head_start, hundredths) =
    each((480, -3073, 2, -2, 101), (8, -46_875, 1, -3, 115))
  var beam = Beam.new(Raster { visible_lines, blank_lines: 8 }, error, limit, head_start)
  while not beam.is_in_step() { _ = beam.run_to_pulse() }
  expect (beam.skew() + 5000) / 10_000 == hundredths
  for _ in 0..2000 {
    before = beam.skew()
    _ = beam.run_to_pulse()
    expect beam.is_in_step() and (beam.skew().abs() <= line or 0 < beam.skew() < before)
  }

  expect beam.skew().abs() < line
}

type Visible = Int where 1 <= it <= 600
type Blank = Int where 4 <= it <= 70
type Spare = Int where 0 <= it <= 2

test "on any raster, a beam locks as soon as what its limit has to spare allows" (
  visible_lines: Visible,
  blank_lines: Blank,
  error: Ppm,
  extra: Spare,
  head_start: Int,
) {
  raster = Raster { visible_lines, blank_lines }
  var ppm = error
  while not raster.has_time_for_picture(ppm) { ppm /= 2 }
  drift = raster.total_lines() * ppm.abs()
  limit = min(drift / line + 1 + extra, blank_lines - 1)
  spare = limit * line - drift
  if spare <= 0 { return }

  // It has at most half a frame to make up.
  var beam = Beam.new(raster, ppm, limit, head_start)
  frames = (raster.total_lines() * line / 2).ceil_div(spare)
  if frames > 200_000 { return }
  for _ in 0..frames + 4 { _ = beam.run_to_pulse() }
  for _ in 0..50 {
    _ = beam.run_to_pulse()
    expect beam.is_in_step() and beam.skew().abs() < line
  }
}

// The largest error that this limit is more than the drift of.
fn Raster.most_error(self, limit: Limit) -> Int {
  min((limit * line - 1) / @total_lines(), 100_000)
}

// Rule 6, for a beam that's switched on with this head start.
fn check_locks_in_time(raster: Raster, error: Ppm, limit: Limit, head_start: Int) {
  if not raster.has_time_for_picture(error) { return }
  var beam = Beam.new(raster, error, limit, head_start)
  expect beam.can_lock()
  for _ in 0..raster.total_lines() / limit + 5 {
    _ = beam.run_to_pulse()
    if beam.is_in_step() { break }
  }

  for _ in 0..20 {
    _ = beam.run_to_pulse()
    expect beam.is_in_step()
  }
}

test "a beam that can lock is in step within (lines / limit) + 5 frames, and stays there" (
  raster: Raster,
  limits: Size,
  errors: Size,
  head_start: Int,
) {
  // Small draws are the hard cases: a small limit, and an error that leaves it little to spare.
  limit = 1 + limits % (raster.blank_lines - 1)
  most = raster.most_error(limit)
  check_locks_in_time(raster, each(-1, 1) * (most - errors % (most + 1)), limit, head_start)
}

test "a beam whose limit has as little to spare as it can is in step in time from every line" {
  raster = Raster { visible_lines: each(1, 6, 40, 112), blank_lines: each(4, 14, 75) }
  for limit in 1..min(raster.blank_lines, 13) {
    for head_start in 0..raster.total_lines() {
      check_locks_in_time(raster, raster.most_error(limit), limit, head_start)
      check_locks_in_time(raster, -raster.most_error(limit), limit, head_start)
    }
  }
}

// The beams of up to 1,000 lines whose limits have at most 3 millionths of a line to spare.
fn tightest_beams(limit: Limit, blank_lines: BlankLines) -> List<Beam> {
  var beams = List<Beam>()
  for visible_lines in 1..1000 {
    raster = Raster { visible_lines, blank_lines }
    for error in [raster.most_error(limit), -raster.most_error(limit)] {
      if limit * line - raster.drift_size(error) <= 3 and raster.has_time_for_picture(error) {
        beams.push(Beam.new(raster, error, limit, 0))
      }
    }
  }

  beams
}

// Slows its crystal's drift for a frame, and lets the loop settle again, each time a bit
// differently.
fn Beam.wobble(edit self, edit rng: Rng) {
  error = @error
  @warm_to(error - error.sign() * rng.below(4))
  _ = @run_to_pulse()
  @warm_to(error)
  for _ in 0..rng.below(200) { _ = @run_to_pulse() }
}

// Puts it further ahead, and leaves its loop out by just as much as it was.
fn Beam.knock(edit self, time: Int) {
  position = (@position + measured(time)).floor_mod(@frame_end())
  @pll.end_frame(@position - position)
  @position = position
}

test "wherever a mishap leaves it, a beam with next to nothing to spare is back in rule 10's frames" {
  set_time_limit(120s)
  var rng = random.new(10)
  limit = each(1..8)
  var beams = tightest_beams(limit, max(limit + each(1, 3), 4))
  for edit settled in beams {
    total = settled.raster.total_lines()
    for _ in 0..3000 {
      settled.wobble(edit rng)

      // The loop's choices turn on whole and half lines, so most places are within a hair of one.
      halves = rng.below([5, 9, 2 * total][rng.below(3)]) - 2
      hair = [3000, 3000, line][rng.below(3)]
      var beam = settled
      beam.knock(beam.wait() - lead_lines * line + halves * line / 2 + rng.below(2 * hair) - hair)
      if rng.below(2) == 0 { _ = beam.run_to_pulse(is_heard: false) }
      expect frames_to_lock(beam, total / limit + 300) is not none
    }
  }
}

// For how many frames a beam that may not stretch stays within the slack.
fn frames_within(error: Ppm, slack: Slack) -> Int {
  var beam = Beam.new(small, error, 0, 0), frames = 0
  loop {
    _ = beam.run_to_pulse()
    if not beam.is_within(slack) { return frames }
    frames += 1
  }
}

// These crystals gain or lose a tenth of a line in each frame.
test "a beam is within its slack up to just that many lines out" {
  expect frames_within(each(-2000, 2000), 1) == 10
  expect frames_within(-2000, 2) == 20 and frames_within(-2000, 7) == 70
}

test "no slack lets a picture begin before its pulse, or end after the next" {
  // At 2 lines early, the picture has begun when the pulse comes.
  expect frames_within(2000, each(2, 3, 32_767)) == 19

  // At 7.9 lines late, it ends just as the next pulse comes.
  expect frames_within(-2000, each(8, 9, 32_767)) == 79
}
