import ./show { Unit }
import ./shows { any_show }
import ./work { Workload }

// The plain version steps through every pulse, and adds up every scene's work shape by shape.
fn plain_run(plan: Show, length: Int, interval: Int, edit shots: List<Shot>) -> Outcome {
  var wall = Wall.new(plan), work = Workload.new(plan.stage())
  var timing = Timing.new(plan.consoles.size, 1000)
  for frame in 0..length {
    wall.next_frame((_, screen, scene) => work.pixels_for(screen, scene))
    timing.record(wall)
    if frame % interval == 0 {
      is_lit = wall.signal.members.map(member => member.is_lit())
      shots.push(Shot { scene: wall.signal.scene, is_lit })
    }
  }

  outcome_of(wall, timing)
}

// Returns whether the run got to cruise.
fn check(plan: Show, length: Int, interval: Int) -> Bool {
  var expected = List<Shot>(), shots = List<Shot>()
  plain = plain_run(plan, length, interval, edit expected)

  var run = Run.new(plan, length, 1000)
  for frame in 0..length by interval { shots.push(run.shot_at(frame)) }
  cruised = run.cruise is not none
  outcome = run.finish()
  expect shots == expected
  expect outcome.scenes == plain.scenes and outcome.crystals == plain.crystals
  expect outcome.timing == plain.timing
  cruised
}

type Interval = Int where 1 <= it <= 500

test "a run gives what stepping through every pulse does" (seed: u16, interval: Interval, end: u8) {
  _ = check(any_show(seed), 3000 + Int(end), interval)
}

test "so it does for many shows, most of which cruise" {
  set_time_limit(120s)
  var cruised = 0
  for seed in 0..150 {
    cruised += Int(check(any_show(seed), 4000 + seed, 1 + 37 * (seed % 9)))
  }

  expect cruised > 75
}

test "so it does in long stretches that are forecast ahead, with skews that repeat many times" {
  set_time_limit(120s)
  seed = each(0..24)
  plan = any_show(seed)
  consoles = plan.consoles.map(unit => Unit {
    ..unit,
    clock_error_ppm: unit.clock_error_ppm % 5000 / 250 * 250,
    max_stretch: 2,
    head_start_lines: 0,
  })

  _ = check(Show { ..plan, consoles }, 36_000 + seed, 15_000)
}

const dusk: Str = embed "../examples/dusk.json"
const busy: Str = embed "../test/shows/busy.json"

test "so it does for real shows, past the time when their skews repeat" {
  set_time_limit(120s)
  plan = Show { ..show.parse(each(dusk, busy)), patience: each(0, 3) }
  expect check(plan, 25_000, 997)
}
