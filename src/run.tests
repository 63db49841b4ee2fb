import ./color { black }
import ./plain_wall { PlainWall }
import ./show { Screen, Unit }
import ./shows {
  any_show, during, row_of, unit_of, with_any_mishaps, with_any_slack, with_long_cuts,
}
import ./stage { Shape }
import ./work { Workload }

// The plain version steps through every pulse, and adds up every scene's work shape by shape.
fn plain_run(plan: Show, length: Int, interval: Int, edit shots: List<Shot>) -> Outcome {
  var wall = Wall.new(plan), work = Workload.new(plan.stage())
  var timing = Timing.new(plan.consoles.size, 1000)
  for frame in 0..length {
    wall.next_frame((_, screen, scene) => work.pixels_for(screen, scene))
    timing.record(wall)
    if frame % interval == 0 {
      is_lit = wall.signal.members.map(member => member.is_lit())
      shots.push(Shot { scene: wall.signal.scene, is_lit })
    }
  }

  outcome_of(wall, timing)
}

// Returns whether the run got to cruise.
fn check(plan: Show, length: Int, interval: Int) -> Bool {
  var expected = List<Shot>(), shots = List<Shot>()
  plain = plain_run(plan, length, interval, edit expected)

  var run = Run.new(plan, length, 1000)
  for frame in 0..length by interval { shots.push(run.shot_at(frame)) }
  cruised = run.cruise is not none
  outcome = run.finish()
  expect shots == expected
  expect outcome.scenes == plain.scenes and outcome.crystals == plain.crystals
  expect outcome.timing == plain.timing
  cruised
}

type Interval = Int where 1 <= it <= 500

test "a run gives what stepping through every pulse does" (seed: u16, interval: Interval, end: u8) {
  _ = check(any_show(seed), 3000 + Int(end), interval)
}

test "a run matches stepping through every pulse in many shows, most of which cruise" {
  set_time_limit(120s)
  var cruised = 0
  for seed in 0..150 {
    cruised += Int(check(any_show(seed), 4000 + seed, 1 + 37 * (seed % 9)))
  }

  expect cruised > 75
}

test "a run matches stepping through every pulse when it's forecast far ahead and its skews repeat" {
  set_time_limit(120s)
  seed = each(0..24)
  plan = any_show(seed)
  consoles = plan.consoles.map(unit => Unit {
    ..unit,
    clock_error_ppm: unit.clock_error_ppm % 5000 / 250 * 250,
    max_stretch: 2,
    head_start_lines: 0,
  })

  _ = check(Show { ..plan, consoles }, 36_000 + seed, 15_000)
}

const dusk: Str = embed "../examples/dusk.json"
const busy: Str = embed "../test/shows/busy.json"

test "a run matches stepping through every pulse in real shows, past when their skews repeat" {
  set_time_limit(120s)
  plan = Show { ..show.parse(each(dusk, busy)), patience: each(0, 3) }
  expect check(plan, 25_000, 997)
}

// Compares a run with a wall that scans every line, and returns whether it got to cruise.
fn check_every_line(plan: Show, length: Int, interval: Int) -> Bool {
  var run = Run.new(plan, length, 1 << 40), plain = PlainWall.new(plan)
  for frame in 0..length {
    plain.next_frame()
    if frame % interval == 0 {
      is_lit = plain.toys.map(toy => toy.is_lit)
      expect run.shot_at(frame) == Shot { scene: plain.scene, is_lit }
    }
  }

  cruised = run.cruise is not none
  Outcome { scenes, crystals, timing } = run.finish()
  expect scenes == plain.scene + 1 and timing.frames == length
  expect timing.worst_spread == plain.worst_spread
  expect timing.outages == plain.outages and timing.outage_count == plain.outages.size

  lines = plan.screen.height + plan.screen.blank_lines
  for i, toy in plain.toys {
    totals = timing.totals[i]
    expect crystals[i].stretches == toy.stretches
    expect crystals[i].error == toy.error and crystals[i].worst_error.abs() == toy.worst_error
    learned = (2 * toy.pll.period + lines) / (2 * lines) - 1_000_000
    expect crystals[i].learned_error == if toy.is_cut { none } else { learned }
    expect totals.first_lit == toy.first_lit and totals.worst_skew == toy.worst_skew
    expect totals.held_wall == toy.held_wall and totals.blanked_late == toy.blanked_late
    expect totals.blanked_out_of_step == toy.blanked_out_of_step
    expect totals.blanked_power_cut == toy.blanked_power_cut
  }

  cruised
}

test "a run gives what a wall that scans every line does" (seed: u16, interval: Interval, end: u8) {
  _ = check_every_line(any_show(seed), 2500 + Int(end), interval)
}

test "a run matches a wall that scans every line in many shows, both cruising and not" {
  set_time_limit(120s)
  var cruised = 0
  for seed in 200..260 {
    cruised += Int(check_every_line(any_show(seed), 2500 + seed, 1 + 41 * (seed % 4)))
  }

  expect 20 < cruised < 55
}

test "a run matches a wall that scans every line when a shape starts far off it" {
  plan = any_show(each(1..9))
  far = Shape { form: :diamond, color: black, x: 0, y: 0, width: 9, height: 9 }
  distance = each(300, 9000, 65_534)
  shapes = [Shape { ..far, x: -distance, speed_x: 60 }, Shape { ..far, y: distance, speed_y: -60 }]
  _ = check_every_line(Show { ..plan, shapes: plan.shapes + shapes }, 2500, 7)
}

test "a run matches a wall that scans every line in a real show, with and without patience" {
  set_time_limit(120s)
  expect check_every_line(Show { ..show.parse(dusk), patience: each(0, 3) }, 3000, 7)
}

test "a run matches a wall that scans every line through mishaps that crowd each other" (
  seed: u16,
  interval: Interval,
) {
  _ = check_every_line(with_any_mishaps(any_show(seed), seed, 12, 400), 400, interval)
}

test "after mishaps a run gets to cruise again, and still matches a wall that scans every line" {
  set_time_limit(120s)
  var cruised = 0
  for seed in 300..380 {
    plan = with_any_mishaps(any_show(seed), seed, 1 + seed % 5, 300)
    cruised += Int(check_every_line(plan, 3000 + seed, 1 + 41 * (seed % 4)))
  }

  expect cruised > 25
}

test "a run matches a wall that scans every line when mishaps interrupt the cruise" (
  seed: u16,
  interval: Interval,
) {
  set_time_limit(120s)
  _ = check_every_line(with_any_mishaps(any_show(seed), seed, 3, 7000), 7000, interval)
}

// Returns how many times a run starts to cruise.
fn cruises(plan: Show, length: Int) -> Int {
  var run = Run.new(plan, length, 0), count = 0, was_cruising = false
  for frame in 0..length {
    _ = run.shot_at(frame)
    count += Int(run.cruise is not none and not was_cruising)
    was_cruising = run.cruise is not none
  }

  count
}

test "a run matches stepping through every pulse in many shows that stop and start cruising" {
  set_time_limit(120s)
  var restarted = 0
  for seed in 400..520 {
    plan = with_any_mishaps(any_show(seed), seed, 6, 20_000)
    _ = check(plan, 22_000, 1 + 997 * (seed % 4))
    restarted += Int(cruises(plan, 22_000) > 2)
  }

  expect restarted > 30
}

// A console that draws 24 pixels in a frame, until its crystal slows a little in this one.
fn slowing_show(width: Int, patience: Int, frame: Int) -> Show {
  screen = Screen { width, height: 20, blank_lines: 4 }
  mishaps = [during("a", :warm_up, frame, frame + 1, -1000)]
  Show { ..row_of([unit_of("a", 0, speed: 1)], screen), patience, mishaps }
}

test "a drawing that only just fitted is late if the crystal slows part way through it" {
  _ = check_every_line(slowing_show(6, 9, each(40..46)), 100, 1)
}

test "a long drawing keeps what it gained before the crystal slowed" {
  // It has 512 frames from frame 510, which wouldn't be enough if they were all at the later speed.
  expect check_every_line(slowing_show(614, 600, each(720..724)), 4000, 1)
}

test "a run matches a wall that scans every line when a beam is overdue" {
  screen = Screen { width: 160, height: 497, blank_lines: 4 }
  unit = unit_of("a", 3419, limit: 3, head_start: 48)
  plan = row_of([unit], screen, mishaps: [during("a", :warm_up, 89, 90, 5988)])
  _ = check_every_line(plan, 600, 1)
}

test "with slack, a run matches a wall that scans every line" (seed: u16, interval: Interval) {
  plan = with_any_mishaps(any_show(seed), seed, 12, 400)
  _ = check_every_line(with_any_slack(plan, seed), 700, interval)
}

test "many shows with slack match a wall that scans every line, and cruise as they do with none" {
  set_time_limit(120s)
  var cruised = 0, used_slack = 0
  for seed in 600..720 {
    plan = with_any_mishaps(any_show(seed), seed, seed % 7, 3000)
    slack = with_any_slack(plan, seed)
    did_cruise = check_every_line(slack, 6000, 1 + 41 * (seed % 4))
    expect did_cruise == check(plan, 6000, 1 + 41 * (seed % 4))
    cruised += Int(did_cruise)
    totals = Run.new(slack, 6000, 0).finish().timing.totals
    used_slack += Int(totals.any(each => each.worst_skew > 1_400_000))
  }

  expect cruised > 25 and used_slack > 25
}

fn is_cruising_at(plan: Show, frame: Int) -> Bool {
  var run = Run.new(plan, frame + 1, 0)
  _ = run.shot_at(frame)
  run.cruise is not none
}

test "a wall that cruises with power does so through any long cuts" {
  set_time_limit(120s)
  for seed in 800..900 {
    plan = any_show(seed)
    if is_cruising_at(plan, 5999) {
      expect is_cruising_at(with_long_cuts(plan, seed, 6000), 17_000)
    }
  }
}

test "a run matches a wall that scans every line through long cuts, and other mishaps in them" {
  set_time_limit(120s)
  var cruised = 0
  for seed in 900..980 {
    plan = with_long_cuts(with_any_mishaps(any_show(seed), seed, seed % 4, 8000), seed, 1500)
    length = [4500, 4501, 4499, 11_000, 11_000][seed % 5]
    cruised += Int(check_every_line(with_any_slack(plan, seed), length, 1 + 499 * (seed % 3)))
  }

  expect cruised > 25
}
