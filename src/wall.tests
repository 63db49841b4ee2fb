import random
import ./beam { Ppm, Raster }
import ./color { black }
import ./mishap { Kind, Mishap }
import ./show { Screen, Unit }
import ./shows { any_show, during, row_of, with_any_mishaps, with_any_slack }
import ./stage { Shape }
import ./work { Workload }

// A row of screens of 10 by 10 pixels, whose frames have 20 lines.
fn small_row(units: [Unit], shapes: [Shape], patience: Int) -> Show {
  Show { ..row_of(units, Screen { width: 10, height: 10, blank_lines: 10 }, shapes), patience }
}

const quick = Unit { name: "a", x: 0, y: 0, clock_error_ppm: 0, pixels_per_line: 100 }

// It moves 5 pixels in each scene, and doubles the work of a screen that it covers.
const block = Shape {
  form: :rectangle,
  color: black,
  x: 0,
  y: 0,
  width: 10,
  height: 10,
  speed_x: 250,
}

// Returns what the screens show in each frame, with a dash for a blanked one.
fn frames(show: Show, count: Size) -> Text {
  var wall = Wall.new(show), work = Workload.new(show.stage()), shown = List<Text>()
  for _ in 0..count {
    wall.next_frame((_, screen, scene) => work.pixels_for(screen, scene))
    shown.push(wall.signal.members.map(member => member.shown.map(n => "{n}") else "-").join("/"))
  }

  shown.join(" ")
}

test "the wall waits while a shape is over a slow screen" {
  // In one frame, this one can clear its screen and draw nothing more.
  slow = Unit { ..quick, pixels_per_line: 5 }
  expect frames(small_row([quick, slow], [block], 1), 9) == "0/0 0/0 1/1 1/1 2/2 2/2 3/3 4/4 5/5"
}

test "with too little patience, a slow screen is blanked until the shape has gone by" {
  slow = Unit { ..quick, pixels_per_line: 5 }
  expect frames(small_row([quick, slow], [block], 0), 6) == "0/0 1/- 2/- 3/- 4/4 5/5"
}

test "a screen stays blanked until its beam has been pulled into step" {
  // It may add 2 lines in each frame, and is in step when it's within one.
  early = Unit { ..quick, head_start_lines: 7 }
  expect frames(small_row([quick, early], [], 3), 5) == "0/- 1/- 2/2 3/3 4/4"
}

type Speed = Int where 1 <= it <= 12
type Limit = Int where 0 <= it <= 3
type SmallPatience = Int where 0 <= it <= 3
data Oddities { error: Ppm, speed: Speed, limit: Limit, head_start: i8 }

test "in true time, every lit picture lies between its own two pulses" (
  consoles: [Oddities; 3],
  patience: SmallPatience,
) {
  units = consoles.map(each => Unit {
    ..quick,
    clock_error_ppm: each.error,
    pixels_per_line: each.speed,
    max_stretch: each.limit,
    head_start_lines: each.head_start,
  })

  show = small_row([quick] + units, [block], patience)
  var wall = Wall.new(show), work = Workload.new(show.stage())
  for _ in 0..150 {
    wall.next_frame((_, screen, scene) => work.pixels_for(screen, scene))
    expect wall.signal.members[0].shown == wall.signal.scene
    for i, unit in units {
      if wall.signal.members[i + 1].shown is some(scene) {
        start = 2.0 + F64(wall.machines[i + 1].beam.skew()) / 1e6
        end = start + 10.0 / (1.0 + F64(unit.clock_error_ppm) / 1e6)
        expect scene == wall.signal.scene and 0.0 < start and end < 20.0
      }
    }
  }
}

test "a mishap changes no earlier frame, and never moves another console's beam" (seed: u16) {
  show = with_any_mishaps(any_show(seed), seed, 8, 300)
  [mishap, ..] = show.mishaps else return
  var wall = Wall.new(show), spared = Wall.new(Show { ..show, mishaps: show.mishaps[1..] })
  var work = Workload.new(show.stage())
  for frame in 0..900 {
    wall.next_frame((_, screen, scene) => work.pixels_for(screen, scene))
    spared.next_frame((_, screen, scene) => work.pixels_for(screen, scene))
    is_earlier = frame < mishap.span(show.pulse_hz).first
    if is_earlier { expect wall.signal == spared.signal }
    for i, unit in show.consoles {
      if is_earlier or unit.name != mishap.console {
        expect wall.machines[i].beam == spared.machines[i].beam
      }
    }
  }
}

// Rule 10, for a console whose limit is more than the drift that its mishaps leave it with.
fn check_recovers(raster: Raster, unit: Unit, mishaps: List<Mishap>) {
  screen = Screen { width: 1, height: raster.visible_lines, blank_lines: raster.blank_lines }
  var wall = Wall.new(Show { screen, consoles: [unit], shapes: [], mishaps })
  end = mishaps.map(mishap => mishap.span(50).end).max() else 0
  for _ in 0..end + raster.total_lines() / unit.max_stretch + 300 {
    wall.next_frame((_, _, _) => 1)
  }

  // A beam that's in step with a loop that has settled is proved to stay in step.
  beam = wall.machines[0].beam
  period = raster.pulse_period(beam.error)
  expect beam.drift().abs() < unit.max_stretch * 1_000_000
  expect beam.is_in_step() and beam.pll.has_settled(beam.position + period, period)
  expect wall.signal.members[0].is_lit()
}

// The nearest to this error that a console could have.
fn Raster.allowed(self, error: Int) -> Ppm {
  slowest = ((3 + @visible_lines) * 1_000_000).ceil_div(@total_lines()) - 1_000_000
  error.clamp(max(slowest, -100_000), 100_000)
}

test "after its last mishap, a screen that can lock is in step within (lines / limit) + 300 frames" {
  set_time_limit(120s)
  var rng = random.new(each(0..8))
  for _ in 0..1500 {
    size = [8, 40, 40, 500, 500, 32_763][rng.below(6)]
    raster = Raster { visible_lines: 1 + rng.below(size), blank_lines: 4 + rng.below(size) }
    limit = 1 + rng.below(min([1, 3, size][rng.below(3)], raster.blank_lines - 1))

    // The crystal may start anywhere, and often ends with as little to spare as it can.
    most = (limit * 1_000_000 - 1) / raster.total_lines()
    last =
      raster.allowed((most - rng.below([1, 3, most + 1][rng.below(3)])) * (2 * rng.below(2) - 1))
    first = raster.allowed([last, -last, rng.below(200_001) - 100_000][rng.below(3)])

    start = rng.below(40)
    mishaps = [
      during("a", :warm_up, start, start + 1 + rng.below([1, 10, 100][rng.below(3)]), last),
      during("a", Kind.all[rng.below(2)], rng.below(20), 20 + rng.below([20, 300][rng.below(2)])),
    ]

    unit = Unit {
      ..quick,
      clock_error_ppm: first,
      max_stretch: limit,
      head_start_lines: rng.below(size),
    }

    check_recovers(raster, unit, mishaps[..1 + rng.below(2)])
  }
}

test "a screen is back in time when the largest frame's crystal jumps between the extremes" {
  raster = Raster { visible_lines: 32_767, blank_lines: 32_767 }
  error = each(-100_000, 100_000)
  unit = Unit { ..quick, clock_error_ppm: -error, max_stretch: each(6554, 32_766) }
  check_recovers(raster, unit, [during("a", :warm_up, 50, 51, error)])

  // It swings back and forth in time with its own loop.
  swings =
    List.filled_by(21, i => during("a", :warm_up, 26 * i, 26 * i + 1, error * (1 - i % 2 * 2)))
  check_recovers(raster, unit, swings)
}

test "a screen is back in time when the pulse keeps coming in its picture as the beam gets round" {
  (visible_lines, max_stretch, head_start_lines, clock_error_ppm, mishaps) = each(
    (497, 3, 48, 3419, [during("a", :warm_up, 89, 90, 5988)].list()),
    (497, 3, 360, 5993, [during("a", :warm_up, 38, 39, 5988)].list()),
    (995, 6, 96, 5993, [during("a", :warm_up, 85, 86, 5988)].list()),
    (
      227,
      3,
      133,
      11_264,
      [during("a", :warm_up, 1, 2, 12_987), during("a", :lost_pulse, 2, 3)].list(),
    ),
  )

  unit = Unit { ..quick, clock_error_ppm, max_stretch, head_start_lines }
  check_recovers(Raster { visible_lines, blank_lines: max_stretch + 1 }, unit, mishaps)
}

test "slack moves no beam, is no help to a blanked screen, and tears no picture" (seed: u16) {
  strict = with_any_mishaps(any_show(seed), seed, 8, 300)
  var wall = Wall.new(with_any_slack(strict, seed)), strict_wall = Wall.new(strict)
  var work = Workload.new(strict.stage())
  for _ in 0..900 {
    before = wall.signal.members
    wall.next_frame((_, screen, scene) => work.pixels_for(screen, scene))
    strict_wall.next_frame((_, screen, scene) => work.pixels_for(screen, scene))
    for i, machine in wall.machines {
      beam = machine.beam
      expect beam == strict_wall.machines[i].beam
      if not wall.signal.members[i].is_lit() { continue }
      expect before[i].is_lit() or beam.is_in_step()

      // In true lines from the pulse.
      start = 2.0 + F64(beam.skew()) / 1e6
      end = start + F64(strict.screen.height) / (1.0 + F64(beam.error) / 1e6)
      expect beam.position >= strict.screen.height * 1_000_000
      expect 0.0 <= start and end < F64(beam.raster.total_lines()) + 1e-9
    }
  }
}

test "whether a late picture ends in time goes by its own frame's error" {
  // It's a line later in each frame, so frame 6's picture ends 19 lines after its pulse.
  unit = Unit { ..quick, clock_error_ppm: -50_000, max_stretch: 0 }
  show = Show { ..small_row([unit], [], 3), slack_lines: 99 }
  expect frames(show, 9) == "0 1 2 3 4 5 6 - -"

  // The next pulse comes after 19 of its lines, or after 18 or 20 if it changes in frame 6 or 7.
  expect frames(Show { ..show, mishaps: [during("a", :warm_up, 6, 7, -100_000)] }, 9)
    == "0 1 2 3 4 5 - - -"
  expect frames(Show { ..show, mishaps: [during("a", :warm_up, 7, 8, 0)] }, 9)
    == "0 1 2 3 4 5 6 7 8"
}
