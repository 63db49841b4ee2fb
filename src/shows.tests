// The shows that tests share: first those that are written out, and then those that are drawn.
import random { Rng }
import ./beam { Limit, Ppm }
import ./color { Color }
import ./mishap { Kind, Mishap, first_clash }
import ./show { DrawingSpeed, Screen, Show, Unit }
import ./stage { Form, PulseRate, Shape }
import ./times { Cue, Time }

pub const pair_json: Str = embed "../test/shows/pair.json"

// Two screens of 4 by 2 pixels, whose frames have 10 lines. A red bar moves a pixel in each scene.
pub fn pair() -> Show { show.parse(pair_json) }

// The right screen can clear its 8 pixels in a frame, but needs two if all of the bar is on it.
pub fn pair_with_slow_right(patience: Int = 3) -> Show {
  var plan = Show { ..pair(), patience }
  (plan.consoles[1].pixels_per_line, plan.consoles[1].clock_error_ppm) = (1, 0)
  plan
}

// The right screen may not stretch, and loses a fiftieth of a line in each frame.
pub fn pair_with_stiff_right() -> Show {
  var plan = pair()
  plan.consoles[1].max_stretch = 0
  plan
}

pub const usual_screen = Screen { width: 160, height: 120, blank_lines: 30 }

pub const orange = Color { red: 0xff, green: 0x88, blue: 0 }

// It rolls along a row of those screens.
pub const ball = Shape {
  form: :ellipse,
  color: orange,
  x: 20,
  y: 30,
  width: 60,
  height: 60,
  speed_x: 100,
}

// A console for `row_of` to place. At a speed of 900 it's never late.
pub fn unit_of(
  name: Str,
  error: Ppm,
  speed: DrawingSpeed = 900,
  limit: Limit = 2,
  head_start: Int = 0,
) -> Unit {
  Unit {
    name,
    x: 0,
    y: 0,
    clock_error_ppm: error,
    pixels_per_line: speed,
    max_stretch: limit,
    head_start_lines: head_start,
  }
}

// Puts these consoles side by side.
pub fn row_of(
  units: [Unit],
  screen: Screen = usual_screen,
  shapes: [Shape] = [],
  mishaps: [Mishap] = [],
) -> Show {
  consoles = List.filled_by(units.size, i => Unit { ..units[i], x: screen.width * i })
  Show { screen, consoles, shapes: copy shapes, mishaps: copy mishaps }
}

fn mishap_of(console: Str, kind: Kind, from: Time, until: Time, error: Ppm? = none) -> Mishap {
  Mishap { console, kind, from: Cue { at: from }, until: Cue { at: until }, clock_error_ppm: error }
}

pub fn power_cut(console: Str, from: Time, until: Time) -> Mishap {
  mishap_of(console, :power_cut, from, until)
}

pub fn lost_pulse(console: Str, from: Time, until: Time) -> Mishap {
  mishap_of(console, :lost_pulse, from, until)
}

pub fn warm_up(console: Str, from: Time, until: Time, error: Ppm) -> Mishap {
  mishap_of(console, :warm_up, from, until, error)
}

// A mishap that covers the frames from `first` to just before `end`.
pub fn during(
  console: Str,
  kind: Kind,
  first: Int,
  end: Int,
  error: Ppm? = none,
  rate: PulseRate = 50,
) -> Mishap {
  mishap_of(console, kind, first * 1s / rate, end * 1s / rate, error)
}

fn pick(edit rng: Rng, choices: [Int]) -> Int { choices[rng.below(choices.size)] }

fn within(edit rng: Rng, limit: Int) -> Int { rng.below(2 * limit + 1) - limit }

// A small show, with consoles that are close to being late.
pub fn any_show(seed: Int) -> Show {
  var rng = random.new(seed)
  screen = Screen {
    width: 1 + rng.below(20),
    height: 1 + rng.below(20),
    blank_lines: 4 + rng.below(20),
  }

  (columns, gap, count) = (1 + rng.below(3), rng.below(3), 1 + rng.below(4))
  width = min(columns, count) * (screen.width + gap) - gap
  height = count.ceil_div(columns) * (screen.height + gap) - gap

  var shapes = List<Shape>()
  for _ in 0..pick(edit rng, [0, 1, 3, 8, 8, 40]) {
    shapes.push(any_shape(edit rng, width, height))
  }

  area = screen.width * screen.height
  usual_work = area + shapes.sum(shape => shape.width * shape.height) * area / (2 * width * height)
  var consoles = List<Unit>()
  for i in 0..count {
    percent = pick(edit rng, [10, 25, 35, 50, 70, 90, 100, 110, 150, 2000])
    error = within(edit rng, pick(edit rng, [0, 300, 300, 3000, 3000, 3000, 30_000, 100_000]))
    consoles.push(Unit {
      name: "n{i}",
      x: i % columns * (screen.width + gap),
      y: i / columns * (screen.height + gap),
      clock_error_ppm: if screen.raster().has_time_for_picture(error) { error } else { 0 },
      pixels_per_line: max(usual_work * percent / (100 * screen.raster().total_lines()), 1),
      max_stretch: pick(edit rng, [0, 1, 1, 1, 2, 2, 2, 2, 2, 3, 3, 3]),
      head_start_lines: within(edit rng, pick(edit rng, [0, 0, 50])),
    })
  }

  Show {
    screen,
    consoles,
    shapes,
    pulse_hz: pick(edit rng, [1, 7, 30, 50, 60, 64, 65, 1000]),
    patience: pick(edit rng, [0, 1, 1, 2, 3, 5, 1 << 30]),
  }
}

fn any_shape(edit rng: Rng, wall_width: Int, wall_height: Int) -> Shape {
  bounces = rng.below(3) == 0
  spill = if bounces { 0 } else { 5 }
  (width, height) = (1 + rng.below(wall_width + spill), 1 + rng.below(wall_height + spill))
  Shape {
    form: Form.all[rng.below(4)],
    color: Color { red: u8(rng.below(9)), green: 1, blue: 1 },
    x: rng.below(wall_width - width + 1 + 2 * spill) - spill,
    y: rng.below(wall_height - height + 1 + 2 * spill) - spill,
    width,
    height,
    speed_x: within(edit rng, pick(edit rng, [0, 3, 3, 20, 100, 32_767])),
    speed_y: within(edit rng, pick(edit rng, [0, 0, 3, 20, 100])),
    edge: if bounces { :bounce } else { :wrap },
  }
}

// Adds up to `count` mishaps that start within some frames. Many start just as another ends.
pub fn with_any_mishaps(show: Show, seed: Int, count: Int, frames: Int) -> Show {
  var rng = random.new(seed), mishaps = List<Mishap>(), end = 0, console = 0
  for _ in 0..count {
    follows_on = rng.below(4) == 0
    if not follows_on { console = rng.below(show.consoles.size) }
    first = if follows_on { end } else { rng.below(frames) }
    end = first + 1 + rng.below(pick(edit rng, [1, 3, 30, 300]))
    kind = Kind.all[rng.below(3)]
    error = within(edit rng, pick(edit rng, [0, 300, 3000, 3000, 30_000, 100_000]))
    if not show.screen.raster().has_time_for_picture(error) { continue }
    warms_to: Ppm? = if kind is :warm_up { error } else { none }
    mishaps.push(during(show.consoles[console].name, kind, first, end, warms_to, show.pulse_hz))
    if first_clash(mishaps, show.pulse_hz) is not none { _ = mishaps.pop() }
  }

  Show { ..show, mishaps }
}

// Cuts some of the consoles, or all, from within `frames` of the start for 3 to 6 times as many.
pub fn with_long_cuts(show: Show, seed: Int, frames: Int) -> Show {
  var rng = random.new(seed), mishaps = copy show.mishaps
  for i, unit in show.consoles {
    if i != seed % show.consoles.size and rng.below(2) == 0 { continue }
    first = rng.below(pick(edit rng, [1, frames, frames]))
    end = first + 3 * frames + rng.below(pick(edit rng, [1, 3 * frames]))
    mishaps.push(during(unit.name, :power_cut, first, end, rate: show.pulse_hz))
    if first_clash(mishaps, show.pulse_hz) is not none { _ = mishaps.pop() }
  }

  Show { ..show, mishaps }
}

// The largest of these is more than any of the shows' frames has room for.
pub fn with_any_slack(show: Show, seed: Int) -> Show {
  Show { ..show, slack_lines: [2, 3, 5, 10, 32_767][seed % 5] }
}
