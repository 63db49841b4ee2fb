// Makes small shows for the tests, with consoles that are close to being late.
import random { Rng }
import ./color { Color }
import ./mishap { Kind, Mishap, first_clash }
import ./show { Screen, Show, Unit }
import ./stage { Form, Shape }
import ./times { Cue }

fn pick(edit rng: Rng, choices: [Int]) -> Int { choices[rng.below(choices.size)] }

fn within(edit rng: Rng, limit: Int) -> Int { rng.below(2 * limit + 1) - limit }

pub fn any_show(seed: Int) -> Show {
  var rng = random.new(seed)
  screen = Screen {
    width: 1 + rng.below(20),
    height: 1 + rng.below(20),
    blank_lines: 4 + rng.below(20),
  }

  (columns, gap, count) = (1 + rng.below(3), rng.below(3), 1 + rng.below(4))
  width = min(columns, count) * (screen.width + gap) - gap
  height = count.ceil_div(columns) * (screen.height + gap) - gap

  var shapes = List<Shape>()
  for _ in 0..pick(edit rng, [0, 1, 3, 8, 8, 40]) {
    shapes.push(any_shape(edit rng, width, height))
  }

  area = screen.width * screen.height
  usual_work = area + shapes.sum(shape => shape.width * shape.height) * area / (2 * width * height)
  var consoles = List<Unit>()
  for i in 0..count {
    percent = pick(edit rng, [10, 25, 35, 50, 70, 90, 100, 110, 150, 2000])
    error = within(edit rng, pick(edit rng, [0, 300, 300, 3000, 3000, 3000, 30_000, 100_000]))
    consoles.push(Unit {
      name: "n{i}",
      x: i % columns * (screen.width + gap),
      y: i / columns * (screen.height + gap),
      clock_error_ppm: if screen.raster().has_time_for_picture(error) { error } else { 0 },
      pixels_per_line: max(usual_work * percent / (100 * screen.raster().total_lines()), 1),
      max_stretch: pick(edit rng, [0, 1, 1, 1, 2, 2, 2, 2, 2, 3, 3, 3]),
      head_start_lines: within(edit rng, pick(edit rng, [0, 0, 50])),
    })
  }

  Show {
    screen,
    consoles,
    shapes,
    pulse_hz: pick(edit rng, [1, 7, 30, 50, 60, 64, 65, 1000]),
    patience: pick(edit rng, [0, 1, 1, 2, 3, 5, 1 << 30]),
  }
}

fn any_shape(edit rng: Rng, wall_width: Int, wall_height: Int) -> Shape {
  bounces = rng.below(3) == 0
  spill = if bounces { 0 } else { 5 }
  (width, height) = (1 + rng.below(wall_width + spill), 1 + rng.below(wall_height + spill))
  Shape {
    form: Form.all[rng.below(4)],
    color: Color { red: u8(rng.below(9)), green: 1, blue: 1 },
    x: rng.below(wall_width - width + 1 + 2 * spill) - spill,
    y: rng.below(wall_height - height + 1 + 2 * spill) - spill,
    width,
    height,
    speed_x: within(edit rng, pick(edit rng, [0, 3, 3, 20, 100, 32_767])),
    speed_y: within(edit rng, pick(edit rng, [0, 0, 3, 20, 100])),
    edge: if bounces { :bounce } else { :wrap },
  }
}

// Adds up to `count` mishaps that start within some frames. Many start just as another ends.
pub fn with_any_mishaps(show: Show, seed: Int, count: Int, frames: Int) -> Show {
  var rng = random.new(seed), mishaps = List<Mishap>(), end = 0, console = 0
  for _ in 0..count {
    follows_on = rng.below(4) == 0
    if not follows_on { console = rng.below(show.consoles.size) }
    first = if follows_on { end } else { rng.below(frames) }
    end = first + 1 + rng.below(pick(edit rng, [1, 3, 30, 300]))
    kind = Kind.all[rng.below(3)]
    error = within(edit rng, pick(edit rng, [0, 300, 3000, 3000, 30_000, 100_000]))
    if not show.screen.raster().has_time_for_picture(error) { continue }
    mishaps.push(Mishap {
      console: show.consoles[console].name,
      kind,
      from: Cue { at: first * 1s / show.pulse_hz },
      until: Cue { at: end * 1s / show.pulse_hz },
      clock_error_ppm: if kind is :warm_up { error } else { none },
    })

    if first_clash(mishaps, show.pulse_hz) is not none { _ = mishaps.pop() }
  }

  Show { ..show, mishaps }
}

// Cuts some of the consoles, or all, from within `frames` of the start for 3 to 6 times as many.
pub fn with_long_cuts(show: Show, seed: Int, frames: Int) -> Show {
  var rng = random.new(seed), mishaps = copy show.mishaps
  for i, unit in show.consoles {
    if i != seed % show.consoles.size and rng.below(2) == 0 { continue }
    first = rng.below(pick(edit rng, [1, frames, frames]))
    end = first + 3 * frames + rng.below(pick(edit rng, [1, 3 * frames]))
    (from, until) = (Cue { at: first * 1s / show.pulse_hz }, Cue { at: end * 1s / show.pulse_hz })
    mishaps.push(Mishap {
      console: unit.name,
      kind: :power_cut,
      from,
      until,
      clock_error_ppm: none,
    })

    if first_clash(mishaps, show.pulse_hz) is not none { _ = mishaps.pop() }
  }

  Show { ..show, mishaps }
}

// The largest of these is more than any of the shows' frames has room for.
pub fn with_any_slack(show: Show, seed: Int) -> Show {
  Show { ..show, slack_lines: [2, 3, 5, 10, 32_767][seed % 5] }
}
