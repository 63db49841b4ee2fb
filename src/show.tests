import ./shows { lost_pulse, pair_json, power_cut, unit_of, usual_screen, warm_up }

test "a show is read, with defaults for what it leaves out" {
  show = parse(pair_json)
  expect show.pulse_hz == 50 and show.patience == 3 and show.slack_lines == 1
  expect show.consoles[1]
    == Unit { name: "right", x: 4, y: 0, clock_error_ppm: -2000, pixels_per_line: 5 }
  expect show.consoles[1].max_stretch == 2 and show.shapes[0].edge == :wrap
  expect show.stage().width == 8 and show.stage().height == 2
}

// Most tests write their shows by `json.encode`, which would follow a field that was renamed.
test "every field is read by the name that README.md gives it" {
  source = """
    \{"pulse_hz": 60, "patience": 1, "slack_lines": 8, "background": "#000000",
    "screen": \{"width": 160, "height": 120, "blank_lines": 30},
    "consoles": [\{"name": "a", "x": 0, "y": 0, "clock_error_ppm": -80, "pixels_per_line": 140,
      "max_stretch": 3, "head_start_lines": -9}],
    "shapes": [\{"form": "ellipse", "color": "#000000", "x": 1, "y": 2, "width": 3, "height": 4,
      "speed_x": 5, "speed_y": -6, "edge": "bounce"}],
    "mishaps": [
      \{"console": "a", "kind": "warm_up", "from": "1010ms", "until": "1m20ms", "clock_error_ppm": 7},
      \{"console": "a", "kind": "lost_pulse", "from": "0s", "until": "1m5s"},
      \{"console": "a", "kind": "power_cut", "from": "100h20s", "until": "600h10m"}]}
    """

  shape = Shape { form: :ellipse, color: black, x: 1, y: 2, width: 3, height: 4 }
  expect parse(source) == Show {
    screen: usual_screen,
    consoles: [unit_of("a", -80, speed: 140, limit: 3, head_start: -9)],
    shapes: [Shape { ..shape, speed_x: 5, speed_y: -6, edge: :bounce }],
    pulse_hz: 60,
    patience: 1,
    slack_lines: 8,
    background: black,
    mishaps: [
      warm_up("a", 1010ms, 1m + 20ms, 7),
      lost_pulse("a", 0s, 65s),
      power_cut("a", 100h + 20s, 600h + 10m),
    ],
  }
}

test "screens may touch or have a gap, but not overlap" {
  expect parse(pair_json.replace(`"x": 4`, `"x": 6`)).stage().width == 10
  expect parse(pair_json.replace(`"x": 4, "y": 0`, `"x": 0, "y": 2`)).stage().height == 4
  expect parse(pair_json.replace(`"x": 4, "y": 0`, `"x": 3, "y": 1`)) fails Mistake.overlap(
    "left",
    "right",
  )
}

test "a console has to be one that could work" {
  expect parse(pair_json.replace("right", "left")) fails Mistake.same_name("left")
  expect parse(pair_json.replace(`"x": 4`, `"x": 4, "max_stretch": 7`)) succeeds
  expect parse(
    pair_json.replace(`"x": 4`, `"x": 4, "max_stretch": 8`)
  ) fails Mistake.limit_too_large("right")

  // A frame has 1,000 lines, and the picture needs 995 of them.
  tall = pair_json.replace(`"height": 2`, `"height": 992`)
  expect parse(tall.replace("-2000", "-5000")) succeeds
  expect parse(tall.replace("-2000", "-5001")) fails Mistake.crystal_too_slow("right")
}

test "a wall needs a console, and a bouncing shape needs room" {
  expect parse(
    `{"screen": {"width": 1, "height": 1, "blank_lines": 4}, "consoles": [], "shapes": []}`
  ) fails Mistake.no_consoles
  expect parse(
    pair_json.replace(`"x": 1`, `"x": 6, "edge": "bounce"`)
  ) fails Mistake.no_room_to_bounce(0)
}

test "a misspelled name or a number that's out of range is refused" {
  expect parse(pair_json.replace("speed_x", "speed")) fails json.Error { .. }
  expect parse(pair_json.replace("1000", "100001")) fails json.Error {
    path: "consoles[0].clock_error_ppm",
    ..,
  }

  expect parse(pair_json.replace(`"pixels_per_line": 5`, `"pixels_per_line": 0`)) fails json.Error {
    path: "consoles[1].pixels_per_line",
    ..,
  }

  expect parse(pair_json.replace(`"x": 1`, `"x": ` + each("-65534", "65534"))) succeeds
  expect parse(pair_json.replace(`"x": 1`, `"x": -65535`)) fails json.Error {
    path: "shapes[0].x",
    ..,
  }

  expect parse(pair_json.replace("#ff0000", "red")) fails json.Error { path: "shapes[0].color", .. }
}
