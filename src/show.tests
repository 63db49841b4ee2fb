const pair: Str = embed "../test/shows/pair.json"

test "a show is read, with defaults for what it leaves out" {
  show = parse(pair)
  expect show.pulse_hz == 50 and show.patience == 3 and show.slack_lines == 1
  expect show.consoles[1]
    == Unit { name: "right", x: 4, y: 0, clock_error_ppm: -2000, pixels_per_line: 5 }
  expect show.consoles[1].max_stretch == 2 and show.shapes[0].edge == :wrap
  expect show.stage().width == 8 and show.stage().height == 2
}

test "screens may touch or have a gap, but not overlap" {
  expect parse(pair.replace(`"x": 4`, `"x": 6`)).stage().width == 10
  expect parse(pair.replace(`"x": 4, "y": 0`, `"x": 0, "y": 2`)).stage().height == 4
  expect parse(pair.replace(`"x": 4, "y": 0`, `"x": 3, "y": 1`)) fails Mistake.overlap(
    "left",
    "right",
  )
}

test "a console has to be one that could work" {
  expect parse(pair.replace("right", "left")) fails Mistake.same_name("left")
  expect parse(pair.replace(`"x": 4`, `"x": 4, "max_stretch": 7`)) succeeds
  expect parse(pair.replace(`"x": 4`, `"x": 4, "max_stretch": 8`)) fails Mistake.limit_too_large(
    "right"
  )

  // A frame has 1,000 lines, and the picture needs 995 of them.
  tall = pair.replace(`"height": 2`, `"height": 992`)
  expect parse(tall.replace("-2000", "-5000")) succeeds
  expect parse(tall.replace("-2000", "-5001")) fails Mistake.crystal_too_slow("right")
}

test "a wall needs a console, and a bouncing shape needs room" {
  expect parse(
    `{"screen": {"width": 1, "height": 1, "blank_lines": 4}, "consoles": [], "shapes": []}`
  ) fails Mistake.no_consoles
  expect parse(pair.replace(`"x": 1`, `"x": 6, "edge": "bounce"`)) fails Mistake.no_room_to_bounce(
    0
  )
}

test "a misspelled name or a number that's out of range is refused" {
  expect parse(pair.replace("speed_x", "speed")) fails json.Error { .. }
  expect parse(pair.replace("1000", "100001")) fails json.Error {
    path: "consoles[0].clock_error_ppm",
    ..,
  }

  expect parse(pair.replace(`"pixels_per_line": 5`, `"pixels_per_line": 0`)) fails json.Error {
    path: "consoles[1].pixels_per_line",
    ..,
  }

  expect parse(pair.replace(`"x": 1`, `"x": ` + each("-65534", "65534"))) succeeds
  expect parse(pair.replace(`"x": 1`, `"x": -65535`)) fails json.Error { path: "shapes[0].x", .. }
  expect parse(pair.replace("#ff0000", "red")) fails json.Error { path: "shapes[0].color", .. }
}
