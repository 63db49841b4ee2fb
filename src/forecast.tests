import ./color { black }
import ./show { Screen, Unit }
import ./shows { any_show }
import ./stage { Shape }

fn check(show: Show, scenes: Int) {
  var forecast = Forecast.new(show, Wall.new(show), scenes), plain = Workload.new(show.stage())
  for scene in 0..scenes {
    (before, promised) = (copy forecast.paces, forecast.next_turn)
    var named = List<Int>()
    forecast.advance(scene, console => named.push(console))
    expect scene < forecast.next_turn and (named.is_empty() or scene == promised)
    for i, unit in show.consoles {
      pace = forecast.paces[i]
      expect pace.least <= plain.pixels_for(show.area_of(unit), scene) <= pace.most
      expect pace == before[i] or (scene == promised and named.has(i) == (pace.frames > 1))
    }
  }
}

test "each pace is right for its scene's work" (seed: u16) { check(any_show(seed), 700) }

test "each pace is right over many parts, and on a wall that's too large for the narrow lanes" {
  show = any_show(each(1..5))
  far = Unit { ..show.consoles[0], name: "far", x: each(100, 20_000) }
  check(Show { ..show, consoles: show.consoles + [far] }, 20_000)
}

test "each pace is right when there's too much work for any vectors" {
  side = 32_767
  block = Shape { form: :rectangle, color: black, x: 0, y: 0, width: side, height: side }
  unit = Unit { name: "a", x: 0, y: 0, clock_error_ppm: 70, pixels_per_line: 40_000 }
  show = Show {
    screen: Screen { width: side, height: side, blank_lines: 10 },
    consoles: [unit, Unit { ..unit, name: "b", x: side }],
    shapes: [300, -2000, 9000].map(speed_x => Shape { ..block, speed_x }),
  }

  expect Forecast.new(show, Wall.new(show), 1).outlook.traffic is none
  check(show, 20_000)
}
