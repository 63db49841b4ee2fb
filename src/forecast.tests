import ./show { Unit }
import ./shows { any_show }

fn check(show: Show, scenes: Int) {
  var forecast = Forecast.new(show, Wall.new(show), scenes), plain = Workload.new(show.stage())
  for scene in 0..scenes {
    (before, promised) = (copy forecast.paces, forecast.next_turn)
    var named = List<Int>()
    forecast.advance(scene, console => named.push(console))
    expect scene < forecast.next_turn and (named.is_empty() or scene == promised)
    for i, unit in show.consoles {
      pace = forecast.paces[i]
      expect pace.least <= plain.pixels_for(show.area_of(unit), scene) <= pace.most
      expect pace == before[i] or (scene == promised and named.has(i) == (pace.frames > 1))
    }
  }
}

test "each pace is right for its scene's work" (seed: u16) { check(any_show(seed), 700) }

test "so it is over many parts, and on a wall that's too large for the vectors" {
  show = any_show(each(1..5))
  far = Unit { ..show.consoles[0], name: "far", x: each(100, 20_000) }
  check(Show { ..show, consoles: show.consoles + [far] }, 20_000)
}
