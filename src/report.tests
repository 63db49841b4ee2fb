import json
import random
import ./run { Run }
import ./show { Screen }

// A row of consoles, many of whose drifts are close to their limits.
fn any_row(seed: Int) -> Show {
  var rng = random.new(seed), consoles = List<Unit>()
  screen = Screen {
    width: 1,
    height: 1 + rng.below([40, 500, 32_767][rng.below(3)]),
    blank_lines: 4 + rng.below([1, 10, 4000][rng.below(3)]),
  }

  for x in 0..1 + rng.below(6) {
    limit = rng.below(min([3, 32_767][rng.below(2)], screen.blank_lines))
    even = min(limit * line / (screen.height + screen.blank_lines), 99_990)
    size = [even, even + 1, even - rng.below(even / 50 + 1), rng.below(100_001)][rng.below(4)]
    is_slow = rng.below(2) == 0 and screen.raster().has_time_for_picture(-size)
    consoles.push(Unit {
      name: "n{x}",
      x,
      y: 0,
      clock_error_ppm: if is_slow { -size } else { size },
      pixels_per_line: 900,
      max_stretch: limit,
      head_start_lines: rng.below(2) * rng.below(50),
    })
  }

  Show { screen, consoles, shapes: [] }
}

// Does all that a report's text says.
fn follow_advice(edit plan: Show, report: Str) {
  for sentence in report.lines().filter(each => each.contains(" needs ")) {
    words = sentence.words().map(word => Text(word.trim_suffix(".").trim_suffix(",")))
    number_at = words.map(word => word.to_int())
    if words.find("blank_lines") is some(at) {
      lines = number_at[at - 1] else panic("no number of lines")
      plan.screen.blank_lines = max(plan.screen.blank_lines, lines)
    }

    at = words.find("max_stretch") else panic("no limit")
    edit unit = plan.consoles.first_where(each => words.has(each.name)) else panic("no console")
    unit.max_stretch = number_at[at + 2] else panic("no number for the limit")
  }
}

test "with all of a report's advice followed, the show is accepted and its limits cover its drifts" {
  for seed in 0..3000 {
    var plan = any_row(seed)
    report = text(plan, Run.new(plan, 1 + seed % 9, 0).finish())
    follow_advice(edit plan, report)
    expect show.parse(json.encode(plan)) succeeds

    lines = plan.screen.height + plan.screen.blank_lines
    for unit in plan.consoles {
      expect lines * unit.clock_error_ppm.abs() <= unit.max_stretch * 1_000_000
    }
  }
}
