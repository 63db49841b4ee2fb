import ./beam { Ppm }
import ./color { black }
import ./show { Screen, Unit }
import ./stage { Shape }
import ./work { Workload }

// A row of screens of 10 by 10 pixels, whose frames have 20 lines.
fn row_of(units: [Unit], shapes: [Shape], patience: Int) -> Show {
  Show {
    screen: Screen { width: 10, height: 10, blank_lines: 10 },
    consoles: List.filled_by(units.size, i => Unit { ..units[i], x: 10 * i }),
    shapes: copy shapes,
    patience,
  }
}

const quick = Unit { name: "a", x: 0, y: 0, clock_error_ppm: 0, pixels_per_line: 100 }

// It moves 5 pixels in each scene, and doubles the work of a screen that it covers.
const block = Shape {
  form: :rectangle,
  color: black,
  x: 0,
  y: 0,
  width: 10,
  height: 10,
  speed_x: 250,
}

// Returns what the screens show in each frame, with a dash for a blanked one.
fn frames(show: Show, count: Size) -> Text {
  var wall = Wall.new(show), work = Workload.new(show.stage()), shown = List<Text>()
  for _ in 0..count {
    wall.next_frame((_, screen, scene) => work.pixels_for(screen, scene))
    shown.push(wall.signal.members.map(member => member.shown.map(n => "{n}") else "-").join("/"))
  }

  shown.join(" ")
}

test "the wall waits while a shape is over a slow screen" {
  // In one frame, this one can clear its screen and draw nothing more.
  slow = Unit { ..quick, pixels_per_line: 5 }
  expect frames(row_of([quick, slow], [block], 1), 9) == "0/0 0/0 1/1 1/1 2/2 2/2 3/3 4/4 5/5"
}

test "with too little patience, it's blanked until the shape has gone by" {
  slow = Unit { ..quick, pixels_per_line: 5 }
  expect frames(row_of([quick, slow], [block], 0), 6) == "0/0 1/- 2/- 3/- 4/4 5/5"
}

test "a screen stays blanked until its beam has been pulled into step" {
  // It may add 2 lines in each frame, and is in step when it's within one.
  early = Unit { ..quick, head_start_lines: 7 }
  expect frames(row_of([quick, early], [], 3), 5) == "0/- 1/- 2/2 3/3 4/4"
}

type Speed = Int where 1 <= it <= 12
type Limit = Int where 0 <= it <= 3
type SmallPatience = Int where 0 <= it <= 3
data Oddities { error: Ppm, speed: Speed, limit: Limit, head_start: i8 }

test "in true time, every lit picture lies between its own two pulses" (
  consoles: [Oddities; 3],
  patience: SmallPatience,
) {
  units = consoles.map(each => Unit {
    ..quick,
    clock_error_ppm: each.error,
    pixels_per_line: each.speed,
    max_stretch: each.limit,
    head_start_lines: each.head_start,
  })

  show = row_of([quick] + units, [block], patience)
  var wall = Wall.new(show), work = Workload.new(show.stage())
  for _ in 0..150 {
    wall.next_frame((_, screen, scene) => work.pixels_for(screen, scene))
    expect wall.signal.members[0].shown == wall.signal.scene
    for i, unit in units {
      if wall.signal.members[i + 1].shown is some(scene) {
        start = 2.0 + F64(wall.machines[i + 1].beam.skew()) / 1e6
        end = start + 10.0 / (1.0 + F64(unit.clock_error_ppm) / 1e6)
        expect scene == wall.signal.scene and 0.0 < start and end < 20.0
      }
    }
  }
}
