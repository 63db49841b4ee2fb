// Shapes that start far off the wall.
import server/scenarios
import ../gif_reader
import ../main { filmed, report_of }
import ../show { Show }
import ../shows { ball, row_of, unit_of }
import ../stage { Shape }

const far_ball = Shape { ..ball, x: -1000 }

// Two screens, each of which needs a second frame for a scene with much of a shape on it.
fn slow_row(shapes: [Shape]) -> Show {
  row_of([unit_of("a", 0, speed: 130), unit_of("b", 0, speed: 130)], shapes: shapes)
}

// Returns the frames of a GIF in which the ball can be seen.
fn frames_with_ball(file: [u8]) -> List<Int> {
  animation = gif_reader.decode(file)
  List
    .filled_by(animation.frames.size, i => i)
    .filter(i => animation.frames[i].inks.any(ink => animation.palette[ink].red == 255))
}

test "a shape that starts far off the wall is out of sight until it rolls in" with scenarios {
  plan = slow_row([far_ball])
  early = filmed(plan, "--for 9s --every 50")
  expect frames_with_ball(early.gif) == []
  expect early.report.contains("Scenes   450, and 0 frames")

  // It touches the left edge after 9.4 seconds.
  expect frames_with_ball(filmed(plan, "--for 10s --from 9380ms --frames 4").gif) == [2, 3]
}

// Picks out how many scenes two screens got through, and how long each held the wall.
fn scenes_and_holds(report: Str) -> Text {
  rows = report.lines()
  "{rows[2].words().list()[1]} {rows[13].words().list()[2]} {rows[14].words().list()[2]}"
}

test "the wall waits for shapes that start off it where the longer lap puts them" with scenarios {
  expect scenes_and_holds(report_of(slow_row([far_ball]), "--for 60s")) == "2,445, 315 315"

  var stacked = slow_row([
    Shape { ..ball, x: 50, y: 700, speed_x: 0, speed_y: -100 },
    Shape { ..ball, y: 100, width: 20, height: 20, speed_x: 0, speed_y: 50 },
  ])

  (stacked.consoles[1].x, stacked.consoles[1].y) = (0, 120)
  expect scenes_and_holds(report_of(stacked, "--for 40s")) == "1,338, 281 473"

  // These make the lap no longer, since the last doesn't move across the wall.
  near = slow_row([
    Shape { ..ball, x: -60 },
    Shape { ..ball, x: 350, width: 30, speed_x: -40 },
    Shape { ..ball, x: -5000, speed_x: 0, speed_y: 10 },
  ])

  expect scenes_and_holds(report_of(near, "--for 30s")) == "751, 537 620"

  furthest = slow_row([
    Shape { ..ball, x: 65_534, width: 32_767, speed_x: -32_767 },
    Shape { ..ball, x: -65_534, speed_x: 20_000 },
  ])

  expect scenes_and_holds(report_of(furthest, "--for 40s")) == "1,497, 501 500"
}
