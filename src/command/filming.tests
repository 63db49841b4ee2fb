// The GIF that `--out` saves.
import codec
import sha256
import server/scenarios { read_file, run_command, write_file }
import ../gif_reader
import ../main { filmed, report_of, result_of, with_show_file }
import ../show { Show }
import ../shows { orange, pair, pair_json, pair_with_slow_right, power_cut, row_of, unit_of }
import ../stage { Shape }

// Returns where the bar's left end is in each frame that these options film.
fn bar_positions(plan: Show, options: Str) -> List<Int> {
  film = filmed(plan, options)
  animation = gif_reader.decode(film.gif)
  expect film.report.contains("The GIF has {animation.frames.size.with_commas()} ")
  animation.frames.map(frame => {
    frame.inks.find_where(ink => animation.palette[ink].red == 255) else -1
  })
}

test "the options choose which frames are filmed" with scenarios {
  expect bar_positions(pair(), "--for 1s --frames 3") == [1, 2, 3]
  expect bar_positions(pair(), "--for 1s --frames 3 --from 40ms") == [3, 4, 5]
  expect bar_positions(pair(), "--for 1s --frames 3 --from 1ms --every 2") == [2, 4, 6]
  expect bar_positions(pair(), "--for 80ms --from 40ms") == [3, 4]
}

test "frames that several cores make are saved in order, with those that the wall waits for"
    with scenarios {
  lap = [1, 2, 3, 3, 4, 4, 5, 6, 7, -1, 0, 0, 0]
  expect bar_positions(pair_with_slow_right(), "--for 1m --frames 1300") == lap.repeat(100)
}

test "a screen is black in the GIF while its power is cut" with scenarios {
  plan = Show { ..pair(), mishaps: [power_cut("left", 20ms, 60ms)] }
  expect bar_positions(plan, "--for 1s --frames 5") == [1, 4, 4, 4, 5]
  expect bar_positions(plan, "--for 1s --frames 1 --from 220ms") == [1]
}

test "filming doesn't change the report" with scenarios {
  printed = report_of(pair(), "--for 2s")
  expect filmed(pair(), "--for 2s").report == "{printed}\nThe GIF has 100 frames.\n"
}

test "a GIF that would be empty, or would replace the show, is refused" with scenarios {
  with_show_file(pair_json, () => {
    too_late = run_command("show.json --for 1s --from 990ms -o out.gif")
    expect too_late.exit_code == 2 and too_late.stdout == "" and too_late.stderr.contains("--from")
    expect run_command("show.json --for 1s --frames 0 -o out.gif").exit_code == 2
    expect run_command("show.json --for 1s -o ./show.json").exit_code == 2
    expect read_file("out.gif") is none and read_file("show.json") == pair_json
  })
}

test "a GIF that can't be saved exits with 3" with scenarios {
  result = result_of(pair_json, "--for 1s -o missing/out.gif")
  expect result.exit_code == 3 and result.stdout == ""
}

test "a kill, a power cut or a failing disk leaves the old GIF or the whole new one"
    with scenarios {
  with_show_file(pair_json, () => {
    write_file("out.gif", "old")
    scenarios.check_all_or_nothing("show.json --for 1s -o out.gif")
  })
}

test "a time lapse of screens that blank and come back keeps its bytes" with scenarios {
  printed = """
    Wall     3 screens, 330 by 250 pixels in all
    Run      0:00:30.000, 1,500 frames at 50 Hz
    Scenes   1,500, and 0 frames spent waiting for the ready signal
    Spread   lit screens started a picture at most 0.99 lines apart (132 us)
    Outages  13

    Clocks
    console  error ppm  learned  lines added  dropped  most/limit  worst skew
    a              +80      +80           18        0         1/2        0.50
    b             -250     -250            0       56         1/2        0.50
    c              +19      +19            4        0         1/2        0.50

    Pictures
    console    first lit  held the wall  blanked: late  out of step
    a        0:00:00.000              0              0            0
    b        0:00:00.000              0            423            0
    c        0:00:00.000              0            360            0

    The GIF has 200 frames.

    """

  var plan = Show {
    ..row_of([unit_of("a", 80), unit_of("b", -250, speed: 140), unit_of("c", 19, speed: 150)]),
    patience: 0,
  }

  (plan.consoles[1].x, plan.consoles[2].x, plan.consoles[2].y) = (170, 85, 130)
  diamond = Shape { form: :diamond, color: orange, x: 10, y: 10, width: 70, height: 70 }
  triangle = Shape { form: :triangle, color: orange, x: 200, y: 100, width: 40, height: 50 }
  plan.shapes = [
    Shape { ..diamond, speed_x: 90, speed_y: 55, edge: :bounce },
    Shape { ..triangle, speed_x: -35, edge: :bounce },
  ]

  film = filmed(plan, "--for 30s --outages 0 --from 2s --every 7")
  expect film.report == printed
  expect codec.hex(sha256.sha256(film.gif))
    == "20489f1d1835c69e4affffd286464591fa198c8bc361f7eb5b1bf936fdbb2ccd"
}
