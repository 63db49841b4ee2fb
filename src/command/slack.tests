// Screens that stay lit while they're out by more than one line.
import server/scenarios
import ../color { Color }
import ../main { report_of }
import ../show { Screen, Show }
import ../shows { lost_pulse, orange, power_cut, row_of, unit_of, warm_up }
import ../stage { Shape }

// The right console loses the pulse after ten minutes, while its crystal is warming to this error.
fn warming_show(slack_lines: Int, error: Int, until: Duration) -> Show {
  mishaps = [warm_up("right", 0s, 30m, error), lost_pulse("right", 10m, until)]
  Show { ..row_of([unit_of("left", 42), unit_of("right", 66, limit: 1)]), slack_lines, mishaps }
}

test "with a slack of 1, a screen blinks as it creeps past one line out" with scenarios {
  printed = """
    Wall     2 screens, 320 by 120 pixels in all
    Run      0:25:00.000, 75,000 frames at 50 Hz
    Scenes   75,000, and 0 frames spent waiting for the ready signal
    Spread   lit screens started a picture at most 1.47 lines apart (196 us)
    Outages  35

    Clocks
    console  error ppm  learned  lines added  dropped  most/limit  worst skew
    left           +42      +42          472        0         1/2        0.50
    right          +50      +50          669       15         1/1        1.00

    Pictures
    console    first lit  held the wall  blanked: late  out of step  power cut
    left     0:00:00.000              0              0            0          0
    right    0:00:00.000              0              0       22,982          0

    Outages
    console   blanked at      back at  cause
    right    0:11:38.500  0:11:38.520  out of step
    right    0:11:40.720  0:11:40.780  out of step
    right    0:11:42.940  0:11:43.040  out of step
    and 32 more

    """

  expect report_of(warming_show(1, 46, 20m), "--for 25m --outages 3") == printed
}

test "with more slack, a screen that creeps out is blanked once, until it's back within one line"
    with scenarios {
  printed = """
    Wall     2 screens, 320 by 120 pixels in all
    Run      0:25:00.000, 75,000 frames at 50 Hz
    Scenes   75,000, and 0 frames spent waiting for the ready signal
    Spread   lit screens started a picture at most 8.23 lines apart (1097 us)
    Outages  1

    Clocks
    console  error ppm  learned  lines added  dropped  most/limit  worst skew
    left           +42      +42          472        0         1/2        0.50
    right          +50      +50          669       15         1/1        7.98

    Pictures
    console    first lit  held the wall  blanked: late  out of step  power cut
    left     0:00:00.000              0              0            0          0
    right    0:00:00.000              0              0        9,424          0

    Outages
    console   blanked at      back at  cause
    right    0:16:51.820  0:20:00.300  out of step

    """

  expect report_of(warming_show(8, 46, 20m), "--for 25m") == printed
}

test "a screen is never blanked if the pulse comes back before its slack runs out" with scenarios {
  printed = """
    Wall     2 screens, 320 by 120 pixels in all
    Run      0:25:00.000, 75,000 frames at 50 Hz
    Scenes   75,000, and 0 frames spent waiting for the ready signal
    Spread   lit screens started a picture at most 4.79 lines apart (639 us)
    Outages  0

    Clocks
    console  error ppm  learned  lines added  dropped  most/limit  worst skew
    left           +42      +42          472        0         1/2        0.50
    right          +50      +50          658        4         1/1        4.51

    Pictures
    console    first lit  held the wall  blanked: late  out of step  power cut
    left     0:00:00.000              0              0            0          0
    right    0:00:00.000              0              0            0          0

    """

  expect report_of(warming_show(8, 46, 15m), "--for 25m") == printed
}

test "a screen that creeps early is blanked before its picture would tear, and doesn't blink"
    with scenarios {
  expect report_of(warming_show(1, 86, 20m), "--for 25m").contains("more\n")
  printed = report_of(warming_show(8, 86, 20m), "--for 25m")
  expect printed.contains("Outages  1\n") and printed.contains("1/1        1.99\n")
}

test "a screen that's early stays lit within its slack" with scenarios {
  printed = """
    Wall     2 screens, 320 by 120 pixels in all
    Run      0:02:00.000, 6,000 frames at 50 Hz
    Scenes   6,000, and 0 frames spent waiting for the ready signal
    Spread   lit screens started a picture at most 1.66 lines apart (221 us)
    Outages  0

    Clocks
    console  error ppm  learned  lines added  dropped  most/limit  worst skew
    left           +42      +42           38        0         1/2        0.50
    right          +86      +86           68        0         1/2        1.64

    Pictures
    console    first lit  held the wall  blanked: late  out of step  power cut
    left     0:00:00.000              0              0            0          0
    right    0:00:00.000              0              0            0          0

    """

  mishaps = [lost_pulse("right", 1m, 1m + 8s), warm_up("right", 1m, 1m + 20ms, 86)]
  plan = Show { ..row_of([unit_of("left", 42), unit_of("right", 66)]), slack_lines: 2, mishaps }
  expect report_of(plan, "--for 2m") == printed
}

test "a screen whose limit is too small has its slack too" with scenarios {
  printed = """
    Wall     2 screens, 200 by 80 pixels in all
    Run      0:00:25.000, 1,250 frames at 50 Hz
    Scenes   1,250, and 0 frames spent waiting for the ready signal
    Spread   lit screens started a picture at most 3.01 lines apart (601 us)
    Outages  2

    Clocks
    console  error ppm  learned  lines added  dropped  most/limit  worst skew
    true             0        0            0        0         0/2        0.00
    slow         -1000    -1000            0        0         0/0        3.01

    Pictures
    console    first lit  held the wall  blanked: late  out of step
    true     0:00:00.000              0              0            0
    slow     0:00:00.000              0              0        1,179

    Outages
    console   blanked at      back at  cause
    slow     0:00:00.600  0:00:19.780  out of step
    slow     0:00:20.600      not yet  out of step

    slow drifts 0.10 lines in a frame. To lock, it needs a max_stretch of 1 or more.

    """

  screen = Screen { width: 100, height: 80, blank_lines: 20 }
  units = [unit_of("true", 0), unit_of("slow", -1000, limit: 0)]
  plan = Show { ..row_of(units, screen), slack_lines: 3 }
  expect report_of(plan, "--for 25s") == printed
  expect report_of(plan, "--for 600ms").contains("To lock")
}

test "within its slack a screen holds the wall, and is late if the patience runs out"
    with scenarios {
  printed = """
    Wall     2 screens, 320 by 120 pixels in all
    Run      0:00:40.000, 2,000 frames at 50 Hz
    Scenes   1,699, and 301 frames spent waiting for the ready signal
    Spread   lit screens started a picture at most 6.60 lines apart (880 us)
    Outages  1

    Clocks
    console  error ppm  learned  lines added  dropped  most/limit  worst skew
    left           +42      +42           13        0         1/2        0.50
    right          +16      +16           17       11         2/2        6.18

    Pictures
    console    first lit  held the wall  blanked: late  out of step  power cut
    left     0:00:00.000              0              0            0          0
    right    0:00:00.000            301              1          643          0

    Outages
    console   blanked at      back at  cause
    right    0:00:17.220  0:00:30.100  late

    """

  box = Shape { form: :rectangle, color: orange, x: -160, y: 0, width: 160, height: 120 }
  blue = Color { red: 0, green: 0x88, blue: 0xff }
  shapes = [orange, blue].map(color => Shape { ..box, color, speed_x: 20 })
  units = [unit_of("left", 42), unit_of("right", 66, speed: 140)]
  mishaps = [lost_pulse("right", 2s, 30s), warm_up("right", 2s, 2s + 20ms, 16)]
  plan = Show { ..row_of(units), shapes, mishaps, patience: 1, slack_lines: 12 }
  expect report_of(plan, "--for 40s") == printed
}

test "a screen that's switched on gets no slack, and a month with slack still cruises"
    with scenarios {
  printed = """
    Wall     2 screens, 320 by 120 pixels in all
    Run      720:00:00.000, 129,600,000 frames at 50 Hz
    Scenes   129,600,000, and 0 frames spent waiting for the ready signal
    Spread   lit screens started a picture at most 1.27 lines apart (170 us)
    Outages  1

    Clocks
    console  error ppm  learned  lines added  dropped  most/limit  worst skew
    left           +42      +42      816,480        9         2/2        0.97
    right          +66      +66    1,283,030       16         1/1        0.93

    Pictures
    console    first lit  held the wall  blanked: late  out of step  power cut
    left     0:00:00.060              0              0            3          0
    right    0:00:00.120              0              0           12      1,000

    Outages
    console     blanked at        back at  cause
    right    300:00:00.000  300:00:20.120  power cut

    """

  units = [unit_of("left", 42, head_start: -9), unit_of("right", 66, limit: 1, head_start: -8)]
  plan = Show { ..row_of(units), slack_lines: 10, mishaps: [power_cut("right", 300h, 300h + 20s)] }
  expect report_of(plan, "--for 720h") == printed
}
