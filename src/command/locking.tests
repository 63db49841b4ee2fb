// How screens get into step after they're switched on, or have been put out.
import server/scenarios
import ../main { report_of }
import ../show { Screen }
import ../shows { pair, row_of, unit_of, warm_up }

// A frame has 500 lines, so 2,000 parts per million come to a line.
const tall_screen = Screen { width: 64, height: 480, blank_lines: 20 }

test "a screen whose limit has little to spare is lit within seconds" with scenarios {
  ending = """
    console  error ppm  learned  lines added  dropped  most/limit  worst skew
    a            +1999    +1999          350      150         1/1        0.25

    Pictures
    console    first lit  held the wall  blanked: late  out of step
    a        0:00:03.000              0              0          150

    """

  tight = row_of([unit_of("a", 1999, speed: 400, limit: 1, head_start: 200)], tall_screen)
  expect report_of(tight, "--for 10s").ends_with(ending)
  expect report_of(tight, "--for 1h").ends_with(" 150\n")

  looser = row_of([unit_of("a", 1900, speed: 400, limit: 1, head_start: 200)], tall_screen)
  expect report_of(looser, "--for 2m").contains("a        0:00:03.0")
}

test "each screen goes whichever way is quicker for it" with scenarios {
  printed = """
    Wall     4 screens, 256 by 480 pixels in all
    Run      0:00:10.000, 500 frames at 50 Hz
    Scenes   500, and 0 frames spent waiting for the ready signal
    Spread   lit screens started a picture at most 1.48 lines apart (59 us)
    Outages  0

    Clocks
    console  error ppm  learned  lines added  dropped  most/limit  worst skew
    slow         -3900    -3900          177      802         2/2        0.51
    with         +1900    +1900          378      103         1/1        0.50
    near         +1500    +1500          395        0         1/1        1.00
    good           +40      +40          110        0         2/2        1.00

    Pictures
    console    first lit  held the wall  blanked: late  out of step
    slow     0:00:01.780              0              0           89
    with     0:00:02.020              0              0          101
    near     0:00:01.500              0              0           75
    good     0:00:00.980              0              0           49

    """

  units = [
    unit_of("slow", -3900, speed: 400, limit: 2, head_start: -150),
    unit_of("with", 1900, speed: 400, limit: 1, head_start: -200),
    unit_of("near", 1500, speed: 400, limit: 1, head_start: 20),
    unit_of("good", 40, speed: 400, limit: 2, head_start: 100),
  ]

  expect report_of(row_of(units, tall_screen), "--for 10s") == printed
}

test "a screen that can't lock goes the quicker way too, and still gets its advice" with scenarios {
  ending = """
    Outages  0

    Clocks
    console  error ppm  learned  lines added  dropped  most/limit  worst skew
    weak         +6700    +6700           45       55         1/1        0.71
    stuck         +100     +100            0        0         0/0           -

    Pictures
    console    first lit  held the wall  blanked: late  out of step
    weak     0:00:01.080              0              0           54
    stuck          never              0              0          100

    weak drifts 1.00 lines in a frame. To lock, it needs a max_stretch of 2 or more.
    stuck drifts 0.01 lines in a frame. To lock, it needs a max_stretch of 1 or more.

    """

  units = [
    unit_of("weak", 6700, speed: 400, limit: 1, head_start: 40),
    unit_of("stuck", 100, speed: 400, limit: 0, head_start: 40),
  ]

  expect report_of(row_of(units), "--for 2s").ends_with(ending)
}

test "a wall that's never lit still gets a report" with scenarios {
  var dark = pair()
  (dark.screen.width, dark.screen.height, dark.consoles[1].x) = (400, 500, 400)
  printed = report_of(dark, "--for 1us")
  expect printed.contains("1 frame at 50 Hz") and printed.count("never") == 2
  expect printed.contains("at most 0.00 lines apart")
}

test "a screen that's overdue after a warm-up is back within seconds" with scenarios {
  printed = """
    Wall     1 screen, 160 by 497 pixels in all
    Run      0:01:00.000, 3,000 frames at 50 Hz
    Scenes   3,000, and 0 frames spent waiting for the ready signal
    Spread   lit screens started a picture at most 0.00 lines apart (0 us)
    Outages  1

    Clocks
    console  error ppm  learned  lines added  dropped  most/limit  worst skew
    a            +5988    +5988        8,182      753         3/3        0.50

    Pictures
    console    first lit  held the wall  blanked: late  out of step  power cut
    a        0:00:00.720              0              0          303          0

    Outages
    console   blanked at      back at  cause
    a        0:00:01.800  0:00:07.140  out of step

    """

  screen = Screen { width: 160, height: 497, blank_lines: 4 }
  unit = unit_of("a", 3419, limit: 3, head_start: 48)
  plan = row_of([unit], screen, mishaps: [warm_up("a", 1780ms, 1800ms, 5988)])
  expect report_of(plan, "--for 1m") == printed
}

test "an overdue screen whose drift is a hair over its limit comes round again and again"
    with scenarios {
  printed = """
    Wall     1 screen, 160 by 587 pixels in all
    Run      0:01:00.000, 3,000 frames at 50 Hz
    Scenes   3,000, and 0 frames spent waiting for the ready signal
    Spread   lit screens started a picture at most 0.00 lines apart (0 us)
    Outages  3

    Clocks
    console  error ppm  learned  lines added  dropped  most/limit  worst skew
    a            +5078    +5078        7,464    1,551         3/3        1.01

    Pictures
    console    first lit  held the wall  blanked: late  out of step
    a        0:00:04.360              0              0          512

    Outages
    console   blanked at      back at  cause
    a        0:00:18.220  0:00:20.180  out of step
    a        0:00:36.440  0:00:38.400  out of step
    a        0:00:54.660  0:00:56.620  out of step

    a drifts 3.00 lines in a frame. To lock, it needs 5 blank_lines and a max_stretch of 4.

    """

  screen = Screen { width: 160, height: 587, blank_lines: 4 }
  plan = row_of([unit_of("a", 5078, limit: 3, head_start: 456)], screen)
  expect report_of(plan, "--for 1m") == printed
}
