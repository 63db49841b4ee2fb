// The advice that a report ends with.
import server/scenarios
import ../main { report_of }
import ../show { Screen, Show }
import ../shows { pair, pair_with_stiff_right, row_of, unit_of, usual_screen, warm_up }

// It has too few blank lines for a limit of more than 3.
const tight_screen = Screen { width: 160, height: 480, blank_lines: 4 }

test "the report lists outages, and says what limit a drifting console needs" with scenarios {
  ending = """
    Outages
    console   blanked at      back at  cause
    right    0:00:01.000  0:00:08.980  out of step
    and 1 more

    right drifts 0.02 lines in a frame. To lock, it needs a max_stretch of 1 or more.

    """

  stiff = pair_with_stiff_right()
  expect report_of(stiff, "--for 12s --outages 1").ends_with(ending)
  expect report_of(stiff, "--for 2s").contains("0:00:01.000  not yet  out of step")
}

test "the report asks for more blank lines if the limit that's needed would be refused"
    with scenarios {
  var tall = pair()
  (tall.screen.height, tall.consoles[0].clock_error_ppm) = (480, 20_000)
  expect report_of(tall, "--for 10s").ends_with(
    "left drifts 9.76 lines in a frame. To lock, it needs 11 blank_lines and a max_stretch of 10.\n"
  )

  (tall.screen.blank_lines, tall.consoles[0].max_stretch) = (11, 10)
  printed = report_of(tall, "--for 10s")
  expect printed.contains("Outages  0") and not printed.contains("never")
}

test "all the advice is for the most blank lines that any console needs" with scenarios {
  printed = """
    Wall     2 screens, 320 by 480 pixels in all
    Run      0:00:00.200, 10 frames at 50 Hz
    Scenes   10, and 0 frames spent waiting for the ready signal
    Spread   lit screens started a picture at most 0.00 lines apart (0 us)
    Outages  0

    Clocks
    console  error ppm  learned  lines added  dropped  most/limit  worst skew
    a           +20000   +20000            0       18         2/2           -
    b            +6150    +6150            0       18         2/2           -

    Pictures
    console  first lit  held the wall  blanked: late  out of step
    a            never              0              0           10
    b            never              0              0           10

    a drifts 9.68 lines in a frame. To lock, it needs 11 blank_lines and a max_stretch of 10.
    b drifts 2.98 lines in a frame. To lock, it needs 11 blank_lines and a max_stretch of 4.

    """

  plan = row_of([unit_of("a", 20_000), unit_of("b", 6150)], tight_screen)
  expect report_of(plan, "--for 200ms") == printed

  mended = [unit_of("a", 20_000, limit: 10), unit_of("b", 6150, limit: 4)]
  after = report_of(row_of(mended, Screen { ..tight_screen, blank_lines: 11 }), "--for 1m")
  expect after.contains("Outages  0") and not after.contains("never")
}

test "a console that another's blank lines would leave short is told so, in its turn"
    with scenarios {
  printed = """
    Wall     4 screens, 640 by 480 pixels in all
    Run      0:00:00.200, 10 frames at 50 Hz
    Scenes   10, and 0 frames spent waiting for the ready signal
    Spread   lit screens started a picture at most 0.96 lines apart (39 us)
    Outages  0

    Clocks
    console  error ppm  learned  lines added  dropped  most/limit  worst skew
    c            +2050    +2050            9        0         1/1        0.99
    d              +80      +80            0        0         0/2        0.39
    a           +20000   +20000            0       18         2/2           -
    e           +12000   +12000            0        0         0/0           -

    Pictures
    console    first lit  held the wall  blanked: late  out of step
    c        0:00:00.000              0              0            0
    d        0:00:00.000              0              0            0
    a              never              0              0           10
    e              never              0              0           10

    With 11 blank_lines, c needs a max_stretch of 2.
    a drifts 9.68 lines in a frame. To lock, it needs 11 blank_lines and a max_stretch of 10.
    e drifts 5.81 lines in a frame. To lock, it needs 11 blank_lines and a max_stretch of 6.

    """

  units = [
    unit_of("c", 2050, limit: 1),
    unit_of("d", 80),
    unit_of("a", 20_000),
    unit_of("e", 12_000, limit: 0),
  ]

  expect report_of(row_of(units, tight_screen), "--for 200ms") == printed
}

test "an exact crystal that may not stretch is named if the blank lines change" with scenarios {
  printed = """
    Wall     3 screens, 480 by 480 pixels in all
    Run      0:00:01.000, 50 frames at 50 Hz
    Scenes   50, and 0 frames spent waiting for the ready signal
    Spread   lit screens started a picture at most 0.50 lines apart (21 us)
    Outages  0

    Clocks
    console  error ppm  learned  lines added  dropped  most/limit  worst skew
    exact            0        0            0        0         0/0        0.00
    a           +20000   +20000            0      100         2/2           -
    fine           +80      +80            2        0         1/2        0.50

    Pictures
    console    first lit  held the wall  blanked: late  out of step
    exact    0:00:00.000              0              0            0
    a              never              0              0           50
    fine     0:00:00.000              0              0            0

    With 11 blank_lines, exact needs a max_stretch of 1.
    a drifts 9.68 lines in a frame. To lock, it needs 11 blank_lines and a max_stretch of 10.

    """

  units = [unit_of("exact", 0, limit: 0), unit_of("a", 20_000), unit_of("fine", 80)]
  expect report_of(row_of(units, tight_screen), "--for 1s") == printed
}

test "a console whose drift is over its limit gets advice while its slack still hides that"
    with scenarios {
  printed = """
    Wall     1 screen, 160 by 120 pixels in all
    Run      0:30:00.000, 90,000 frames at 50 Hz
    Scenes   90,000, and 0 frames spent waiting for the ready signal
    Spread   lit screens started a picture at most 0.00 lines apart (0 us)
    Outages  0

    Clocks
    console  error ppm  learned  lines added  dropped  most/limit  worst skew
    a               -1       -1            0        0         0/0       13.50

    Pictures
    console    first lit  held the wall  blanked: late  out of step
    a        0:00:00.000              0              0            0

    a drifts 0.00 lines in a frame. To lock, it needs a max_stretch of 1 or more.

    """

  plan = Show { ..row_of([unit_of("a", -1, limit: 0)]), slack_lines: 20 }
  expect report_of(plan, "--for 30m") == printed
}

test "a drift over its limit gets advice at once, and one that equals it once it's out of step"
    with scenarios {
  printed = """
    Wall     4 screens, 640 by 170 pixels in all
    Run      0:00:01.000, 50 frames at 50 Hz
    Scenes   50, and 0 frames spent waiting for the ready signal
    Spread   lit screens started a picture at most 1.49 lines apart (149 us)
    Outages  0

    Clocks
    console  error ppm  learned  lines added  dropped  most/limit  worst skew
    exact            0        0            0        0         0/0        0.00
    creeps         -40      -40            0        0         0/0        0.40
    even         +5000    +5000           49        0         1/1        1.00
    fine           +80      +80            1        0         1/2        0.50

    Pictures
    console    first lit  held the wall  blanked: late  out of step
    exact    0:00:00.000              0              0            0
    creeps   0:00:00.000              0              0            0
    even     0:00:00.000              0              0            0
    fine     0:00:00.000              0              0            0

    creeps drifts 0.01 lines in a frame. To lock, it needs a max_stretch of 1 or more.

    """

  units = [
    unit_of("exact", 0, limit: 0),
    unit_of("creeps", -40, limit: 0),
    unit_of("even", 5000, limit: 1),
    unit_of("fine", 80),
  ]

  screen = Screen { ..usual_screen, height: 170 }
  expect report_of(row_of(units, screen), "--for 1s") == printed

  astray = row_of([unit_of("even", 5000, limit: 1, head_start: 9)], screen)
  expect report_of(astray, "--for 1s")
    .ends_with("even drifts 1.00 lines in a frame. To lock, it needs a max_stretch of 2 or more.\n")
}

test "a console gets advice for an error that has passed" with scenarios {
  printed = """
    Wall     1 screen, 160 by 120 pixels in all
    Run      0:01:00.000, 3,000 frames at 50 Hz
    Scenes   3,000, and 0 frames spent waiting for the ready signal
    Spread   lit screens started a picture at most 0.00 lines apart (0 us)
    Outages  0

    Clocks
    console  error ppm  learned  lines added  dropped  most/limit  worst skew
    a                0        0            0        0         0/0        0.30

    Pictures
    console    first lit  held the wall  blanked: late  out of step  power cut
    a        0:00:00.000              0              0            0          0

    a drifts 0.01 lines in a frame. To lock, it needs a max_stretch of 1 or more.

    """

  mishaps = [warm_up("a", 1s, 2s, 40), warm_up("a", 2s, 3s, 0)]
  expect report_of(row_of([unit_of("a", 0, limit: 0)], mishaps: mishaps), "--for 1m") == printed
}

test "the advice leaves out an error that the crystal only reaches after the run" with scenarios {
  plan = Show { ..pair_with_stiff_right(), mishaps: [warm_up("right", 0s, 20s, 18_000)] }
  expect report_of(plan, "--for 10s").contains("right drifts 0.08 lines")
  expect report_of(plan, "--for 30s").contains("right drifts 0.18 lines")
}
