// Power cuts, lost pulses and warm-ups, as the report tells of them.
import server/scenarios
import ../main { report_of }
import ../show { Show }
import ../shows { ball, lost_pulse, power_cut, row_of, unit_of, warm_up }
import ../stage { Shape }

test "a console whose power is cut is blanked, holds nothing up, and then starts afresh"
    with scenarios {
  printed = """
    Wall     2 screens, 320 by 120 pixels in all
    Run      0:00:20.000, 1,000 frames at 50 Hz
    Scenes   760, and 240 frames spent waiting for the ready signal
    Spread   lit screens started a picture at most 0.94 lines apart (125 us)
    Outages  2

    Clocks
    console  error ppm  learned  lines added  dropped  most/limit  worst skew
    left           +80      +80           91        0         2/2        0.50
    right         -250     -250            0       34         1/2        0.50

    Pictures
    console    first lit  held the wall  blanked: late  out of step  power cut
    left     0:00:00.380              0              1           38        100
    right    0:00:00.000            240              0            0        100

    Outages
    console   blanked at      back at  cause
    left     0:00:05.000  0:00:07.400  power cut
    right    0:00:12.000  0:00:14.000  power cut

    """

  units = [unit_of("left", 80, head_start: 40), unit_of("right", -250, speed: 140)]
  mishaps = [power_cut("right", 12s, 14s), power_cut("left", 5s, 7s)]
  expect report_of(row_of(units, shapes: [ball], mishaps: mishaps), "--for 20s") == printed
}

test "a cut may begin the run or outlast it, last one frame, or come during an outage"
    with scenarios {
  printed = """
    Wall     4 screens, 640 by 120 pixels in all
    Run      0:00:10.000, 600 frames at 60 Hz
    Scenes   600, and 0 frames spent waiting for the ready signal
    Spread   lit screens started a picture at most 0.98 lines apart (109 us)
    Outages  4

    Clocks
    console  error ppm  learned  lines added  dropped  most/limit  worst skew
    late           +30      +30           15        0         2/2        0.50
    blip           -45      -45            0        4         1/2        0.50
    slow          +210     +210           15        0         1/2        0.50
    dead          -300        -            0       22         1/2        0.50

    Pictures
    console    first lit  held the wall  blanked: late  out of step  power cut
    late     0:00:03.083              0              0            5        180
    blip     0:00:00.000              0              0            0          1
    slow     0:00:00.000              0             64            0        150
    dead     0:00:00.000              0              0            0        120

    Outages
    console   blanked at      back at  cause
    blip     0:00:01.016  0:00:01.033  power cut
    slow     0:00:02.716  0:00:06.000  late
    dead     0:00:08.000      not yet  power cut
    slow     0:00:09.716      not yet  late

    """

  units = [
    unit_of("late", 30, head_start: 11),
    unit_of("blip", -45),
    unit_of("slow", 210, speed: 140),
    unit_of("dead", -300),
  ]

  mishaps = [
    power_cut("late", 0s, 3s),
    power_cut("blip", 1010ms, 1020ms),
    power_cut("slow", 3500ms, 6s),
    power_cut("dead", 8s, 1h),
    lost_pulse("blip", 10s, 20s),
  ]

  plan = Show { ..row_of(units, shapes: [ball], mishaps: mishaps), pulse_hz: 60, patience: 0 }
  expect report_of(plan, "--for 10s") == printed
}

test "a console has learned nothing if any frame of a cut is the run's last" with scenarios {
  printed = """
    Wall     5 screens, 800 by 120 pixels in all
    Run      1:00:00.000, 180,000 frames at 50 Hz
    Scenes   152,091, and 27,909 frames spent waiting for the ready signal
    Spread   lit screens started a picture at most 1.00 lines apart (133 us)
    Outages  4

    Clocks
    console  error ppm  learned  lines added  dropped  most/limit  worst skew
    last           +80        -          360        0         1/2        0.50
    mid           -250        -            0    2,250         1/2        0.50
    back           +19      +13          257        0         1/2        0.50
    first         +130        -        3,510        0         1/2        0.50
    slow           -60      -60            0    1,620         1/2        0.50

    Pictures
    console    first lit  held the wall  blanked: late  out of step  power cut
    last     0:00:00.000              0              0            0    150,000
    mid      0:00:00.000              0              0            0    120,000
    back     0:00:00.000              0              0            0     89,999
    first    0:00:00.000              0              0            0          1
    slow     0:00:00.000         27,909              0            0          0

    Outages
    console   blanked at      back at  cause
    last     0:10:00.000      not yet  power cut
    mid      0:20:00.000      not yet  power cut
    back     0:30:00.000  0:59:59.980  power cut
    first    0:59:59.980      not yet  power cut

    """

  units = [
    unit_of("last", 80),
    unit_of("mid", -250),
    unit_of("back", 19),
    unit_of("first", 130),
    unit_of("slow", -60, speed: 140),
  ]

  mishaps = [
    power_cut("last", 10m, 1h),
    power_cut("mid", 20m, 2h),
    power_cut("back", 30m, 1h - 20ms),
    power_cut("first", 1h - 20ms, 2h),
  ]

  expect report_of(row_of(units, shapes: [ball], mishaps: mishaps), "--for 1h") == printed
}

test "a wide wall goes through two cuts in a row, and ends with a console still off"
    with scenarios {
  printed = """
    Wall     3 screens, 9160 by 120 pixels in all
    Run      6:00:00.000, 1,080,000 frames at 50 Hz
    Scenes   979,025, and 100,975 frames spent waiting for the ready signal
    Spread   lit screens started a picture at most 0.99 lines apart (132 us)
    Outages  4

    Clocks
    console  error ppm  learned  lines added  dropped  most/limit  worst skew
    a              -95      -95        2,242    2,565         2/2        0.50
    b             -250     -250            0   40,500         1/2        0.50
    far            +42        -          567        0         1/2        0.50

    Pictures
    console    first lit  held the wall  blanked: late  out of step  power cut
    a        0:00:00.400              0              1           38    720,000
    b        0:00:00.000         42,616              0            0          0
    far      0:00:00.100         59,722            417            0    990,000

    Outages
    console   blanked at      back at  cause
    far      0:00:15.700  0:00:19.820  late
    far      0:15:35.480  0:15:39.600  late
    far      0:30:00.000      not yet  power cut
    a        1:00:00.000  5:00:00.380  power cut

    """

  units = [
    unit_of("a", 80, head_start: 40),
    unit_of("b", -250, speed: 140),
    unit_of("far", 42, speed: 60),
  ]

  box = Shape { ..ball, form: :rectangle, x: 8800, y: 0, width: 120, height: 100, speed_x: 30 }
  mishaps = [
    power_cut("a", 1h, 3h),
    power_cut("a", 3h, 5h),
    warm_up("a", 2h, 2h + 1m, -95),
    lost_pulse("b", 4h, 4h + 30s),
    power_cut("far", 30m, 7h),
  ]

  var plan = Show { ..row_of(units, shapes: [ball, box], mishaps: mishaps), patience: 2 }
  plan.consoles[2].x = 9000
  expect report_of(plan, "--for 6h --outages 12") == printed
}

test "a console that loses the pulse stays lit until it really drifts out" with scenarios {
  printed = """
    Wall     3 screens, 480 by 120 pixels in all
    Run      0:15:00.000, 45,000 frames at 50 Hz
    Scenes   45,000, and 0 frames spent waiting for the ready signal
    Spread   lit screens started a picture at most 1.49 lines apart (198 us)
    Outages  64

    Clocks
    console  error ppm  learned  lines added  dropped  most/limit  worst skew
    left           +87      +87          587        0         1/2        0.50
    middle        -133     -133            1      899         1/2        1.00
    right         +243     +243        1,640        0         1/2        0.50

    Pictures
    console    first lit  held the wall  blanked: late  out of step  power cut
    left     0:00:00.000              0              0            0          0
    middle   0:00:00.000              0              0          133          0
    right    0:00:00.000              0              0            0          0

    Outages
    console   blanked at      back at  cause
    middle   0:09:52.460  0:09:52.480  out of step
    middle   0:09:53.460  0:09:53.480  out of step
    middle   0:09:54.460  0:09:54.480  out of step
    middle   0:09:55.460  0:09:55.480  out of step
    middle   0:10:00.480  0:10:00.500  out of step
    middle   0:10:01.480  0:10:01.500  out of step
    middle   0:10:02.480  0:10:02.500  out of step
    middle   0:10:03.480  0:10:03.500  out of step
    middle   0:10:04.480  0:10:04.500  out of step
    middle   0:10:05.480  0:10:05.500  out of step
    and 54 more

    """

  units = [unit_of("left", 87), unit_of("middle", -133), unit_of("right", 243)]
  mishaps = [lost_pulse("left", 1m, 1m + 5s), lost_pulse("middle", 1m, 11m)]
  expect report_of(row_of(units, mishaps: mishaps), "--for 15m") == printed
}

test "a crystal warms up evenly, and the advice goes by its largest error" with scenarios {
  printed = """
    Wall     2 screens, 320 by 120 pixels in all
    Run      0:01:30.000, 4,500 frames at 50 Hz
    Scenes   4,500, and 0 frames spent waiting for the ready signal
    Spread   lit screens started a picture at most 1.49 lines apart (198 us)
    Outages  9

    Clocks
    console  error ppm  learned  lines added  dropped  most/limit  worst skew
    left           -95      -95            3       37         1/2        0.50
    right        +6100    +6100        3,584      659         1/1        1.01

    Pictures
    console    first lit  held the wall  blanked: late  out of step  power cut
    left     0:00:00.000              0              0            0          0
    right    0:00:00.000              0              0          651          0

    Outages
    console   blanked at      back at  cause
    right    0:00:18.060  0:00:19.520  out of step
    right    0:00:19.820  0:00:21.260  out of step
    right    0:00:21.820  0:00:23.260  out of step
    right    0:00:23.820  0:00:25.260  out of step
    right    0:00:25.820  0:00:27.260  out of step
    right    0:00:27.820  0:00:29.260  out of step
    right    0:00:29.820  0:00:31.260  out of step
    right    0:00:31.580  0:00:33.040  out of step
    right    0:00:34.220  0:00:35.680  out of step

    right drifts 1.05 lines in a frame. To lock, it needs a max_stretch of 2 or more.

    """

  units = [unit_of("left", 40), unit_of("right", 6000, limit: 1)]
  mishaps = [
    warm_up("left", 0s, 1m, -95),
    warm_up("right", 30s, 50s, 6100),
    warm_up("right", 10s, 20s, 7000),
  ]

  expect report_of(row_of(units, mishaps: mishaps), "--for 90s") == printed
}

test "a crystal warms up through a lost pulse or a cut, in one frame, or past the run's end"
    with scenarios {
  printed = """
    Wall     3 screens, 480 by 120 pixels in all
    Run      0:01:00.000, 3,000 frames at 50 Hz
    Scenes   3,000, and 0 frames spent waiting for the ready signal
    Spread   lit screens started a picture at most 1.48 lines apart (197 us)
    Outages  9

    Clocks
    console  error ppm  learned  lines added  dropped  most/limit  worst skew
    left          +160     +160           61        0         2/2        1.00
    middle         -95      -95            0       45         2/2        0.50
    right        +4000    +4000          299        0         1/2        1.00

    Pictures
    console    first lit  held the wall  blanked: late  out of step  power cut
    left     0:00:00.000              0              0          941          0
    middle   0:00:00.080              0              0            8        500
    right    0:00:00.000              0              0           19          0

    Outages
    console   blanked at      back at  cause
    middle   0:00:20.000  0:00:30.080  power cut
    left     0:00:23.560  0:00:23.640  out of step
    left     0:00:24.600  0:00:24.860  out of step
    left     0:00:25.620  0:00:26.080  out of step
    left     0:00:26.640  0:00:27.320  out of step
    left     0:00:27.640  0:00:28.540  out of step
    left     0:00:28.620  0:00:45.060  out of step
    right    0:00:50.040  0:00:50.400  out of step
    right    0:00:50.440  0:00:50.460  out of step

    """

  units = [unit_of("left", 100), unit_of("middle", -60, head_start: -9), unit_of("right", 0)]
  mishaps = [
    warm_up("left", 10s, 40s, 160),
    lost_pulse("left", 15s, 45s),
    power_cut("middle", 20s, 30s),
    warm_up("middle", 25s, 1m + 35s, -131),
    warm_up("right", 50s, 50s + 20ms, 4000),
  ]

  expect report_of(row_of(units, shapes: [ball], mishaps: mishaps), "--for 1m") == printed
}

test "a month with a few mishaps" with scenarios {
  printed = """
    Wall     3 screens, 480 by 120 pixels in all
    Run      720:00:00.000, 129,600,000 frames at 50 Hz
    Scenes   100,239,962, and 29,360,038 frames spent waiting for the ready signal
    Spread   lit screens started a picture at most 1.46 lines apart (194 us)
    Outages  9

    Clocks
    console  error ppm  learned  lines added    dropped  most/limit  worst skew
    A              +17      +17    1,043,247          1         1/2        1.00
    B              -87      -87           24  1,691,241         2/2        0.51
    C             +305     +305    5,929,323          0         3/3        0.92

    Pictures
    console    first lit  held the wall  blanked: late  out of step  power cut
    A        0:00:00.000              0              1          159          0
    B        0:00:00.100     29,360,038              0           10      3,000
    C        0:00:00.380              0              1           57      1,250

    Outages
    console     blanked at        back at  cause
    C        100:00:00.000  100:00:20.380  power cut
    B        400:00:00.000  400:01:00.100  power cut
    A        600:01:46.380  600:01:46.500  out of step
    A        600:01:48.720  600:01:48.980  out of step
    A        600:01:51.060  600:01:51.480  out of step
    A        600:01:53.400  600:01:54.020  out of step
    A        600:01:55.720  600:01:56.520  out of step
    A        600:01:58.060  600:01:59.040  out of step
    C        719:00:00.000  719:00:05.400  power cut

    """

  units = [
    unit_of("A", 42),
    unit_of("B", -87, speed: 140, head_start: 12),
    unit_of("C", 305, limit: 3, head_start: 60),
  ]

  mishaps = [
    warm_up("A", 0s, 30m, 61),
    power_cut("C", 100h, 100h + 20s),
    lost_pulse("B", 250h, 250h + 10s),
    power_cut("B", 400h, 400h + 1m),
    warm_up("A", 600h, 600h + 10m, 17),
    lost_pulse("A", 600h + 1m, 600h + 2m),
    power_cut("C", 719h, 719h + 5s),
  ]

  expect report_of(row_of(units, shapes: [ball], mishaps: mishaps), "--for 720h") == printed
}
