// These tests run the real main on a simulated machine.
import json
import server/scenarios { CommandResult, read_file, read_file_bytes, run_command, write_file }
import ./gif_reader

const pair: Str = embed "../test/shows/pair.json"

fn with_tool(scene: fn()) {
  scenarios.run(main, autostart: false, files: [("pair.json", pair)], scene)
}

// Runs a scene on a machine that has this text as show.json.
pub fn with_show_file(source: Str, scene: fn()) {
  scenarios.run(main, autostart: false, files: [("show.json", source)], scene)
}

// Runs the command on a show's text, which may be one that it refuses.
pub fn result_of(source: Str, options: Str) -> CommandResult {
  var result = CommandResult {}
  with_show_file(source, () => { result = run_command("show.json {options}") })
  result
}

// Returns what the command prints for a show that it has to accept.
pub fn report_of(plan: Show, options: Str) -> Text {
  result = result_of(json.encode(plan), options)
  expect result.exit_code == 0 and result.stderr == ""
  result.stdout
}

pub data Filmed { report: Text, gif: List<u8> }

// The same as `report_of`, with the GIF that `--out` saves.
pub fn filmed(plan: Show, options: Str) -> Filmed {
  var saved: Filmed? = none
  with_show_file(json.encode(plan), () => {
    result = run_command("show.json -o out.gif {options}")
    expect result.exit_code == 0 and result.stderr == ""
    saved = read_file_bytes("out.gif").map(file => Filmed { report: result.stdout, gif: file })
  })

  saved else panic("nothing was saved")
}

// In 500 frames of 10 lines, 1,000 parts per million come to 5 lines.
test "the report of a wall that stays in step" with scenarios {
  printed = """
    Wall     2 screens, 8 by 2 pixels in all
    Run      0:00:10.000, 500 frames at 50 Hz
    Scenes   500, and 0 frames spent waiting for the ready signal
    Spread   lit screens started a picture at most 0.76 lines apart (1514 us)
    Outages  0

    Clocks
    console  error ppm  learned  lines added  dropped  most/limit  worst skew
    left         +1000    +1000            5        0         1/2        0.50
    right        -2000    -2000            0       10         1/2        0.51

    Pictures
    console    first lit  held the wall  blanked: late  out of step
    left     0:00:00.000              0              0            0
    right    0:00:00.000              0              0            0

    """

  with_tool(() => {
    expect run_command("pair.json --for 10s") == CommandResult { stdout: printed }
  })
}

test "a mistake in the show exits with 1, and says where it is" with scenarios {
  with_tool(() => {
    write_file("bad.json", pair.replace(`"x": 4`, `"x": 3`))
    expect run_command("bad.json") == CommandResult {
      exit_code: 1,
      stderr: "wall: bad.json: consoles left and right overlap, and would show the same pixels twice\n",
    }

    write_file("bad.json", pair.replace("#ff0000", "red"))
    expect run_command("bad.json") == CommandResult {
      exit_code: 1,
      stderr: "wall: bad.json: \"shapes[0].color\": must be a color such as #ff8800\n",
    }
  })
}

test "a missing file or a wrong option exits with 2" with scenarios {
  with_tool(() => {
    expect run_command("x")
      == CommandResult { exit_code: 2, stderr: "wall: \"x\": no such file or folder\n" }
    expect run_command("pair.json --what").exit_code == 2
    expect run_command("pair.json --for 0s").exit_code == 2
    expect run_command("pair.json --for 876001h").exit_code == 2
    expect run_command("--help").stdout.contains("usage")
  })
}

// Returns where the bar's left end is in each frame that these options film.
fn bar_positions(options: Str) -> List<Int> {
  result = run_command("pair.json -o out.gif {options}")
  animation = gif_reader.decode(read_file_bytes("out.gif") else panic("nothing was saved"))
  expect result.exit_code == 0
    and result.stdout.contains("The GIF has {animation.frames.size.with_commas()} ")
  animation.frames.map(frame => {
    frame.inks.find_where(ink => animation.palette[ink].red == 255) else -1
  })
}

test "the options choose which frames are filmed" with scenarios {
  with_tool(() => {
    expect bar_positions("--for 1s --frames 3") == [1, 2, 3]
    expect bar_positions("--for 1s --frames 3 --from 40ms") == [3, 4, 5]
    expect bar_positions("--for 1s --frames 3 --from 1ms --every 2") == [2, 4, 6]
    expect bar_positions("--for 80ms --from 40ms") == [3, 4]
  })
}

test "frames that several cores make are saved in order, with those that the wall waits for"
    with scenarios {
  with_tool(() => {
    // The right screen needs two frames for a scene that has all of the bar on it.
    slow = pair.replace(`"pixels_per_line": 5`, `"pixels_per_line": 1`).replace("-2000", "0")
    write_file("pair.json", slow)
    lap = [1, 2, 3, 3, 4, 4, 5, 6, 7, -1, 0, 0, 0]
    expect bar_positions("--for 1m --frames 1300") == lap.repeat(100)
  })
}

test "filming doesn't change the report" with scenarios {
  with_tool(() => {
    printed = run_command("pair.json --for 2s").stdout
    expect run_command("pair.json --for 2s -o out.gif").stdout
      == "{printed}\nThe GIF has 100 frames.\n"
  })
}

test "a GIF that would be empty, or would replace the show, is refused" with scenarios {
  with_tool(() => {
    expect run_command("pair.json --for 1s --from 990ms -o out.gif").exit_code == 2
    expect run_command("pair.json --for 1s --frames 0 -o out.gif").exit_code == 2
    expect run_command("pair.json --for 1s -o ./pair.json").exit_code == 2
    expect read_file("out.gif") is none and read_file("pair.json") == pair
  })
}

test "a GIF that can't be saved exits with 3" with scenarios {
  with_tool(() => {
    result = run_command("pair.json --for 1s -o missing/out.gif")
    expect result.exit_code == 3 and result.stdout == ""
  })
}

test "a kill, a power cut or a failing disk leaves the old GIF or the whole new one"
    with scenarios {
  with_tool(() => {
    write_file("out.gif", "old")
    scenarios.check_all_or_nothing("pair.json --for 1s -o out.gif")
  })
}

// Returns a mishap as a show lists it. `more` is any other fields.
fn mishap(console: Str, kind: Str, from: Str, until: Str, more: Str = "") -> Text {
  """
    \{"console": "{console}", "kind": "{kind}", "from": "{from}", "until": "{until}"{more}}
    """
}

fn warm_up(console: Str, from: Str, until: Str, error: Int) -> Text {
  mishap(console, "warm_up", from, until, ", \"clock_error_ppm\": {error}")
}

fn with_mishaps(show: Str, mishaps: [Text]) -> Text {
  show.replace(`"shapes"`, "\"mishaps\": [{mishaps.join(",")}], \"shapes\"")
}

test "a mishap that's wrong in itself is refused by its place in the list" with scenarios {
  // A frame has 1,000 lines, and the picture needs 995 of them.
  tall = pair.replace(`"height": 2`, `"height": 992`)
  fine = warm_up("right", "2s", "3s", -5000)
  wrong = [
    mishap("left", "power_cut", "1001ms", "1020ms"),
    mishap("left", "power_cut", "2s", "2s"),
    mishap("left", "power_cut", "2h", "1h"),
    mishap("middle", "power_cut", "1s", "2s"),
    mishap("left", "flood", "1s", "2s"),
    mishap("left", "lost_pulse", "-1s", "2s"),
    mishap("left", "lost_pulse", "1s", "2"),
    mishap("left", "lost_pulse", "1s", "876001h"),
    mishap("left", "lost_pulse", "1s", "2s", `, "clock_error_ppm": 5`),
    mishap("left", "power_cut", "1s", "2s", `, "clock_error_ppm": 5`),
    mishap("left", "power_cut", "1s", "2s", `, "clock_error_ppm": null`),
    mishap("left", "power_cut", "1s", "2s", `, "why": "mice"`),
    mishap("left", "power_cut", "1s", "2s", `, "from": "1s"`),
    mishap("left", "warm_up", "1s", "2s"),
    warm_up("left", "1s", "2s", 100_001),
    warm_up("left", "9h", "10h", -5001),
    `{"console": "left", "kind": "power_cut", "from": 1, "until": "2s"}`,
    `{"console": "left", "kind": "power_cut", "from": "1s"}`,
    `{"console": "left", "from": "1s", "until": "2s"}`,
    `{"kind": "power_cut", "from": "1s", "until": "2s"}`,
    "null",
  ]

  with_tool(() => {
    write_file("show.json", with_mishaps(tall, [fine]))
    expect run_command("show.json --for 10s").exit_code == 0
    for entry in wrong {
      write_file("show.json", with_mishaps(tall, [fine, entry]))
      result = run_command("show.json --for 10s")
      expect result.exit_code == 1 and result.stdout == "" and result.stderr.contains("mishaps[1]")
    }
  })
}

test "of two mishaps that can't share a frame, the later in the list is refused" with scenarios {
  mishaps = [
    mishap("left", "lost_pulse", "5s", "8s"),
    warm_up("left", "1s", "9s", 90),
    mishap("right", "power_cut", "4s", "6s"),
  ]

  with_tool(() => {
    write_file("show.json", with_mishaps(pair, mishaps + [mishap("left", "power_cut", "2s", "5s")]))
    expect run_command("show.json --for 10s").exit_code == 0

    for clash in [mishap("left", "power_cut", "2s", "5001ms"), warm_up("left", "0s", "2s", 5)] {
      write_file("show.json", with_mishaps(pair, mishaps + [clash]))
      expect run_command("show.json --for 10s") == CommandResult {
        exit_code: 1,
        stderr: "wall: show.json: mishaps[3] shares a frame with an earlier mishap of its console, which is only allowed if just one is a warm_up\n",
      }
    }
  })
}

const no_shapes = `"shapes": []`
const with_ball = `"shapes": [{"form": "ellipse", "color": "#ff8800", "x": 20, "y": 30, "width": 60, "height": 60, "speed_x": 100}]`

// Returns a show of screens of 160 by 120 pixels in a row. Each console is its name, its crystal's
// error, its drawing speed and any other fields.
fn row_of(consoles: [(Str, Int, Int, Str)], rest: Str) -> Text {
  units = List.filled_by(consoles.size, i => {
    (name, error, speed, more) = consoles[i]
    """
      \{"name": "{name}", "x": {160 * i}, "y": 0, "clock_error_ppm": {error},
      "pixels_per_line": {speed}{more}}
      """
  })

  screen = `"screen": {"width": 160, "height": 120, "blank_lines": 30}`
  "\{{screen}, \"consoles\": [{units.join(",")}], {rest}}"
}

fn expect_report(show: Str, mishaps: [Text], time: Str, printed: Str) {
  with_tool(() => {
    write_file("show.json", with_mishaps(show, mishaps))
    expect run_command("show.json --for {time}") == CommandResult { stdout: printed }
  })
}

test "a console whose power is cut is blanked, holds nothing up, and then starts afresh"
    with scenarios {
  consoles = [("left", 80, 900, `, "head_start_lines": 40`), ("right", -250, 140, "")]

  mishaps = [mishap("right", "power_cut", "12s", "14s"), mishap("left", "power_cut", "5s", "7s")]

  printed = """
    Wall     2 screens, 320 by 120 pixels in all
    Run      0:00:20.000, 1,000 frames at 50 Hz
    Scenes   760, and 240 frames spent waiting for the ready signal
    Spread   lit screens started a picture at most 0.94 lines apart (125 us)
    Outages  2

    Clocks
    console  error ppm  learned  lines added  dropped  most/limit  worst skew
    left           +80      +80           91        0         2/2        0.50
    right         -250     -250            0       34         1/2        0.50

    Pictures
    console    first lit  held the wall  blanked: late  out of step  power cut
    left     0:00:00.380              0              1           38        100
    right    0:00:00.000            240              0            0        100

    Outages
    console   blanked at      back at  cause
    left     0:00:05.000  0:00:07.400  power cut
    right    0:00:12.000  0:00:14.000  power cut

    """

  expect_report(row_of(consoles, with_ball), mishaps, "20s", printed)
}

test "a cut may begin the run or outlast it, last one frame, or come during an outage"
    with scenarios {
  consoles = [
    ("late", 30, 900, `, "head_start_lines": 11`),
    ("blip", -45, 900, ""),
    ("slow", 210, 140, ""),
    ("dead", -300, 900, ""),
  ]

  mishaps = [
    mishap("late", "power_cut", "0s", "3s"),
    mishap("blip", "power_cut", "1010ms", "1020ms"),
    mishap("slow", "power_cut", "3500ms", "6s"),
    mishap("dead", "power_cut", "8s", "1h"),
    mishap("blip", "lost_pulse", "10s", "20s"),
  ]

  printed = """
    Wall     4 screens, 640 by 120 pixels in all
    Run      0:00:10.000, 600 frames at 60 Hz
    Scenes   600, and 0 frames spent waiting for the ready signal
    Spread   lit screens started a picture at most 0.98 lines apart (109 us)
    Outages  4

    Clocks
    console  error ppm  learned  lines added  dropped  most/limit  worst skew
    late           +30      +30           15        0         2/2        0.50
    blip           -45      -45            0        4         1/2        0.50
    slow          +210     +210           15        0         1/2        0.50
    dead          -300        -            0       22         1/2        0.50

    Pictures
    console    first lit  held the wall  blanked: late  out of step  power cut
    late     0:00:03.083              0              0            5        180
    blip     0:00:00.000              0              0            0          1
    slow     0:00:00.000              0             64            0        150
    dead     0:00:00.000              0              0            0        120

    Outages
    console   blanked at      back at  cause
    blip     0:00:01.016  0:00:01.033  power cut
    slow     0:00:02.716  0:00:06.000  late
    dead     0:00:08.000      not yet  power cut
    slow     0:00:09.716      not yet  late

    """

  expect_report(
    row_of(consoles, with_ball + `, "pulse_hz": 60, "patience": 0`),
    mishaps,
    "10s",
    printed,
  )
}

test "an empty list of mishaps changes nothing" with scenarios {
  with_tool(() => {
    write_file("show.json", with_mishaps(pair, []))
    expect run_command("show.json --for 1m") == run_command("pair.json --for 1m")
  })
}

test "a screen is black in the GIF while its power is cut" with scenarios {
  with_tool(() => {
    write_file("pair.json", with_mishaps(pair, [mishap("left", "power_cut", "20ms", "60ms")]))
    expect bar_positions("--for 1s --frames 5") == [1, 4, 4, 4, 5]
    expect bar_positions("--for 1s --frames 1 --from 220ms") == [1]
  })
}

test "a console that loses the pulse stays lit until it really drifts out" with scenarios {
  consoles = [("left", 87, 900, ""), ("middle", -133, 900, ""), ("right", 243, 900, "")]

  mishaps = [
    mishap("left", "lost_pulse", "1m", "1m5s"),
    mishap("middle", "lost_pulse", "1m", "11m"),
  ]

  printed = """
    Wall     3 screens, 480 by 120 pixels in all
    Run      0:15:00.000, 45,000 frames at 50 Hz
    Scenes   45,000, and 0 frames spent waiting for the ready signal
    Spread   lit screens started a picture at most 1.49 lines apart (198 us)
    Outages  64

    Clocks
    console  error ppm  learned  lines added  dropped  most/limit  worst skew
    left           +87      +87          587        0         1/2        0.50
    middle        -133     -133            1      899         1/2        1.00
    right         +243     +243        1,640        0         1/2        0.50

    Pictures
    console    first lit  held the wall  blanked: late  out of step  power cut
    left     0:00:00.000              0              0            0          0
    middle   0:00:00.000              0              0          133          0
    right    0:00:00.000              0              0            0          0

    Outages
    console   blanked at      back at  cause
    middle   0:09:52.460  0:09:52.480  out of step
    middle   0:09:53.460  0:09:53.480  out of step
    middle   0:09:54.460  0:09:54.480  out of step
    middle   0:09:55.460  0:09:55.480  out of step
    middle   0:10:00.480  0:10:00.500  out of step
    middle   0:10:01.480  0:10:01.500  out of step
    middle   0:10:02.480  0:10:02.500  out of step
    middle   0:10:03.480  0:10:03.500  out of step
    middle   0:10:04.480  0:10:04.500  out of step
    middle   0:10:05.480  0:10:05.500  out of step
    and 54 more

    """

  expect_report(row_of(consoles, no_shapes), mishaps, "15m", printed)
}

test "a crystal warms up evenly, and the advice goes by its largest error" with scenarios {
  consoles = [("left", 40, 900, ""), ("right", 6000, 900, `, "max_stretch": 1`)]

  mishaps = [
    warm_up("left", "0s", "1m", -95),
    warm_up("right", "30s", "50s", 6100),
    warm_up("right", "10s", "20s", 7000),
  ]

  printed = """
    Wall     2 screens, 320 by 120 pixels in all
    Run      0:01:30.000, 4,500 frames at 50 Hz
    Scenes   4,500, and 0 frames spent waiting for the ready signal
    Spread   lit screens started a picture at most 1.49 lines apart (198 us)
    Outages  9

    Clocks
    console  error ppm  learned  lines added  dropped  most/limit  worst skew
    left           -95      -95            3       37         1/2        0.50
    right        +6100    +6100        3,584      659         1/1        1.01

    Pictures
    console    first lit  held the wall  blanked: late  out of step  power cut
    left     0:00:00.000              0              0            0          0
    right    0:00:00.000              0              0          651          0

    Outages
    console   blanked at      back at  cause
    right    0:00:18.060  0:00:19.520  out of step
    right    0:00:19.820  0:00:21.260  out of step
    right    0:00:21.820  0:00:23.260  out of step
    right    0:00:23.820  0:00:25.260  out of step
    right    0:00:25.820  0:00:27.260  out of step
    right    0:00:27.820  0:00:29.260  out of step
    right    0:00:29.820  0:00:31.260  out of step
    right    0:00:31.580  0:00:33.040  out of step
    right    0:00:34.220  0:00:35.680  out of step

    right drifts 1.05 lines in a frame. To lock, it needs a max_stretch of 2 or more.

    """

  expect_report(row_of(consoles, no_shapes), mishaps, "90s", printed)
}

test "a crystal warms up through a lost pulse or a cut, in one frame, or past the run's end"
    with scenarios {
  consoles = [
    ("left", 100, 900, ""),
    ("middle", -60, 900, `, "head_start_lines": -9`),
    ("right", 0, 900, ""),
  ]

  mishaps = [
    warm_up("left", "10s", "40s", 160),
    mishap("left", "lost_pulse", "15s", "45s"),
    mishap("middle", "power_cut", "20s", "30s"),
    warm_up("middle", "25s", "1m35s", -131),
    warm_up("right", "50s", "50020ms", 4000),
  ]

  printed = """
    Wall     3 screens, 480 by 120 pixels in all
    Run      0:01:00.000, 3,000 frames at 50 Hz
    Scenes   3,000, and 0 frames spent waiting for the ready signal
    Spread   lit screens started a picture at most 1.48 lines apart (197 us)
    Outages  9

    Clocks
    console  error ppm  learned  lines added  dropped  most/limit  worst skew
    left          +160     +160           61        0         2/2        1.00
    middle         -95      -95            0       45         2/2        0.50
    right        +4000    +4000          299        0         1/2        1.00

    Pictures
    console    first lit  held the wall  blanked: late  out of step  power cut
    left     0:00:00.000              0              0          941          0
    middle   0:00:00.080              0              0            8        500
    right    0:00:00.000              0              0           19          0

    Outages
    console   blanked at      back at  cause
    middle   0:00:20.000  0:00:30.080  power cut
    left     0:00:23.560  0:00:23.640  out of step
    left     0:00:24.600  0:00:24.860  out of step
    left     0:00:25.620  0:00:26.080  out of step
    left     0:00:26.640  0:00:27.320  out of step
    left     0:00:27.640  0:00:28.540  out of step
    left     0:00:28.620  0:00:45.060  out of step
    right    0:00:50.040  0:00:50.400  out of step
    right    0:00:50.440  0:00:50.460  out of step

    """

  expect_report(row_of(consoles, with_ball), mishaps, "1m", printed)
}

test "a month with a few mishaps" with scenarios {
  consoles = [
    ("A", 42, 900, ""),
    ("B", -87, 140, `, "head_start_lines": 12`),
    ("C", 305, 900, `, "max_stretch": 3, "head_start_lines": 60`),
  ]

  mishaps = [
    warm_up("A", "0s", "30m", 61),
    mishap("C", "power_cut", "100h", "100h20s"),
    mishap("B", "lost_pulse", "250h", "250h10s"),
    mishap("B", "power_cut", "400h", "400h1m"),
    warm_up("A", "600h", "600h10m", 17),
    mishap("A", "lost_pulse", "600h1m", "600h2m"),
    mishap("C", "power_cut", "719h", "719h5s"),
  ]

  printed = """
    Wall     3 screens, 480 by 120 pixels in all
    Run      720:00:00.000, 129,600,000 frames at 50 Hz
    Scenes   100,239,962, and 29,360,038 frames spent waiting for the ready signal
    Spread   lit screens started a picture at most 1.46 lines apart (194 us)
    Outages  9

    Clocks
    console  error ppm  learned  lines added    dropped  most/limit  worst skew
    A              +17      +17    1,043,247          1         1/2        1.00
    B              -87      -87           24  1,691,241         2/2        0.51
    C             +305     +305    5,929,323          0         3/3        0.92

    Pictures
    console    first lit  held the wall  blanked: late  out of step  power cut
    A        0:00:00.000              0              1          159          0
    B        0:00:00.100     29,360,038              0           10      3,000
    C        0:00:00.380              0              1           57      1,250

    Outages
    console     blanked at        back at  cause
    C        100:00:00.000  100:00:20.380  power cut
    B        400:00:00.000  400:01:00.100  power cut
    A        600:01:46.380  600:01:46.500  out of step
    A        600:01:48.720  600:01:48.980  out of step
    A        600:01:51.060  600:01:51.480  out of step
    A        600:01:53.400  600:01:54.020  out of step
    A        600:01:55.720  600:01:56.520  out of step
    A        600:01:58.060  600:01:59.040  out of step
    C        719:00:00.000  719:00:05.400  power cut

    """

  expect_report(row_of(consoles, with_ball), mishaps, "720h", printed)
}

fn with_slack(show: Str, slack: Str) -> Text {
  show.replace(`"shapes"`, "\"slack_lines\": {slack}, \"shapes\"")
}

test "slack_lines is a whole number from 1 to 32,767" with scenarios {
  with_tool(() => {
    for slack in ["1", "32767"] {
      write_file("show.json", with_slack(pair, slack))
      expect run_command("show.json --for 1s").exit_code == 0
    }

    for slack in ["0", "-1", "32768", "99999999999999999999", "1.5", `"8"`, "null", "true", "[8]"] {
      write_file("show.json", with_slack(pair, slack))
      result = run_command("show.json --for 1s")
      expect result.exit_code == 1 and result.stdout == "" and result.stderr.contains("slack_lines")
    }
  })
}
