// These tests run the real main on a simulated machine.
import json
import server/scenarios { CommandResult, read_file, read_file_bytes, run_command, write_file }
import ./gif_reader

const pair: Str = embed "../test/shows/pair.json"

fn with_tool(scene: fn()) {
  scenarios.run(main, autostart: false, files: [("pair.json", pair)], scene)
}

// Runs a scene on a machine that has this text as show.json.
pub fn with_show_file(source: Str, scene: fn()) {
  scenarios.run(main, autostart: false, files: [("show.json", source)], scene)
}

// Runs the command on a show's text, which may be one that it refuses.
pub fn result_of(source: Str, options: Str) -> CommandResult {
  var result = CommandResult {}
  with_show_file(source, () => { result = run_command("show.json {options}") })
  result
}

// Returns what the command prints for a show that it has to accept.
pub fn report_of(plan: Show, options: Str) -> Text {
  result = result_of(json.encode(plan), options)
  expect result.exit_code == 0 and result.stderr == ""
  result.stdout
}

pub data Filmed { report: Text, gif: List<u8> }

// The same as `report_of`, with the GIF that `--out` saves.
pub fn filmed(plan: Show, options: Str) -> Filmed {
  var saved: Filmed? = none
  with_show_file(json.encode(plan), () => {
    result = run_command("show.json -o out.gif {options}")
    expect result.exit_code == 0 and result.stderr == ""
    saved = read_file_bytes("out.gif").map(file => Filmed { report: result.stdout, gif: file })
  })

  saved else panic("nothing was saved")
}

// In 500 frames of 10 lines, 1,000 parts per million come to 5 lines.
test "the report of a wall that stays in step" with scenarios {
  printed = """
    Wall     2 screens, 8 by 2 pixels in all
    Run      0:00:10.000, 500 frames at 50 Hz
    Scenes   500, and 0 frames spent waiting for the ready signal
    Spread   lit screens started a picture at most 0.76 lines apart (1514 us)
    Outages  0

    Clocks
    console  error ppm  learned  lines added  dropped  most/limit  worst skew
    left         +1000    +1000            5        0         1/2        0.50
    right        -2000    -2000            0       10         1/2        0.51

    Pictures
    console    first lit  held the wall  blanked: late  out of step
    left     0:00:00.000              0              0            0
    right    0:00:00.000              0              0            0

    """

  with_tool(() => {
    expect run_command("pair.json --for 10s") == CommandResult { stdout: printed }
  })
}

test "a mistake in the show exits with 1, and says where it is" with scenarios {
  with_tool(() => {
    write_file("bad.json", pair.replace(`"x": 4`, `"x": 3`))
    expect run_command("bad.json") == CommandResult {
      exit_code: 1,
      stderr: "wall: bad.json: consoles left and right overlap, and would show the same pixels twice\n",
    }

    write_file("bad.json", pair.replace("#ff0000", "red"))
    expect run_command("bad.json") == CommandResult {
      exit_code: 1,
      stderr: "wall: bad.json: \"shapes[0].color\": must be a color such as #ff8800\n",
    }
  })
}

test "a missing file or a wrong option exits with 2" with scenarios {
  with_tool(() => {
    expect run_command("x")
      == CommandResult { exit_code: 2, stderr: "wall: \"x\": no such file or folder\n" }
    expect run_command("pair.json --what").exit_code == 2
    expect run_command("pair.json --for 0s").exit_code == 2
    expect run_command("pair.json --for 876001h").exit_code == 2
    expect run_command("--help").stdout.contains("usage")
  })
}

// Returns where the bar's left end is in each frame that these options film.
fn bar_positions(options: Str) -> List<Int> {
  result = run_command("pair.json -o out.gif {options}")
  animation = gif_reader.decode(read_file_bytes("out.gif") else panic("nothing was saved"))
  expect result.exit_code == 0
    and result.stdout.contains("The GIF has {animation.frames.size.with_commas()} ")
  animation.frames.map(frame => {
    frame.inks.find_where(ink => animation.palette[ink].red == 255) else -1
  })
}

test "the options choose which frames are filmed" with scenarios {
  with_tool(() => {
    expect bar_positions("--for 1s --frames 3") == [1, 2, 3]
    expect bar_positions("--for 1s --frames 3 --from 40ms") == [3, 4, 5]
    expect bar_positions("--for 1s --frames 3 --from 1ms --every 2") == [2, 4, 6]
    expect bar_positions("--for 80ms --from 40ms") == [3, 4]
  })
}

test "frames that several cores make are saved in order, with those that the wall waits for"
    with scenarios {
  with_tool(() => {
    // The right screen needs two frames for a scene that has all of the bar on it.
    slow = pair.replace(`"pixels_per_line": 5`, `"pixels_per_line": 1`).replace("-2000", "0")
    write_file("pair.json", slow)
    lap = [1, 2, 3, 3, 4, 4, 5, 6, 7, -1, 0, 0, 0]
    expect bar_positions("--for 1m --frames 1300") == lap.repeat(100)
  })
}

test "filming doesn't change the report" with scenarios {
  with_tool(() => {
    printed = run_command("pair.json --for 2s").stdout
    expect run_command("pair.json --for 2s -o out.gif").stdout
      == "{printed}\nThe GIF has 100 frames.\n"
  })
}

test "a GIF that would be empty, or would replace the show, is refused" with scenarios {
  with_tool(() => {
    expect run_command("pair.json --for 1s --from 990ms -o out.gif").exit_code == 2
    expect run_command("pair.json --for 1s --frames 0 -o out.gif").exit_code == 2
    expect run_command("pair.json --for 1s -o ./pair.json").exit_code == 2
    expect read_file("out.gif") is none and read_file("pair.json") == pair
  })
}

test "a GIF that can't be saved exits with 3" with scenarios {
  with_tool(() => {
    result = run_command("pair.json --for 1s -o missing/out.gif")
    expect result.exit_code == 3 and result.stdout == ""
  })
}

test "a kill, a power cut or a failing disk leaves the old GIF or the whole new one"
    with scenarios {
  with_tool(() => {
    write_file("out.gif", "old")
    scenarios.check_all_or_nothing("pair.json --for 1s -o out.gif")
  })
}

// Returns a mishap as a show lists it. `more` is any other fields.
fn mishap(console: Str, kind: Str, from: Str, until: Str, more: Str = "") -> Text {
  """
    \{"console": "{console}", "kind": "{kind}", "from": "{from}", "until": "{until}"{more}}
    """
}

fn warm_up(console: Str, from: Str, until: Str, error: Int) -> Text {
  mishap(console, "warm_up", from, until, ", \"clock_error_ppm\": {error}")
}

fn with_mishaps(show: Str, mishaps: [Text]) -> Text {
  show.replace(`"shapes"`, "\"mishaps\": [{mishaps.join(",")}], \"shapes\"")
}

test "a mishap that's wrong in itself is refused by its place in the list" with scenarios {
  // A frame has 1,000 lines, and the picture needs 995 of them.
  tall = pair.replace(`"height": 2`, `"height": 992`)
  fine = warm_up("right", "2s", "3s", -5000)
  wrong = [
    mishap("left", "power_cut", "1001ms", "1020ms"),
    mishap("left", "power_cut", "2s", "2s"),
    mishap("left", "power_cut", "2h", "1h"),
    mishap("middle", "power_cut", "1s", "2s"),
    mishap("left", "flood", "1s", "2s"),
    mishap("left", "lost_pulse", "-1s", "2s"),
    mishap("left", "lost_pulse", "1s", "2"),
    mishap("left", "lost_pulse", "1s", "876001h"),
    mishap("left", "lost_pulse", "1s", "2s", `, "clock_error_ppm": 5`),
    mishap("left", "power_cut", "1s", "2s", `, "clock_error_ppm": 5`),
    mishap("left", "power_cut", "1s", "2s", `, "clock_error_ppm": null`),
    mishap("left", "power_cut", "1s", "2s", `, "why": "mice"`),
    mishap("left", "power_cut", "1s", "2s", `, "from": "1s"`),
    mishap("left", "warm_up", "1s", "2s"),
    warm_up("left", "1s", "2s", 100_001),
    warm_up("left", "9h", "10h", -5001),
    `{"console": "left", "kind": "power_cut", "from": 1, "until": "2s"}`,
    `{"console": "left", "kind": "power_cut", "from": "1s"}`,
    `{"console": "left", "from": "1s", "until": "2s"}`,
    `{"kind": "power_cut", "from": "1s", "until": "2s"}`,
    "null",
  ]

  with_tool(() => {
    write_file("show.json", with_mishaps(tall, [fine]))
    expect run_command("show.json --for 10s").exit_code == 0
    for entry in wrong {
      write_file("show.json", with_mishaps(tall, [fine, entry]))
      result = run_command("show.json --for 10s")
      expect result.exit_code == 1 and result.stdout == "" and result.stderr.contains("mishaps[1]")
    }
  })
}

test "of two mishaps that can't share a frame, the later in the list is refused" with scenarios {
  mishaps = [
    mishap("left", "lost_pulse", "5s", "8s"),
    warm_up("left", "1s", "9s", 90),
    mishap("right", "power_cut", "4s", "6s"),
  ]

  with_tool(() => {
    write_file("show.json", with_mishaps(pair, mishaps + [mishap("left", "power_cut", "2s", "5s")]))
    expect run_command("show.json --for 10s").exit_code == 0

    for clash in [mishap("left", "power_cut", "2s", "5001ms"), warm_up("left", "0s", "2s", 5)] {
      write_file("show.json", with_mishaps(pair, mishaps + [clash]))
      expect run_command("show.json --for 10s") == CommandResult {
        exit_code: 1,
        stderr: "wall: show.json: mishaps[3] shares a frame with an earlier mishap of its console, which is only allowed if just one is a warm_up\n",
      }
    }
  })
}

test "an empty list of mishaps changes nothing" with scenarios {
  with_tool(() => {
    write_file("show.json", with_mishaps(pair, []))
    expect run_command("show.json --for 1m") == run_command("pair.json --for 1m")
  })
}

test "a screen is black in the GIF while its power is cut" with scenarios {
  with_tool(() => {
    write_file("pair.json", with_mishaps(pair, [mishap("left", "power_cut", "20ms", "60ms")]))
    expect bar_positions("--for 1s --frames 5") == [1, 4, 4, 4, 5]
    expect bar_positions("--for 1s --frames 1 --from 220ms") == [1]
  })
}

fn with_slack(show: Str, slack: Str) -> Text {
  show.replace(`"shapes"`, "\"slack_lines\": {slack}, \"shapes\"")
}

test "slack_lines is a whole number from 1 to 32,767" with scenarios {
  with_tool(() => {
    for slack in ["1", "32767"] {
      write_file("show.json", with_slack(pair, slack))
      expect run_command("show.json --for 1s").exit_code == 0
    }

    for slack in ["0", "-1", "32768", "99999999999999999999", "1.5", `"8"`, "null", "true", "[8]"] {
      write_file("show.json", with_slack(pair, slack))
      result = run_command("show.json --for 1s")
      expect result.exit_code == 1 and result.stdout == "" and result.stderr.contains("slack_lines")
    }
  })
}
