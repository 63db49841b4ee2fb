// Runs the real main on a simulated machine. The tests in src/command/ do that by these helpers,
// with a file for each subject, and take their shows from src/shows.tests.
import json
import server/scenarios { CommandResult, read_file_bytes, run_command }
import ./shows { pair_json }

// Runs a scene on a machine that has this text as show.json.
pub fn with_show_file(source: Str, scene: fn()) {
  scenarios.run(main, autostart: false, files: [("show.json", source)], scene)
}

// Runs the command on a show's text, which may be one that it refuses.
pub fn result_of(source: Str, options: Str) -> CommandResult {
  var result = CommandResult {}
  with_show_file(source, () => { result = run_command("show.json {options}") })
  result
}

// Returns what the command prints for a show that it has to accept.
pub fn report_of(plan: Show, options: Str) -> Text {
  result = result_of(json.encode(plan), options)
  expect result.exit_code == 0 and result.stderr == ""
  result.stdout
}

pub data Filmed { report: Text, gif: List<u8> }

// The same as `report_of`, with the GIF that `--out` saves.
pub fn filmed(plan: Show, options: Str) -> Filmed {
  var saved: Filmed? = none
  with_show_file(json.encode(plan), () => {
    result = run_command("show.json -o out.gif {options}")
    expect result.exit_code == 0 and result.stderr == ""
    saved = read_file_bytes("out.gif").map(file => Filmed { report: result.stdout, gif: file })
  })

  saved else panic("nothing was saved")
}

// In 500 frames of 10 lines, 1,000 parts per million come to 5 lines.
test "the report of a wall that stays in step" with scenarios {
  printed = """
    Wall     2 screens, 8 by 2 pixels in all
    Run      0:00:10.000, 500 frames at 50 Hz
    Scenes   500, and 0 frames spent waiting for the ready signal
    Spread   lit screens started a picture at most 0.76 lines apart (1514 us)
    Outages  0

    Clocks
    console  error ppm  learned  lines added  dropped  most/limit  worst skew
    left         +1000    +1000            5        0         1/2        0.50
    right        -2000    -2000            0       10         1/2        0.51

    Pictures
    console    first lit  held the wall  blanked: late  out of step
    left     0:00:00.000              0              0            0
    right    0:00:00.000              0              0            0

    """

  expect result_of(pair_json, "--for 10s") == CommandResult { stdout: printed }
}

test "a missing file or a wrong option exits with 2" with scenarios {
  with_show_file(pair_json, () => {
    expect run_command("x")
      == CommandResult { exit_code: 2, stderr: "wall: \"x\": no such file or folder\n" }
    expect run_command("show.json --what").exit_code == 2
    expect run_command("show.json --for 0s").exit_code == 2
    expect run_command("show.json --for 876001h").exit_code == 2
    expect run_command("--help").stdout.contains("usage")
  })
}

const readme: Str = embed "../README.md"
const three: Str = embed "../examples/three.json"

test "README.md shows its example as it is, with the report that it prints" with scenarios {
  result = result_of(three, "--for 1m")
  expect readme.contains("```json\n{three}```") and readme.contains("```text\n{result.stdout}```")
}
