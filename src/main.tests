// These tests run the real main on a simulated machine.
import server/scenarios { CommandResult, run_command, write_file }

const pair: Str = embed "../test/shows/pair.json"

fn with_tool(scene: fn()) {
  scenarios.run(main, autostart: false, files: [("pair.json", pair)], scene)
}

// In 500 frames of 10 lines, 1,000 parts per million come to 5 lines.
test "the report of a wall that stays in step" with scenarios {
  report = """
    Wall     2 screens, 8 by 2 pixels in all
    Run      0:00:10.000, 500 frames at 50 Hz
    Scenes   500, and 0 frames spent waiting for the ready signal
    Spread   lit screens started a picture at most 0.76 lines apart (1514 us)
    Outages  0

    Clocks
    console  error ppm  learned  lines added  dropped  most/limit  worst skew
    left         +1000    +1000            5        0         1/2        0.50
    right        -2000    -2000            0       10         1/2        0.51

    Pictures
    console    first lit  held the wall  blanked: late  out of step
    left     0:00:00.000              0              0            0
    right    0:00:00.000              0              0            0

    """

  with_tool(() => {
    expect run_command("pair.json --for 10s") == CommandResult { stdout: report }
  })
}

test "the report lists outages, and says what limit a drifting console needs" with scenarios {
  ending = """
    Outages
    console   blanked at      back at  cause
    right    0:00:01.000  0:00:08.980  out of step
    and 1 more

    right drifts 0.02 lines in a frame. To lock, it needs a max_stretch of 1 or more.

    """

  with_tool(() => {
    write_file("stiff.json", pair.replace(`"x": 4`, `"x": 4, "max_stretch": 0`))
    expect run_command("stiff.json --for 12s --outages 1").stdout.ends_with(ending)
    expect run_command("stiff.json --for 2s").stdout.contains("0:00:01.000  not yet  out of step")
  })
}

test "a wall that's never lit still gets a report" with scenarios {
  with_tool(() => {
    write_file("dark.json", pair.replace(`"height": 2`, `"height": 500`).replace(": 4,", ": 400,"))
    report = run_command("dark.json --for 1us").stdout
    expect report.contains("1 frame at 50 Hz") and report.count("never") == 2
    expect report.contains("at most 0.00 lines apart")
  })
}

test "a mistake in the show exits with 1, and says where it is" with scenarios {
  with_tool(() => {
    write_file("bad.json", pair.replace(`"x": 4`, `"x": 3`))
    expect run_command("bad.json") == CommandResult {
      exit_code: 1,
      stderr: "wall: bad.json: consoles left and right overlap, and would show the same pixels twice\n",
    }

    write_file("bad.json", pair.replace("#ff0000", "red"))
    expect run_command("bad.json") == CommandResult {
      exit_code: 1,
      stderr: "wall: bad.json: \"shapes[0].color\": must be a color such as #ff8800\n",
    }
  })
}

test "a missing file or a wrong option exits with 2" with scenarios {
  with_tool(() => {
    expect run_command("x")
      == CommandResult { exit_code: 2, stderr: "wall: \"x\": no such file or folder\n" }
    expect run_command("pair.json --what").exit_code == 2
    expect run_command("pair.json --for 0s").exit_code == 2
    expect run_command("pair.json --for 876001h").exit_code == 2
    expect run_command("--help").stdout.contains("usage")
  })
}
