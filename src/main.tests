// These tests run the real main on a simulated machine.
import server/scenarios { CommandResult, run_command, write_file }

const pair: Str = embed "../test/shows/pair.json"

fn with_tool(scene: fn()) {
  scenarios.run(main, autostart: false, files: [("pair.json", pair)], scene)
}

test "a show is read" with scenarios {
  with_tool(() => {
    expect run_command("pair.json") == CommandResult { stdout: "2 consoles\n" }
  })
}

test "a mistake in the show exits with 1, and says where it is" with scenarios {
  with_tool(() => {
    write_file("bad.json", pair.replace(`"x": 4`, `"x": 3`))
    expect run_command("bad.json") == CommandResult {
      exit_code: 1,
      stderr: "wall: bad.json: consoles left and right overlap, and would show the same pixels twice\n",
    }

    write_file("bad.json", pair.replace("#ff0000", "red"))
    expect run_command("bad.json") == CommandResult {
      exit_code: 1,
      stderr: "wall: bad.json: \"shapes[0].color\": must be a color such as #ff8800\n",
    }
  })
}

test "a missing file or a wrong option exits with 2" with scenarios {
  with_tool(() => {
    expect run_command("x")
      == CommandResult { exit_code: 2, stderr: "wall: \"x\": no such file or folder\n" }
    expect run_command("pair.json --what").exit_code == 2
    expect run_command("--help").stdout.contains("usage")
  })
}
