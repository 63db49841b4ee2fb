// The GIF that `--out` saves.
import server/scenarios { read_file, run_command, write_file }
import ../gif_reader
import ../main { filmed, report_of, result_of, with_show_file }
import ../show { Show }
import ../shows { pair, pair_json, pair_with_slow_right, power_cut }

// Returns where the bar's left end is in each frame that these options film.
fn bar_positions(plan: Show, options: Str) -> List<Int> {
  film = filmed(plan, options)
  animation = gif_reader.decode(film.gif)
  expect film.report.contains("The GIF has {animation.frames.size.with_commas()} ")
  animation.frames.map(frame => {
    frame.inks.find_where(ink => animation.palette[ink].red == 255) else -1
  })
}

test "the options choose which frames are filmed" with scenarios {
  expect bar_positions(pair(), "--for 1s --frames 3") == [1, 2, 3]
  expect bar_positions(pair(), "--for 1s --frames 3 --from 40ms") == [3, 4, 5]
  expect bar_positions(pair(), "--for 1s --frames 3 --from 1ms --every 2") == [2, 4, 6]
  expect bar_positions(pair(), "--for 80ms --from 40ms") == [3, 4]
}

test "frames that several cores make are saved in order, with those that the wall waits for"
    with scenarios {
  lap = [1, 2, 3, 3, 4, 4, 5, 6, 7, -1, 0, 0, 0]
  expect bar_positions(pair_with_slow_right(), "--for 1m --frames 1300") == lap.repeat(100)
}

test "a screen is black in the GIF while its power is cut" with scenarios {
  plan = Show { ..pair(), mishaps: [power_cut("left", 20ms, 60ms)] }
  expect bar_positions(plan, "--for 1s --frames 5") == [1, 4, 4, 4, 5]
  expect bar_positions(plan, "--for 1s --frames 1 --from 220ms") == [1]
}

test "filming doesn't change the report" with scenarios {
  printed = report_of(pair(), "--for 2s")
  expect filmed(pair(), "--for 2s").report == "{printed}\nThe GIF has 100 frames.\n"
}

test "a GIF that would be empty, or would replace the show, is refused" with scenarios {
  with_show_file(pair_json, () => {
    expect run_command("show.json --for 1s --from 990ms -o out.gif").exit_code == 2
    expect run_command("show.json --for 1s --frames 0 -o out.gif").exit_code == 2
    expect run_command("show.json --for 1s -o ./show.json").exit_code == 2
    expect read_file("out.gif") is none and read_file("show.json") == pair_json
  })
}

test "a GIF that can't be saved exits with 3" with scenarios {
  result = result_of(pair_json, "--for 1s -o missing/out.gif")
  expect result.exit_code == 3 and result.stdout == ""
}

test "a kill, a power cut or a failing disk leaves the old GIF or the whole new one"
    with scenarios {
  with_show_file(pair_json, () => {
    write_file("out.gif", "old")
    scenarios.check_all_or_nothing("show.json --for 1s -o out.gif")
  })
}
