// What a show's file may say, and how the rest is refused. These tests write JSON by hand, since a
// Show can't hold most of what's wrong.
import json
import server/scenarios { CommandResult }
import ../main { result_of }
import ../show { Show }
import ../shows { lost_pulse, pair, pair_json, power_cut, row_of, unit_of, warm_up }

// Adds a field to a show's text. Its value is JSON too.
fn with_field(source: Str, name: Str, value: Str) -> Text {
  source.replace(`"shapes"`, "\"{name}\": {value}, \"shapes\"")
}

test "a mistake in the show exits with 1, and says where it is" with scenarios {
  expect result_of(pair_json.replace(`"x": 4`, `"x": 3`), "") == CommandResult {
    exit_code: 1,
    stderr: "wall: show.json: consoles left and right overlap, and would show the same pixels twice\n",
  }

  expect result_of(pair_json.replace("#ff0000", "red"), "") == CommandResult {
    exit_code: 1,
    stderr: "wall: show.json: \"shapes[0].color\": must be a color such as #ff8800\n",
  }
}

test "screens that share one pixel at a corner are refused" with scenarios {
  var plan = row_of([unit_of("a", 80), unit_of("b", -250)])
  (plan.consoles[1].x, plan.consoles[1].y) = (159, 119)
  result = result_of(json.encode(plan), "")
  expect result.exit_code == 1 and result.stdout == "" and result.stderr.contains("overlap")
}

test "slack_lines is a whole number from 1 to 32,767" with scenarios {
  for slack in ["1", "32767"] {
    expect result_of(with_field(pair_json, "slack_lines", slack), "--for 1s").exit_code == 0
  }

  for slack in ["0", "-1", "32768", "99999999999999999999", "1.5", `"8"`, "null", "true", "[8]"] {
    result = result_of(with_field(pair_json, "slack_lines", slack), "--for 1s")
    expect result.exit_code == 1 and result.stdout == "" and result.stderr.contains("slack_lines")
  }
}

test "an empty list of mishaps changes nothing" with scenarios {
  expect result_of(with_field(pair_json, "mishaps", "[]"), "--for 1m")
    == result_of(pair_json, "--for 1m")
}

test "a mishap that's wrong in itself is refused by its place in the list" with scenarios {
  // A frame has 1,000 lines, and the picture needs 995 of them.
  tall = pair_json.replace(`"height": 2`, `"height": 992`)
  fine = json.encode(warm_up("right", 2s, 3s, -5000))
  wrong = [
    `{"console": "left", "kind": "power_cut", "from": "1001ms", "until": "1020ms"}`,
    `{"console": "left", "kind": "power_cut", "from": "2s", "until": "2s"}`,
    `{"console": "left", "kind": "power_cut", "from": "2h", "until": "1h"}`,
    `{"console": "middle", "kind": "power_cut", "from": "1s", "until": "2s"}`,
    `{"console": "left", "kind": "flood", "from": "1s", "until": "2s"}`,
    `{"console": "left", "kind": "lost_pulse", "from": "-1s", "until": "2s"}`,
    `{"console": "left", "kind": "lost_pulse", "from": "1s", "until": "2"}`,
    `{"console": "left", "kind": "lost_pulse", "from": "1s", "until": "876001h"}`,
    `{"console": "left", "kind": "lost_pulse", "from": "1s", "until": "2s", "clock_error_ppm": 5}`,
    `{"console": "left", "kind": "power_cut", "from": "1s", "until": "2s", "clock_error_ppm": 5}`,
    `{"console": "left", "kind": "power_cut", "from": "1s", "until": "2s", "clock_error_ppm": null}`,
    `{"console": "left", "kind": "power_cut", "from": "1s", "until": "2s", "why": "mice"}`,
    `{"console": "left", "kind": "power_cut", "from": "1s", "until": "2s", "from": "1s"}`,
    `{"console": "left", "kind": "warm_up", "from": "1s", "until": "2s"}`,
    `{"console": "left", "kind": "warm_up", "from": "1s", "until": "2s", "clock_error_ppm": 100001}`,
    `{"console": "left", "kind": "warm_up", "from": "9h", "until": "10h", "clock_error_ppm": -5001}`,
    `{"console": "left", "kind": "power_cut", "from": 1, "until": "2s"}`,
    `{"console": "left", "kind": "power_cut", "from": "1s"}`,
    `{"console": "left", "from": "1s", "until": "2s"}`,
    `{"kind": "power_cut", "from": "1s", "until": "2s"}`,
    "null",
  ]

  expect result_of(with_field(tall, "mishaps", "[{fine}]"), "--for 10s").exit_code == 0
  for entry in wrong {
    result = result_of(with_field(tall, "mishaps", "[{fine}, {entry}]"), "--for 10s")
    expect result.exit_code == 1 and result.stdout == "" and result.stderr.contains("mishaps[1]")
  }
}

test "of two mishaps that can't share a frame, the later in the list is refused" with scenarios {
  mishaps = [lost_pulse("left", 5s, 8s), warm_up("left", 1s, 9s, 90), power_cut("right", 4s, 6s)]
  fine = Show { ..pair(), mishaps: mishaps + [power_cut("left", 2s, 5s)] }
  expect result_of(json.encode(fine), "--for 10s").exit_code == 0

  for clash in [power_cut("left", 2s, 5001ms), warm_up("left", 0s, 2s, 5)] {
    plan = Show { ..pair(), mishaps: mishaps + [clash] }
    expect result_of(json.encode(plan), "--for 10s") == CommandResult {
      exit_code: 1,
      stderr: "wall: show.json: mishaps[3] shares a frame with an earlier mishap of its console, which is only allowed if just one is a warm_up\n",
    }
  }
}
