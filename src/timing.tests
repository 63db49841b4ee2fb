import ./show { Show }
import ./shows { pair, pair_with_slow_right, pair_with_stiff_right }
import ./work { Workload }

fn timing_of(plan: Show, frames: Int, outages_to_keep: Size = 10) -> Timing {
  var wall = Wall.new(plan), work = Workload.new(plan.stage())
  var timing = Timing.new(2, outages_to_keep)
  for _ in 0..frames {
    wall.next_frame((_, screen, scene) => work.pixels_for(screen, scene))
    timing.record(wall)
  }

  timing
}

test "frames that the wall waits are put down to the screen that held it" {
  // All of the bar is on the right screen in scenes 3 and 4.
  timing = timing_of(pair_with_slow_right(patience: 1), 10)
  expect timing.totals.map(totals => totals.held_wall) == [0, 2]
  expect timing.frames == 10 and timing.outage_count == 0
}

test "each outage is counted, and the first ones are kept" {
  // The bar comes around every 11 scenes.
  timing = timing_of(pair_with_slow_right(patience: 0), 27, outages_to_keep: 2)
  expect timing.outage_count == 3 and timing.totals[1].blanked_late == 6
  expect timing.totals[1].held_wall == 0
  expect timing.outages == [
    Outage { console: 1, cause: :late, from: 3, until: 5 },
    Outage { console: 1, cause: :late, from: 14, until: 16 },
  ]

  expect timing_of(pair_with_slow_right(patience: 0), 38, outages_to_keep: 2).outages
    == timing.outages
}

test "a screen that drifts away is out of step" {
  // It's a whole line late in frame 49.
  timing = timing_of(pair_with_stiff_right(), 60)
  expect timing.outages == [Outage { console: 1, cause: :out_of_step, from: 50 }]
  expect timing.totals[1].blanked_out_of_step == 10 and timing.totals[1].blanked_late == 0
}

test "waiting to lock at the start isn't an outage" {
  // It's switched on in a blank interval, and can only stretch the two that come after that.
  var plan = pair()
  plan.consoles[1].head_start_lines = 4
  timing = timing_of(plan, 10)
  expect timing.totals.map(totals => totals.first_lit) == [0, 2]
  expect timing.outage_count == 0
}

test "the spread is between the screens, and a skew is from the pulse" {
  // In 10 frames, the left screen gains a tenth of a line, and the right one loses a fifth. Their
  // crystals also shorten and lengthen the wait from the pulse to the picture.
  timing = timing_of(pair(), 10)
  expect timing.totals.map(totals => totals.worst_skew) == [101_899, 204_408]
  expect timing.worst_spread == 306_307
}
