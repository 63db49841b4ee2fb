import ./beam { Beam, Ppm, Raster }

const raster = Raster { visible_lines: 5, blank_lines: 9 }

fn drawer(error: Ppm, pixels_per_line: DrawingSpeed, patience: Patience = 99) -> Drawer {
  Drawer { pulse_period: raster.pulse_period(error), pixels_per_line, patience }
}

type Few = Int where 1 <= it <= 4
type Pixels = Int where 1 <= it <= 200

test "a pace gives the frames that a beam takes, for all the work in its range" (
  error: Ppm,
  speed: Few,
  pixels: Pixels,
  start: u8,
) {
  console = drawer(error, speed)
  pace = console.pace(pixels)
  expect pace.least <= pixels <= pace.most
  for work in [pace.least, pixels, pace.most] {
    var beam = Beam.new(raster, error, 2, 3), left = work, frames = 0
    for _ in 0..start { _ = beam.run_to_pulse() }
    while left > 0 {
      (left, frames) = (left - speed * beam.run_to_pulse(), frames + 1)
      expect console.pixels_left(work, start, frames) == max(left, 0)
    }

    expect console.frames_needed(pace, start) == frames
  }
}

test "the last line of a frame may or may not fit" {
  // There are 14.7 lines between two pulses.
  console = drawer(50_000, 1)
  expect console.pace(3) == Pace { frames: 1, short: 3_000_000, least: 1, most: 14 }
  expect console.pace(15) == Pace { frames: 2, short: 300_000, least: 15, most: 15 }
  expect [0, 1, 2, 3, 4].map(start => console.frames_needed(console.pace(15), start))
    == [2, 1, 1, 2, 1]
}

test "work that could never be shown is all the same" {
  console = drawer(0, 1, patience: 1)
  expect console.pace(70).most == 70 and console.pace(71).most == Int.max_value()
  expect drawer(0, 1, 1 << 30).pace(14 << 50).frames == 1 << 50
}
