import random
import ./gif_reader { Frame, decode }

fn encode(width: u16, colors: Size, frames: [Frame]) -> List<u8> {
  palette = List.filled_by(colors, i => Color { red: u8(i), green: 1, blue: 2 })
  var encoder = Encoder.new(width, u16(frames[0].inks.size / width), palette), file = List<u8>()
  for frame in frames {
    encoder.start_frame(u16(frame.delay))
    for row in frame.inks.chunks(width) {
      encoder.add_row(row)
      encoder.drain(bytes => file.extend(bytes))
    }

    encoder.end_frame()
  }

  encoder.end_file()
  encoder.drain(bytes => file.extend(bytes))
  file
}

fn noise(seed: Int, colors: Int, size: Size) -> Frame {
  var rng = random.new(seed), inks = List<u8>()
  for _ in 0..size { inks.push(u8(rng.below(colors))) }
  Frame { delay: 2, inks }
}

test "one pixel, worked by hand" {
  // The codes are 4 to clear, 1 for the pixel and 5 to end, in three bits each.
  file = encode(1, 2, [Frame { delay: 300, inks: [1] }])
  expect file.ends_with([2, 2, 0b01_001_100, 0b1, 0, 0x3b])

  animation = decode(file)
  expect animation.frames == [Frame { delay: 300, inks: [1] }]
  expect animation.palette[..2]
    == [Color { red: 0, green: 1, blue: 2 }, Color { red: 1, green: 1, blue: 2 }]
}

type Colors = Int where 1 <= it <= max_colors
type Side = Int where 1 <= it <= 24

test "frames read back as they were written" (seed: u8, colors: Colors, width: Side, height: Side) {
  frames = List.filled_by(2, i => noise(seed + i, colors, width * height))
  animation = decode(encode(u16(width), colors, frames))
  expect animation.width == width and animation.height == height and animation.frames == frames
}

test "a frame may end at any width of code, or at the end of a block" {
  frames = [noise(1, 4, each(1..1200))]
  expect decode(encode(1, 4, frames)).frames == frames
}

test "the dictionary starts again when it's full" {
  colors = each(2, 5, 256)
  frames = [noise(1, colors, 100_000), Frame { delay: 0, inks: List.filled(100_000, u8(0)) }]
  expect decode(encode(250, colors, frames)).frames == frames
}
