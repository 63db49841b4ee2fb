import random
import ./gif_reader { Frame, decode }
import ./plain_gif

// Every file that these tests make is also compared with the plain encoder's.
fn encode(width: u16, colors: Size, frames: [Frame]) -> List<u8> {
  palette = List.filled_by(colors, i => Color { red: u8(i), green: 1, blue: 2 })
  format = Format { width, height: u16(frames[0].inks.size / width), palette }
  var encoder = Encoder.new(format), file = format.file_start()
  for frame in frames {
    file.extend(format.frame_start(u16(frame.delay)))
    for row in frame.inks.chunks(width) {
      var changes = List<Change>()
      lzw.find_changes(row, edit changes)
      encoder.add(changes, row.size, edit file)
    }

    encoder.end_picture(edit file)
  }

  file.extend(file_end)
  expect file == encode_plainly(format, frames)
  file
}

fn encode_plainly(format: Format, frames: [Frame]) -> List<u8> {
  var encoder = plain_gif.Encoder.new(format.width, format.height, format.palette)
  var file = List<u8>()
  for frame in frames {
    encoder.start_frame(u16(frame.delay))
    for row in frame.inks.chunks(format.width) { encoder.add_row(row) }
    encoder.end_frame()
  }

  encoder.end_file()
  encoder.drain(bytes => file.extend(bytes))
  file
}

fn noise(seed: Int, colors: Int, size: Size) -> Frame {
  var rng = random.new(seed), inks = List<u8>()
  for _ in 0..size { inks.push(u8(rng.below(colors))) }
  Frame { delay: 2, inks }
}

test "one pixel, worked by hand" {
  // The codes are 4 to clear, 1 for the pixel and 5 to end, in three bits each.
  file = encode(1, 2, [Frame { delay: 300, inks: [1] }])
  expect file.ends_with([2, 2, 0b01_001_100, 0b1, 0, 0x3b])

  animation = decode(file)
  expect animation.frames == [Frame { delay: 300, inks: [1] }]
  expect animation.palette[..2]
    == [Color { red: 0, green: 1, blue: 2 }, Color { red: 1, green: 1, blue: 2 }]
}

type Colors = Int where 1 <= it <= max_colors
type Side = Int where 1 <= it <= 24

test "frames read back as they were written" (seed: u8, colors: Colors, width: Side, height: Side) {
  frames = List.filled_by(2, i => noise(seed + i, colors, width * height))
  animation = decode(encode(u16(width), colors, frames))
  expect animation.width == width and animation.height == height and animation.frames == frames
}

test "a frame may end at any width of code, or at the end of a block" {
  frames = [noise(1, 4, each(1..1200))]
  expect decode(encode(1, 4, frames)).frames == frames
}

test "the dictionary starts again when it's full" {
  colors = each(2, 5, 256)
  frames = [noise(1, colors, 100_000), Frame { delay: 0, inks: List.filled(100_000, u8(0)) }]
  expect decode(encode(250, colors, frames)).frames == frames
}

fn runs(seed: Int, colors: Int, longest: Int, size: Size) -> Frame {
  var rng = random.new(seed), inks = List<u8>()
  while inks.size < size { inks.grow_by(1 + rng.below(longest), u8(rng.below(colors))) }
  inks.truncate(size)
  Frame { delay: 2, inks }
}

type Scale = Int where 0 <= it <= 8

test "runs of any length read back" (seed: u8, color_scale: Scale, length_scale: Scale) {
  colors = 1 << color_scale
  frames = [runs(seed, colors, 2 << length_scale, 30_000)]
  expect decode(encode(200, colors, frames)).frames == frames
}

test "the dictionary may fill up in the middle of a long run" {
  (colors, longest) = each((2, 12), (3, 300), (40, 150), (256, 3000))
  _ = encode(1000, colors, [runs(1, colors, longest, 1_000_000)])
}

test "a picture may end just as the dictionary fills" {
  frames = [noise(1, 256, each(3930..3990))]
  expect decode(encode(1, 256, frames)).frames == frames
}

test "one ink may fill the whole dictionary" {
  _ = encode(3000, 256, [Frame { delay: 0, inks: List.filled(7_500_000, u8(255)) }])
}
