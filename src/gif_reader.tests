// A plain GIF decoder for the tests, written from the format's description. It panics on anything
// that's out of place.
import ./color { Color }

pub data Frame { delay: Int, inks: List<u8> }
pub data Animation { width: Int, height: Int, palette: List<Color>, frames: List<Frame> }

pub fn decode(file: [u8]) -> Animation {
  require file.starts_with("GIF89a"), file[10] >= 0x80

  colors = 2 << Int(file[10] & 7)
  var animation = Animation {
    width: file.load_le16(6),
    height: file.load_le16(8),
    palette: List.filled_by(colors, i => {
      Color { red: file[13 + 3 * i], green: file[14 + 3 * i], blue: file[15 + 3 * i] }
    }),
    frames: [],
  }

  var at = 13 + 3 * colors, delay = 0
  while file[at] != 0x3b {
    if file[at] == 0x21 {
      is_control = file[at + 1] == 0xf9
      at += 2
      body = read_blocks(file, edit at)
      if is_control { delay = body.load_le16(1) }
    } else {
      if file[at..at + 10] != concat([[0x2c, 0, 0, 0, 0], file[6..10], [0]]) {
        panic("a frame has to cover the picture")
      }

      ink_bits = Int(file[at + 10])
      at += 11
      animation.frames.push(Frame { delay, inks: expand(read_blocks(file, edit at), ink_bits) })
    }
  }

  if at + 1 != file.size { panic("there are bytes after the trailer") }
  animation
}

fn read_blocks(file: [u8], edit at: Int) -> List<u8> {
  var body = List<u8>()
  loop {
    size = Int(file[at])
    body.extend(file[at + 1..at + 1 + size])
    at += 1 + size
    if size == 0 { return body }
  }
}

fn expand(packed: [u8], ink_bits: Int) -> List<u8> {
  clear = 1 << ink_bits
  var strings = List<List<u8>>(), previous = List<u8>(), inks = List<u8>()
  var width = ink_bits + 1, position = 0
  loop {
    var code = 0
    for bit in 0..width {
      code += ((Int(packed[position / 8]) >> (position % 8)) & 1) << bit
      position += 1
    }

    if code == clear + 1 { break }
    if code == clear {
      strings = List.filled_by(clear + 2, i => if i < clear { [u8(i)] } else { List<u8>() })
      previous = []
      width = ink_bits + 1
      continue
    }

    string = if code == strings.size { previous + [previous[0]] } else { copy strings[code] }
    if not previous.is_empty() and strings.size < 4096 { strings.push(previous + [string[0]]) }
    if strings.size == 1 << width and width < 12 { width += 1 }
    inks.extend(string)
    previous = string
  }

  if position.ceil_div(8) != packed.size { panic("there are bytes after the end code") }
  inks
}
