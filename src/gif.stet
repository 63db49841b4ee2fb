// The parts of an animated GIF. Each frame is compressed by itself, a strip at a time, so frames
// can be made side by side, and no whole one has to be in memory.
import ./color { Color, black }
import ./lzw { Change, Compressor, InkBits }

pub const max_colors = 256

pub type Palette = List<Color> where 1 <= it.size <= max_colors

const max_block_bytes = 255

// What all the frames of a file have in common.
pub data Format { width: u16, height: u16, palette: Palette }

// The format has no codes that are smaller than two bits.
fn Format.ink_bits(self) -> InkBits { max(u64(@palette.size - 1).bit_width(), 2) }

// Starts an animation that loops forever.
pub fn Format.file_start(self) -> List<u8> {
  var out = copy "GIF89a".bytes
  out.put_le16(@width)
  out.put_le16(@height)
  out.extend([u8(0xf0 + @ink_bits() - 1), 0, 0])  // One palette follows, for all the frames.
  for ink in 0..1 << @ink_bits() {
    color = if ink < @palette.size { @palette[ink] } else { black }
    out.extend([color.red, color.green, color.blue])
  }

  out.extend(concat([[0x21, 0xff, 11], "NETSCAPE2.0", [3, 1, 0, 0, 0]]))
  out
}

// Starts a frame that's shown for this many hundredths of a second. Its picture comes next.
pub fn Format.frame_start(self, delay: u16) -> List<u8> {
  var out: List<u8> = [0x21, 0xf9, 4, 0]
  out.put_le16(delay)
  out.extend([0, 0, 0x2c, 0, 0, 0, 0])  // The frame's picture starts at the top left.
  out.put_le16(@width)
  out.put_le16(@height)
  out.extend([0, u8(@ink_bits())])
  out
}

pub const file_end = [u8(0x3b)]

// Writes pictures, one after another.
pub type Encoder {
  compressor: Compressor,
  packed: List<u8> = [],  // What the compressor has written since the last full block.
}
  claim @compressor.is_sound()

pub fn Encoder.new(format: Format) -> Encoder {
  Encoder { compressor: Compressor.new(format.ink_bits()) }
}

// Adds the next strip of the picture, and appends the bytes that are ready.
pub fn Encoder.add(edit self, changes: [Change], pixels: Size, edit out: List<u8>) {
  @compressor.add(changes, pixels, edit @packed)
  @put_blocks(@packed.size - @packed.size % max_block_bytes, edit out)
}

pub fn Encoder.end_picture(edit self, edit out: List<u8>) {
  @compressor.finish(edit @packed)
  @put_blocks(@packed.size, edit out)
  out.push(0)
}

fn Encoder.put_blocks(edit self, bytes: Size, edit out: List<u8>) {
  if bytes == 0 { return }
  for block in @packed[..bytes].chunks(max_block_bytes) {
    out.push(u8(block.size))
    out.extend(block)
  }

  @packed.remove_range(0, bytes)
}
