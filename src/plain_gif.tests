// The plain GIF encoder, which looks up every pixel. The real one has to write the same bytes.
import ./color { Color, black }

const max_code_bits = 12
const code_count = 1 << max_code_bits
const max_block_bytes = 255

type Code = Int where 0 <= it < code_count

pub type Encoder {
  width: u16,
  height: u16,
  ink_bits: Int,
  output: List<u8> = [],

  // LZW's dictionary. A key is an ink and the code of the pixels before it, and `codes` has a slot
  // for every key. A slot only counts if it holds a code that's in use and `keys` agrees, so
  // resetting `next_code` empties the dictionary without a pass over it.
  codes: List<u16>,
  keys: List<u32>,
  next_code: Int = 0,
  code_bits: Int = 0,
  matched: Code? = none,  // The code for the pixels that haven't been written yet.

  // Codes are packed into bytes, lowest bit first, and the bytes into blocks.
  pending: Int = 0,
  pending_bits: Int = 0,
  block: List<u8> = [],
}

// Starts an animation that loops forever.
pub fn Encoder.new(width: u16, height: u16, palette: [Color]) -> Encoder {
  ink_bits = max(u64(palette.size - 1).bit_width(), 2)  // The format has no smaller codes.
  var output = copy "GIF89a".bytes
  output.put_le16(width)
  output.put_le16(height)
  output.extend([u8(0xf0 + ink_bits - 1), 0, 0])  // One palette follows, for all the frames.
  for ink in 0..1 << ink_bits {
    color = if ink < palette.size { palette[ink] } else { black }
    output.extend([color.red, color.green, color.blue])
  }

  output.extend(concat([[0x21, 0xff, 11], "NETSCAPE2.0", [3, 1, 0, 0, 0]]))
  Encoder {
    width,
    height,
    ink_bits,
    output,
    codes: List.filled(code_count << ink_bits, u16(0)),
    keys: List.filled(code_count, u32(0)),
  }
}

// Starts a frame that's shown for this many hundredths of a second.
pub fn Encoder.start_frame(edit self, delay: u16) {
  @output.extend([0x21, 0xf9, 4, 0])
  @output.put_le16(delay)
  @output.extend([0, 0, 0x2c, 0, 0, 0, 0])  // The frame's picture starts at the top left.
  @output.put_le16(@width)
  @output.put_le16(@height)
  @output.extend([0, u8(@ink_bits)])
  @code_bits = @ink_bits + 1
  @clear_dictionary()
}

pub fn Encoder.add_row(edit self, inks: [u8]) {
  require inks.size == @width, inks.size > 0

  var matched: Code = @matched else inks[0]
  for ink in inks[Int(@matched is none)..] {
    key = (Int(ink) << max_code_bits) + matched
    code = @codes[key]
    if @end_code() < code < @next_code and @keys[code] == key {
      matched = code
    } else {
      @put_match(matched)
      @learn(key)
      matched = ink
    }
  }

  @matched = matched
}

pub fn Encoder.end_frame(edit self) {
  @put_match(@matched.take() else panic("a frame has at least one row"))
  @put_code(@end_code())
  if @pending_bits > 0 { @put_bits(0, 8 - @pending_bits) }
  if not @block.is_empty() { @end_block() }
  @output.push(0)
}

pub fn Encoder.end_file(edit self) { @output.push(0x3b) }

// Passes on the bytes that are ready, and forgets them.
pub fn Encoder.drain<E>(edit self, write: fn([u8]) fails E) {
  write(@output)
  @output.clear()
}

fn Encoder.clear_code(self) -> Int { 1 << @ink_bits }

fn Encoder.end_code(self) -> Int { @clear_code() + 1 }

fn Encoder.clear_dictionary(edit self) {
  @put_code(@clear_code())
  @next_code = @end_code() + 1
  @code_bits = @ink_bits + 1
}

// A decoder adds to its dictionary after every match, even a frame's last, and may then expect
// wider codes.
fn Encoder.put_match(edit self, code: Code) {
  @put_code(code)
  if @next_code == 1 << @code_bits and @code_bits < max_code_bits { @code_bits += 1 }
}

fn Encoder.learn(edit self, key: Int) {
  if @next_code == code_count { return @clear_dictionary() }
  @codes[key] = u16(@next_code)
  @keys[@next_code] = u32(key)
  @next_code += 1
}

fn Encoder.put_code(edit self, code: Code) { @put_bits(code, @code_bits) }

fn Encoder.put_bits(edit self, value: Int, bits: Int) {
  @pending += value << @pending_bits
  @pending_bits += bits
  while @pending_bits >= 8 {
    @block.push(u8.wrap(@pending))
    @pending >>= 8
    @pending_bits -= 8
    if @block.size == max_block_bytes { @end_block() }
  }
}

fn Encoder.end_block(edit self) {
  @output.push(u8(@block.size))
  @output.extend(@block)
  @block.clear()
}
