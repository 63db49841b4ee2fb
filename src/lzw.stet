// GIF's compression, done a run of one ink at a time. It writes the very codes that looking up each
// pixel would, in a time that depends on how many runs there are, and not on how long they are.
//
// LZW's dictionary is a tree of strings. Here it's cut into chains, each of which adds one ink
// again and again, so a run can go to the end of a chain in one step. An ink's *solid* chain starts
// from nothing, and a *branch* starts from a string that ends in another ink. A run nearly always
// goes to the end of a branch, writes that code, and then stops somewhere along its solid chain.
part proofs/lzw

import masks

pub type InkBits = Int where 2 <= it <= 8

// Where an ink begins in a strip of pixels: its place times 256, plus the ink.
pub type Change = u32

pub fn change(place: Int, ink: u8) -> Change { u32(place << 8) + ink }

pub spec fn place_of(change: Change) -> Int { change / 256 }

pub spec fn ink_of(change: Change) -> Int { change % 256 }

// Whether these are the changes of just this strip: they're in order, each has its pixel's ink, and
// there's one wherever an ink begins.
pub spec fn marks(changes: [Change], strip: [u8]) -> Bool {
  (every j in 0..changes.size {
    every i in 0..j { changes[i] <= changes[j] }
  })
    and (every each in changes {
      place_of(each) < strip.size and ink_of(each) == strip[place_of(each)]
    })
    and every place in 0..strip.size {
      if place == 0 or strip[place] != strip[place - 1] {
        any each in changes { place_of(each) == place }
      }
    }
}

// So every pixel from one change to the next has that change's ink.
pub proof fn marks_runs(changes: [Change], strip: [u8], index: Int, place: Int) {
  require marks(changes, strip), 0 <= index < changes.size
  require place_of(changes[index]) <= place < strip.size
  require index + 1 == changes.size or place < place_of(changes[index + 1])
  claim strip[place] == ink_of(changes[index])
  decreases place

  if place > place_of(changes[index]) { marks_runs(changes, strip, index, place - 1) }
}

// Appends the changes in a strip of pixels.
pub simd fn find_changes(strip: [u8], edit changes: List<Change>) {
  require strip.size > 0
  claim if (old changes).is_empty() { marks(changes, strip) }

  spec was_empty = changes.is_empty()
  changes.push(change(0, strip[0]))
  var at: Size = 1
  while at + 64 <= strip.size {
    invariant if was_empty { marks(changes, strip[..at]) }

    (here, before) = (strip[at..at + 64], strip[at - 1..at + 63])
    var differing = masks.bitmask_x64(k => here[k] != before[k])
    spec var done = at
    while differing != 0 {
      invariant at <= done <= at + 64 and if was_empty { marks(changes, strip[..done]) }
      invariant every k in 0..64 {
        has_bit(differing, k) == (at + k >= done and strip[at + k] != strip[at + k - 1])
      }

      x = at + masks.first_set_bit(differing)
      prove every place in done..x { strip[place] == strip[place - 1] } by {
        prove not has_bit(differing, place - at)
      }

      proof if was_empty { new_ink(changes, strip, x, change(x, strip[x])) }
      spec done = x + 1
      changes.push(change(x, strip[x]))
      differing = masks.clear_first_set_bit(differing)
    }

    at += 64
  }

  for x in at..strip.size {
    if strip[x] != strip[x - 1] { changes.push(change(x, strip[x])) }
  }
}

const max_code_bits = 12
const code_count = 1 << max_code_bits

// A dictionary has fewer than `code_count` branches, so the table is never half full.
const slot_count = 2 * code_count
const probe_step = 1031

// A solid chain moves to twice the room when it fills up, so all that it has ever had is less than
// four times its length.
const first_room = 32
const solid_space = 256 * first_room + 4 * code_count

type NextCode = Int where 0 <= it <= code_count + 1
type Length = u16 where it < code_count
type Place = Int where -(1 << 40) <= it <= 1 << 24

data Solid { start: u16 where it <= solid_space, length: Length, room: Length, hash: u16 }

pub type Compressor {
  ink_bits: InkBits,

  // The branches, by hash. A slot has the code that its branch starts from, the ink and the length,
  // in 12, 8 and 12 bits, or is 0 if it's free. `tips` has the code for the branch's end.
  slots: [u32; slot_count] = [0; slot_count],
  tips: [u16; slot_count] = [0; slot_count],

  // The code for n pixels of an ink is `solid_codes[solids[ink].start + n]`.
  solids: [Solid; 256] = [Solid { start: 0, length: 0, room: 0, hash: 0 }; 256],
  solid_codes: [u16; solid_space + code_count + 1] = [0; solid_space + code_count + 1],
  solid_used: Int = 0,

  // Each code that's written defines a new one, which is a pixel longer. This has the first at the
  // index of the second, so it's both the output and each string's parent.
  written: [u16; code_count + 1] = [0; code_count + 1],
  first_written: Int = 0,
  next_code: NextCode = 0,

  // The string that hasn't been written yet. Its hash doesn't have to wait for its code.
  matched: u16 = 0,
  matched_hash: Int = 0,

  // The run after that string, which may go on in the next strip, and so starts at 0 or before.
  ink: u8? = none,
  run_start: Place = 0,

  bits: Bits = Bits {},
}

pub fn Compressor.new(ink_bits: InkBits) -> Compressor {
  claim result.is_sound()

  Compressor { ink_bits }
}

// Whether all the codes that it may go on to write are ones that it has defined.
pub spec fn Compressor.is_sound(self) -> Bool {
  @has_sound_tables()
    and (@ink is none
      or (@only_has_codes_below(@next_code) and @matched < @next_code <= code_count))
}

fn Compressor.clear_code(self) -> Int { 1 << @ink_bits }

fn Compressor.end_code(self) -> Int { @clear_code() + 1 }

// Adds a strip of this many pixels. The changes are in order, and a picture's first is at 0.
pub fn Compressor.add(edit self, changes: [Change], pixels: Size, edit out: List<u8>) {
  proved require @is_sound()
  claim @is_sound()

  if @ink is none { @start_picture(u8.wrap(changes[0])) }
  @add_changes(changes, edit out)
  @run_start -= pixels
}

// Ends the picture. The next strip starts another.
pub fn Compressor.finish(edit self, edit out: List<u8>) {
  proved require @is_sound()
  claim @is_sound()

  last_ink = @ink else panic("a picture has at least one pixel")
  @add_changes([change(0, last_ink ^ 1)], edit out)
  @written[@next_code] = @matched
  @next_code += 1
  @pack_written(edit out)
  @bits.put([u16(@end_code())], code_bits(@next_code), edit out)
  @bits.finish(edit out)
  @ink = none
}

// A picture begins with the clear code. No branch starts from that, so the first run writes it.
fn Compressor.start_picture(edit self, ink: u8) {
  proved require @has_sound_tables()
  claim @is_sound()

  @empty_dictionary()
  (@first_written, @next_code) = (@end_code(), @end_code())
  (@matched, @matched_hash) = (u16(@clear_code()), 0)
  (@ink, @run_start) = (ink, 0)
}

fn Compressor.empty_dictionary(edit self) {
  proved require @has_sound_tables()
  claim @has_sound_tables() and @only_has_codes_below(@end_code())
  claim @next_code == @end_code() + 1

  @slots.fill(0)
  for ink in 0..@clear_code() {
    @solids[ink] = Solid {
      start: u16(ink * first_room),
      length: 1,
      room: first_room - 1,
      hash: u16.wrap(ink * 1237),
    }

    @solid_codes[ink * first_room + 1] = u16(ink)
  }

  @solid_used = @clear_code() * first_room
  (@first_written, @next_code) = (@end_code() + 1, @end_code() + 1)
}

simd fn Compressor.add_changes(edit self, changes: [Change], edit out: List<u8>) {
  proved require @is_sound()
  claim @is_sound() and @ink is not none

  var ink = @ink else panic("the picture has started"), start: Place = @run_start
  var matched = @matched, hash = @matched_hash, next: NextCode = @next_code
  for next_change in changes {
    invariant @has_sound_tables() and @only_has_codes_below(next) and matched < next <= code_count

    if u8.wrap(next_change) == ink { continue }
    end = Int(next_change >> 8)
    pixels = end - start

    key = ((u32(matched) << 8) | u32(ink)) <<% 12
    var at = (hash +% Int(@solids[ink].hash)) & (slot_count - 1)
    while min(@slots[at], @slots[at] ^ key) >= code_count {
      at = (at + probe_step) & (slot_count - 1)
    }

    length = @slots[at] & (code_count - 1)
    tip = @tips[at]
    if pixels > length {
      @written[next] = if length == 0 { matched } else { tip }
      @slots[at] = (key | length) +% 1
      @tips[at] = u16(next)
      left = pixels - length

      // About one run in three is longer than its solid chain, which a branch couldn't predict. So
      // this always writes the chain's end and extends it, and only keeps that if it was needed.
      solid = @solids[ink]
      over = left - Int(solid.length)
      if next < code_count - 1 and solid.length < solid.room and over <= Int(solid.length) + 1 {
        codes = Int(solid.start)
        @written[next + 1] = @solid_codes[codes + solid.length]
        @solid_codes[codes + solid.length + 1] = u16(next + 1)
        is_longer = Int(over > 0)
        rest = if over > 0 { over } else { left }
        @solids[ink].length = solid.length + u16(is_longer)
        next += 1 + is_longer
        matched = @solid_codes[codes + rest]
        hash = 5 * Int(solid.hash) + rest
      } else {
        @next_code = next + 1
        rest = @add_solid(ink, left, edit out)
        next = @next_code
        matched = @solid_codes[@solids[ink].start + rest]
        hash = 5 * Int(solid.hash) + rest
      }
    } else {
      if pixels <= 0 { panic("the changes are in order") }
      matched = @shorten(tip, Int(length) - pixels)
      hash = Int(matched) * 2909
    }

    (ink, start) = (u8.wrap(next_change), end)
  }

  (@ink, @run_start) = (ink, start)
  (@matched, @matched_hash, @next_code) = (matched, hash, next)
}

// The code for a string without its last few pixels.
fn Compressor.shorten(self, code: u16, pixels: Int) -> u16 {
  proved require @has_sound_tables()
  claim result <= code

  var shorter = code, left = pixels
  while left > 0 { (shorter, left) = (@written[shorter], left - 1) }
  shorter
}

// Writes codes for a run of an ink until its solid chain has the rest, and returns how long that
// is.
inline fn Compressor.add_solid(edit self, ink: u8, pixels: Int, edit out: List<u8>) -> Int {
  require ink < @clear_code()
  proved require pixels > 0 and @has_sound_tables() and @only_has_codes_below(@next_code)
  claim @has_sound_tables() and @only_has_codes_below(@next_code) and @next_code <= code_count
  claim 1 <= result <= @solids[ink].length

  var left = pixels
  loop {
    invariant left > 0 and @has_sound_tables() and @only_has_codes_below(@next_code)

    if @next_code > code_count { @restart(edit out) }
    if @solids[ink].length == @solids[ink].room { @make_room(ink) }

    Solid { start, room, .. } = @solids[ink]
    var length = @solids[ink].length, next = @next_code
    var tip = @solid_codes[Int(start) + length]
    while left > length and length < room and next <= code_count {
      invariant left > 0 and tip < next and @next_code <= next and 1 <= length <= room
      invariant every at in start + 1..start + length + 1 { code_at(@solid_codes, at) < next }

      @written[next] = tip
      tip = u16(next)
      left -= length
      length += 1
      @solid_codes[Int(start) + length] = tip
      next += 1
    }

    (@solids[ink].length, @next_code) = (length, next)
    if left <= length and next <= code_count { return left }
  }
}

fn Compressor.make_room(edit self, ink: u8) {
  proved require ink < @clear_code() and @has_sound_tables() and @only_has_codes_below(@next_code)
  claim @has_sound_tables() and @only_has_codes_below(@next_code)

  Solid { start, length, .. } = @solids[ink]
  size = Int(length) + 1
  @solid_codes.copy_items(start, @solid_used, size)
  @solids[ink] = Solid { ..@solids[ink], start: u16(@solid_used), room: 2 * length + 1 }
  @solid_used += 2 * size
}

fn Compressor.restart(edit self, edit out: List<u8>) {
  proved require @has_sound_tables()
  claim @has_sound_tables() and @only_has_codes_below(@next_code)

  @pack_written(edit out)
  @bits.put([u16(@clear_code())], max_code_bits, edit out)
  @empty_dictionary()
}

// How wide a decoder expects the code to be that defines this one.
fn code_bits(defined: Int) -> Int { min((defined - 1).bit_width(), max_code_bits) }

fn Compressor.pack_written(edit self, edit out: List<u8>) {
  proved require @has_sound_tables()

  var from = @first_written
  while from < @next_code {
    width = code_bits(from)
    to = min((1 << width) + 1, @next_code)
    @bits.put(@written[from..to], width, edit out)
    from = to
  }
}

// Codes are packed into bytes, lowest bit first. This is what's left over of the last byte.
type Bits { pending: u64 = 0, count: Int where 0 <= it < 8 = 0 }

simd fn Bits.put(edit self, codes: [u16], width: Int, edit out: List<u8>) {
  require 0 < width <= max_code_bits

  // Every code in a GIF is from 0 to 4,095, and none spills into the next.
  proved require every code in codes { code < code_count and code < 1 << width }

  var at = out.size, pending = @pending, count = @count
  out.grow_by(codes.size * width / 8 + 64, 0)

  // A vector joins the codes in fours. Each four is stored as a whole word, and the next store
  // mends the spare bytes.
  rows = codes.size / 32
  for row in 0..rows {
    some_codes = codes[32 * row..32 * row + 32]
    var twos = [u32(0); 16], fours = [u64(0); 8]
    for k in 0..16 {
      twos[k] = u32(some_codes[2 * k]) | (u32(some_codes[2 * k + 1]) << width)
    }

    for k in 0..8 {
      fours[k] = u64(twos[2 * k]) | (u64(twos[2 * k + 1]) << (2 * width))
    }

    edit bytes = out[at..at + 64]
    var size = 0
    for k in 0..8 {
      pending |= fours[k] <<% count
      bytes.store_le64(size, pending)
      total = count + 4 * width
      (size, pending, count) = (size + (total >> 3), pending >> (total & ~7), total & 7)
    }

    at += size
  }

  for code in codes[32 * rows..] {
    pending |= u64(code) << count
    out.store_le64(at, pending)
    total = count + width
    (at, pending, count) = (at + (total >> 3), pending >> (total & ~7), total & 7)
  }

  out.truncate(at)
  (@pending, @count) = (pending, count)
}

fn Bits.finish(edit self, edit out: List<u8>) {
  if @count > 0 { out.push(u8(@pending)) }
  (@pending, @count) = (0, 0)
}
