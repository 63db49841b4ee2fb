// Why every code fits, which is that each is less than the code that writing it defines, and how a
// strip's changes grow with it.
part of lzw

// What holds between pictures too, and of what an earlier dictionary has left behind.
spec fn Compressor.has_sound_tables(self) -> Bool {
  (every defined, code in @written { code < defined or code == 0 })
    and every ink in @clear_code()..256 { @solids[ink].room == 0 }
}

spec fn code_at(codes: [u16], at: Int) -> Int { codes.get(at) else 0 }

spec fn Solid.is_apart_from(self, other: Solid) -> Bool {
  @start + @room < other.start or other.start + other.room < @start
}

spec fn Compressor.only_has_codes_below(self, next: Int) -> Bool {
  next >= @end_code()
    and (every at in 0..slot_count { @slots[at] == 0 or @tips[at] < next })
    and (every ink in 0..@clear_code() {
      solid = @solids[ink]
      1 <= solid.length <= solid.room
        and solid.start + solid.room < @solid_used
        and every at in solid.start + 1..solid.start + solid.length + 1 {
          code_at(@solid_codes, at) < next
        }
    })
    and every a in 0..@clear_code() {
      every b in 0..@clear_code() { a == b or @solids[a].is_apart_from(@solids[b]) }
    }
}

proof fn new_ink(changes: [Change], strip: [u8], place: Int, next: Change) {
  require 0 < place < strip.size, marks(changes, strip[..place])
  require next == 256 * place + strip[place]
  claim marks(changes + [next], strip[..place + 1])
}
