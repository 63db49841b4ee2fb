// The unsigned numbers that a vector's lanes keep positions in. A vector has room for twice as many
// of the narrow ones, and the wide ones fit any show.

pub trait Lane: Plain + Ordered {
  const most: Int

  // These wrap around, so a negative number becomes a very large one.
  from_int(number: Int) -> Self
  plus(self, other: Self) -> Self
  minus(self, other: Self) -> Self

  // How much more it is than the other, or 0 if it's less.
  excess_over(self, other: Self) -> Self

  // For a number that's no more than a screen's side.
  pixels(self) -> i16
}

u16 is Lane {
  most = 0xffff
  inline fn from_int(number: Int) -> u16 { u16.wrap(number) }
  inline fn plus(self, other: u16) -> u16 { self +% other }
  inline fn minus(self, other: u16) -> u16 { self -% other }
  inline fn excess_over(self, other: u16) -> u16 { @saturating_sub(other) }
  inline fn pixels(self) -> i16 { i16.wrap(self) }
}

u32 is Lane {
  most = 0xffff_ffff
  inline fn from_int(number: Int) -> u32 { u32.wrap(number) }
  inline fn plus(self, other: u32) -> u32 { self +% other }
  inline fn minus(self, other: u32) -> u32 { self -% other }
  inline fn excess_over(self, other: u32) -> u32 { max(self, other) -% other }
  inline fn pixels(self) -> i16 { i16.wrap(self) }
}
