// Colors, which a show writes as "#rrggbb".

pub data Color { red: u8, green: u8, blue: u8 }

pub const black = Color { red: 0, green: 0, blue: 0 }

pub Color is Shown {
  fn text(self) -> Text { "#{@red.hex(2)}{@green.hex(2)}{@blue.hex(2)}" }
}

pub Color is FromText {
  misfit = "must be a color such as #ff8800"

  fn read(text: Str) -> Color? {
    digits = try text.strip_prefix("#")
    if digits.size != 6 { return none }
    rgb = try digits.parse_digits(16)
    Color { red: u8.wrap(rgb >> 16), green: u8.wrap(rgb >> 8), blue: u8.wrap(rgb) }
  }
}

test "a color reads back from its text" (color: Color) { expect Color.read("{color}") == color }

test "a color is a hash and six hex digits" {
  expect Color.read("#FF8001") == Color { red: 255, green: 128, blue: 1 }
  expect Color.read(each("", "ff8001", "#f80", "#ff80011", "#+f8001", "#gg0000")) is none
}
