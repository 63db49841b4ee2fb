// Why a band is the wall's picture, whether it's painted or traced.
part of picture

spec fn look_alike(some_sprites: [Sprite], others: [Sprite], background: u8, part: Area) -> Bool {
  every x in part.x..part.x + part.width {
    every y in part.y..part.y + part.height {
      paint.ink_at(some_sprites, background, x, y) == paint.ink_at(others, background, x, y)
    }
  }
}

// Which places of a strip are in a part of one of its rows.
proof fn in_row(at: Int, width: Int, row: Int, left: Int, size: Int) {
  require at >= 0, row >= 0, left >= 0, size > 0, left + size <= width

  spec start = row * width + left
  claim (start <= at < start + size) == (at / width == row and left <= at % width < left + size)
  claim if at / width == row { at % width == left + at - start }
}
