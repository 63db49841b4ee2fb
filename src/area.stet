// Rectangles of pixels on the wall, whose origin is at the top left.

pub const max_extent = 32_767

pub type Extent = Int where 1 <= it <= max_extent

// This has room for the largest wall, and left of it or above it, for the longest lap of a shape.
pub type Coordinate = Int where -3 * max_extent <= it <= 2 * max_extent

pub data Area { x: Coordinate, y: Coordinate, width: Extent, height: Extent }

// The right and bottom edges aren't included, so two areas that touch have no pixel in common.
pub spec fn Area.has(self, x: Int, y: Int) -> Bool {
  @x <= x < @x + @width and @y <= y < @y + @height
}

pub spec fn Area.is_apart_from(self, other: Area) -> Bool {
  @x + @width <= other.x
    or other.x + other.width <= @x
    or @y + @height <= other.y
    or other.y + other.height <= @y
}

pub fn Area.shared_pixels(self, other: Area) -> Int {
  claim every x: Int, y: Int {
    if @has(x, y) and other.has(x, y) { result > 0 }
  }

  claim if result > 0 {
    @has(max(@x, other.x), max(@y, other.y)) and other.has(max(@x, other.x), max(@y, other.y))
  }

  columns = min(@x + @width, other.x + other.width) - max(@x, other.x)
  rows = min(@y + @height, other.y + other.height) - max(@y, other.y)
  max(columns, 0) * max(rows, 0)
}

test "areas that only touch share nothing" {
  square = Area { x: 0, y: 0, width: 4, height: 4 }
  expect square.shared_pixels(Area { ..square, x: 4 }) == 0
  expect square.shared_pixels(Area { ..square, x: 3, y: -2 }) == 2
  expect square.shared_pixels(Area { ..square, x: 9, y: 9 }) == 0
}
