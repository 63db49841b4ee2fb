// Paints a scene one line at a time, as a console scans it out. A pixel is an index into a palette.
//
// Shapes are measured on the wall and only then cut to a screen, so nothing about a pixel depends
// on which screen it's on. That's what makes the seams invisible.
import ./area { Area, Coordinate, Extent }
import ./stage { Form }

// A shape as it is in one scene.
pub data Sprite { form: Form, box: Area, ink: u8 }

// How many pixels at each end of a box's row are outside its shape. A pixel belongs to the shape if
// its center does.
pub fn inset(form: Form, width: Extent, height: Extent, row: Int) -> Int {
  require 0 <= row < height
  claim 0 <= result <= width / 2

  // These two are distances from the middle of the box, in half pixels.
  down = (2 * row + 1 - height).abs()
  reach = match form {
    :rectangle => width
    :ellipse => leg(width * height, width * down) / height
    :diamond => width * (height - down) / height
    :triangle => width * (2 * row + 1) / (2 * height)
  }

  (width - reach) / 2
}

// The other short side of a right triangle, rounded down.
fn leg(hypotenuse: Int, side: Int) -> Int {
  require 0 <= side <= hypotenuse
  claim 0 <= result <= hypotenuse

  (hypotenuse * hypotenuse - side * side).isqrt()
}

pub spec fn Sprite.covers(self, x: Int, y: Int) -> Bool {
  if not @box.has(x, y) { return false }
  margin = inset(@form, @box.width, @box.height, y - @box.y)
  @box.x + margin <= x < @box.x + @box.width - margin
}

// The one picture that the whole wall shows. Later sprites are in front.
pub spec fn ink_at(sprites: [Sprite], background: u8, x: Int, y: Int) -> u8 {
  front = sprites.last() else return background
  if front.covers(x, y) { front.ink } else { ink_at(sprites[..sprites.size - 1], background, x, y) }
}

// Paints a screen's line, which starts at (left, y) on the wall.
pub fn line(sprites: [Sprite], background: u8, left: Coordinate, y: Coordinate, edit pixels: [u8]) {
  // The line is a window on the wall's picture, with no column repeated or left out.
  claim every i in 0..pixels.size { pixels[i] == ink_at(sprites, background, left + i, y) }

  pixels.fill(background)
  for sprite in sprites { sprite.paint(left, y, edit pixels) }
}

fn Sprite.paint(self, left: Coordinate, y: Coordinate, edit pixels: [u8]) {
  claim every i in 0..pixels.size {
    pixels[i] == if @covers(left + i, y) { @ink } else { (old pixels)[i] }
  }

  start = @box.x - left
  if not (@box.y <= y < @box.y + @box.height and -@box.width < start < pixels.size) { return }
  margin = inset(@form, @box.width, @box.height, y - @box.y)
  from = max(start + margin, 0)
  to = min(start + @box.width - margin, pixels.size)
  if from < to { pixels[from..to].fill(@ink) }
}
