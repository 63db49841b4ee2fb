// Returns a shape's rows, with a slash between them.
fn sketch(form: Form, width: Extent, height: Extent) -> Text {
  sprite = Sprite { form, box: Area { x: 0, y: 0, width, height }, ink: '#' }
  var rows = List<Text>()
  for y in 0..height {
    var pixels = List.filled(width, u8(0))
    line([sprite], '.', 0, y, edit pixels)
    rows.push(pixels.utf8_lossy())
  }

  rows.join("/")
}

test sketch {
  :rectangle, 3, 2 => "###/###"
  :ellipse, 6, 4   => ".####./######/######/.####."
  :diamond, 5, 5   => "..#../.###./#####/.###./..#.."
  :triangle, 5, 3  => "..#../.###./#####"
  :triangle, 1, 1  => "#"
}

// Tests a pixel's center against the shape's equation, with no square roots or rounding.
fn is_inside(sprite: Sprite, x: Int, y: Int) -> Bool {
  w = Int(sprite.box.width)
  h = Int(sprite.box.height)
  u = (2 * (x - sprite.box.x) + 1 - w).abs()
  v = 2 * (y - sprite.box.y) + 1 - h
  u < w and v.abs() < h and match sprite.form {
    :rectangle => true
    :ellipse => u * u * h * h + v * v * w * w <= w * w * h * h
    :diamond => u * h + v.abs() * w <= w * h
    :triangle => 2 * u * h <= w * (v + h)
  }
}

type Near = Int where -10 <= it <= 20
type Small = Int where 1 <= it <= 20
data Placed { form: Form, x: Near, y: Near, width: Small, height: Small }

test "two screens side by side show what the shapes' equations give" (
  shapes: [Placed; 3],
  seam: Small,
) {
  sprites = List.filled_by(3, i => {
    Placed { form, x, y, width, height } = shapes[i]
    Sprite { form, box: Area { x, y, width, height }, ink: u8(i + 1) }
  })

  for y in 0..12 {
    var pixels = [u8(9); 24]
    line(sprites, 0, 0, y, edit pixels[..seam])
    line(sprites, 0, seam, y, edit pixels[seam..])
    for x, pixel in pixels {
      expect pixel == (sprites.last_where(sprite => is_inside(sprite, x, y))?.ink else 0)
    }
  }
}

test "the largest shapes are exact too" {
  box = Area { x: 0, y: 0, width: 32_767, height: 32_767 }
  sprite = Sprite { form: each(Form.all), box, ink: 1 }
  y = each(0, 1, 9000, 16_383, 32_766)
  var pixels = List.filled(32_768, u8(9))
  line([sprite], 0, 0, y, edit pixels)
  expect pixels == List.filled_by(32_768, x => u8(Int(is_inside(sprite, x, y))))
}
