import random
import ./area { Area }
import ./paint { Sprite }
import ./stage { Form }

const height = 40

// Returns the picture's inks, or none if a band is too crowded.
fn traced(sprites: [Sprite], width: u16) -> List<u8>? {
  var outlines = Outlines.new()
  var layers: List<Layer> = [
    Layer { left: 0, right: width, top: 0, bottom: height, ink: 0, outline: rectangle },
  ]

  for sprite in sprites {
    box = sprite.box
    layers.push(Layer {
      left: i32(box.x),
      right: i32(box.x + box.width),
      top: i32(box.y),
      bottom: i32(box.y + box.height),
      ink: sprite.ink,
      outline: outlines.add(
        box.height,
        row => paint.inset(sprite.form, box.width, box.height, row),
      ),
    })
  }

  var tracer = Tracer.new(width), changes = List<Change>(), inks = List<u8>()
  tracer.load(layers)
  for top in 0..height by band_rows {
    rows = min(height - top, band_rows)
    if not tracer.trace(outlines, u16(top), rows, edit changes) { return none }
    for i, change in changes {
      end = if i + 1 < changes.size { Int(changes[i + 1] >> 8) } else { rows * Int(width) }
      expect end > change >> 8
      inks.grow_by(end - Int(change >> 8), u8.wrap(change))
    }
  }

  inks
}

fn painted(sprites: [Sprite], width: u16) -> List<u8> {
  var inks = List.filled(Int(width) * height, u8(0))
  for y in 0..height { paint.line(sprites, 0, 0, y, edit inks.chunk(y, width)) }
  inks
}

fn scatter(seed: Int, count: Size, width: u16, largest: Int) -> List<Sprite> {
  var rng = random.new(seed), sprites = List<Sprite>()
  for _ in 0..count {
    box = Area {
      x: rng.below(width + 10) - 10,
      y: rng.below(height + 20) - 20,
      width: 1 + rng.below(largest),
      height: 1 + rng.below(30),
    }

    sprites.push(Sprite { form: Form.all[rng.below(4)], box, ink: u8(255 - rng.below(6)) })
  }

  sprites
}

type Count = Int where 0 <= it <= 60
type Width = u16 where 1 <= it <= 100

test "tracing gives the pixels that painting does" (seed: u16, count: Count, width: Width) {
  sprites = scatter(seed, count, width, 40)
  expect traced(sprites, width) == painted(sprites, width)
}

test "tracing gives the pixels that painting does with many layers, and on the widest wall" {
  (count, width, largest) = each((130, u16(20), 60), (40, u16(65_524), 32_767))
  sprites = scatter(each(1..4), count, width, largest)
  expect traced(sprites, width) == painted(sprites, width)
}

test "a band with too many layers or edges is left to the painter" {
  fence = List.filled_by(300, i => {
    Sprite { form: :rectangle, box: Area { x: 1 + 2 * i, y: 0, width: 1, height }, ink: 1 }
  })

  expect traced(fence[..64], 128) == painted(fence[..64], 128)
  expect traced(fence[..each(64, 65, 255)], 600) is none

  pile = List.filled(256, fence[0])
  expect traced(pile[..255], 9) == painted(pile, 9)
  expect traced(pile, 9) is none
}
