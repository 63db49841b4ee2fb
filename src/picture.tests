import random
import ./color { black }
import ./stage { Form, Shape }

fn scanned(scenery: Scenery, shot: Shot) -> List<u8> {
  var tracer = Tracer.new(u16(scenery.stage.width)), inks = List<u8>()
  scenery.scan(shot, edit tracer, (changes, pixels) => {
    for i, change in changes {
      end = if i + 1 < changes.size { Int(changes[i + 1] >> 8) } else { Int(pixels) }
      inks.grow_by(end - Int(change >> 8), u8.wrap(change))
    }
  })

  inks
}

// The plain version, in which every screen paints every shape on each of its lines.
fn painted(scenery: Scenery, shot: Shot) -> List<u8> {
  stage = scenery.stage
  var boxes = List<Area>(), inks = List.filled(stage.width * stage.height, gap_ink)
  stage.place(shot.scene, edit boxes)
  sprites = List.filled_by(boxes.size, i => {
    Sprite { form: stage.shapes[i].form, box: boxes[i], ink: scenery.inks[i] }
  })

  for i, screen in scenery.screens {
    for y in screen.y..screen.y + screen.height {
      edit pixels = inks.chunk(y, stage.width)[screen.x..screen.x + screen.width]
      paint.line(sprites, scenery.background, screen.x, y, edit pixels)
      if not shot.is_lit[i] { pixels.fill(blanked_ink) }
    }
  }

  inks
}

// Each screen is somewhere in its own cell of a grid, whose cells are `spacing` larger than it.
fn check(seed: Int, columns: Int, screen_count: Size, side: Int, spacing: Int, shape_count: Size) {
  var rng = random.new(seed), screens = List<Area>(), shapes = List<Shape>(), inks = List<u8>()
  var is_lit = List<Bool>(), width = 1, height = 1
  for i in reverse 0..screen_count {
    x = i % columns * (side + spacing) + rng.below(spacing + 1)
    y = i / columns * (side + spacing) + rng.below(spacing + 1)
    screens.push(Area { x, y, width: side, height: side })
    is_lit.push(rng.below(4) > 0)
    (width, height) = (max(width, x + side), max(height, y + side))
  }

  for _ in 0..shape_count {
    inks.push(u8(rng.below(9)))
    shapes.push(Shape {
      form: Form.all[rng.below(4)],
      color: black,
      x: rng.below(width + 20) - 20,
      y: rng.below(height + 20) - 20,
      width: 1 + rng.below(30),
      height: 1 + rng.below(30),
      speed_x: rng.below(99) - 49,
      speed_y: rng.below(99) - 49,
    })
  }

  scenery = Scenery.new(Stage.new(width, height, 50, shapes), screens, 2, inks)
  shot = Shot { scene: rng.below(1000), is_lit }
  expect scanned(scenery, shot) == painted(scenery, shot)
}

type Few = Int where 1 <= it <= 20
type Spacing = Int where 0 <= it <= 3

test "a frame is what each screen would paint by itself" (
  seed: u16,
  screens: Few,
  side: Few,
  spacing: Spacing,
  shapes: u8,
) {
  check(seed, 4, screens, side, spacing, shapes / 4)
}

test "a frame with too many screens or shapes to trace is what each screen would paint" {
  (columns, screens, side, shapes) = each((20, 300, 3, 20), (4, 12, 20, 700), (9, 9, 40, 400))
  check(1, columns, screens, side, each(0, 2), shapes)
}
