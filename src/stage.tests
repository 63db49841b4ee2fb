import ./color { black }

const dot = Shape { form: :rectangle, color: black, x: 1, y: 0, width: 2, height: 1 }

// Returns the shape's box in this scene, on a wall of 5 by 5 pixels with 10 pulses a second.
fn box_at(shape: Shape, scene: Int) -> Area {
  var boxes = List<Area>()
  Stage.new(5, 5, 10, [shape]).place(scene, edit boxes)
  boxes[0]
}

fn columns(shape: Shape) -> List<Int> { List.filled_by(9, scene => Int(box_at(shape, scene).x)) }

test "a shape that wraps leaves the wall before it comes back" {
  expect columns(Shape { ..dot, speed_x: 10 }) == [1, 2, 3, 4, -2, -1, 0, 1, 2]
  expect columns(Shape { ..dot, speed_x: -10 }) == [1, 0, -1, -2, 4, 3, 2, 1, 0]
}

test "a shape that starts further out has a longer lap, and comes in when it gets to the wall" {
  expect columns(Shape { ..dot, x: -4, speed_x: 20 }) == [-4, -2, 0, 2, 4, -3, -1, 1, 3]

  // The lap is 10, so this is at 8, 6, 4 and so on.
  expect columns(Shape { ..dot, x: 8, speed_x: -20 }) == [-2, -4, 4, 2, 0, -2, -4, 4, 2]
}

// The lap along one side of the wall, from the start and size of each shape that wraps that way.
fn lap_of(wall: Int, boxes: [(Int, Int)]) -> Int {
  rooms = boxes.flat_map(((start, size)) => copy [size, -start, start + size - wall][..])
  wall + (rooms.max() else 0)
}

// Whether a shape is a whole number of laps from where it has traveled to, in the lap that ends at
// the wall's far edge.
fn is_on_lap(position: Int, traveled: Int, wall: Int, lap: Int) -> Bool {
  (position - traveled) % lap == 0 and wall - lap <= position < wall
}

test "the shapes that wrap share the lap that the furthest or largest of them needs" (
  width: WallExtent,
  height: WallExtent,
  shapes: List<Shape>,
  scene: u32,
) {
  wrapping = shapes.filter(shape => shape.edge == :wrap)
  across = wrapping.filter(shape => shape.speed_x != 0)
  down = wrapping.filter(shape => shape.speed_y != 0)
  lap_x = lap_of(width, across.map(shape => (Int(shape.x), Int(shape.width))))
  lap_y = lap_of(height, down.map(shape => (Int(shape.y), Int(shape.height))))

  var boxes = List<Area>()
  Stage.new(width, height, 1, shapes).place(scene, edit boxes)
  for i, shape in shapes {
    if shape.edge != :wrap { continue }
    (x, y) = (shape.x + shape.speed_x * Int(scene), shape.y + shape.speed_y * Int(scene))
    expect if shape.speed_x == 0 { boxes[i].x == x } else { is_on_lap(boxes[i].x, x, width, lap_x) }
    expect if shape.speed_y == 0 {
      boxes[i].y == y
    } else {
      is_on_lap(boxes[i].y, y, height, lap_y)
    }
  }
}

test "the longest lap has room for every place on it" {
  largest = Shape { ..dot, x: 65_534, width: 32_767, speed_x: -32_767 }
  var boxes = List<Area>()
  Stage.new(1, 1, 1, [largest, Shape { ..dot, x: 1, speed_x: 1 }]).place(0, edit boxes)
  expect boxes.map(box => box.x) == [-32_767, -98_300]
}

test "shapes with the same speed stay together as they wrap" (laps: u16) {
  small = Shape { ..dot, speed_x: 10, speed_y: -10 }
  stage = Stage.new(5, 5, 10, [small, Shape { ..small, x: 2, y: 1, width: 3, height: 3 }])
  var boxes = List<Area>()
  stage.place(8 * Int(laps), edit boxes)
  expect boxes.map(box => (box.x, box.y)) == [(1, 0), (2, 1)]
}

test "a shape that bounces turns back at the edges" {
  expect columns(Shape { ..dot, speed_x: 10, edge: :bounce }) == [1, 2, 3, 2, 1, 0, 1, 2, 3]
  expect columns(Shape { ..dot, speed_x: -10, edge: :bounce }) == [1, 0, 1, 2, 3, 2, 1, 0, 1]
  expect box_at(Shape { ..dot, x: 0, width: 5, speed_x: 10, edge: :bounce }, 7).x == 0
  expect box_at(Shape { ..dot, speed_y: 10, edge: :bounce }, 5).y == 3
}

test "a slow shape moves every few scenes, and a still one stays wherever it's put" {
  expect columns(Shape { ..dot, speed_x: 3 }) == [1, 1, 1, 1, 2, 2, 2, 3, 3]
  expect box_at(Shape { ..dot, x: -50, edge: each(Edge.all) }, 1000).x == -50
}

test "a bouncing shape never leaves the wall or jumps" (speed: Speed, scene: u32) {
  shape = Shape { ..dot, speed_x: speed, edge: :bounce }
  x = box_at(shape, scene).x
  expect 0 <= x <= 3
  expect (box_at(shape, Int(scene) + 1).x - x).abs() <= speed.abs().ceil_div(10)
}

test "a shape has to start inside the edges that it bounces between" {
  stage = Stage.new(5, 5, 10, [])
  bouncing = Shape { ..dot, speed_x: 1, edge: :bounce }
  expect stage.has_room_for(Shape { ..bouncing, x: each(0, 3), y: -9 })
  expect not stage.has_room_for(Shape { ..bouncing, x: each(-1, 4) })
  expect not stage.has_room_for(Shape { ..bouncing, y: 5, speed_y: -1 })
  expect stage.has_room_for(Shape { ..bouncing, x: 4, edge: :wrap })
}
