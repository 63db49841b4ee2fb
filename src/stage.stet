// The moving shapes. Where each one is follows from the scene number alone, so a console that has
// fallen behind can skip straight to any scene.
import json { Json }
import ./area { Area, Coordinate, Extent, max_extent }
import ./color { Color }

pub type PulseRate = Int where 1 <= it <= 1000  // In pulses a second.
pub type WallExtent = Int where 1 <= it <= 2 * max_extent

// Where a show may put a shape.
pub type Start = Int where -2 * max_extent <= it <= 2 * max_extent

// The part of a lap that's off the wall.
pub type Margin = Int where 1 <= it <= 3 * max_extent

// In pixels a second, while the wall shows a new scene at every pulse.
pub type Speed = Int where -max_extent <= it <= max_extent

pub type Form = rectangle | ellipse | diamond | triangle

// What a shape does at the wall's edge.
pub type Edge =
  | wrap    // It goes all the way out, and comes in from the other side.
  | bounce  // It turns back as it touches the edge.

pub data Shape is Json {
  form: Form,
  color: Color,
  x: Start,
  y: Start,
  width: Extent,
  height: Extent,
  speed_x: Speed = 0,
  speed_y: Speed = 0,
  edge: Edge = :wrap,
}

pub type Stage {
  pub readonly width: WallExtent,
  pub readonly height: WallExtent,
  pub readonly rate: PulseRate,
  pub readonly shapes: List<Shape>,

  // The room out of sight for shapes that wrap. It's the same for all of them, so that the parts of
  // a figure come around together.
  margin_x: Margin,
  margin_y: Margin,
}
  claim every shape in @shapes {
    shape.edge != :wrap
      or ((shape.speed_x == 0 or @margin_x >= margin_for(shape.x, shape.width, @width))
        and (shape.speed_y == 0 or @margin_y >= margin_for(shape.y, shape.height, @height)))
  }

// The room that a shape needs to go all the way out, and to start as far out as it's put.
fn margin_for(start: Start, size: Extent, wall: WallExtent) -> Margin {
  max(size, max(-start, start + size - wall))
}

pub fn Stage.new(
  width: WallExtent,
  height: WallExtent,
  rate: PulseRate,
  take shapes: List<Shape>,
) -> Stage {
  var margin_x: Margin = 1, margin_y: Margin = 1
  for shape in shapes {
    if shape.edge != :wrap { continue }
    if shape.speed_x != 0 {
      margin_x = max(margin_x, margin_for(shape.x, shape.width, width))
    }

    if shape.speed_y != 0 {
      margin_y = max(margin_y, margin_for(shape.y, shape.height, height))
    }
  }

  Stage { width, height, rate, shapes, margin_x, margin_y }
}

// A shape can only bounce between two edges if it starts between them.
pub fn Stage.has_room_for(self, shape: Shape) -> Bool {
  shape.edge == :wrap
    or ((shape.speed_x == 0 or 0 <= shape.x <= @width - shape.width)
      and (shape.speed_y == 0 or 0 <= shape.y <= @height - shape.height))
}

// Whether there's a box for each shape, of that shape's size.
pub spec fn Stage.has_boxes(self, boxes: [Area]) -> Bool {
  boxes.size == @shapes.size and every i, box in boxes {
    box.width == @shapes[i].width and box.height == @shapes[i].height
  }
}

// Whether the wall looks as it would with the shape just where the show puts it.
spec fn Stage.looks_as_put(self, shape: Shape, box: Area) -> Bool {
  put = Area { x: shape.x, y: shape.y, width: shape.width, height: shape.height }
  box == put or (@is_out_of_sight(box) and @is_out_of_sight(put))
}

spec fn Stage.is_out_of_sight(self, box: Area) -> Bool {
  box.x + box.width <= 0 or box.x >= @width or box.y + box.height <= 0 or box.y >= @height
}

// Replaces `boxes` with the bounding box of each shape in this scene.
pub fn Stage.place(self, scene: Int, edit boxes: List<Area>) {
  claim @has_boxes(boxes)
  claim every i, shape in @shapes {
    if scene == 0 and @has_room_for(shape) { @looks_as_put(shape, boxes[i]) }
  }

  boxes.clear()
  for shape in @shapes {
    (x, y) = @axes(shape)
    boxes.push(Area { x: x.position(scene), y: y.position(scene), width: x.size, height: y.size })
  }
}

// A shape's motion across or down the wall.
pub data Axis {
  start: Start,
  size: Extent,
  speed: Speed,
  edge: Edge,
  wall: WallExtent,
  margin: Margin,
  rate: PulseRate,
}

pub fn Stage.axes(self, shape: Shape) -> (Axis, Axis) {
  x = Axis {
    start: shape.x,
    size: shape.width,
    speed: shape.speed_x,
    edge: shape.edge,
    wall: @width,
    margin: @margin_x,
    rate: @rate,
  }

  y = Axis {
    ..x,
    start: shape.y,
    size: shape.height,
    speed: shape.speed_y,
    wall: @height,
    margin: @margin_y,
  }

  (x, y)
}

pub fn Axis.travel(self, scene: Int) -> Int { @speed * scene / @rate }

pub fn Axis.position(self, scene: Int) -> Coordinate {
  if @speed == 0 { return @start }
  unbounded = @start + @travel(scene)
  match @edge {
    :wrap => (unbounded + @margin).floor_mod(@wall + @margin) - @margin
    :bounce => {
      room = @wall - @size
      if room == 0 { 0 } else { room - (unbounded.floor_mod(2 * room) - room).abs() }
    }
  }
}
