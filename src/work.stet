// How many pixels a console writes for one scene. It clears its screen, and then copies in the part
// of each shape's box that falls on it.
//
// This pairs one screen with every shape, in one scene. src/traffic.stet does many scenes at once.
import ./area { Area, max_extent }
import ./stage { Stage }

type Edge = i32 where -3 * max_extent <= it <= 3 * max_extent

pub type Workload {
  stage: Stage,

  // Nearly always the consoles all want the same scene, whose shapes are then placed just once.
  scene: Int? = none,
  placed: List<Area> = [],
  boxes: Boxes = Boxes {},
}

pub fn Workload.new(take stage: Stage) -> Workload { Workload { stage } }

pub fn Workload.pixels_for(edit self, screen: Area, scene: Int) -> Int {
  if @scene != scene {
    @stage.place(scene, edit @placed)
    @boxes.load(@placed)
    @scene = scene
  }

  @boxes.pixels_for(screen)
}

// A scene's boxes, with a list for each edge so that a vector can take several at once.
type Boxes {
  lefts: List<Edge> = [],
  rights: List<Edge> = [],
  tops: List<Edge> = [],
  bottoms: List<Edge> = [],
}

fn Boxes.load(edit self, boxes: [Area]) {
  fill(edit @lefts, boxes, box => box.x)
  fill(edit @rights, boxes, box => box.x + box.width)
  fill(edit @tops, boxes, box => box.y)
  fill(edit @bottoms, boxes, box => box.y + box.height)
}

fn fill(edit edges: List<Edge>, boxes: [Area], edge_of: fn(Area) -> Int) {
  edges.clear()
  for box in boxes { edges.push(i32(edge_of(box))) }
}

simd fn Boxes.pixels_for(self, screen: Area) -> Int {
  count = @lefts.size
  (lefts, rights, tops, bottoms) =
    (@lefts[..count], @rights[..count], @tops[..count], @bottoms[..count])
  (left, right) = (i32(screen.x), i32(screen.x + screen.width))
  (top, bottom) = (i32(screen.y), i32(screen.y + screen.height))

  var pixels = screen.width * screen.height
  for i in 0..count {
    columns = max(min(rights[i], right) - max(lefts[i], left), 0)
    rows = max(min(bottoms[i], bottom) - max(tops[i], top), 0)
    pixels += columns * rows
  }

  pixels
}
