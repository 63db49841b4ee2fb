// The wall as it looks in one frame, a band of rows at a time.
//
// The lit screens are all windows on one picture, so that's traced once for the whole wall, with
// the gaps and the blanked screens laid over it. What's too crowded to trace is painted screen by
// screen.
part proofs/picture

import ./area { Area, Coordinate }
import ./lzw { Change }
import ./paint { Sprite }
import ./stage { Shape, Stage }
import ./tracer { Layer, Outline, Outlines, Tracer, band_rows, front_ink, rectangle }

// Every palette starts with the colors of a blanked screen and of the wall between the screens.
pub const blanked_ink = u8(0)
pub const gap_ink = u8(1)

// Past these, the tracer's tables would take a lot of memory, and the painter needs none.
const most_traced_screens = 256
const most_traced_rows = 1 << 20

// All that a frame's picture depends on. The ready signal keeps every lit screen on the one scene.
pub data Shot { scene: Int, is_lit: List<Bool> }

// What the tracer needs that's the same in every frame.
type Stencils { outlines: Outlines, shapes: List<Outline>, gaps: List<Layer> }

pub type Scenery {
  pub readonly stage: Stage,
  screens: List<Area>,
  background: u8,
  inks: List<u8>,  // One for each shape.
  stencils: Stencils?,
}
  claim are_laid_out(@screens, @stage) and @inks.size == @stage.shapes.size
  claim if @stencils is some(stencils) { stencils.suit(@stage, @screens) }

// Whether the screens are all on the wall, and no two share a pixel.
spec fn are_laid_out(screens: [Area], stage: Stage) -> Bool {
  (every screen in screens {
    screen.x >= 0
      and screen.x + screen.width <= stage.width
      and screen.y >= 0
      and screen.y + screen.height <= stage.height
  })
    and every i in 0..screens.size {
      every j in 0..screens.size { i == j or screens[i].is_apart_from(screens[j]) }
    }
}

spec fn Scenery.sprites(self, boxes: [Area]) -> [Sprite] {
  range_list(0, min(boxes.size, @inks.size))
    .map(i => Sprite { form: @stage.shapes[i].form, box: boxes[i], ink: @inks[i] })
}

// What the wall looks like. Every lit screen is a window on the same picture, whatever its place.
spec fn Scenery.ink_at(self, shot: Shot, boxes: [Area], x: Int, y: Int) -> u8 {
  if not any screen in @screens { screen.has(x, y) } { return gap_ink }
  if any i in 0..@screens.size { @screens[i].has(x, y) and shot.is_lit.get(i) == false } {
    return blanked_ink
  }

  paint.ink_at(@sprites(boxes), @background, x, y)
}

// Some of its rows, end to end.
spec fn Scenery.strip(self, shot: Shot, boxes: [Area], top: Int, rows: Int) -> [u8] {
  range_list(0, rows * @stage.width)
    .map(at => @ink_at(shot, boxes, at % @stage.width, top + at / @stage.width))
}

pub fn Scenery.new(
  take stage: Stage,
  take screens: List<Area>,
  background: u8,
  take inks: List<u8>,
) -> Scenery {
  proved require are_laid_out(screens, stage) and inks.size == stage.shapes.size

  stencils = cut_stencils(stage, screens)
  Scenery { stage, screens, background, inks, stencils }
}

fn cut_stencils(stage: Stage, screens: [Area]) -> Stencils? {
  proved require are_laid_out(screens, stage)
  claim if result is some(stencils) { stencils.suit(stage, screens) }

  rows = stage.shapes.sum(shape => if shape.form == :rectangle { 0 } else { Int(shape.height) })
  if screens.size > most_traced_screens or rows > most_traced_rows { return none }

  var outlines = Outlines.new(), shapes = List<Outline>()
  for at, shape in stage.shapes {
    invariant shapes.size == at
    invariant every i in 0..at { is_outline_of(stage.shapes[i], shapes[i], outlines) }

    shapes.push(
      if shape.form == :rectangle {
        rectangle
      } else {
        outlines.add(shape.height, row => paint.inset(shape.form, shape.width, shape.height, row))
      }
    )
  }

  Stencils { outlines, shapes, gaps: gaps_between(screens, stage) }
}

// Covers the wall around the screens, in a row of patches from each top or bottom edge to the next.
fn gaps_between(screens: [Area], stage: Stage) -> List<Layer> {
  proved require are_laid_out(screens, stage)
  claim are_gaps(result, screens, stage.width, 0, stage.height)

  var levels: List<Int> = [0, stage.height], gaps = List<Layer>()
  for at, screen in screens {
    invariant levels.has(0) and levels.has(stage.height) and has_edges_of(levels, screens[..at])
    invariant every level in levels { 0 <= level <= stage.height }

    levels.extend([Int(screen.y), screen.y + screen.height])
  }

  levels.sort()
  levels.dedup()
  prove has_edges_of(levels, screens) and levels.is_sorted()
  prove levels.has(0)
    and levels.has(stage.height)
    and every level in levels { 0 <= level <= stage.height }
  prove levels[0] == 0 and levels[levels.size - 1] == stage.height

  from_left = screens.sorted_by(screen => screen.x)
  prove every screen in from_left { screens.has(screen) }
  for i in 1..levels.size {
    // The wall is covered down to this level.
    invariant are_gaps(gaps, screens, stage.width, 0, levels[i - 1])

    (top, bottom) = (levels[i - 1], levels[i])
    prove every level in levels { level <= top or level >= bottom }
    row = gaps_in_row(from_left, stage.width, top, bottom)
    prove are_gaps(row, screens, stage.width, top, bottom)
    proof join_gaps(gaps, row, screens, stage.width, top, bottom)
    gaps.extend(row)
  }

  gaps
}

fn gaps_in_row(from_left: [Area], width: Size, top: Int, bottom: Int) -> List<Layer> {
  proved require every j in 0..from_left.size {
    every i in 0..j { from_left[i].x <= from_left[j].x }
  }

  proved require every screen in from_left { screen.x >= 0 and screen.x + screen.width <= width }
  proved require every a in from_left {
    every b in from_left { a == b or a.is_apart_from(b) }
  }

  proved require every screen in from_left {
    not cuts(screen.y, top, bottom) and not cuts(screen.y + screen.height, top, bottom)
  }

  claim are_gaps(result, from_left, width, top, bottom)

  var gaps = List<Layer>(), left = 0
  for at, screen in from_left {
    invariant 0 <= left <= width and are_gaps(gaps, from_left, left, top, bottom)
    invariant left == 0 or any i in 0..at {
      from_left[i].has(left - 1, top) and left == from_left[i].x + from_left[i].width
    }

    invariant every i in 0..at {
      not from_left[i].has(from_left[i].x, top) or from_left[i].x + from_left[i].width <= left
    }

    if not (screen.y <= top < screen.y + screen.height) { continue }
    if left < screen.x { gaps.push(patch(left, screen.x, top, bottom, gap_ink)) }
    left = screen.x + screen.width
  }

  if left < width { gaps.push(patch(left, width, top, bottom, gap_ink)) }
  gaps
}

fn patch(left: Int, right: Int, top: Int, bottom: Int, ink: u8) -> Layer {
  Layer {
    left: i32(left),
    right: i32(right),
    top: i32(top),
    bottom: i32(bottom),
    ink,
    outline: rectangle,
  }
}

fn layer_in(box: Area, ink: u8, outline: Outline) -> Layer {
  Layer { ..patch(box.x, box.x + box.width, box.y, box.y + box.height, ink), outline }
}

// Passes each band of the picture to `add`, as its changes and its number of pixels.
pub fn Scenery.scan<E>(self, shot: Shot, edit tracer: Tracer, add: fn([Change], Size) fails E) {
  require tracer.width == @stage.width

  var boxes = List<Area>(), changes = List<Change>()
  @stage.place(shot.scene, edit boxes)
  if @stencils is some(stencils) { tracer.load(@layers(stencils, shot, boxes)) }
  for top in 0..@stage.height by band_rows {
    rows = min(@stage.height - top, band_rows)
    @find_band(shot, boxes, top, rows, edit tracer, edit changes)
    add(changes, rows * @stage.width)
  }
}

fn Scenery.find_band(
  self,
  shot: Shot,
  boxes: [Area],
  top: Coordinate,
  rows: Size,
  edit tracer: Tracer,
  edit changes: List<Change>,
) {
  proved require @stage.has_boxes(boxes) and @is_loaded(tracer, shot, boxes)
  proved require 0 <= top and top + rows <= @stage.height
  claim @is_loaded(tracer, shot, boxes)

  // Traced or painted, a band has just the pixels of the wall, with no column repeated or left out.
  claim lzw.marks(changes, @strip(shot, boxes, top, rows))

  proof if @stencils is some(stencils) {
    same_strip(self, stencils.outlines, tracer.layers, shot, boxes, top, rows)
  }

  is_traced =
    @stencils is some(stencils) and tracer.trace(stencils.outlines, u16(top), rows, edit changes)
  if not is_traced { @paint_band(shot, boxes, top, rows, edit changes) }
}

fn Scenery.layers(self, stencils: Stencils, shot: Shot, boxes: [Area]) -> List<Layer> {
  proved require @stage.has_boxes(boxes) and stencils.suit(@stage, @screens)
  claim @is_made_of(result, stencils.outlines, shot, boxes)

  var layers = List<Layer>()
  layers.reserve(1 + boxes.size + stencils.gaps.size + @screens.size)
  layers.push(patch(0, @stage.width, 0, @stage.height, @background))
  for i, box in boxes {
    invariant every x in 0..@stage.width, y in 0..@stage.height {
      front_ink(layers, stencils.outlines, x, y)
        == paint.ink_at(@sprites(boxes)[..i], @background, x, y)
    }

    layers.push(layer_in(box, @inks[i], stencils.shapes[i]))
  }

  prove every x in 0..@stage.width, y in 0..@stage.height {
    front_ink(layers + stencils.gaps, stencils.outlines, x, y) == @lit_ink_at(boxes, x, y)
  } by {
    gaps_in_front(layers, stencils.gaps, stencils.outlines, x, y)
  }

  layers.extend(stencils.gaps)
  for i, screen in @screens {
    invariant every x in 0..@stage.width, y in 0..@stage.height {
      is_blanked = any j in 0..i { @screens[j].has(x, y) and shot.is_lit.get(j) == false }
      front_ink(layers, stencils.outlines, x, y)
        == if is_blanked { blanked_ink } else { @lit_ink_at(boxes, x, y) }
    }

    if not shot.is_lit[i] { layers.push(layer_in(screen, blanked_ink, rectangle)) }
  }

  layers
}

// Has each screen that these rows cross paint its own lines of them.
fn Scenery.paint_band(
  self,
  shot: Shot,
  boxes: [Area],
  top: Coordinate,
  rows: Size,
  edit changes: List<Change>,
) {
  proved require @stage.has_boxes(boxes)
  claim lzw.marks(changes, @strip(shot, boxes, top, rows))

  width = Int(@stage.width)
  var band = List.filled(rows * width, gap_ink), sprites = List<Sprite>()
  for i, screen in @screens {
    invariant every at, ink in band {
      (x, y) = (at % width, top + at / width)
      ink
        == if any j in 0..i { @screens[j].has(x, y) } {
          @ink_at(shot, boxes, x, y)
        } else {
          gap_ink
        }
    }

    (from, to) = (max(screen.y, top), min(screen.y + screen.height, top + rows))
    if from >= to { continue }

    @find_sprites(boxes, Area { ..screen, y: from, height: to - from }, edit sprites)
    spec before = band
    for y in from..to {
      invariant every at, ink in band {
        (x, row) = (at % width, top + at / width)
        ink
          == if screen.has(x, row) and row < y { @ink_at(shot, boxes, x, row) } else { before[at] }
      }

      start = (y - top) * width + screen.x

      @paint_line(shot, proof_only(boxes), sprites, i, y, edit band[start..start + screen.width])
    }
  }

  changes.clear()
  lzw.find_changes(band, edit changes)
}

// Replaces `sprites` with those whose boxes are on this part of the wall.
fn Scenery.find_sprites(self, boxes: [Area], part: Area, edit sprites: List<Sprite>) {
  proved require @stage.has_boxes(boxes)
  claim look_alike(sprites, @sprites(boxes), @background, part)

  sprites.clear()
  for i, box in boxes {
    if part.shared_pixels(box) > 0 {
      sprites.push(Sprite { form: @stage.shapes[i].form, box, ink: @inks[i] })
    }
  }
}

inline fn Scenery.paint_line(
  self,
  shot: Shot,
  boxes: ProofOnly<List<Area>>,
  sprites: [Sprite],
  index: Size,
  y: Coordinate,
  edit pixels: [u8],
) {
  proved require index < @screens.size and pixels.size == @screens[index].width
  spec screen = @screens[index]
  proved require screen.has(screen.x, y)
  proved require look_alike(sprites, @sprites(boxes), @background, Area { ..screen, y, height: 1 })
  claim every i, ink in pixels { ink == @ink_at(shot, boxes, screen.x + i, y) }

  if shot.is_lit[index] {
    paint.line(sprites, @background, @screens[index].x, y, edit pixels)
  } else {
    pixels.fill(blanked_ink)
  }
}
