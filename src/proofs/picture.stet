// Why a band is the wall's picture, whether it's painted or traced.
part of picture

spec fn look_alike(some_sprites: [Sprite], others: [Sprite], background: u8, part: Area) -> Bool {
  every x in part.x..part.x + part.width {
    every y in part.y..part.y + part.height {
      paint.ink_at(some_sprites, background, x, y) == paint.ink_at(others, background, x, y)
    }
  }
}

spec fn is_outline_of(shape: Shape, outline: Outline, outlines: Outlines) -> Bool {
  (outline.step == 0 or outline.start + shape.height <= outlines.size())
    and every row in 0..shape.height {
      outlines.inset(outline, row) == paint.inset(shape.form, shape.width, shape.height, row)
    }
}

spec fn is_over(gap: Layer, x: Int, y: Int) -> Bool {
  gap.left <= x < gap.right and gap.top <= y < gap.bottom
}

// Whether these patches cover just what no screen does, in these columns and rows.
spec fn are_gaps(gaps: [Layer], screens: [Area], width: Int, top: Int, bottom: Int) -> Bool {
  (every gap in gaps {
    gap.ink == gap_ink
      and gap.outline == rectangle
      and gap.right <= width
      and top <= gap.top
      and gap.bottom <= bottom
  })
    and every x in 0..width, y in top..bottom {
      (any gap in gaps { is_over(gap, x, y) }) != (any screen in screens { screen.has(x, y) })
    }
}

spec fn Stencils.suit(self, stage: Stage, screens: [Area]) -> Bool {
  are_gaps(@gaps, screens, stage.width, 0, stage.height)
    and @shapes.size == stage.shapes.size
    and every i, shape in stage.shapes { is_outline_of(shape, @shapes[i], @outlines) }
}

spec fn has_edges_of(levels: [Int], screens: [Area]) -> Bool {
  every screen in screens {
    levels.has(screen.y) and levels.has(screen.y + screen.height)
  }
}

spec fn cuts(level: Int, top: Int, bottom: Int) -> Bool { top < level < bottom }

proof fn join_gaps(
  above: [Layer],
  row: [Layer],
  screens: [Area],
  width: Int,
  top: Int,
  bottom: Int,
) {
  require 0 <= top <= bottom,
    are_gaps(above, screens, width, 0, top),
    are_gaps(row, screens, width, top, bottom)
  claim are_gaps(above + row, screens, width, 0, bottom)
}

// The wall with every screen lit.
spec fn Scenery.lit_ink_at(self, boxes: [Area], x: Int, y: Int) -> u8 {
  is_on_screen = any screen in @screens { screen.has(x, y) }
  if is_on_screen { paint.ink_at(@sprites(boxes), @background, x, y) } else { gap_ink }
}

proof fn gaps_in_front(layers: [Layer], gaps: [Layer], outlines: Outlines, x: Int, y: Int) {
  require every gap in gaps { gap.ink == gap_ink and gap.outline == rectangle }

  spec is_in_gap = any gap in gaps { is_over(gap, x, y) }
  claim if is_in_gap {
    front_ink(layers + gaps, outlines, x, y) == gap_ink
  } else {
    front_ink(layers + gaps, outlines, x, y) == front_ink(layers, outlines, x, y)
  }

  if gaps.size > 0 { gaps_in_front(layers, gaps[..gaps.size - 1], outlines, x, y) }
}

spec fn Scenery.is_made_of(
  self,
  layers: [Layer],
  outlines: Outlines,
  shot: Shot,
  boxes: [Area],
) -> Bool {
  every x in 0..@stage.width, y in 0..@stage.height {
    front_ink(layers, outlines, x, y) == @ink_at(shot, boxes, x, y)
  }
}

spec fn Scenery.is_loaded(self, loaded: Tracer, shot: Shot, boxes: [Area]) -> Bool {
  loaded.width == @stage.width
    and if @stencils is some(stencils) {
      @is_made_of(loaded.layers, stencils.outlines, shot, boxes)
    }
}

proof fn same_strip(
  scenery: Scenery,
  outlines: Outlines,
  layers: [Layer],
  shot: Shot,
  boxes: [Area],
  top: Int,
  rows: Int,
) {
  require scenery.is_made_of(layers, outlines, shot, boxes),
    0 <= top,
    0 <= rows,
    top + rows <= scenery.stage.height
  claim tracer.strip_of(layers, outlines, scenery.stage.width, top, rows)
    == scenery.strip(shot, boxes, top, rows)
}
