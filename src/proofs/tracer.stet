// Why tracing finds just the changes of ink that the layers make.
part of tracer

// What one layer has of one row. It's empty if `from` is `to`.
spec data Span { from: Int, to: Int, ink: u8 }

spec fn Span.covers(self, x: Int) -> Bool { @from <= x < @to }

spec fn span_ink(spans: [Span], x: Int) -> u8? {
  front = spans.last() else return none
  if front.covers(x) { front.ink } else { span_ink(spans[..spans.size - 1], x) }
}

// A layer of the band in one lane, as it is before its turn.
spec fn Tracer.span(self, index: Int, k: Int) -> Span {
  if not (0 <= index < max_layers and 0 <= k < lanes) { return Span { from: 0, to: 0, ink: 0 } }
  from = @starts[index][k]
  Span { from, to: from + max(@widths[index][k] - 1, 0), ink: @inks[index] }
}

spec fn Tracer.spans(self, count: Int, k: Int) -> [Span] {
  range_list(0, count).map(index => @span(index, k))
}

// Whether the band has this many layers, none of which has had its turn.
spec fn Tracer.is_fresh(self, count: Int) -> Bool {
  0 <= count <= max_layers and every index in 0..count {
    @effects[index] == hidden and every k in 0..lanes {
      span = @span(index, k)
      @widths[index][k] == 0
        or (@lefts[index] <= span.from < span.to <= min(@rights[index], @width))
    }
  }
}

spec fn Tracer.has_spans_of(
  self,
  layers: [Layer],
  outlines: Outlines,
  top: Int,
  count: Int,
) -> Bool {
  every k in 0..lanes {
    every x in 0..@width {
      span_ink(@spans(count, k), x) == front_ink(layers, outlines, x, top + k)
    }
  }
}

spec fn Tracer.has_added(
  self,
  before: Tracer,
  index: Int,
  layer: Layer,
  outlines: Outlines,
  top: Int,
) -> Bool {
  @width == before.width and @layers == before.layers and every k in 0..lanes {
    (every i in 0..index { @span(i, k) == before.span(i, k) })
      and @span(index, k).ink == layer.ink
      and every x in 0..@width {
        @span(index, k).covers(x) == layer.covers(outlines, x, top + k)
      }
  }
}

spec fn Layer.crosses(self, top: Int) -> Bool { @top < top + band_rows and @bottom > top }

proof fn only_those_in_sight(layers: [Layer], outlines: Outlines, width: Int, x: Int, y: Int) {
  require 0 <= x < width
  claim front_ink(layers.filter(layer => layer.right > 0 and layer.left < width), outlines, x, y)
    == front_ink(layers, outlines, x, y)

  if layers.size > 0 {
    only_those_in_sight(layers[..layers.size - 1], outlines, width, x, y)
  }
}

// Layers that don't cover a pixel make no difference to it.
pub proof fn shows_through(
  layers: [Layer],
  outlines: Outlines,
  x: Int,
  y: Int,
  from: Int,
  to: Int,
) {
  require 0 <= from <= to <= layers.size,
    every i in from..to { not layers[i].covers(outlines, x, y) }
  claim front_ink(layers[..to], outlines, x, y) == front_ink(layers[..from], outlines, x, y)
  decreases to

  if from < to { shows_through(layers, outlines, x, y, from, to - 1) }
}

proof fn skip_layers(tracer: Tracer, outlines: Outlines, top: Int, count: Int, from: Int, to: Int) {
  require 0 <= from <= to <= tracer.layers.size,
    every i in from..to { not tracer.layers[i].crosses(top) }
  require tracer.has_spans_of(tracer.layers[..from], outlines, top, count)
  claim tracer.has_spans_of(tracer.layers[..to], outlines, top, count)

  prove every k in 0..lanes, x in 0..tracer.width {
    front_ink(tracer.layers[..to], outlines, x, top + k)
      == front_ink(tracer.layers[..from], outlines, x, top + k)
  } by {
    shows_through(tracer.layers, outlines, x, top + k, from, to)
  }
}

proof fn next_layer(
  before: Tracer,
  after: Tracer,
  outlines: Outlines,
  top: Int,
  count: Int,
  index: Int,
) {
  require 0 <= index < before.layers.size, count >= 0
  require before.has_spans_of(before.layers[..index], outlines, top, count)
  require after.has_added(before, count, before.layers[index], outlines, top)
  claim after.has_spans_of(after.layers[..index + 1], outlines, top, count + 1)

  prove every k in 0..lanes {
    after.spans(count + 1, k) == before.spans(count, k) + [after.span(count, k)]
  }
}
