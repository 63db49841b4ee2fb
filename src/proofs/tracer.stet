// Why tracing finds just the changes of ink that the layers make.
part of tracer

// What one layer has of one row. It's empty if `from` is `to`.
spec data Span { from: Int, to: Int, ink: u8 }

spec fn Span.covers(self, x: Int) -> Bool { @from <= x < @to }

spec fn span_ink(spans: [Span], x: Int) -> u8? {
  front = spans.last() else return none
  if front.covers(x) { front.ink } else { span_ink(spans[..spans.size - 1], x) }
}

// A layer of the band in one lane, as it is before its turn.
spec fn Tracer.span(self, index: Int, k: Int) -> Span {
  if not (0 <= index < max_layers and 0 <= k < lanes) { return Span { from: 0, to: 0, ink: 0 } }
  from = @starts[index][k]
  Span { from, to: from + max(@widths[index][k] - 1, 0), ink: @inks[index] }
}

spec fn Tracer.spans(self, count: Int, k: Int) -> [Span] {
  range_list(0, count).map(index => @span(index, k))
}

// Whether the band has this many layers, none of which has had its turn.
spec fn Tracer.is_fresh(self, count: Int) -> Bool {
  0 <= count <= max_layers and every index in 0..count {
    @effects[index] == hidden and every k in 0..lanes {
      span = @span(index, k)
      @widths[index][k] == 0
        or (@lefts[index] <= span.from < span.to <= min(@rights[index], @width))
    }
  }
}

spec fn Tracer.has_spans_of(
  self,
  layers: [Layer],
  outlines: Outlines,
  top: Int,
  count: Int,
) -> Bool {
  every k in 0..lanes {
    every x in 0..@width {
      span_ink(@spans(count, k), x) == front_ink(layers, outlines, x, top + k)
    }
  }
}

spec fn Tracer.has_added(
  self,
  before: Tracer,
  index: Int,
  layer: Layer,
  outlines: Outlines,
  top: Int,
) -> Bool {
  @width == before.width and @layers == before.layers and every k in 0..lanes {
    (every i in 0..index { @span(i, k) == before.span(i, k) })
      and @span(index, k).ink == layer.ink
      and every x in 0..@width {
        @span(index, k).covers(x) == layer.covers(outlines, x, top + k)
      }
  }
}

spec fn Layer.crosses(self, top: Int) -> Bool { @top < top + band_rows and @bottom > top }

proof fn only_those_in_sight(layers: [Layer], outlines: Outlines, width: Int, x: Int, y: Int) {
  require 0 <= x < width
  claim front_ink(layers.filter(layer => layer.right > 0 and layer.left < width), outlines, x, y)
    == front_ink(layers, outlines, x, y)

  if layers.size > 0 {
    only_those_in_sight(layers[..layers.size - 1], outlines, width, x, y)
  }
}

proof fn skip_layers(tracer: Tracer, outlines: Outlines, top: Int, count: Int, from: Int, to: Int) {
  require 0 <= from <= to <= tracer.layers.size,
    every i in from..to { not tracer.layers[i].crosses(top) }
  require tracer.has_spans_of(tracer.layers[..from], outlines, top, count)
  claim tracer.has_spans_of(tracer.layers[..to], outlines, top, count)
}

proof fn next_layer(
  before: Tracer,
  after: Tracer,
  outlines: Outlines,
  top: Int,
  count: Int,
  index: Int,
) {
  require 0 <= index < before.layers.size, count >= 0
  require before.has_spans_of(before.layers[..index], outlines, top, count)
  require after.has_added(before, count, before.layers[index], outlines, top)
  claim after.has_spans_of(after.layers[..index + 1], outlines, top, count + 1)
}

spec fn Span.touches(self, x: Int) -> Bool { @from < @to and @from <= x <= @to }

// What the first `count` spans make of an edge at x, if it belongs to the one whose turn it is.
spec fn seen(spans: [Span], turn: Int, x: Int, count: Int) -> Int {
  claim 0 <= result <= 255 or result == hidden

  if not 0 < count <= spans.size { return 0 }
  span = spans[count - 1]
  if count - 1 > turn and span.touches(x) { return hidden }
  if span.covers(x) { span.ink } else { seen(spans, turn, x, count - 1) }
}

spec fn edge(spans: [Span], width: Int, turn: Int, x: Int) -> Int {
  ink = seen(spans, turn, x, spans.size)
  is_there = 0 <= turn < spans.size and spans[turn].from < spans[turn].to and 0 <= x < width
  if is_there and ink != hidden { 256 * x + ink } else { hidden }
}

// Whether a lane has just the edges that show of the first `turns` spans.
spec fn lists_edges(
  edges: [Row],
  count: Int,
  k: Int,
  spans: [Span],
  width: Int,
  turns: Int,
) -> Bool {
  opaque

  every item: u32 {
    if item != hidden {
      lane_has(edges, count, k, item) == any turn in 0..min(turns, spans.size) {
        item == edge(spans, width, turn, spans[turn].from)
          or item == edge(spans, width, turn, spans[turn].to)
      }
    }
  }
}

spec fn Tracer.has_had_turns(self, fresh: Tracer, count: Int, turns: Int) -> Bool {
  count <= max_layers
    and @width == fresh.width
    and @starts == fresh.starts
    and @inks == fresh.inks
    and @lefts == fresh.lefts
    and @rights == fresh.rights
    and every i in 0..count {
      @effects[i] == (if i < turns { u32(@inks[i]) } else { hidden }) and every k in 0..lanes {
        @widths[i][k] == if i < turns { max(fresh.widths[i][k] - 1, 0) } else { fresh.widths[i][k] }
      }
    }
}

spec fn Tracer.is_near(self, i: Int, j: Int) -> Bool {
  0 <= i < max_layers
    and 0 <= j < max_layers
    and @lefts[j] <= @rights[i]
    and @rights[j] >= @lefts[i]
}

// Whether these are what the first `done` layers make of one layer's edges.
spec fn Tracer.has_seen(
  self,
  count: Int,
  turn: Int,
  done: Int,
  at_start: Row,
  at_end: Row,
) -> Bool {
  every k in 0..lanes {
    span = @span(turn, k)
    span.from == span.to
      or (at_start[k] == seen(@spans(count, k), turn, span.from, done)
        and at_end[k] == seen(@spans(count, k), turn, span.to, done))
  }
}

spec fn is_on(place: Int, from: Int, span: Int) -> Bool { (place - from).floor_mod(1 << 32) < span }

proof fn skip_far_layers(
  fresh: Tracer,
  count: Int,
  turn: Int,
  from: Int,
  to: Int,
  at_start: Row,
  at_end: Row,
) {
  require fresh.is_fresh(count), 0 <= turn < count, 0 <= from <= to <= count
  require fresh.has_seen(count, turn, from, at_start, at_end)
  require every i in from..to { not fresh.is_near(turn, i) }
  claim fresh.has_seen(count, turn, to, at_start, at_end)
}

proof fn next_neighbor(
  tracer: Tracer,
  fresh: Tracer,
  count: Int,
  turn: Int,
  j: Int,
  old_start: Row,
  old_end: Row,
  at_start: Row,
  at_end: Row,
) {
  require fresh.is_fresh(count),
    tracer.has_had_turns(fresh, count, turn + 1),
    0 <= turn < count,
    0 <= j < count
  require fresh.has_seen(count, turn, j, old_start, old_end)
  require every k in 0..lanes {
    (span, from, size) = (fresh.span(turn, k), tracer.starts[j][k], tracer.widths[j][k])
    at_start[k] == (if is_on(span.from, from, size) { tracer.effects[j] } else { old_start[k] })
      and at_end[k] == (if is_on(span.to, from, size) { tracer.effects[j] } else { old_end[k] })
  }

  claim fresh.has_seen(count, turn, j + 1, at_start, at_end)
}

proof fn next_edges(
  before: [Row],
  had: Int,
  edges: [Row],
  count: Int,
  k: Int,
  spans: [Span],
  width: Int,
  turn: Int,
) {
  require 0 <= turn < spans.size, lists_edges(before, had, k, spans, width, turn)
  require every item: u32 {
    item == hidden
      or lane_has(edges, count, k, item)
        == (lane_has(before, had, k, item)
          or item == edge(spans, width, turn, spans[turn].from)
          or item == edge(spans, width, turn, spans[turn].to))
  }

  claim lists_edges(edges, count, k, spans, width, turn + 1)
}

// An edge that shows has the ink of its pixel.
proof fn seen_is_ink(spans: [Span], turn: Int, x: Int, count: Int) {
  require 0 <= count <= spans.size, seen(spans, turn, x, count) != hidden
  claim seen(spans, turn, x, count) == (span_ink(spans[..count], x) else 0)
  decreases count

  if count > 0 and not spans[count - 1].covers(x) { seen_is_ink(spans, turn, x, count - 1) }
}

spec fn last_touching(spans: [Span], x: Int, count: Int) -> Int {
  if not 0 < count <= spans.size { return -1 }
  if spans[count - 1].touches(x) { count - 1 } else { last_touching(spans, x, count - 1) }
}

// Where the ink changes, the last span that touches the place has an edge there, which shows.
proof fn change_has_edge(spans: [Span], x: Int, count: Int) {
  require 0 <= count <= spans.size, span_ink(spans[..count], x) != span_ink(spans[..count], x - 1)

  spec turn = last_touching(spans, x, count)
  claim 0 <= turn < count and spans[turn].from < spans[turn].to
  claim x == spans[turn].from or x == spans[turn].to
  claim seen(spans, turn, x, count) != hidden

  decreases count

  if count > 0 and not spans[count - 1].touches(x) { change_has_edge(spans, x, count - 1) }
}

proof fn nothing_before_the_row(spans: [Span]) {
  require every span in spans { span.from >= 0 }
  claim span_ink(spans, -1) is none
}

spec fn lane(edges: [Row], count: Int, k: Int) -> [Change] {
  if not (0 <= k < lanes and count <= edges.size) { return [] }
  range_list(0, count).map(i => edges[i][k])
}

spec fn row_of(strip: [u8], width: Int, k: Int) -> [u8] {
  if 0 <= k * width <= (k + 1) * width <= strip.size {
    strip[k * width..(k + 1) * width]
  } else {
    []
  }
}

proof fn sorted_edges(
  unsorted: [Row],
  had: Int,
  edges: [Row],
  count: Int,
  k: Int,
  spans: [Span],
  row: [u8],
) {
  require 0 < row.size <= 65_535, every x, ink in row { ink == (span_ink(spans, x) else 0) }
  require span_ink(spans, 0) is not none, every span in spans { span.from >= 0 }
  require lists_edges(unsorted, had, k, spans, row.size, spans.size)
  require sorting.is_lane_sorted(edges, count, k)
  require every item: u32 {
    lane_has(edges, count, k, item) == (item != hidden and lane_has(unsorted, had, k, item))
  }

  claim marks(lane(edges, count, k), row)

  changes = lane(edges, count, k)
  prove every turn in 0..spans.size, x in 0..row.size {
    if seen(spans, turn, x, spans.size) != hidden { seen(spans, turn, x, spans.size) == row[x] }
  } by {
    seen_is_ink(spans, turn, x, spans.size)
  }

  prove every each in changes {
    place_of(each) < row.size and ink_of(each) == row[place_of(each)]
  } by {
    prove lane_has(edges, count, k, each)
  }

  nothing_before_the_row(spans)
  prove every x in 0..row.size {
    if x == 0 or row[x] != row[x - 1] {
      any each in changes { place_of(each) == x }
    }
  } by {
    change_has_edge(spans, x, spans.size)
    prove lane_has(unsorted, had, k, u32(256 * x + row[x]))
  }
}

proof fn has_both_ends(changes: [Change], row: [u8]) {
  require row.size > 0, marks(changes, row)
  claim changes.size > 0 and changes[0] == row[0]
  claim ink_of(changes[changes.size - 1]) == row[row.size - 1]
}

proof fn next_row(
  done: [Change],
  next: [Change],
  all: [Change],
  strip: [u8],
  start: Int,
  skipped: Int,
) {
  require 0 <= start < strip.size, marks(done, strip[..start]), marks(next, strip[start..])
  require skipped == 0 or (skipped == 1 and start > 0 and strip[start] == strip[start - 1])
  require all.size == done.size + next.size - skipped, next.size > 0, all[..done.size] == done
  require every i in done.size..all.size { all[i] == next[i - done.size + skipped] + 256 * start }
  claim marks(all, strip)
}
