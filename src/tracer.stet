// Finds where the ink changes in a picture of overlapping layers, without painting any pixels.
//
// The ink can only change at the left or right edge of a layer. So this takes a band of rows, one
// in each lane, works out which edges no layer in front hides, and sorts those.
part proofs/tracer

import masks
import ./lzw { Change, ink_of, marks, place_of }
import ./sorting { Row, lane_has, lanes, sort_lanes }

pub const band_rows = lanes

// The most layers in a band. The work grows as their square, so more are quicker to paint.
const max_layers = 256

// This is both the ink of an edge that doesn't show and its change, which sorts last.
const hidden = sorting.blank

// How far each row of some layers is set in from both sides of its box.
pub type Outlines { insets: List<u16> }
  claim @insets.size >= 2 * band_rows and every row in 0..band_rows { @insets[row] == 0 }

// The inset of a layer's row is at `start + step * row`.
pub data Outline { start: u32, step: u8 } where step == 1 or (step == 0 and start == 0)

pub const rectangle = Outline { start: 0, step: 0 }

pub spec fn Outlines.size(self) -> Int { @insets.size - band_rows }

pub spec fn Outlines.inset(self, outline: Outline, row: Int) -> Int {
  if outline.step == 0 { 0 } else { @insets.get(outline.start + row) else 0 }
}

// A band may reach past a layer's top or bottom, so the list has spare rows at both ends.
pub fn Outlines.new() -> Outlines { Outlines { insets: List.filled(2 * band_rows, u16(0)) } }

pub fn Outlines.add(edit self, height: Size, inset_of: fn(Int) -> Int) -> Outline {
  claim result.step == 1 and result.start == old @size() and @size() == old @size() + height
  claim @insets[..old @size()] == (old @insets)[..old @size()]
  claim every row in 0..height { @inset(result, row) == inset_of(row) }

  start = @insets.size - band_rows
  @insets.grow_by(height, 0)
  for row in 0..height { @insets[start + row] = u16(inset_of(row)) }
  Outline { start: u32(start), step: 1 }
}

type Side = i32 where -(1 << 17) <= it <= 1 << 17

pub data Layer { left: Side, right: Side, top: Side, bottom: Side, ink: u8, outline: Outline }

pub spec fn Layer.covers(self, outlines: Outlines, x: Int, y: Int) -> Bool {
  inset = outlines.inset(@outline, y - @top)
  @top <= y < @bottom and @left + inset <= x < @right - inset
}

// The ink of the last layer that covers a pixel, if any does.
pub spec fn front_ink(layers: [Layer], outlines: Outlines, x: Int, y: Int) -> u8? {
  front = layers.last() else return none
  if front.covers(outlines, x, y) {
    front.ink
  } else {
    front_ink(layers[..layers.size - 1], outlines, x, y)
  }
}

// Some rows of the picture, end to end.
pub spec fn strip_of(layers: [Layer], outlines: Outlines, width: Int, top: Int, rows: Int) -> [u8] {
  if width <= 0 { return [] }
  range_list(0, rows * width)
    .map(at => front_ink(layers, outlines, at % width, top + at / width) else 0)
}

pub type Tracer {
  pub readonly width: u16,

  // The picture, from back to front. The tops and bottoms are padded to a multiple of 64.
  pub readonly layers: List<Layer> = [],
  tops: List<i32> = [],
  bottoms: List<i32> = [],

  // The layers in this band: their boxes' sides, their inks, and the span of each row.
  lefts: [i32; max_layers] = [0; max_layers],
  rights: [i32; max_layers] = [0; max_layers],
  inks: [u8; max_layers] = [0; max_layers],
  starts: [Row; max_layers] = [[0; lanes]; max_layers],
  widths: [Row; max_layers] = [[0; lanes]; max_layers],

  // What each of those does to an edge that's on it. See `find_edges`.
  effects: [u32; max_layers] = [0; max_layers],

  edges: [Row; 256] = [[0; lanes]; 256],
}
  claim @layers.size <= @tops.size < @layers.size + 64 and @bottoms.size == @tops.size
  claim every i, layer in @layers { @tops[i] == layer.top and @bottoms[i] == layer.bottom }

pub fn Tracer.new(width: u16) -> Tracer { Tracer { width } }

// Starts a picture. Its first layer has to cover all of it.
pub fn Tracer.load(edit self, take layers: List<Layer>) {
  claim @width == old @width
  claim every outlines: Outlines, x: Int, y: Int {
    if 0 <= x < @width {
      front_ink(@layers, outlines, x, y) == front_ink(old layers, outlines, x, y)
    }
  }

  prove every outlines: Outlines, x: Int, y: Int {
    if 0 <= x < @width {
      front_ink(layers.filter(layer => layer.right > 0 and layer.left < @width), outlines, x, y)
        == front_ink(layers, outlines, x, y)
    }
  } by {
    only_those_in_sight(layers, outlines, @width, x, y)
  }

  layers.retain(layer => layer.right > 0 and layer.left < @width)
  padded = layers.size.round_up(64)
  @tops = List.filled_by(padded, i => if i < layers.size { layers[i].top } else { i32(0) })
  @bottoms = List.filled_by(padded, i => if i < layers.size { layers[i].bottom } else { i32(0) })
  @layers = layers
}

// Replaces `changes` with those in these rows, taken as one strip. Returns false if the band is too
// crowded to trace.
pub simd fn Tracer.trace(
  edit self,
  outlines: Outlines,
  top: u16,
  rows: Size,
  edit changes: List<Change>,
) -> Bool {
  require rows <= band_rows
  proved require @width > 0
    and every k in 0..rows { front_ink(@layers, outlines, 0, top + k) is not none }
  claim @width == old @width and @layers == old @layers
  claim if result {
    marks(changes, strip_of(@layers, outlines, @width, top, rows))
  }

  layer_count = @find_spans(outlines, top) else return false
  spec fresh = self
  edge_count = @find_edges(layer_count) else return false
  spec unsorted = @edges
  counts = sort_lanes(edit @edges, edge_count) else return false

  spec strip = strip_of(@layers, outlines, @width, top, rows)
  prove every k in 0..rows { marks(lane(@edges, counts[k], k), row_of(strip, @width, k)) } by {
    sorted_edges(
      unsorted,
      edge_count,
      @edges,
      counts[k],
      k,
      fresh.spans(layer_count, k),
      row_of(strip, @width, k),
    )
  }

  @join_rows(counts, rows, proof_only(strip), edit changes)
  true
}

// Fills in the layers of the band that starts at this row, and returns how many there are.
inline fn Tracer.find_spans(edit self, outlines: Outlines, top: u16) -> Size? {
  claim if result is some(count) {
    @is_fresh(count) and @has_spans_of(@layers, outlines, top, count)
  }

  y = i32(top)
  var count: Size = 0
  for first in 0..@tops.size by 64 {
    // The spans so far are those of the layers before this group.
    invariant @is_fresh(count)
      and @has_spans_of(@layers[..min(first, @layers.size)], outlines, top, count)

    (tops, bottoms) = (@tops[first..first + 64], @bottoms[first..first + 64])
    var crossing = masks.bitmask_x64(i => (tops[i] < y + band_rows) & (bottoms[i] > y))
    spec var done = first
    while crossing != 0 {
      // The band looks like the layers before `done`, and the mask has those after it that cross
      // it.
      invariant @is_fresh(count) and @has_spans_of(@layers[..done], outlines, top, count)
      invariant every k in 0..64 {
        if first + k < @layers.size {
          has_bit(crossing, k) == (first + k >= done and @layers[first + k].crosses(top))
        }
      }

      if count >= max_layers { return none }
      index = first + masks.first_set_bit(crossing)
      layer = @layers[index]

      proof skip_layers(self, outlines, top, count, done, index)
      crossing = masks.clear_first_set_bit(crossing)

      spec before = self
      @set_spans(count, layer, outlines, top)
      proof next_layer(before, self, outlines, top, count, index)
      count += 1
      spec done = index + 1
    }

    spec end = min(first + 64, @layers.size)

    proof skip_layers(self, outlines, top, count, done, end)
  }

  count
}

// Makes a layer the band's next.
inline fn Tracer.set_spans(edit self, index: Size, layer: Layer, outlines: Outlines, top: u16) {
  require index < max_layers
  proved require @is_fresh(index)
  claim @is_fresh(index + 1) and @has_added(old self, index, layer, outlines, top)

  (y, width) = (i32(top), i32(@width))
  at = Int(layer.outline.start) + Int(layer.outline.step) * (y - layer.top)
  insets = outlines.insets[at..at + lanes]

  var starts: Row = [0; lanes], widths: Row = [0; lanes]
  for k in 0..lanes {
    from = max(layer.left + i32(insets[k]), 0)
    to = min(layer.right - i32(insets[k]), width)
    is_there = (layer.top <= y + i32(k)) & (y + i32(k) < layer.bottom) & (from < to)
    starts[k] = u32(from)
    widths[k] = if is_there { u32.wrap(to - from + 1) } else { 0 }
  }

  (@starts[index], @widths[index], @effects[index]) = (starts, widths, hidden)
  (@lefts[index], @rights[index], @inks[index]) = (layer.left, layer.right, layer.ink)
}

// Lists the changes that the layers' edges make, and returns how many rows of `edges` it has
// filled.
//
// It goes from back to front. A layer in front hides an edge, even one that its span only touches,
// since it makes the change at that place itself. So until its turn, a layer is a pixel too wide.
// After its turn it's behind the rest, and lends its ink to their right edges.
inline fn Tracer.find_edges(edit self, layer_count: Size) -> Size? {
  require layer_count <= max_layers
  proved require @is_fresh(layer_count)
  claim if result is some(count) {
    every k in 0..lanes {
      lists_edges(@edges, count, k, (old self).spans(layer_count, k), @width, layer_count)
    }
  }

  spec fresh = old self
  var count: Size = 0
  for i in 0..layer_count {
    // The layers behind this one have had their turns, and their edges are listed.
    invariant @has_had_turns(fresh, layer_count, i) and every k in 0..lanes {
      lists_edges(@edges, count, k, fresh.spans(layer_count, k), @width, i)
    }

    if count > sorting.max_items { return none }
    var widths = @widths[i]
    for k in 0..lanes { widths[k] = max(widths[k], 1) - 1 }
    (@widths[i], @effects[i]) = (widths, u32(@inks[i]))

    (at_start, at_end) = @edges_of(i, layer_count, proof_only(fresh))
    spec before = (@edges, count)
    count += keep_edge(at_start, count, edit @edges)
    count += keep_edge(at_end, count, edit @edges)
    prove every k in 0..lanes {
      lists_edges(@edges, count, k, fresh.spans(layer_count, k), @width, i + 1)
    } by {
      next_edges(before.0, before.1, @edges, count, k, fresh.spans(layer_count, k), @width, i)
    }
  }

  if count <= sorting.max_items { count } else { none }
}

// The changes that a layer's two edges make in each lane, at that layer's turn.
inline fn Tracer.edges_of(
  self,
  i: Size,
  layer_count: Size,
  fresh: ProofOnly<Tracer>,
) -> (Row, Row) {
  require i < layer_count <= max_layers
  proved require fresh.is_fresh(layer_count) and @has_had_turns(fresh, layer_count, i + 1)
  claim every k in 0..lanes {
    result.0[k] == edge(fresh.spans(layer_count, k), @width, i, fresh.span(i, k).from)
      and result.1[k] == edge(fresh.spans(layer_count, k), @width, i, fresh.span(i, k).to)
  }

  (starts, widths) = (@starts[i], @widths[i])
  var ends: Row = [0; lanes]
  for k in 0..lanes { ends[k] = starts[k] +% widths[k] }
  prove every k in 0..lanes {
    starts[k] == fresh.span(i, k).from and ends[k] == fresh.span(i, k).to
  }

  // The layer is among its own neighbors, which gives its left edge its ink.
  var at_start: Row = [0; lanes], at_end: Row = [0; lanes]
  (left, right) = (@lefts[i], @rights[i])
  for group in 0..layer_count.ceil_div(32) {
    invariant fresh.has_seen(layer_count, i, min(32 * group, layer_count), at_start, at_end)

    first = 32 * group
    (lefts, rights) = (@lefts[first..first + 32], @rights[first..first + 32])
    near = masks.bitmask_x32(j => (lefts[j] <= right) & (rights[j] >= left))
    var others = first_bits(u64(near), min(layer_count - first, 32))
    spec end = min(first + 32, layer_count)
    spec var done = first
    while others != 0 {
      invariant first <= done <= end and fresh.has_seen(layer_count, i, done, at_start, at_end)
      invariant every bit in 0..64 {
        has_bit(others, bit) == (done <= first + bit < end and fresh.is_near(i, first + bit))
      }

      j = first + masks.first_set_bit(others)

      proof skip_far_layers(fresh, layer_count, i, done, j, at_start, at_end)
      others = masks.clear_first_set_bit(others)

      spec before = (at_start, at_end)
      (from, span, effect) = (@starts[j], @widths[j], @effects[j])
      apply(effect, from, span, starts, edit at_start)
      apply(effect, from, span, ends, edit at_end)
      proof next_neighbor(self, fresh, layer_count, i, j, before.0, before.1, at_start, at_end)
      spec done = j + 1
    }

    proof skip_far_layers(fresh, layer_count, i, done, end, at_start, at_end)
  }

  (to_changes(at_start, starts, widths, none), to_changes(at_end, ends, widths, @width))
}

inline fn first_bits(mask: u64, count: Int) -> u64 {
  require 0 <= count <= 32
  claim every bit in 0..64 { has_bit(result, bit) == (bit < count and has_bit(mask, bit)) }

  mask & ((u64(1) << count) - 1)
}

// Gives a layer's effect to each edge that's on its span.
inline fn apply(effect: u32, from: Row, span: Row, places: Row, edit inks: Row) {
  claim every k in 0..lanes {
    inks[k] == if is_on(places[k], from[k], span[k]) { effect } else { (old inks)[k] }
  }

  for k in 0..lanes {
    inks[k] = if places[k] -% from[k] < span[k] { effect } else { inks[k] }
  }
}

// An empty span has no edges, and one at the end of its row has no right edge.
inline fn to_changes(inks: Row, places: Row, widths: Row, row_end: u32?) -> Row {
  claim every k in 0..lanes {
    if widths[k] == 0 or places[k] == row_end or inks[k] == hidden {
      result[k] == hidden
    } else {
      inks[k] > 255 or places[k] > 65_535 or result[k] == 256 * places[k] + inks[k]
    }
  }

  var changes: Row = [0; lanes]
  for k in 0..lanes {
    changes[k] = if (widths[k] == 0) | (places[k] == row_end) {
      hidden
    } else {
      inks[k] | (places[k] <<% 8)
    }
  }

  changes
}

// Stores an edge, and returns 1 if it shows in any row, or 0 if the next may overwrite it.
inline fn keep_edge(edge: Row, index: Size, edit edges: [Row; 256]) -> Size {
  require index < 256
  claim result <= 1
  claim every k in 0..lanes, item: u32 {
    item == hidden
      or lane_has(edges, index + result, k, item)
        == (lane_has(old edges, index, k, item) or item == edge[k])
  }

  edges[index] = edge
  Int(masks.bitmask_x16(k => edge[k] != hidden) != 0)
}

// Puts the rows end to end. One that starts in the ink that the last ended with makes no change.
inline fn Tracer.join_rows(
  self,
  counts: Row,
  rows: Size,
  strip: ProofOnly<List<u8>>,
  edit changes: List<Change>,
) {
  require rows <= lanes
  proved require @width > 0 and strip.size == rows * @width
  proved require every k in 0..rows { marks(lane(@edges, counts[k], k), row_of(strip, @width, k)) }
  claim marks(changes, strip)

  // Each row is copied as if it were the longest, so that the loop's end can be predicted.
  var longest: u32 = 0
  for k in 0..lanes { longest = max(longest, counts[k]) }
  groups = Int(longest).ceil_div(4)
  changes.grow_to(rows * 4 * groups, 0)

  var size: Size = 0, ink = -1
  for k in 0..rows {
    invariant size <= changes.size and marks(changes[..size], strip[..k * @width])
    invariant ink == if k == 0 { -1 } else { strip[k * @width - 1] }

    spec done = changes[..size]
    spec next = lane(@edges, counts[k], k)
    prove (k + 1) * @width <= strip.size
      and row_of(strip, @width, k) == strip[k * @width..(k + 1) * @width]
    proof has_both_ends(next, row_of(strip, @width, k))

    skipped = Int(Int(@edges[0][k] & 255) == ink)
    from = @edges[skipped..skipped + 4 * groups]
    edit to = changes[size..size + 4 * groups]
    place = u32(k * Int(@width)) << 8
    for i in 0..4 * groups { to[i] = from[i][k] +% place }
    size += Int(counts[k]) - skipped
    proof next_row(done, next, changes[..size], strip[..(k + 1) * @width], k * @width, skipped)
    ink = Int(@edges[Int(counts[k]) - 1][k] & 255)
  }

  changes.truncate(size)
}
