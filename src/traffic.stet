// The work that the moving shapes make for each screen, worked out a beat at a time with vectors.
//
// A beat is a whole number of seconds, so a shape starts each one on a whole pixel, and then takes
// the same steps as in any other. One pass over the shapes bounds every screen's work for a beat.
// Only a screen that might be late needs its exact work, and only from the shapes that come near
// it.
import masks
import ./area { Area }
import ./stage { Axis, Stage }

// How many scenes are worked out at once.
pub const lanes = 64

// The shapes are padded to a multiple of this.
const group = 32

// With no period or screen longer than this, every sum of two positions fits in 16 bits.
const longest = 16_383

// A lap with more than this off the wall is too long for that, so the vectors leave some of it out.
const longest_margin = longest / 2

// A shape's motion across or down the wall. Its *phase* runs around from 0 to `period`. Its
// position is that far from `origin`, unless it bounces, when the second half is the way back.
data Cycle { period: Int, origin: Int, bounces: Bool = false }

fn cycle_of(axis: Axis) -> Cycle {
  if axis.speed == 0 or (axis.edge == :bounce and axis.size == axis.wall) {
    return Cycle { period: 1, origin: axis.position(0) }
  }

  match axis.edge {
    :wrap => {
      margin = min(axis.margin, longest_margin)
      Cycle { period: axis.wall + margin, origin: -margin }
    }
    :bounce => Cycle { period: 2 * (axis.wall - axis.size), origin: 0, bounces: true }
  }
}

fn Cycle.is_still(self) -> Bool { @period == 1 }

fn has_long_lap(axis: Axis) -> Bool {
  axis.edge == :wrap and axis.speed != 0 and axis.margin > longest_margin
}

// A shape's phase as a beat of this many seconds starts.
fn phase_at(axis: Axis, scene: Size, seconds: Size) -> Int {
  if has_long_lap(axis) {
    // What's left out starts a stride beyond the wall's far edge. A shape that's in it is put at
    // that place, from which it can't reach the wall in this beat either.
    phase = axis.position(scene) + axis.margin
    left_out = axis.margin - longest_margin
    return min(phase, max(phase - left_out, axis.speed.abs() * seconds))
  }

  Cycle { period, origin, .. } = cycle_of(axis)
  (axis.start - origin + axis.travel(scene)).floor_mod(period)
}

// A cycle in 16 bits. The phase is folded to `min(phase, mirror - phase)`, and the shape touches a
// screen at 0 from when that's `enters` until it's `span` more. `most` of it fits on a screen.
data Motion { period: u16, mirror: u16, enters: i16, span: i16, most: i16 }

// The motions along one axis, with a list for each field so that a vector can take many shapes.
type Track {
  screen_size: i16,
  axes: List<Axis> = [],
  motions: List<Motion> = [],
  has_long_lap: Bool = false,

  // For each block of a beat and each shape, how far its phase has gone in each scene.
  steps: List<List<[u16; lanes]>>,

  // These are for the bounds, and are padded with shapes that have no size.
  periods: List<u16> = [],
  mirrors: List<u16> = [],
  strides: List<u16> = [],   // How far it goes in a beat.
  halfways: List<u16> = [],  // And in half of one.
  centers: List<u16> = [],   // From a folded phase to where a screen that's centered on it starts.
  circuits: List<u16> = [],  // The way around, for one that wraps.
  reaches: List<u16> = [],   // From this far off, it doesn't touch the screen in the beat.
  overlaps: List<u16> = [],  // The most of it that a screen can have.

  // The different places that the screens start at.
  strips: List<u16> = [],
}

pub type Traffic {
  pub readonly beat: Size,  // In scenes.
  seconds: Size,
  across: Track,
  down: Track,
  screens: List<Screen>,
}

// `fixed` is the work of clearing it and of the shapes that stand still.
data Screen { column: Size, row: Size, fixed: Int }

// Returns none if the wall or the work is too large for the vectors' lanes.
pub fn Traffic.new(stage: Stage, screens: [Area]) -> Traffic? {
  (width, height) = (screens[0].width, screens[0].height)
  if max(stage.width, stage.height) > longest / 2 { return none }

  seconds = max(lanes / stage.rate, 1)
  beat = seconds * stage.rate
  steps = List.filled(beat.ceil_div(lanes), List<[u16; lanes]>())
  var across = Track { screen_size: i16(width), steps }
  var down = Track { screen_size: i16(height), steps }
  var still = List<Area>(), most_work = 0

  // Shapes that move alike are kept together, so that the branches on that can be predicted.
  for shape in stage.shapes.sorted_by(shape => (shape.speed_x != 0, shape.speed_y != 0)) {
    (x, y) = stage.axes(shape)
    if cycle_of(x).is_still() and cycle_of(y).is_still() {
      still.push(Area { x: x.position(0), y: y.position(0), width: x.size, height: y.size })
    } else {
      if not (across.add(x, seconds) and down.add(y, seconds)) { return none }
      most_work += min(shape.width, width) * min(shape.height, height)
    }
  }

  if most_work > i32.max_value() { return none }
  across.pad()
  down.pad()

  var placed = List<Screen>()
  for screen in screens {
    placed.push(Screen {
      column: across.strip_at(u16(screen.x)),
      row: down.strip_at(u16(screen.y)),
      fixed: width * height + still.sum(box => screen.shared_pixels(box)),
    })
  }

  Traffic { beat, seconds, across, down, screens: placed }
}

// Returns false if the shape is too large, too far away, or too fast for its lap to be shortened.
fn Track.add(edit self, axis: Axis, seconds: Size) -> Bool {
  cycle = cycle_of(axis)
  Cycle { period, origin, bounces } = cycle
  if period > longest or axis.size > longest / 2 or origin.abs() > longest / 2 { return false }

  stride = if cycle.is_still() { 0 } else { axis.speed * seconds }
  if has_long_lap(axis) {
    if axis.size + 2 * stride.abs() > longest_margin { return false }
    @has_long_lap = true
  }

  mirror = if bounces { u16(period) } else { u16.max_value() }
  @axes.push(axis)
  @motions.push(Motion {
    period: u16(period),
    mirror,
    enters: i16(-origin - axis.size),
    span: i16(@screen_size + axis.size),
    most: i16(min(axis.size, @screen_size)),
  })

  for first in 0..seconds * axis.rate by lanes {
    var steps = [u16(0); lanes]
    for k in 0..lanes { steps[k] = u16(axis.travel(first + k).floor_mod(period)) }
    @steps[first / lanes].push(steps)
  }

  @periods.push(u16(period))
  @mirrors.push(mirror)
  @strides.push(u16(stride.floor_mod(period)))
  @halfways.push(u16((stride / 2).floor_mod(period)))
  @centers.push(u16.wrap(origin + (axis.size - @screen_size).floor_div(2)))
  @circuits.push(if bounces or cycle.is_still() { u16.max_value() } else { u16(period) })
  reach = (axis.size + @screen_size).ceil_div(2) + stride.abs().ceil_div(2)
  @reaches.push(u16(min(reach, u16.max_value())))
  @overlaps.push(u16(min(axis.size, @screen_size)))
  true
}

fn Track.pad(edit self) {
  size = @motions.size.round_up(group)
  @periods.grow_to(size, 1)
  @mirrors.grow_to(size, 0)
  @strides.grow_to(size, 0)
  @halfways.grow_to(size, 0)
  @centers.grow_to(size, 0)
  @circuits.grow_to(size, 0)
  @reaches.grow_to(size, 0)
  @overlaps.grow_to(size, 0)
}

fn Track.strip_at(edit self, start: u16) -> Size {
  @strips.push_unique(start)
  @strips.find(start) else panic("it has just been added")
}

// The shapes along one axis in one beat.
type Spread {
  phases: List<u16>,  // As the beat starts.
  bounds: List<i16>,  // For each strip, the most of each shape that's on it at any time.
}

pub type Beat { scene: Size, across: Spread, down: Spread }

pub fn Traffic.beat_at(self, number: Size) -> Beat {
  scene = number * @beat
  Beat { scene, across: @across.spread_at(scene, @seconds), down: @down.spread_at(scene, @seconds) }
}

fn Track.spread_at(self, scene: Size, seconds: Size) -> Spread {
  var phases = @axes.map(axis => u16(phase_at(axis, scene, seconds)))
  phases.grow_to(@periods.size, 0)
  var spread = Spread { phases, bounds: List.filled(@strips.size * @periods.size, i16(0)) }
  @move(edit spread, false)
  spread
}

pub fn Traffic.next_beat(self, edit beat: Beat) {
  beat.scene += @beat
  @across.move_to(beat.scene, @seconds, edit beat.across)
  @down.move_to(beat.scene, @seconds, edit beat.down)
}

// The phases on a lap that's been shortened only hold for one beat.
inline fn Track.move_to(self, scene: Size, seconds: Size, edit spread: Spread) {
  if @has_long_lap { spread = @spread_at(scene, seconds) } else { @move(edit spread, true) }
}

// Adds two phases. The difference wraps around to a large number unless it's the answer.
inline fn around(a: u16, b: u16, period: u16) -> u16 { min(a +% b, a +% b -% period) }

// Moves on by a beat if that's asked for, and then works out the bounds.
simd fn Track.move(self, edit spread: Spread, advances: Bool) {
  count = @periods.size
  for first in 0..count by group {
    edit phases = spread.phases[first..first + group]
    (periods, mirrors) = (@periods[first..first + group], @mirrors[first..first + group])
    (strides, halfways) = (@strides[first..first + group], @halfways[first..first + group])
    (centers, circuits) = (@centers[first..first + group], @circuits[first..first + group])
    (reaches, overlaps) = (@reaches[first..first + group], @overlaps[first..first + group])
    if advances {
      for k in 0..group { phases[k] = around(phases[k], strides[k], periods[k]) }
    }

    var middles = [u16(0); group]
    for k in 0..group {
      phase = around(phases[k], halfways[k], periods[k])
      middles[k] = min(phase, mirrors[k] -% phase) +% centers[k]
    }

    for strip, start in @strips {
      var most = [i16(0); group]
      for k in 0..group {
        direct = min(middles[k] -% start, start -% middles[k])
        distance = min(direct, circuits[k] -% direct)
        most[k] = i16.wrap(min(reaches[k].saturating_sub(distance), overlaps[k]))
      }

      at = strip * count + first
      spread.bounds[at..at + group].copy_from(most)
    }
  }
}

inline fn Traffic.bounds(self, beat: Beat, screen: Screen) -> ([i16], [i16]) {
  count = @across.periods.size
  (beat.across.bounds.chunk(screen.column, count), beat.down.bounds.chunk(screen.row, count))
}

// The work that a screen has in every scene.
pub fn Traffic.fixed_work(self, screen: Size) -> Int { @screens[screen].fixed }

// A bound on the rest of its work, in any scene of the beat.
pub simd fn Traffic.most_moving_work(self, beat: Beat, screen: Size) -> i32 {
  (columns, rows) = @bounds(beat, @screens[screen])
  heights = rows[..columns.size]

  // `new` has checked that the sum fits.
  var pixels: i32 = 0
  for i in 0..columns.size { pixels = pixels +% i32(columns[i]) * i32(heights[i]) }
  pixels
}

// The rest of its work in each scene of the beat from `block * lanes` on.
pub simd fn Traffic.moving_work(self, beat: Beat, screen: Size, block: Size) -> [i32; lanes] {
  place = @screens[screen]
  (columns, rows) = @bounds(beat, place)
  (left, top) = (i16(@across.strips[place.column]), i16(@down.strips[place.row]))
  count = @across.motions.size
  (x_motions, y_motions) = (@across.motions[..count], @down.motions[..count])
  (x_phases, y_phases) = (beat.across.phases[..count], beat.down.phases[..count])
  x_steps = @across.steps[block][..count]
  y_steps = @down.steps[block][..count]

  // One instruction multiplies two neighboring scenes' sides and adds their areas.
  var pairs = [i32(0); lanes / 2], evens = [i32(0); lanes / 2]
  for first in 0..columns.size by group {
    (widths, heights) = (columns[first..first + group], rows[first..first + group])
    var near = u64(masks.bitmask_x32(k => min(widths[k], heights[k]) > 0))
    while near != 0 {
      i = first + masks.first_set_bit(near)
      near = masks.clear_first_set_bit(near)
      x = x_motions[i].overlap(x_phases[i], x_steps[i], left)
      y = y_motions[i].overlap(y_phases[i], y_steps[i], top)
      var even_x = [i16(0); lanes]
      for k in 0..lanes { even_x[k] = x[k] & even_lanes[k] }
      add_pairs(edit pairs, x, y)
      add_pairs(edit evens, even_x, y)
    }
  }

  var pixels = [i32(0); lanes]
  for k in 0..lanes / 2 {
    pixels[2 * k] = evens[k]
    pixels[2 * k + 1] = pairs[k] -% evens[k]
  }

  pixels
}

const even_lanes: [i16; lanes] = even_mask()

fn even_mask() -> [i16; lanes] {
  var mask = [i16(0); lanes]
  for k in 0..lanes by 2 { mask[k] = -1 }
  mask
}

inline fn add_pairs(edit sums: [i32; lanes / 2], x: [i16; lanes], y: [i16; lanes]) {
  for k in 0..lanes / 2 {
    sums[k] = sums[k] +% (i32(x[2 * k]) * i32(y[2 * k]) +% i32(x[2 * k + 1]) * i32(y[2 * k + 1]))
  }
}

// How much of a shape is on a strip in each scene. `add` has checked that these numbers fit.
inline fn Motion.overlap(self, phase: u16, steps: [u16; lanes], start: i16) -> [i16; lanes] {
  edge = start +% @enters
  if @period == 1 { return [@overlap_at(0 -% edge); lanes] }

  var overlaps = [i16(0); lanes]
  for k in 0..lanes {
    now = around(phase, steps[k], @period)
    overlaps[k] = @overlap_at(i16.wrap(min(now, @mirror -% now)) -% edge)
  }

  overlaps
}

inline fn Motion.overlap_at(self, depth: i16) -> i16 {
  max(min(min(depth, @span -% depth), @most), 0)
}
