// The work that the moving shapes make for each screen, worked out a beat at a time with vectors.
//
// A beat is a whole number of seconds, so a shape starts each one on a whole pixel, and then takes
// the same steps as in any other. One pass over the shapes bounds every screen's work for a beat.
// Only a screen that might be late needs its exact work, and only from the shapes that come near
// it.
import masks
import ./area { Area }
import ./lane { Lane }
import ./stage { Axis, Stage }

// How many scenes are worked out at once.
pub const lanes = 64

// The shapes are padded to a multiple of this.
const group = 32

// A shape's motion across or down the wall. Its *phase* runs around from 0 to `period`. Its
// position is that far from `origin`, unless it bounces, when the second half is the way back.
data Cycle { period: Int, origin: Int, bounces: Bool = false }

fn cycle_of(axis: Axis) -> Cycle {
  if axis.speed == 0 or (axis.edge == :bounce and axis.size == axis.wall) {
    return Cycle { period: 1, origin: axis.position(0) }
  }

  match axis.edge {
    :wrap => Cycle { period: axis.wall + axis.margin, origin: -axis.margin }
    :bounce => Cycle { period: 2 * (axis.wall - axis.size), origin: 0, bounces: true }
  }
}

fn Cycle.is_still(self) -> Bool { @period == 1 }

fn phase_at(axis: Axis, scene: Size) -> Int {
  Cycle { period, origin, .. } = cycle_of(axis)
  (axis.start - origin + axis.travel(scene)).floor_mod(period)
}

// A cycle in lanes. The phase is folded to `min(phase, mirror - phase)`, and the shape touches a
// screen at 0 from when that's `enters` until it's `span` more. `most` of it fits on a screen.
data Motion<L> { is_still: Bool, period: L, mirror: L, enters: L, span: L, most: L }

// The motions along one axis, with a list for each field so that a vector can take many shapes.
type Track<L> {
  screen_size: Int,
  axes: List<Axis> = [],
  motions: List<Motion<L>> = [],

  // For each block of a beat and each shape, how far its phase has gone in each scene.
  steps: List<List<[L; lanes]>>,

  // These are for the bounds, and are padded with shapes that have no size.
  periods: List<L> = [],
  mirrors: List<L> = [],
  strides: List<L> = [],   // How far it goes in a beat.
  halfways: List<L> = [],  // And in half of one.
  centers: List<L> = [],   // From a folded phase to where a screen that's centered on it starts.
  circuits: List<L> = [],  // The way around, for one that wraps.
  reaches: List<L> = [],   // From this far off, it doesn't touch the screen in the beat.
  overlaps: List<L> = [],  // The most of it that a screen can have.

  // The different places that the screens start at.
  strips: List<L> = [],
}

pub type Traffic<L> {
  pub readonly beat: Size,  // In scenes.
  across: Track<L>,
  down: Track<L>,
  screens: List<Screen>,
}

// `fixed` is the work of clearing it and of the shapes that stand still.
data Screen { column: Size, row: Size, fixed: Int }

pub type AnyTraffic = narrow(Traffic<u16>) | wide(Traffic<u32>)

// Uses the narrowest lanes that it can. Returns none if the work is too large for any.
pub fn AnyTraffic.of(stage: Stage, screens: [Area]) -> AnyTraffic? {
  if traffic_of<u16>(stage, screens) is some(traffic) { return :narrow(traffic) }
  :wide(try traffic_of<u32>(stage, screens))
}

pub fn AnyTraffic.beat(self) -> Size {
  match self {
    :narrow(traffic) => traffic.beat
    :wide(traffic) => traffic.beat
  }
}

// Returns none if the wall, a shape or the work is too large for these lanes.
fn traffic_of<L: Lane>(stage: Stage, screens: [Area]) -> Traffic<L>? {
  (width, height) = (screens[0].width, screens[0].height)
  if max(stage.width, stage.height) > longest<L>() / 2 { return none }

  seconds = max(lanes / stage.rate, 1)
  beat = seconds * stage.rate
  steps = List.filled(beat.ceil_div(lanes), List<[L; lanes]>())
  var across = Track<L> { screen_size: width, steps }
  var down = Track<L> { screen_size: height, steps }
  var still = List<Area>(), most_work = 0

  // Shapes that move alike are kept together, so that the branches on that can be predicted.
  for shape in stage.shapes.sorted_by(shape => (shape.speed_x != 0, shape.speed_y != 0)) {
    (x, y) = stage.axes(shape)
    if cycle_of(x).is_still() and cycle_of(y).is_still() {
      still.push(Area { x: x.position(0), y: y.position(0), width: x.size, height: y.size })
    } else {
      if not (across.add(x, seconds) and down.add(y, seconds)) { return none }
      most_work += min(shape.width, width) * min(shape.height, height)
    }
  }

  if most_work > i32.max_value() { return none }
  across.pad()
  down.pad()

  var placed = List<Screen>(), columns = Map<Int, Size>(), rows = Map<Int, Size>()
  for screen in screens {
    placed.push(Screen {
      column: columns.get_or_insert_by(screen.x, () => across.add_strip(screen.x)),
      row: rows.get_or_insert_by(screen.y, () => down.add_strip(screen.y)),
      fixed: width * height + still.sum(box => screen.shared_pixels(box)),
    })
  }

  Traffic { beat, across, down, screens: placed }
}

// With no period or screen longer than this, every sum of two positions fits in a lane.
fn longest<L: Lane>() -> Int { L.most / 4 }

// Returns false if the shape is too large or too far away.
fn Track.add<L: Lane>(edit self, axis: Axis, seconds: Size) -> Bool {
  cycle = cycle_of(axis)
  Cycle { period, origin, bounces } = cycle
  if max(period, 2 * max(axis.size, origin.abs())) > longest<L>() { return false }

  stride = if cycle.is_still() { 0 } else { axis.speed * seconds }
  motion = Motion {
    is_still: cycle.is_still(),
    period: L.from_int(period),
    mirror: L.from_int(if bounces { period } else { L.most }),
    enters: L.from_int(-origin - axis.size),
    span: L.from_int(@screen_size + axis.size),
    most: L.from_int(min(axis.size, @screen_size)),
  }

  @axes.push(axis)
  @motions.push(motion)
  for first in 0..seconds * axis.rate by lanes {
    var steps = [L.from_int(0); lanes]
    for k in 0..lanes {
      steps[k] = L.from_int(axis.travel(first + k).floor_mod(period))
    }

    @steps[first / lanes].push(steps)
  }

  @periods.push(motion.period)
  @mirrors.push(motion.mirror)
  @strides.push(L.from_int(stride.floor_mod(period)))
  @halfways.push(L.from_int((stride / 2).floor_mod(period)))
  @centers.push(L.from_int(origin + (axis.size - @screen_size).floor_div(2)))
  @circuits.push(L.from_int(if bounces or cycle.is_still() { L.most } else { period }))
  reach = (axis.size + @screen_size).ceil_div(2) + stride.abs().ceil_div(2)
  @reaches.push(L.from_int(min(reach, L.most)))
  @overlaps.push(motion.most)
  true
}

fn Track.pad<L: Lane>(edit self) {
  (size, zero) = (@motions.size.round_up(group), L.from_int(0))
  @periods.grow_to(size, L.from_int(1))
  @mirrors.grow_to(size, zero)
  @strides.grow_to(size, zero)
  @halfways.grow_to(size, zero)
  @centers.grow_to(size, zero)
  @circuits.grow_to(size, zero)
  @reaches.grow_to(size, zero)
  @overlaps.grow_to(size, zero)
}

fn Track.add_strip<L: Lane>(edit self, start: Int) -> Size {
  @strips.push(L.from_int(start))
  @strips.size - 1
}

// The shapes along one axis in one beat.
type Spread<L> {
  phases: List<L>,    // As the beat starts.
  bounds: List<i16>,  // For each strip, the most of each shape that's on it at any time.
}

pub type Beat<L> { across: Spread<L>, down: Spread<L> }

pub fn Traffic.beat_at<L: Lane>(self, number: Size) -> Beat<L> {
  Beat { across: @across.spread_at(number * @beat), down: @down.spread_at(number * @beat) }
}

fn Track.spread_at<L: Lane>(self, scene: Size) -> Spread<L> {
  var phases = @axes.map(axis => L.from_int(phase_at(axis, scene)))
  phases.grow_to(@periods.size, L.from_int(0))
  var spread = Spread { phases, bounds: List.filled(@strips.size * @periods.size, i16(0)) }
  @move(edit spread, false)
  spread
}

pub fn Traffic.next_beat<L: Lane>(self, edit beat: Beat<L>) {
  @across.move(edit beat.across, true)
  @down.move(edit beat.down, true)
}

// Adds two phases. The difference wraps around to a large number unless it's the answer.
inline fn around<L: Lane>(a: L, b: L, period: L) -> L { min(a.plus(b), a.plus(b).minus(period)) }

// Moves on by a beat if that's asked for, and then works out the bounds.
simd fn Track.move<L: Lane>(self, edit spread: Spread<L>, advances: Bool) {
  count = @periods.size
  for first in 0..count by group {
    edit phases = spread.phases[first..first + group]
    (periods, mirrors) = (@periods[first..first + group], @mirrors[first..first + group])
    (strides, halfways) = (@strides[first..first + group], @halfways[first..first + group])
    (centers, circuits) = (@centers[first..first + group], @circuits[first..first + group])
    (reaches, overlaps) = (@reaches[first..first + group], @overlaps[first..first + group])
    if advances {
      for k in 0..group { phases[k] = around(phases[k], strides[k], periods[k]) }
    }

    var middles = [L.from_int(0); group]
    for k in 0..group {
      phase = around(phases[k], halfways[k], periods[k])
      middles[k] = min(phase, mirrors[k].minus(phase)).plus(centers[k])
    }

    for strip, start in @strips {
      var most = [i16(0); group]
      for k in 0..group {
        direct = min(middles[k].minus(start), start.minus(middles[k]))
        distance = min(direct, circuits[k].minus(direct))
        most[k] = min(reaches[k].excess_over(distance), overlaps[k]).pixels()
      }

      at = strip * count + first
      spread.bounds[at..at + group].copy_from(most)
    }
  }
}

inline fn Traffic.bounds(self, beat: Beat<L>, screen: Screen) -> ([i16], [i16]) {
  count = @across.periods.size
  (beat.across.bounds.chunk(screen.column, count), beat.down.bounds.chunk(screen.row, count))
}

// The work that a screen has in every scene.
pub fn Traffic.fixed_work(self, screen: Size) -> Int { @screens[screen].fixed }

// A bound on the rest of its work, in any scene of the beat.
pub simd fn Traffic.most_moving_work(self, beat: Beat<L>, screen: Size) -> i32 {
  (columns, rows) = @bounds(beat, @screens[screen])
  heights = rows[..columns.size]

  // `traffic_of` has checked that the sum fits.
  var pixels: i32 = 0
  for i in 0..columns.size { pixels = pixels +% i32(columns[i]) * i32(heights[i]) }
  pixels
}

// The rest of its work in each scene of the beat from `block * lanes` on.
pub simd fn Traffic.moving_work<L: Lane>(
  self,
  beat: Beat<L>,
  screen: Size,
  block: Size,
) -> [i32; lanes] {
  place = @screens[screen]
  (columns, rows) = @bounds(beat, place)
  (left, top) = (@across.strips[place.column], @down.strips[place.row])
  count = @across.motions.size
  (x_motions, y_motions) = (@across.motions[..count], @down.motions[..count])
  (x_phases, y_phases) = (beat.across.phases[..count], beat.down.phases[..count])
  x_steps = @across.steps[block][..count]
  y_steps = @down.steps[block][..count]

  // One instruction multiplies two neighboring scenes' sides and adds their areas.
  var pairs = [i32(0); lanes / 2], evens = [i32(0); lanes / 2]
  for first in 0..columns.size by group {
    (widths, heights) = (columns[first..first + group], rows[first..first + group])
    var near = u64(masks.bitmask_x32(k => min(widths[k], heights[k]) > 0))
    while near != 0 {
      i = first + masks.first_set_bit(near)
      near = masks.clear_first_set_bit(near)
      x = x_motions[i].overlap(x_phases[i], x_steps[i], left)
      y = y_motions[i].overlap(y_phases[i], y_steps[i], top)
      var even_x = [i16(0); lanes]
      for k in 0..lanes { even_x[k] = x[k] & even_lanes[k] }
      add_pairs(edit pairs, x, y)
      add_pairs(edit evens, even_x, y)
    }
  }

  var pixels = [i32(0); lanes]
  for k in 0..lanes / 2 {
    pixels[2 * k] = evens[k]
    pixels[2 * k + 1] = pairs[k] -% evens[k]
  }

  pixels
}

const even_lanes: [i16; lanes] = even_mask()

fn even_mask() -> [i16; lanes] {
  var mask = [i16(0); lanes]
  for k in 0..lanes by 2 { mask[k] = -1 }
  mask
}

inline fn add_pairs(edit sums: [i32; lanes / 2], x: [i16; lanes], y: [i16; lanes]) {
  for k in 0..lanes / 2 {
    sums[k] = sums[k] +% (i32(x[2 * k]) * i32(y[2 * k]) +% i32(x[2 * k + 1]) * i32(y[2 * k + 1]))
  }
}

// How much of a shape is on a strip in each scene. `add` has checked that these numbers fit.
inline fn Motion.overlap<L: Lane>(self, phase: L, steps: [L; lanes], start: L) -> [i16; lanes] {
  edge = start.plus(@enters)
  if @is_still { return [@overlap_at(L.from_int(0).minus(edge)); lanes] }

  var overlaps = [i16(0); lanes]
  for k in 0..lanes {
    now = around(phase, steps[k], @period)
    overlaps[k] = @overlap_at(min(now, @mirror.minus(now)).minus(edge))
  }

  overlaps
}

// Before the shape gets to the strip, its depth has wrapped around to more than the span.
inline fn Motion.overlap_at<L: Lane>(self, depth: L) -> i16 {
  min(min(depth, @span.excess_over(depth)), @most).pixels()
}
