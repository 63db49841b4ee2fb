// Each console's pace in the scenes to come.
//
// A scene's work follows from its number alone, so that's worked out ahead of the wall, a part at
// a time. A pace changes far less often than the work does, and only the changes are kept.
import masks
import parallel { Step }
import ./area { Area }
import ./lane { Lane }
import ./pace { Drawer, Pace }
import ./show { Show }
import ./traffic { AnyTraffic, Beat, Traffic, lanes }
import ./wall { Wall }
import ./work { Workload }

// A part has at most this many beats, and fewer if it has many consoles to follow.
const most_beats = 128
const most_console_beats = 2048

data Turn { scene: Int, console: Int, pixels: Int }

// The turns up to the start of a beat.
pub type Part { turns: List<Turn>, end: Size }

// A console that some scene could make late.
data Watched { console: Int, screen: Area, drawer: Drawer, quick: Pace }

pub type Forecast {
  pub readonly drawers: List<Drawer>,

  // The paces in `scene`, which all hold until just before `next_turn`.
  pub readonly paces: List<Pace>,
  pub readonly next_turn: Int = 0,
  pub readonly scene: Int = 0,

  outlook: Frozen<Outlook>,
  turns: Deque<Turn> = Deque(),
  beats_done: Size,
  scenes_needed: Int,
}
  claim @paces.size == @drawers.size
  claim every pace in @paces { pace.takes_time() }

type Outlook {
  watched: List<Watched>,
  traffic: AnyTraffic?,
  workload: Workload,
  beat: Size,
  first_beat: Size,
}

// Starts a forecast at the wall's next scene. It holds until a mishap next does anything, and won't
// work far ahead of what these frames could need.
pub fn Forecast.new(show: Show, wall: Wall, frames: Int) -> Forecast {
  drawers = List.filled_by(show.consoles.size, i => {
    Drawer.new(wall.machines[i].beam, wall.pulses, show.consoles[i].pixels_per_line, show.patience)
  })

  paces = drawers.map(drawer => drawer.pace(1))

  (width, height) = (show.screen.width, show.screen.height)
  most_work =
    width * height + show.shapes.sum(shape => min(shape.width, width) * min(shape.height, height))
  var watched = List<Watched>()
  for console, unit in show.consoles {
    quick = paces[console]
    if most_work > quick.most and wall.machines[console].power is not :off {
      watched.push(Watched { console, screen: show.area_of(unit), drawer: drawers[console], quick })
    }
  }

  stage = show.stage()
  traffic = if watched.is_empty() {
    none
  } else {
    AnyTraffic.of(stage, watched.map(each => each.screen))
  }

  beat = traffic?.beat() else lanes
  workload = Workload.new(stage)
  scene = wall.signal.scene + 1
  first_beat = scene / beat
  Forecast {
    drawers,
    paces,
    outlook: Frozen.of(Outlook { watched, traffic, workload, beat, first_beat }),
    beats_done: first_beat,
    scenes_needed: scene + frames,
    next_turn: if watched.is_empty() { Int.max_value() } else { 0 },
  }
}

// Whether the parts so far reach this scene.
pub fn Forecast.covers(self, scene: Int) -> Bool {
  scene < @beats_done * @outlook.beat or @outlook.watched.is_empty()
}

// Moves on to this scene, and names each console that takes on a pace of more than one frame. It
// works out any parts that are missing.
pub fn Forecast.advance(edit self, scene: Int, on_slow: fn(Int)) {
  require scene >= @scene
  claim @scene == scene and scene < @next_turn

  @scene = scene
  while @next_turn <= scene {
    if @turns.pop_front() is some(Turn { console, pixels, .. }) {
      @paces[console] = @drawers[console].pace(pixels)
      if @paces[console].frames > 1 { on_slow(console) }
      @find_next_turn()
    } else {
      @add(@next_job().part())
    }
  }
}

fn Forecast.find_next_turn(edit self) {
  @next_turn = @turns.first()?.scene else (@beats_done * @outlook.beat)
}

// Adds the part that `next_job` makes.
pub fn Forecast.add(edit self, part: Part) {
  for turn in part.turns { @turns.push_back(turn) }
  @beats_done = part.end
  @find_next_turn()
}

// How long a console takes over the scene, if it starts at this pulse.
pub spec fn Forecast.need(self, console: Int, started: Int) -> Int {
  if 0 <= console < @paces.size { @drawers[console].need(@paces[console], started) } else { 1 }
}

pub fn Forecast.frames_needed(self, console: Int, started: Size) -> Int {
  claim result == @need(console, started)

  @drawers[console].frames_needed(@paces[console], started)
}

// Returns work that takes a console just as long as this scene does, if its pace there is known
// and it will be done within the frames that are left before a mishap.
pub fn Forecast.like_work(self, console: Int, scene: Int, calm_frames: Int) -> Int? {
  pace = @paces[console]
  if @scene <= scene < @next_turn and pace.frames <= calm_frames { pace.least } else { none }
}

// The making of one part, which any core can do.
pub type Job { outlook: Frozen<Outlook>, first: Size, scenes_needed: Int }

pub fn Forecast.next_job(self) -> Job {
  Job { outlook: @outlook, first: @beats_done, scenes_needed: @scenes_needed }
}

// The wall may hardly move, so the parts start small.
fn Job.end(self) -> Size {
  longest = (most_console_beats / @outlook.watched.size).clamp(1, most_beats)
  needed = @scenes_needed.ceil_div(@outlook.beat) - @first
  @first + min((@first - @outlook.first_beat) / 4, needed).clamp(1, longest)
}

pub fn Job.first_scene(self) -> Int { @first * @outlook.beat }

pub fn Job.following(self) -> Job { Job { ..self, first: @end() } }

fn Job.part(self) -> Part { Part { turns: @outlook.turns(@first, @end()), end: @end() } }

// Jobs don't depend on each other, so they have no use for slots.
pub Job is Step {
  fn reads(self, _stage: Size, _slot: Size, _earlier: [Part?]) -> Size? { none }
  fn writes(self, _slot: Size) -> Bool { false }
  fn run(take self, _stage: Size, take _work: Int?, take _inputs: List<Part?>) -> (Part, Int?) {
    (@part(), none)
  }
}

// Lists the turns in these beats in order, starting with one for every console that's watched.
fn Outlook.turns(self, first: Size, end: Size) -> List<Turn> {
  var paces = List.filled(@watched.size, Pace { frames: 0, short: 0, least: 1, most: 0 })
  var turns = List<Turn>()
  match @traffic {
    some(:narrow(traffic)) => @follow_beats(traffic, first, end, edit paces, edit turns)
    some(:wide(traffic)) => @follow_beats(traffic, first, end, edit paces, edit turns)
    none => {
      var workload = copy @workload
      for scene in first * @beat..end * @beat {
        for i, watched in @watched {
          watched.note(scene, workload.pixels_for(watched.screen, scene), edit paces[i], edit turns)
        }
      }
    }
  }

  turns
}

fn Outlook.follow_beats<L: Lane>(
  self,
  traffic: Traffic<L>,
  first: Size,
  end: Size,
  edit paces: List<Pace>,
  edit turns: List<Turn>,
) {
  var beat = traffic.beat_at(first)
  for number in first..end {
    before = turns.size
    for i, watched in @watched {
      follow(traffic, beat, number * @beat, i, watched, edit paces[i], edit turns)
    }

    if turns.size > before + 1 { turns[before..].sort_by(turn => turn.scene) }
    traffic.next_beat(edit beat)
  }
}

fn Watched.note(self, scene: Int, pixels: Int, edit pace: Pace, edit turns: List<Turn>) {
  if pace.least <= pixels <= pace.most { return }
  pace = @drawer.pace(pixels)
  turns.push(Turn { scene, console: @console, pixels })
}

// Adds one console's turns in the beat that starts at `scene`.
simd fn follow<L: Lane>(
  traffic: Traffic<L>,
  beat: Beat<L>,
  scene: Int,
  index: Size,
  watched: Watched,
  edit pace: Pace,
  edit turns: List<Turn>,
) {
  fixed = traffic.fixed_work(index)
  if fixed + traffic.most_moving_work(beat, index) <= watched.quick.most {
    return watched.note(scene, fixed, edit pace, edit turns)
  }

  for first in 0..traffic.beat by lanes {
    moving = traffic.moving_work(beat, index, first / lanes)
    var unseen = u64.max_value() >> max(first + lanes - traffic.beat, 0)
    loop {
      // The work is never negative, so limits beyond what an i32 holds can be brought in.
      (below, most) = (nearest_i32(pace.least - 1 - fixed), nearest_i32(pace.most - fixed))
      outside = unseen & masks.bitmask_x64(k => (moving[k] <= below) | (moving[k] > most))
      if outside == 0 { break }
      k = masks.first_set_bit(outside)
      watched.note(scene + first + k, fixed + moving[k], edit pace, edit turns)
      unseen &= u64.max_value() <<% k
    }
  }
}

inline fn nearest_i32(n: Int) -> i32 { i32(n.clamp(-1, i32.max_value())) }
