// Each console's pace in the scenes to come.
//
// A scene's work follows from its number alone, so that's worked out ahead of the wall, on all
// cores. A pace changes far less often than the work does, and only the changes are kept.
import hint
import masks
import parallel
import ./area { Area }
import ./pace { Drawer, Pace }
import ./show { Show }
import ./traffic { Beat, Traffic, lanes }
import ./work { Workload }

// These set how far ahead the forecast goes. Each part is one job for a core.
const most_parts = 32
const most_beats = 128
const most_console_beats = 2048

data Turn { scene: Int, console: Int, pixels: Int }

// A console that some scene could make late.
data Watched { console: Int, screen: Area, drawer: Drawer, quick: Pace }

pub type Forecast {
  pub readonly drawers: List<Drawer>,

  // The paces in `scene`, which all hold until just before `next_turn`.
  pub readonly paces: List<Pace>,
  pub readonly next_turn: Int = 0,
  scene: Int = 0,

  outlook: Outlook,
  workload: Workload,
  turns: List<Turn> = [],
  turns_taken: Size = 0,
  beats_done: Size = 0,
  scenes_needed: Int,
}

type Outlook { watched: List<Watched>, traffic: Traffic?, workload: Workload, beat: Size }

// Starts a forecast, which won't work far ahead of `scenes_needed`.
pub fn Forecast.new(show: Show, scenes_needed: Int) -> Forecast {
  drawers = show.consoles.map(unit => Drawer.new(show, unit))
  paces = drawers.map(drawer => drawer.pace(1))

  (width, height) = (show.screen.width, show.screen.height)
  most_work =
    width * height + show.shapes.sum(shape => min(shape.width, width) * min(shape.height, height))
  var watched = List<Watched>()
  for console, unit in show.consoles {
    quick = paces[console]
    if most_work > quick.most {
      watched.push(Watched { console, screen: show.area_of(unit), drawer: drawers[console], quick })
    }
  }

  stage = show.stage()
  traffic = if watched.is_empty() {
    none
  } else {
    Traffic.new(stage, watched.map(each => each.screen))
  }

  beat = traffic?.beat else lanes
  workload = Workload.new(stage)
  Forecast {
    drawers,
    paces,
    outlook: Outlook { watched, traffic, workload, beat },
    workload,
    scenes_needed,
    next_turn: if watched.is_empty() { Int.max_value() } else { 0 },
  }
}

// Moves on to this scene, and names each console that takes on a pace of more than one frame.
pub fn Forecast.advance(edit self, scene: Int, on_slow: fn(Int)) {
  require scene >= @scene

  @scene = scene
  while @next_turn <= scene {
    if @turns_taken == @turns.size {
      @look_ahead()
    } else {
      Turn { console, pixels, .. } = @turns[@turns_taken]
      @paces[console] = @drawers[console].pace(pixels)
      @turns_taken += 1
      if @paces[console].frames > 1 { on_slow(console) }
    }

    @next_turn = @turns.get(@turns_taken)?.scene else (@beats_done * @outlook.beat)
  }
}

// Returns work that takes a console just as long as this scene does.
pub fn Forecast.pixels_for(edit self, console: Int, screen: Area, scene: Int) -> Int {
  if @scene <= scene < @next_turn {
    @paces[console].least
  } else {
    @workload.pixels_for(screen, scene)
  }
}

// The wall may hardly move, so this only goes a few times as far as it has come.
fn Forecast.look_ahead(edit self) {
  hint.no_inline()
  first = @beats_done
  part = (most_console_beats / @outlook.watched.size).clamp(1, most_beats)
  needed = (@scenes_needed.ceil_div(@outlook.beat) - first).clamp(1, most_parts * part)
  end = first + min(needed, 7 * first + 8)
  parts = parallel.filled_by((end - first).ceil_div(part), i => {
    @outlook.turns(first + i * part, min(first + (i + 1) * part, end))
  })

  @turns.clear()
  for turns in parts { @turns.extend(turns) }
  (@turns_taken, @beats_done) = (0, end)
}

// Lists the turns in these beats in order, starting with one for every console that's watched.
fn Outlook.turns(self, first: Size, end: Size) -> List<Turn> {
  var paces = List.filled(@watched.size, Pace { frames: 0, short: 0, least: 1, most: 0 })
  var turns = List<Turn>()
  if @traffic is some(traffic) {
    var beat = traffic.beat_at(first)
    for number in first..end {
      before = turns.size
      for i, watched in @watched {
        follow(traffic, beat, number * @beat, i, watched, edit paces[i], edit turns)
      }

      if turns.size > before + 1 { turns[before..].sort_by(turn => turn.scene) }
      traffic.next_beat(edit beat)
    }
  } else {
    var workload = copy @workload
    for scene in first * @beat..end * @beat {
      for i, watched in @watched {
        watched.note(scene, workload.pixels_for(watched.screen, scene), edit paces[i], edit turns)
      }
    }
  }

  turns
}

fn Watched.note(self, scene: Int, pixels: Int, edit pace: Pace, edit turns: List<Turn>) {
  if pace.least <= pixels <= pace.most { return }
  pace = @drawer.pace(pixels)
  turns.push(Turn { scene, console: @console, pixels })
}

// Adds one console's turns in the beat that starts at `scene`.
simd fn follow(
  traffic: Traffic,
  beat: Beat,
  scene: Int,
  index: Size,
  watched: Watched,
  edit pace: Pace,
  edit turns: List<Turn>,
) {
  fixed = traffic.fixed_work(index)
  if fixed + traffic.most_moving_work(beat, index) <= watched.quick.most {
    return watched.note(scene, fixed, edit pace, edit turns)
  }

  for first in 0..traffic.beat by lanes {
    moving = traffic.moving_work(beat, index, first / lanes)
    var unseen = u64.max_value() >> max(first + lanes - traffic.beat, 0)
    loop {
      // The work is never negative, so limits beyond what an i32 holds can be brought in.
      (below, most) = (nearest_i32(pace.least - 1 - fixed), nearest_i32(pace.most - fixed))
      outside = unseen & masks.bitmask_x64(k => (moving[k] <= below) | (moving[k] > most))
      if outside == 0 { break }
      k = masks.first_set_bit(outside)
      watched.note(scene + first + k, fixed + moving[k], edit pace, edit turns)
      unseen &= u64.max_value() <<% k
    }
  }
}

inline fn nearest_i32(n: Int) -> i32 { i32(n.clamp(-1, i32.max_value())) }
