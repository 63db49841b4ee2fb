// One run of a show, from its first frame to its report.
//
// The wall goes pulse by pulse until its beams have all locked, and then cruises until the next
// *event*, which is a frame in which a mishap does anything. It goes on from there pulse by pulse
// until they have locked again, and so on. There's no event in the middle of a power cut.
import ./cruise { Cruise }
import ./forecast { Forecast }
import ./orbit
import ./picture { Shot }
import ./report { Crystal, Outcome }
import ./schedule { stays_calm }
import ./show { Show }
import ./timing { Timing }
import ./wall { Wall }
import ./work { Workload }

// Few loops settle sooner than this. After each try the wall waits twice as long for the next.
const first_try = 256

pub type Run {
  show: Show,
  pub readonly length: Int,
  workload: Workload,

  // An event ends it, until the next try. The cruise goes on with a copy of its own.
  forecast: Forecast?,

  timing: Timing,
  wall: Wall,
  cruise: Cruise? = none,
  next_try: Int = first_try,

  // There's no event in the frames from the one to just before the other.
  calm_since: Int = 0,
  next_event: Int,
}
  claim @timing.totals.size == @wall.signal.members.size

  // The show's numbers reach the wall and the cruise, and stay as they are.
  claim @wall.is_built_for(@show)
  claim if @cruise is some(cruise) { cruise.took_over_from(@wall) }

  // The cruise never gets as far as an event.
  claim @wall.is_calm_until(@next_event)
  claim if @cruise is some(cruise) { cruise.begun <= @next_event }

  // The screens that the report has down as lit are the ones that the cruise has lit.
  claim if @cruise is some(cruise) { cruise.is_noted_in(@timing) }

// The cruise lights no console in any frame that its power is cut for.
pub proof fn cuts_stay_dark(run: Run, console: Int, frame: Int) {
  require 0 <= console < run.wall.machines.size, run.wall.pulses <= frame < run.next_event

  spec schedule = run.wall.machines[console].schedule
  claim if run.cruise is some(cruise) and schedule.cut_at(frame) is not none {
    not cruise.is_lit(console)
  }

  stays_calm(schedule, run.wall.pulses, frame + 1)
}

// Starts a run of this many frames.
pub fn Run.new(show: Show, length: Int, outages_to_keep: Size) -> Run {
  wall = Wall.new(show)
  next_event = wall.next_event()
  Run {
    show,
    length,
    workload: Workload.new(show.stage()),
    forecast: Forecast.new(show, wall, min(length, next_event)),
    timing: Timing.new(show.consoles.size, outages_to_keep),
    wall,
    next_event,
  }
}

// Runs until this many frames have started.
fn Run.advance(edit self, frames: Int) {
  loop {
    while @cruise is none and @wall.pulses < frames { @step() }
    some(cruise) = edit @cruise else return
    cruise.advance(min(frames, @next_event), edit @timing)
    if frames <= @next_event { return }

    cruise.hand_back(
      edit @wall,
      edit @timing,
      (screen, scene) => @workload.pixels_for(screen, scene),
    )
    (@cruise, @forecast) = (none, none)
  }
}

// Goes on by one pulse.
fn Run.step(edit self) {
  proved require @cruise is none

  if edit @forecast is some(forecast) {
    forecast.advance(@wall.signal.scene + 1, _ => {})
  }

  calm_frames = @next_event - @wall.pulses
  @wall.next_frame((console, screen, scene) => {
    @forecast?.like_work(console, scene, calm_frames) else @workload.pixels_for(screen, scene)
  })

  @timing.record(@wall)
  if calm_frames == 0 {
    (@calm_since, @next_event) = (@wall.pulses, @wall.next_event())
    (@forecast, @next_try) = (none, @wall.pulses + first_try)
  }

  // An orbit takes as long to find as some hundreds of frames do to run.
  is_due = @next_try <= @wall.pulses < min(@length, @next_event) - orbit.round
  if is_due and @wall.signal.waited == 0 { @try_to_cruise() }
}

fn Run.try_to_cruise(edit self) {
  proved require every i, member in @wall.signal.members {
    @timing.totals[i].is_lit == member.is_lit()
  }

  @next_try = 2 * @wall.pulses - @calm_since
  forecast =
    @forecast.take() else Forecast.new(@show, @wall, min(@length, @next_event) - @wall.pulses)

  // A pace says nothing about a drawing that was begun before a crystal changed.
  if @wall.oldest_drawing_started() >= @calm_since { @cruise = Cruise.of(@wall, forecast) }

  @forecast = forecast
}

// Runs to a frame that's no earlier than the last one, and returns what the screens show in it.
pub fn Run.shot_at(edit self, frame: Size) -> Shot {
  require frame < @length

  @advance(frame + 1)
  if @cruise is some(cruise) {
    Shot { scene: cruise.scene, is_lit: List.filled_by(@show.consoles.size, i => cruise.is_lit(i)) }
  } else {
    Shot { scene: @wall.signal.scene, is_lit: @wall.signal.members.map(member => member.is_lit()) }
  }
}

// Runs to the end.
pub fn Run.finish(take self) -> Outcome {
  @advance(@length)
  some(cruise) = edit @cruise else return outcome_of(@wall, @timing)
  cruise.finish(@length, edit @timing)
  crystals = List.filled_by(@wall.machines.size, console => {
    Crystal.of(cruise.lockstep.beam_in(console, @length - 1), cruise.lockstep.power(console))
  })

  Outcome { scenes: cruise.scene + 1, crystals, timing: @timing }
}

fn outcome_of(wall: Wall, timing: Timing) -> Outcome {
  crystals = wall.machines.map(machine => Crystal.of(machine.beam, machine.power))
  Outcome { scenes: wall.signal.scene + 1, crystals, timing }
}
