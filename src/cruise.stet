// The wall once every beam has locked for good, a scene or many scenes at a time.
//
// No screen is out of step any more, so the ready signal only depends on how many frames each
// drawing takes. These are src/ready.stet's rules for that case, put in terms of whole scenes.
// While no pace changes, the scenes are usually all alike, and the wall jumps over them.
import parallel
import ./forecast { Forecast, Part }
import ./lockstep { Lockstep }
import ./orbit { Orbit }
import ./ready { Patience }
import ./timing { Timing }
import ./wall { Wall }

// Other cores only help with the forecast if there are this many frames to go.
const least_shared_frames = 10_000
const parts_ahead = 16

// Times are in pulses since the consoles were switched on, so frame 0 starts at 1.
data Member {
  is_lit: Bool,

  // While it's blanked, the scene that it's drawing, how far ahead that was and when it started.
  drawing: Int,
  lead: Int,
  started: Int,
}

pub type Cruise {
  pub readonly lockstep: Lockstep,
  pub readonly scene: Int,
  begun: Int,  // When that scene was first shown.
  patience: Patience,
  members: List<Member>,
  forecast: Forecast,

  // The consoles that have ever been blanked or slow, in order. The others can be left out.
  busy: List<Int>,
}
  claim @members.size == @forecast.paces.size
  claim every console in @busy { 0 <= console < @members.size }
  claim every j in 0..@busy.size {
    every i in 0..j { @busy[i] < @busy[j] }
  }

  // A console is only left out if it's lit and draws a scene in one frame.
  claim every console, member in @members {
    @busy.has(console) or (member.is_lit and @forecast.paces[console].frames == 1)
  }

// Takes over from a wall that has just changed its scene, if its beams all have orbits.
pub fn Cruise.of(wall: Wall, forecast: Forecast) -> Cruise? {
  require wall.pulses > 0, wall.signal.waited == 0
  require forecast.paces.size == wall.signal.members.size

  var orbits = List<Orbit>(), members = List<Member>(), busy = List<Int>()
  for console, member in wall.signal.members {
    orbits.push(try Orbit.of(wall.machines[console].beam))
    members.push(Member {
      is_lit: member.is_lit(),
      drawing: member.drawing,
      lead: member.lead,
      started: wall.drawing_started(console),
    })

    if not member.is_lit() or forecast.paces[console].frames > 1 { busy.push(console) }
  }

  Cruise {
    lockstep: Lockstep.new(orbits, wall.pulses - 1),
    scene: wall.signal.scene,
    begun: wall.pulses,
    patience: wall.signal.patience,
    members,
    forecast,
    busy,
  }
}

pub fn Cruise.is_lit(self, console: Int) -> Bool { @members[console].is_lit }

// Moves on to the scene that's shown from this pulse.
pub fn Cruise.advance(edit self, pulse: Int, edit timing: Timing) {
  // No scene is shorter than a frame.
  last_scene = @scene + pulse - @begun
  if last_scene - @scene >= least_shared_frames and not @forecast.covers(last_scene) {
    var job = @forecast.next_job(), slots = List<List<Part>>()
    _ = parallel.run_ahead(
      next: (_, has_arrived) => {
        if has_arrived or job.first_scene() > last_scene { return none }
        following = job.following()
        replace(edit job, following)
      },
      planner: (),
      plan: (_, next) => ((), [next]),
      edit slots,
      parallel.Limits { items: parts_ahead },
      total: false,
      add: (_, part) => {
        @forecast.add(part)
        @follow(pulse, edit timing, may_work: false)
      },
    )
  }

  _ = @follow(pulse, edit timing, may_work: true)
}

// Returns whether it got to the pulse. It stops where the forecast does, unless it may work on
// that.
fn Cruise.follow(edit self, pulse: Int, edit timing: Timing, may_work: Bool) -> Bool {
  while @begun < pulse {
    if not (may_work or @forecast.covers(@scene + 1)) { return false }
    @forecast.advance(@scene + 1, console => {
      at = @busy.partition_point(other => other < console)
      if @busy.get(at) != console { @busy.insert(at, console) }
    })

    if not (@jump(pulse, edit timing) or @step(pulse, edit timing)) { break }
  }

  true
}

// Adds the frames up to this pulse's to the timing, for a run that ends there.
pub fn Cruise.finish(edit self, pulse: Int, edit timing: Timing) {
  @advance(pulse, edit timing)
  for console in @busy {
    if @members[console].is_lit {
      timing.add_held(console, min(@forecast.frames_needed(console, @begun) - 1, pulse - @begun))
    }
  }

  timing.record_until(pulse, edit @lockstep)
}

// Moves on by one scene, unless that begins after `pulse`.
fn Cruise.step(edit self, pulse: Int, edit timing: Timing) -> Bool {
  longest = @patience + 1
  var frames = 1
  for console in @busy {
    if @members[console].is_lit {
      frames = max(frames, @forecast.frames_needed(console, @begun))
    }
  }

  now = @begun + min(frames, longest)
  if now > pulse { return false }

  for console in @busy {
    member = @members[console]
    if not member.is_lit and member.drawing > @scene + 1 { continue }

    started = if member.is_lit { @begun } else { member.started }
    (needed, spent) = (@forecast.frames_needed(console, started), now - started)
    is_lit = needed <= min(spent, longest)
    if member.is_lit { timing.add_held(console, min(needed, longest) - 1) }
    if is_lit != member.is_lit {
      timing.record_until(now - 1, edit @lockstep)
      timing.switch(console, :late)
    }

    lead = if is_lit {
      1
    } else if needed > spent {
      min(2 * member.lead, longest)
    } else {
      member.lead
    }

    @members[console] = Member { is_lit, drawing: @scene + 1 + lead, lead, started: now }
  }

  (@scene, @begun) = (@scene + 1, now)
  true
}

// Moves on over scenes that all last as long and light or blank no screen, if any such are next.
fn Cruise.jump(edit self, pulse: Int, edit timing: Timing) -> Bool {
  var frames = 1
  for console in @busy {
    if not @members[console].is_lit { continue }
    pace = @forecast.paces[console]
    if not pace.is_sure() or pace.frames > @patience + 1 { return false }
    frames = max(frames, pace.frames)
  }

  var scenes = @forecast.next_turn - @scene - 1
  if i128(scenes) * i128(frames) > pulse - @begun { scenes = (pulse - @begun) / frames }
  for console in @busy {
    member = @members[console]
    if not (member.is_lit or @is_stuck(console, frames)) {
      scenes = min(scenes, member.drawing - @scene - 1)
    }
  }

  if scenes == 0 { return false }

  for console in @busy {
    edit member = @members[console]
    if member.is_lit {
      timing.add_held(console, scenes * (@forecast.paces[console].frames - 1))
    } else if member.drawing <= @scene + scenes {
      last_try = @scene + scenes - (@scene + scenes - member.drawing) % member.lead
      member.drawing = last_try + member.lead
      member.started = @begun + (last_try - @scene) * frames
    }
  }

  (@scene, @begun) = (@scene + scenes, @begun + scenes * frames)
  true
}

// Whether a blanked console would stay so and keep its lead, if every scene lasted this many
// frames.
fn Cruise.is_stuck(self, console: Int, frames: Int) -> Bool {
  Member { drawing, lead, started, .. } = @members[console]
  pace = @forecast.paces[console]
  pace.fewest_frames() > @patience + 1
    and (lead == @patience + 1
      or pace.frames <= min(lead * frames, @begun + (drawing - @scene) * frames - started))
}
