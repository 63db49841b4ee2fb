// The wall while every console is locked or off, a scene or many scenes at a time.
//
// No screen is out of step, or is switched on or off, until a mishap next does anything. So the
// ready signal only depends on how many frames each drawing takes. It's proved to follow
// src/scenes.stet, which has the signal's rules for that case. While no pace changes, the scenes
// are usually all alike, and the wall jumps over them.
part proofs/cruise

import parallel
import ./area { Area }
import ./forecast { Forecast, Part }
import ./lockstep { Course, Lockstep }
import ./orbit { Orbit }
import ./pace { Pace }
import ./pll { line }
import ./power { Power }
import ./ready { Member, Patience, Signal }
import ./scenes { Seat, Standing }
import ./show { Show }
import ./timing { Timing }
import ./wall { Machine, Progress, Wall }

// Other cores only help with the forecast if there are this many frames to go.
const least_shared_frames = 10_000
const parts_ahead = 16

// A console as the cruise keeps it. Times are in pulses since the consoles were switched on, so
// frame 0 starts at 1.
data Passenger {
  is_lit: Bool,

  // While it's on and blanked, the scene that it's drawing, how far ahead that was and when it
  // started.
  drawing: Int,
  lead: Int,
  started: Int,
}

pub type Cruise {
  pub readonly lockstep: Lockstep,
  pub readonly scene: Int,
  pub readonly begun: Int,  // When that scene was first shown.
  pub readonly patience: Patience,
  passengers: List<Passenger>,
  forecast: Forecast,

  // The consoles that are on and have ever been blanked or slow, in order. The others can be left
  // out.
  busy: List<Int>,
}
  claim @passengers.size == @forecast.paces.size and @passengers.size == @lockstep.courses.size
  claim every console in @busy {
    0 <= console < @passengers.size and @lockstep.power(console) is :on
  }
  claim every j in 0..@busy.size {
    every i in 0..j { @busy[i] < @busy[j] }
  }

  // A console that's off is never lit.
  claim every console, passenger in @passengers {
    if @lockstep.power(console) is :off { not passenger.is_lit }
  }

  // A console is only left out if it's off, or is lit and draws a scene in one frame.
  claim every console, passenger in @passengers {
    @busy.has(console)
      or @lockstep.power(console) is :off
      or (passenger.is_lit and @forecast.paces[console].frames == 1)
  }

  // A blanked screen gets a chance to come back within one scene more than the patience.
  claim every console, passenger in @passengers {
    passenger.aims_ahead(@lockstep.power(console), @scene, @begun, @patience)
  }

spec fn Passenger.aims_ahead(self, power: Power, scene: Int, begun: Int, patience: Int) -> Bool {
  if @is_lit or power is :off { return @lead == 1 }
  1 <= @lead <= patience + 1 and scene < @drawing <= scene + @lead and @started <= begun
}

spec fn Passenger.seat(self, power: Power, scene: Int, begun: Int) -> Seat {
  is_off = power is :off
  if @is_lit or is_off {
    return Seat { is_lit: @is_lit, drawing: scene + 1, lead: 1, started: begun, is_off }
  }

  Seat { is_lit: false, drawing: @drawing, lead: @lead, started: @started }
}

spec fn Cruise.standing(self) -> Standing {
  seats = range_list(0, @passengers.size)
    .map(i => @passengers[i].seat(@lockstep.power(i), @scene, @begun))
  Standing { scene: @scene, begun: @begun, patience: @patience, seats }
}

// The frames that each console takes over its drawing, at the forecast's pace.
spec fn needs_of(standing: Standing, forecast: Forecast) -> [Int] {
  range_list(0, standing.seats.size).map(i => forecast.need(i, standing.seats[i].started))
}

// The wall some scenes on, while those paces hold.
spec fn later(standing: Standing, forecast: Forecast, count: Int) -> Standing {
  if count <= 0 { return standing }
  before = later(standing, forecast, count - 1)
  before.next(needs_of(before, forecast))
}

// Whether the report has just these screens down as lit.
pub spec fn Cruise.is_noted_in(self, timing: Timing) -> Bool { are_noted(@passengers, timing) }

spec fn are_noted(passengers: [Passenger], timing: Timing) -> Bool {
  timing.totals.size == passengers.size
    and every i, passenger in passengers { timing.totals[i].is_lit == passenger.is_lit }
}

pub spec fn Cruise.is_built_like(self, other: Cruise) -> Bool {
  @patience == other.patience
    and @lockstep.courses == other.lockstep.courses
    and @passengers.size == other.passengers.size
}

// Whether it has this wall's patience and beams, and is no further back.
pub spec fn Cruise.took_over_from(self, wall: Wall) -> Bool {
  @patience == wall.signal.patience
    and wall.pulses <= @begun
    and @passengers.size == wall.machines.size
    and @lockstep.courses.size == wall.machines.size
    and every i, course in @lockstep.courses { is_course_of(course, wall.machines[i]) }
}

spec fn is_course_of(course: Course, machine: Machine) -> Bool {
  match course {
    :on(orbit) => machine.power is :on and orbit.beam == machine.beam
    :off(beam) => machine.power is :off and beam == machine.beam
  }
}

spec fn Cruise.needs(self) -> [Int] { needs_of(@standing(), @forecast) }

// Takes over from a wall that has just changed its scene, if each beam that's on has an orbit.
pub fn Cruise.of(wall: Wall, forecast: Forecast) -> Cruise? {
  require wall.pulses > 0, wall.signal.waited == 0
  require forecast.paces.size == wall.signal.members.size

  // The scene and every screen carry on as they were.
  claim if result is some(cruise) {
    (cruise.scene, cruise.begun) == (wall.signal.scene, wall.pulses)
      and cruise.patience == wall.signal.patience
      and cruise.passengers.size == wall.signal.members.size
      and every i, seat in cruise.standing().seats {
        member = wall.signal.members[i]
        (seat.is_lit, seat.drawing, seat.lead) == (member.is_lit(), member.drawing, member.lead)
          and seat.is_off == (wall.machines[i].power is :off)
          and (seat.is_lit or seat.is_off or seat.started == wall.drawing_started(i))
      }
  }

  claim if result is some(cruise) { cruise.took_over_from(wall) }

  var courses = List<Course>(), passengers = List<Passenger>(), busy = List<Int>()
  for console, member in wall.signal.members {
    machine = wall.machines[console]
    courses.push(try course_of(machine))
    passengers.push(Passenger {
      is_lit: member.is_lit(),
      drawing: member.drawing,
      lead: member.lead,
      started: wall.drawing_started(console),
    })

    if machine.power is :off { continue }
    if not member.is_lit() or forecast.paces[console].frames > 1 { busy.push(console) }
  }

  Cruise {
    lockstep: Lockstep.new(courses, wall.pulses - 1),
    scene: wall.signal.scene,
    begun: wall.pulses,
    patience: wall.signal.patience,
    passengers,
    forecast,
    busy,
  }
}

// Returns none if it has yet to settle into one.
fn course_of(machine: Machine) -> Course? {
  match machine.power {
    :on => :on(try Orbit.of(machine.beam))
    :off => :off(machine.beam)
    :starting => none
  }
}

pub fn Cruise.is_lit(self, console: Int) -> Bool { @passengers[console].is_lit }

// Moves on to the scene that's shown from this pulse.
pub fn Cruise.advance(edit self, pulse: Int, edit timing: Timing) {
  // However slow a screen is, the scene at any pulse began no longer ago than the patience.
  claim pulse - @begun <= @patience and old @begun <= @begun <= max(old @begun, pulse)
  claim @is_built_like(old self)
  claim if (old self).is_noted_in(old timing) { @is_noted_in(timing) }

  // No scene is shorter than a frame.
  last_scene = @scene + pulse - @begun
  if last_scene - @scene >= least_shared_frames and not @forecast.covers(last_scene) {
    var job = @forecast.next_job(), slots = List<List<Part>>()
    _ = parallel.run_ahead(
      next: (_, has_arrived) => {
        if has_arrived or job.first_scene() > last_scene { return none }
        following = job.following()
        replace(edit job, following)
      },
      planner: (),
      plan: (_, next) => ((), [next]),
      edit slots,
      parallel.Limits { items: parts_ahead },
      total: false,
      add: (_, part) => {
        invariant if (old self).is_noted_in(old timing) { @is_noted_in(timing) }

        @forecast.add(part)
        @follow(pulse, edit timing, may_work: false)
      },
    )
  }

  _ = @follow(pulse, edit timing, may_work: true)
}

// Returns whether it got to the pulse. It stops where the forecast does, unless it may work on
// that.
fn Cruise.follow(edit self, pulse: Int, edit timing: Timing, may_work: Bool) -> Bool {
  // If it got there, the wall isn't frozen: its scene began no longer ago than the patience.
  claim if result { pulse - @begun <= @patience }
  claim if may_work { result }
  claim @is_built_like(old self)
  claim old @begun <= @begun <= max(old @begun, pulse)
  claim if (old self).is_noted_in(old timing) { @is_noted_in(timing) }

  while @begun < pulse {
    if not (may_work or @forecast.covers(@scene + 1)) { return false }
    @forecast.advance(@scene + 1, console => {
      at = @busy.partition_point(other => other < console)
      if @busy.get(at) != console and @lockstep.power(console) is :on { @busy.insert(at, console) }
    })

    if not (@jump(pulse, edit timing) or @step(pulse, edit timing)) { break }
  }

  true
}

// Adds the frames up to this pulse's to the timing, for a run that ends there.
pub fn Cruise.finish(edit self, pulse: Int, edit timing: Timing) {
  @advance(pulse, edit timing)
  for console in @busy {
    if @passengers[console].is_lit {
      timing.add_held(console, min(@forecast.frames_needed(console, @begun) - 1, pulse - @begun))
    }
  }

  timing.record_until(pulse, edit @lockstep)
}

// Hands back to the wall that it took over from, as of when the latest scene began. `pixels_for`
// gives the work for a screen and a scene.
pub fn Cruise.hand_back(
  edit self,
  edit wall: Wall,
  edit timing: Timing,
  pixels_for: fn(Area, Int) -> Int,
) {
  proved require @took_over_from(wall) and wall.is_calm_until(@begun)
  claim timing.totals.size == old timing.totals.size
    and wall.machines.size == old wall.machines.size
  claim every show: Show {
    if (old wall).is_built_for(show) { wall.is_built_for(show) }
  }

  claim every frame: Int {
    if (old wall).is_calm_until(frame) and @begun <= frame { wall.is_calm_until(frame) }
  }

  // The scene and every screen carry on as they were.
  claim (wall.signal.scene, wall.pulses) == (@scene, @begun)
  claim every i, seat in @standing().seats {
    member = wall.signal.members[i]
    (seat.is_lit, seat.drawing, seat.lead) == (member.is_lit(), member.drawing, member.lead)
  }

  timing.record_until(@begun, edit @lockstep)
  var members = List<Member>(), progress = List<Progress>()
  for console, passenger in @passengers {
    // A console that's off is set to draw the next scene, just as a lit one is.
    is_off = @lockstep.power(console) is :off
    (scene, started) = if passenger.is_lit or is_off {
      (@scene + 1, @begun)
    } else {
      (passenger.drawing, passenger.started)
    }

    (drawer, spent) = (@forecast.drawers[console], @begun - started)
    pixels = pixels_for(wall.machines[console].screen, scene)
    progress.push(Progress {
      beam: @lockstep.beam_in(console, @begun - 1),
      started,
      pixels_left: drawer.pixels_left(pixels, started, spent),
    })

    members.push(
      if is_off {
        Member.without_power(@scene)
      } else if passenger.is_lit {
        Member.lit(@scene)
      } else {
        overdue = min(drawer.frames_needed(drawer.pace(pixels), started) - 1, spent)
        Member.blanked(scene, passenger.lead, overdue)
      }
    )
  }

  wall.resume(@begun, Signal.resume(members, @scene, @patience), progress)
}

// Moves on by one scene, unless that begins after `pulse`.
fn Cruise.step(edit self, pulse: Int, edit timing: Timing) -> Bool {
  proved require @forecast.scene == @scene + 1
  spec was = (old self).standing()
  spec needs = (old self).needs()

  // It does just what the ready signal would.
  claim result == (was.begun + was.frames(needs) <= pulse)
  claim if result { @standing() == was.next(needs) } else { identical(self, old self) }

  // The wall moves on by one scene, and has waited for no longer than the patience.
  claim if result {
    @scene == old @scene + 1 and 1 <= @begun - old @begun <= @patience + 1 and @begun <= pulse
  }

  // No screen shows a picture that it hasn't finished, and one that keeps up is never blanked.
  claim if result {
    every i, seat in was.seats {
      (not @passengers[i].is_lit or (seat.drawing == @scene and seat.started + needs[i] <= @begun))
        and (not seat.is_lit or @passengers[i].is_lit == (needs[i] <= @patience + 1))
    }
  }

  claim if (old self).is_noted_in(old timing) { @is_noted_in(timing) }

  longest = @patience + 1
  var frames = 1
  for at, console in @busy {
    invariant 1 <= frames <= scenes.slowest(was.seats, needs, needs.size)
    invariant every i in @busy[..at] {
      if was.seats[i].is_lit { needs[i] <= frames }
    }

    if @passengers[console].is_lit {
      frames = max(frames, @forecast.frames_needed(console, @begun))
    }
  }

  now = @begun + min(frames, longest)
  prove now == was.begun + was.frames(needs)
  if now > pulse { return false }

  for at, console in @busy {
    invariant @passengers.size == old @passengers.size
    invariant if (old self).is_noted_in(old timing) { are_noted(@passengers, timing) }
    invariant every i, passenger in @passengers {
      if @busy[..at].has(i) {
        passenger.seat(@lockstep.power(i), @scene + 1, now)
            == was.seats[i].next(needs[i], @scene + 1, now, @patience)
          and passenger.aims_ahead(@lockstep.power(i), @scene + 1, now, @patience)
      } else {
        passenger == (old @passengers)[i]
      }
    }

    passenger = @passengers[console]
    if not passenger.is_lit and passenger.drawing > @scene + 1 { continue }

    started = if passenger.is_lit { @begun } else { passenger.started }
    (needed, spent) = (@forecast.frames_needed(console, started), now - started)
    is_lit = needed <= min(spent, longest)
    if passenger.is_lit { timing.add_held(console, min(needed, longest) - 1) }
    if is_lit != passenger.is_lit {
      timing.record_until(now - 1, edit @lockstep)
      timing.switch(console, :late)
    }

    lead = if is_lit {
      1
    } else if needed > spent {
      min(2 * passenger.lead, longest)
    } else {
      passenger.lead
    }

    @passengers[console] = Passenger { is_lit, drawing: @scene + 1 + lead, lead, started: now }
  }

  (@scene, @begun) = (@scene + 1, now)
  true
}

// Moves on over scenes that all last as long and light or blank no screen, if any such are next.
fn Cruise.jump(edit self, pulse: Int, edit timing: Timing) -> Bool {
  proved require @begun <= pulse and @forecast.scene == @scene + 1 and @scene < @forecast.next_turn
  spec was = (old self).standing()

  // It ends up where going scene by scene would, and passes neither the pulse nor a change of pace.
  claim @standing() == later(was, @forecast, @scene - old @scene)
  claim old @begun <= @begun <= pulse
    and @scene < @forecast.next_turn
    and result == (@scene > old @scene)
  claim if not result { identical(self, old self) }
  claim every i, passenger in @passengers { passenger.is_lit == was.seats[i].is_lit }
  claim if (old self).is_noted_in(old timing) { @is_noted_in(timing) }

  var frames = 1
  for at, console in @busy {
    invariant 1
      <= frames
      <= min(@patience + 1, scenes.slowest(was.seats, @needs(), @passengers.size))
    invariant every i in @busy[..at] {
      if @passengers[i].is_lit { keeps_up(@forecast.paces[i], frames) }
    }

    if not @passengers[console].is_lit { continue }
    pace = @forecast.paces[console]
    if not pace.is_sure() or pace.frames > @patience + 1 { return false }
    frames = max(frames, pace.frames)
  }

  var count = @forecast.next_turn - @scene - 1
  if i128(count) * i128(frames) > pulse - @begun { count = (pulse - @begun) / frames }
  for at, console in @busy {
    invariant every i in @busy[..at] {
      is_steady(was.seats[i], was, @forecast.paces[i], frames, count)
    }

    passenger = @passengers[console]
    if not (passenger.is_lit or @is_stuck(console, frames)) {
      count = min(count, passenger.drawing - @scene - 1)
    }
  }

  if count == 0 { return false }

  proof steady_scenes(was, @forecast, frames, count)
  for at, console in @busy {
    invariant every i, passenger in @passengers {
      if @busy[..at].has(i) {
        passenger.seat(@lockstep.power(i), @scene + count, @begun + count * frames)
            == seat_after(was.seats[i], was, frames, count)
          and passenger.aims_ahead(
            @lockstep.power(i),
            @scene + count,
            @begun + count * frames,
            @patience,
          )
      } else {
        passenger == (old @passengers)[i]
      }
    }

    edit passenger = @passengers[console]
    if passenger.is_lit {
      timing.add_held(console, count * (@forecast.paces[console].frames - 1))
    } else if passenger.drawing <= @scene + count {
      last_try = @scene + count - (@scene + count - passenger.drawing) % passenger.lead
      passenger.drawing = last_try + passenger.lead
      passenger.started = @begun + (last_try - @scene) * frames
    }
  }

  (@scene, @begun) = (@scene + count, @begun + count * frames)
  true
}

// Whether a blanked console would stay so and keep its lead, if every scene lasted this many
// frames.
fn Cruise.is_stuck(self, console: Int, frames: Int) -> Bool {
  Passenger { drawing, lead, started, .. } = @passengers[console]
  pace = @forecast.paces[console]
  pace.fewest_frames() > @patience + 1
    and (lead == @patience + 1
      or pace.frames <= min(lead * frames, @begun + (drawing - @scene) * frames - started))
}
