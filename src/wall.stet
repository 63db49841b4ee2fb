// The whole wall, one pulse at a time.
//
// The consoles only affect each other at a pulse, where they sample the ready signal. So each can
// jump through its own line events up to the next pulse, and there's no need for a queue of events.
import ./area { Area }
import ./beam { Beam, Slack }
import ./power { Power }
import ./ready { Member, Signal, Status }
import ./schedule { Schedule, no_further_event, stays_calm }
import ./show { DrawingSpeed, Show }

pub type Machine {
  pub readonly screen: Area,
  pub readonly beam: Beam,
  pub readonly schedule: Schedule,
  pub readonly power: Power = :on,  // In the latest frame.
  next_event: Int,  // The first frame still to come in which a mishap does anything.
  head_start: Int,
  pixels_per_line: DrawingSpeed,
  drawing: Int? = none,  // The scene that `pixels_left` is for, once it has begun one.
  pixels_left: Int = 0,
  started: Int = 0,  // The pulse at which it began that scene.
}

// At a pulse, with its part in the signal as it was in the frame before. Only a lit one has slack.
inline fn Machine.status(self, member: Member, slack: Slack) -> Status {
  if @power.is_cut() { return Status.cut(@power) }
  is_in_step = @beam.is_in_step() or (member.is_lit() and @beam.is_within(slack))
  Status { is_in_step, has_drawn: @pixels_left == 0 }
}

spec fn Machine.true_status(self, frame: Int, was_lit: Bool, slack: Slack) -> Status {
  if @schedule.cut_at(frame) is not none { return Status.cut(@schedule.power_in(frame)) }
  is_in_step = if was_lit { @beam.is_within(slack) } else { @beam.is_in_step() }
  Status { is_in_step, has_drawn: @pixels_left == 0 }
}

// A beam at this frame's pulse, from how it was at the one before. Only claims use this.
fn moved(take beam: Beam, schedule: Schedule, head_start: Int, frame: Int) -> Beam {
  cut = schedule.cut_at(frame)
  if cut is none {
    _ = beam.run_to_pulse(not schedule.loses_pulse(frame))
  } else if cut?.first == frame {
    _ = beam.run_to_pulse()
  }

  if schedule.next_event(frame) == frame { beam.warm_to(schedule.error_at(frame)) }
  if cut?.end == frame + 1 { beam.restart(head_start) }
  beam
}

// Whether it's as its schedule says, once this many frames have started.
spec fn Machine.is_on_schedule(self, frames: Int) -> Bool {
  @beam.error == @schedule.error_at(frames - 1)
    and @next_event == @schedule.next_event(frames)
    and @power == @schedule.power_in(frames - 1)
    // Only a mishap can throw a loop off.
    and (@beam.is_tracking() or not @schedule.is_empty())
}

// Runs until this frame's pulse.
fn Machine.run_to_pulse(edit self, frame: Size) {
  proved require @is_on_schedule(frame)
  claim @is_on_schedule(frame + 1)
  claim @beam.raster == old @beam.raster and @beam.limit == old @beam.limit
  claim if frame < old @next_event { @next_event == old @next_event }
  claim self == Machine {
    ..old self,
    beam: @beam,
    power: @power,
    next_event: @next_event,
    drawing: @drawing,
    pixels_left: @pixels_left,
  }

  claim @drawing == old @drawing or @power.is_cut()
  claim @beam == moved(old @beam, @schedule, @head_start, frame)

  if frame >= @next_event { return @run_to_event(frame) }

  proof stays_calm(@schedule, frame, frame + 1)
  if @power is :off { return }
  @power = :on
  @scan_and_draw(is_heard: true)
}

// The same for an *event*, which is a frame in which a mishap does anything. There is none in the
// middle of a cut.
fn Machine.run_to_event(edit self, frame: Int) {
  cut = @schedule.cut_at(frame)
  if cut is none {
    @power = :on
    @scan_and_draw(is_heard: not @schedule.loses_pulse(frame))
  } else if cut?.first == frame {
    _ = @beam.run_to_pulse()
    @power = :off
  }

  @beam.warm_to(@schedule.error_at(frame))
  if cut?.end == frame + 1 { @switch_on() }
  @next_event = @schedule.next_event(frame + 1)
}

// The cut has lost what it had drawn. So it starts afresh, even if the wall has been waiting and
// asks for the same scene as before.
fn Machine.switch_on(edit self) {
  @beam.restart(@head_start)
  (@power, @drawing) = (:starting, none)
}

// Whether it has gone on to this frame's pulse, when it was told to draw this scene.
spec fn Machine.has_run(self, was: Machine, frame: Int, scene: Int) -> Bool {
  @is_on_schedule(frame + 1)
    and @beam == moved(was.beam, was.schedule, was.head_start, frame)
    and (@screen, @schedule, @head_start) == (was.screen, was.schedule, was.head_start)
    and (@beam.raster, @beam.limit) == (was.beam.raster, was.beam.limit)
    and @pixels_per_line == was.pixels_per_line
    and @started <= frame
    and (frame >= was.next_event or @next_event == was.next_event)
    and (@drawing == scene or @power.is_cut())
}

// A console draws its share of pixels in each line, visible or blank.
inline fn Machine.scan_and_draw(edit self, is_heard: Bool) {
  lines = @beam.run_to_pulse(is_heard)
  @pixels_left = max(@pixels_left - lines * @pixels_per_line, 0)
}

pub type Wall {
  pub readonly machines: List<Machine>,
  pub readonly signal: Signal,
  slack: Slack,
  pub readonly pulses: Size = 0,
  pub readonly statuses: List<Status> = [],  // As of the latest pulse.
}
  claim @machines.size == @signal.members.size
  claim every machine in @machines { machine.started <= @pulses }
  claim every machine in @machines { machine.is_on_schedule(@pulses) }

  // A console that's off is blanked, and set to draw the next scene.
  claim every i, member in @signal.members {
    if @machines[i].power is :off { member == Member.without_power(@signal.scene) }
  }

  // A screen is only lit while its own beam is within the slack.
  claim every i, member in @signal.members {
    if member.is_lit() { @machines[i].beam.is_within(@slack) }
  }

  // However much slack there is, no scene changes part way down a lit picture.
  claim every i, member in @signal.members {
    if member.is_lit() { @machines[i].beam.is_between_pulses() }
  }

// Whether the wall has the show's patience and slack, and each console has its own numbers.
pub spec fn Wall.is_built_for(self, show: Show) -> Bool {
  @signal.patience == show.patience
    and @slack == show.slack_lines
    and @machines.size == show.consoles.size
    and every i, unit in show.consoles {
      show.has_beam(unit, @machines[i].beam)
        and show.has_schedule(unit, @machines[i].schedule)
        and @machines[i].pixels_per_line == unit.pixels_per_line
        and @machines[i].head_start == unit.head_start_lines
        and @machines[i].screen == show.area_of(unit)
    }
}

// Whether no mishap does anything in a frame that's still to come before this one.
pub spec fn Wall.is_calm_until(self, frame: Int) -> Bool {
  @pulses <= frame and every machine in @machines { frame <= machine.next_event }
}

// Switches the consoles on, one pulse before the first frame.
pub fn Wall.new(show: Show) -> Wall {
  claim result.is_built_for(show)

  raster = show.screen.raster()
  schedules = show.schedules()
  Wall {
    machines: List.filled_by(show.consoles.size, i => {
      unit = show.consoles[i]
      Machine {
        screen: show.area_of(unit),
        beam: Beam.new(raster, unit.clock_error_ppm, unit.max_stretch, unit.head_start_lines),
        schedule: schedules[i],
        next_event: schedules[i].next_event(0),
        head_start: unit.head_start_lines,
        pixels_per_line: unit.pixels_per_line,
      }
    }),
    signal: Signal.new(show.consoles.size, show.patience),
    slack: show.slack_lines,
  }
}

// Runs to the next pulse, which settles what each screen shows in the frame that follows it.
// `pixels_for` gives the work for a console, its screen and a scene.
pub fn Wall.next_frame(edit self, pixels_for: fn(Int, Area, Int) -> Int) {
  claim every show: Show {
    if (old self).is_built_for(show) { @is_built_for(show) }
  }

  claim @pulses == old @pulses + 1
  claim every frame: Int {
    if (old self).is_calm_until(frame) and @pulses <= frame { @is_calm_until(frame) }
  }

  // A beam goes by its own console's mishaps alone, and never by the slack or by what's lit.
  claim every i, was in old @machines {
    @machines[i].beam == moved(was.beam, was.schedule, was.head_start, old @pulses)
  }

  // A console whose power is cut isn't lit.
  claim every i, machine in @machines {
    if machine.schedule.cut_at(old @pulses) is not none { not @signal.members[i].is_lit() }
  }

  // The signal hears which those are, and each other console's own state.
  claim every i, machine in @machines {
    @statuses[i] == machine.true_status(old @pulses, (old @signal).members[i].is_lit(), @slack)
  }

  claim @statuses.size == @machines.size
  claim every i, machine in @machines {
    if @statuses[i].power is :on { machine.drawing == (old @signal).members[i].drawing }
  }

  // A blanked screen is only lit once it's within one line.
  claim every i, member in @signal.members {
    if member.is_lit() and not (old @signal).members[i].is_lit() { @machines[i].beam.is_in_step() }
  }

  // With a slack of 1, it makes no difference to being in step whether a screen was lit.
  claim every i, machine in @machines {
    if @slack == 1 and @statuses[i].power is :on {
      @statuses[i].is_in_step == machine.beam.is_in_step()
    }
  }

  // A lit screen only changes to a picture of which its console has drawn every pixel.
  claim every i, member in @signal.members {
    if member.is_lit() and member.shown != (old @signal).members[i].shown {
      member.shown == @machines[i].drawing and @machines[i].pixels_left == 0
    }
  }

  // The wall only waits for a lit console that has pixels left, and that's all that blanks one
  // that has power and is in step, once the patience has run out.
  claim (@signal.scene == old @signal.scene)
    == (old @signal.waited < @signal.patience
      and any i in 0..@machines.size { (old @signal).members[i].holds_wire(@statuses[i]) })
  claim every i, machine in @machines {
    if (old @signal).members[i].is_lit() and @statuses[i].is_in_step {
      @signal.members[i].is_lit()
        == (machine.pixels_left == 0 or old @signal.waited < @signal.patience)
    }
  }

  @statuses.clear()
  for i, edit machine in @machines {
    invariant every j, each in @machines {
      if j < i {
        each.has_run((old @machines)[j], @pulses, @signal.members[j].drawing)
          and @statuses[j] == each.true_status(@pulses, @signal.members[j].is_lit(), @slack)
      } else {
        each == (old @machines)[j]
      }
    }

    scene = @signal.members[i].drawing
    if scene != machine.drawing {
      (machine.drawing, machine.started) = (scene, @pulses)
      machine.pixels_left = pixels_for(i, machine.screen, scene)
    }

    machine.run_to_pulse(@pulses)
    @statuses.push(machine.status(@signal.members[i], @slack))
  }

  @signal.pulse(@statuses)
  @pulses += 1
}

// A console at a later pulse, with the pulse at which it began its drawing.
pub data Progress { beam: Beam, started: Int, pixels_left: Int }

// Picks up at a later pulse, which something quicker has got to.
pub fn Wall.resume(edit self, pulses: Size, take signal: Signal, progress: [Progress]) {
  proved require @is_calm_until(pulses) and signal.patience == @signal.patience
  proved require progress.size == @machines.size and signal.members.size == @machines.size
  proved require every i, each in progress {
    machine = @machines[i]
    each.started <= pulses and match machine.power {
      :on => each.beam.is_built_like(machine.beam) and each.beam.has_locked()
      :off => each.beam == machine.beam and signal.members[i] == Member.without_power(signal.scene)
      :starting => false
    }
  }

  claim @pulses == pulses and @signal == signal
  claim every frame: Int {
    if (old self).is_calm_until(frame) and pulses <= frame { @is_calm_until(frame) }
  }

  claim every show: Show {
    if (old self).is_built_for(show) { @is_built_for(show) }
  }

  for i, edit machine in @machines {
    proof stays_calm(machine.schedule, @pulses, pulses)
    Progress { beam, started, pixels_left } = progress[i]
    (machine.beam, machine.drawing) = (beam, signal.members[i].drawing)
    (machine.started, machine.pixels_left) = (started, pixels_left)
  }

  (@pulses, @signal, @statuses) = (pulses, signal, [])
}

// The pulse at which a console began the scene that it's drawing, which may be the latest.
pub fn Wall.drawing_started(self, console: Int) -> Int {
  require 0 <= console < @machines.size
  claim never panics

  machine = @machines[console]
  if machine.drawing == @signal.members[console].drawing { machine.started } else { @pulses }
}

pub fn Wall.oldest_drawing_started(self) -> Int {
  var oldest = @pulses
  for console in 0..@machines.size { oldest = min(oldest, @drawing_started(console)) }
  oldest
}

// The first frame still to come in which a mishap does anything.
pub fn Wall.next_event(self) -> Int {
  claim @is_calm_until(result)

  var first = no_further_event
  for machine in @machines { first = min(first, machine.next_event) }
  first
}
