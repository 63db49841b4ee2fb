// The whole wall, one pulse at a time.
//
// The consoles only affect each other at a pulse, where they sample the ready signal. So each can
// jump through its own line events up to the next pulse, and there's no need for a queue of events.
import ./area { Area }
import ./beam { Beam }
import ./ready { Signal, Status, no_power }
import ./schedule { Schedule, never_covered }
import ./show { DrawingSpeed, Show }

pub type Machine {
  pub readonly screen: Area,
  pub readonly beam: Beam,
  pub readonly schedule: Schedule,
  next_mishap: Int,  // The first frame still to come that it covers.
  head_start: Int,
  pixels_per_line: DrawingSpeed,
  drawing: Int = -1,  // The scene that `pixels_left` is for.
  pixels_left: Int = 0,
  started: Int = 0,  // The pulse at which it began that scene.
}

spec fn Machine.status(self, frame: Int) -> Status {
  if @schedule.cut_at(frame) is not none { return no_power }
  Status { is_in_step: @beam.is_in_step(), has_drawn: @pixels_left == 0 }
}

// Runs until this frame's pulse.
fn Machine.run_to_pulse(edit self, frame: Int) -> Status {
  claim result == @status(frame) and @beam.is_built_like(old @beam)
  claim if (old @beam).is_tracking() and not @schedule.loses_pulse(frame) { @beam.is_tracking() }
  claim self == Machine {
    ..old self,
    beam: @beam,
    next_mishap: @next_mishap,
    drawing: @drawing,
    pixels_left: @pixels_left,
  }

  claim @drawing == old @drawing or not result.has_power

  if frame < @next_mishap { @scan_and_draw(is_heard: true) } else { @run_in_mishap(frame) }
}

fn Machine.run_in_mishap(edit self, frame: Int) -> Status {
  cut = @schedule.cut_at(frame)
  var status = no_power
  if cut is none {
    status = @scan_and_draw(is_heard: not @schedule.loses_pulse(frame))
  } else if cut?.first == frame {
    _ = @beam.run_to_pulse()
  }

  @beam.warm_to(@schedule.error_at(frame))
  if cut?.end == frame + 1 {
    @beam.restart(@head_start)
    @drawing = -1
  }

  @next_mishap = @schedule.next_mishap(frame + 1)
  status
}

// A console draws its share of pixels in each line, visible or blank.
inline fn Machine.scan_and_draw(edit self, is_heard: Bool) -> Status {
  lines = @beam.run_to_pulse(is_heard)
  @pixels_left = max(@pixels_left - lines * @pixels_per_line, 0)
  Status { is_in_step: @beam.is_in_step(), has_drawn: @pixels_left == 0 }
}

pub type Wall {
  pub readonly machines: List<Machine>,
  pub readonly signal: Signal,
  pub readonly pulses: Int = 0,
  pub readonly statuses: List<Status> = [],  // As of the latest pulse.
}
  claim @machines.size == @signal.members.size
  claim every machine in @machines { machine.started <= @pulses }

  // Only a mishap can throw a loop off.
  claim every machine in @machines {
    if machine.schedule.is_empty() { machine.beam.is_tracking() }
  }

  // A screen is only lit while its own beam is in step.
  claim every i, member in @signal.members {
    if member.is_lit() { @machines[i].beam.is_in_step() }
  }

// Whether the wall has the show's patience, and each console has its own numbers from the show.
pub spec fn Wall.is_built_for(self, show: Show) -> Bool {
  @signal.patience == show.patience
    and @machines.size == show.consoles.size
    and every i, unit in show.consoles {
      show.has_beam(unit, @machines[i].beam)
        and @machines[i].pixels_per_line == unit.pixels_per_line
        and @machines[i].head_start == unit.head_start_lines
        and @machines[i].screen == show.area_of(unit)
    }
}

// Switches the consoles on, one pulse before the first frame.
pub fn Wall.new(show: Show) -> Wall {
  claim result.is_built_for(show)

  raster = show.screen.raster()
  schedules = show.schedules()
  Wall {
    machines: List.filled_by(show.consoles.size, i => {
      unit = show.consoles[i]
      Machine {
        screen: show.area_of(unit),
        beam: Beam.new(raster, unit.clock_error_ppm, unit.max_stretch, unit.head_start_lines),
        schedule: schedules[i],
        next_mishap: schedules[i].next_mishap(0),
        head_start: unit.head_start_lines,
        pixels_per_line: unit.pixels_per_line,
      }
    }),
    signal: Signal.new(show.consoles.size, show.patience),
  }
}

// Runs to the next pulse, which settles what each screen shows in the frame that follows it.
// `pixels_for` gives the work for a console, its screen and a scene.
pub fn Wall.next_frame(edit self, pixels_for: fn(Int, Area, Int) -> Int) {
  claim every show: Show {
    if (old self).is_built_for(show) { @is_built_for(show) }
  }

  // The signal hears each console's own state, about the scene that it was told to draw.
  claim @statuses == @machines.map(machine => machine.status(old @pulses))
  claim every i, machine in @machines {
    if @statuses[i].has_power { machine.drawing == (old @signal).members[i].drawing }
  }

  // A lit screen only changes to a picture of which its console has drawn every pixel.
  claim every i, member in @signal.members {
    if member.is_lit() and member.shown != (old @signal).members[i].shown {
      member.shown == @machines[i].drawing and @machines[i].pixels_left == 0
    }
  }

  // The wall only waits for a lit console that has pixels left, and that's all that blanks one
  // that has power and is in step, once the patience has run out.
  claim (@signal.scene == old @signal.scene)
    == (old @signal.waited < @signal.patience
      and any i in 0..@machines.size { (old @signal).members[i].holds_wire(@statuses[i]) })
  claim every i, machine in @machines {
    if (old @signal).members[i].is_lit() and @statuses[i].is_in_step {
      @signal.members[i].is_lit()
        == (machine.pixels_left == 0 or old @signal.waited < @signal.patience)
    }
  }

  @statuses.clear()
  for i, edit machine in @machines {
    scene = @signal.members[i].drawing
    if scene != machine.drawing {
      (machine.drawing, machine.started) = (scene, @pulses)
      machine.pixels_left = pixels_for(i, machine.screen, scene)
    }

    @statuses.push(machine.run_to_pulse(@pulses))
  }

  @signal.pulse(@statuses)
  @pulses += 1
}

// A console at a later pulse, with the pulse at which it began its drawing.
pub data Progress { beam: Beam, started: Int, pixels_left: Int }

// Picks up at a later pulse, which something quicker has got to.
pub fn Wall.resume(edit self, pulses: Int, take signal: Signal, progress: [Progress]) {
  proved require signal.patience == @signal.patience
  proved require progress.size == @machines.size and signal.members.size == @machines.size
  proved require every i, each in progress {
    each.beam.is_built_like(@machines[i].beam) and each.beam.has_locked() and each.started <= pulses
  }

  claim @pulses == pulses and @signal == signal
  claim every show: Show {
    if (old self).is_built_for(show) { @is_built_for(show) }
  }

  for i, edit machine in @machines {
    Progress { beam, started, pixels_left } = progress[i]
    (machine.beam, machine.drawing) = (beam, signal.members[i].drawing)
    (machine.started, machine.pixels_left) = (started, pixels_left)
  }

  (@pulses, @signal, @statuses) = (pulses, signal, [])
}

// The pulse at which a console began the scene that it's drawing, which may be the latest.
pub fn Wall.drawing_started(self, console: Int) -> Int {
  require 0 <= console < @machines.size
  claim never panics

  machine = @machines[console]
  if machine.drawing == @signal.members[console].drawing { machine.started } else { @pulses }
}

pub fn Wall.oldest_drawing_started(self) -> Int {
  var oldest = @pulses
  for console in 0..@machines.size { oldest = min(oldest, @drawing_started(console)) }
  oldest
}

// The first frame still to come that a mishap covers.
pub fn Wall.next_mishap(self) -> Int {
  var first = never_covered
  for machine in @machines { first = min(first, machine.next_mishap) }
  first
}
