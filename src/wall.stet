// The whole wall, one pulse at a time.
//
// The consoles only affect each other at a pulse, where they sample the ready signal. So each can
// jump through its own line events up to the next pulse, and there's no need for a queue of events.
import ./area { Area }
import ./beam { Beam }
import ./ready { Signal, Status }
import ./show { DrawingSpeed, Show }

pub type Machine {
  pub readonly screen: Area,
  pub readonly beam: Beam,
  pixels_per_line: DrawingSpeed,
  drawing: Int = -1,  // The scene that `pixels_left` is for.
  pixels_left: Int = 0,
  started: Int = 0,  // The pulse at which it began that scene.
}

// Runs until the next pulse. A console draws its share of pixels in each line, visible or blank.
fn Machine.run_to_pulse(edit self) -> Status {
  lines = @beam.run_to_pulse()
  @pixels_left = max(@pixels_left - lines * @pixels_per_line, 0)
  Status { is_in_step: @beam.is_in_step(), has_drawn: @pixels_left == 0 }
}

pub type Wall {
  pub readonly machines: List<Machine>,
  pub readonly signal: Signal,
  pub readonly pulses: Int = 0,
  pub readonly statuses: List<Status> = [],  // As of the latest pulse.
}
  claim every machine in @machines { machine.started <= @pulses }

// Switches the consoles on, one pulse before the first frame.
pub fn Wall.new(show: Show) -> Wall {
  raster = show.screen.raster()
  Wall {
    machines: show.consoles.map(unit => Machine {
      screen: show.area_of(unit),
      beam: Beam.new(raster, unit.clock_error_ppm, unit.max_stretch, unit.head_start_lines),
      pixels_per_line: unit.pixels_per_line,
    }),
    signal: Signal.new(show.consoles.size, show.patience),
  }
}

// Runs to the next pulse, which settles what each screen shows in the frame that follows it.
// `pixels_for` gives the work for a console, its screen and a scene.
pub fn Wall.next_frame(edit self, pixels_for: fn(Int, Area, Int) -> Int) {
  @statuses.clear()
  for i, edit machine in @machines {
    scene = @signal.members[i].drawing
    if scene != machine.drawing {
      (machine.drawing, machine.started) = (scene, @pulses)
      machine.pixels_left = pixels_for(i, machine.screen, scene)
    }

    @statuses.push(machine.run_to_pulse())
  }

  @signal.pulse(@statuses)
  @pulses += 1
}

// The pulse at which a console began the scene that it's drawing, which may be the latest.
pub fn Wall.drawing_started(self, console: Int) -> Int {
  machine = @machines[console]
  if machine.drawing == @signal.members[console].drawing { machine.started } else { @pulses }
}
