// The whole wall, one pulse at a time.
//
// The consoles only affect each other at a pulse, where they sample the ready signal. So each can
// jump through its own line events up to the next pulse, and there's no need for a queue of events.
import ./area { Area }
import ./beam { Beam }
import ./ready { Signal, Status }
import ./show { DrawingSpeed, Show }
import ./stage { Stage }
import ./work { Workload }

pub type Machine {
  pub readonly screen: Area,
  pub readonly beam: Beam,
  pixels_per_line: DrawingSpeed,
  drawing: Int = -1,  // The scene that `pixels_left` is for.
  pixels_left: Int = 0,
}

// Runs until the next pulse. A console draws its share of pixels in each line, visible or blank.
fn Machine.run_to_pulse(edit self) -> Status {
  lines = @beam.run_to_pulse()
  @pixels_left = max(@pixels_left - lines * @pixels_per_line, 0)
  Status { is_in_step: @beam.is_in_step(), has_drawn: @pixels_left == 0 }
}

pub type Wall {
  pub readonly stage: Stage,
  pub readonly machines: List<Machine>,
  pub readonly signal: Signal,
  pub readonly statuses: List<Status> = [],  // As of the latest pulse.

  // Scratch space for a scene's shapes.
  boxes: List<Area> = [],
  workload: Workload = Workload.new(),
}

// Switches the consoles on, one pulse before the first frame.
pub fn Wall.new(show: Show) -> Wall {
  raster = show.screen.raster()
  var wall = Wall {
    stage: show.stage(),
    machines: show.consoles.map(unit => Machine {
      screen: show.area_of(unit),
      beam: Beam.new(raster, unit.clock_error_ppm, unit.max_stretch, unit.head_start_lines),
      pixels_per_line: unit.pixels_per_line,
    }),
    signal: Signal.new(show.consoles.size, show.patience),
  }

  wall.start_drawings()
  wall
}

// Runs to the next pulse, which settles what each screen shows in the frame that follows it.
pub fn Wall.next_frame(edit self) {
  @statuses.clear()
  for edit machine in @machines { @statuses.push(machine.run_to_pulse()) }
  @signal.pulse(@statuses)
  @start_drawings()
}

// Sets each console to work on its next scene, if it isn't already.
fn Wall.start_drawings(edit self) {
  // Nearly always they all want the same scene, whose shapes are then placed just once.
  var placed: Int? = none
  for i, edit machine in @machines {
    scene = @signal.members[i].drawing
    if scene == machine.drawing { continue }
    if placed != scene {
      @stage.place(scene, edit @boxes)
      @workload.load(@boxes)
      placed = scene
    }

    machine.drawing = scene
    machine.pixels_left = @workload.pixels_for(machine.screen)
  }
}
