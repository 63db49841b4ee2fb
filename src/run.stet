// One run of a show, from its first frame to its report.
import ./forecast { Forecast }
import ./picture { Shot }
import ./report
import ./show { Show }
import ./timing { Timing }
import ./wall { Wall }

// Which frames are still to be filmed.
pub data Schedule { next: Int, interval: Int, left: Int }

pub type Run { show: Show, length: Int, forecast: Forecast, wall: Wall, timing: Timing }

// Starts a run of this many frames.
pub fn Run.new(show: Show, length: Int, outages_to_keep: Size) -> Run {
  Run {
    show,
    length,
    forecast: Forecast.new(show, length + 1),
    wall: Wall.new(show),
    timing: Timing.new(show.consoles.size, outages_to_keep),
  }
}

// Runs until this many frames have started.
fn Run.advance(edit self, frames: Int) {
  while @timing.frames < frames {
    @forecast.advance(@wall.signal.scene + 1, _ => {})
    @wall.next_frame((console, screen, scene) => @forecast.pixels_for(console, screen, scene))
    @timing.record(@wall)
  }
}

// Runs to the schedule's next frame, unless that or the run is over.
pub fn Run.next_shot(edit self, edit schedule: Schedule) -> Shot? {
  if schedule.left == 0 or schedule.next >= @length { return none }
  @advance(schedule.next + 1)
  schedule.next += min(schedule.interval, @length - schedule.next)
  schedule.left -= 1
  Shot { scene: @wall.signal.scene, is_lit: @wall.signal.members.map(member => member.is_lit()) }
}

// Runs to the end, and returns the report.
pub fn Run.finish(take self) -> Text {
  @advance(@length)
  report.text(@show, @wall, @timing)
}
