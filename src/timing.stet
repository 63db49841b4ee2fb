// What happened in a run, added up as it goes in a fixed amount of memory.
import ./lockstep { Lockstep }
import ./power { Power }
import ./wall { Wall }

pub table Cause | text: Str {
  late          | "late"
  out_of_step   | "out of step"
  power_cut     | "power cut"
}

// What a blanked frame is put down to.
fn Cause.of(power: Power, is_in_step: Bool) -> Cause {
  if power.is_cut() { :power_cut } else if is_in_step { :late } else { :out_of_step }
}

// A time when a screen that had been lit was blanked. `until` is the frame in which it came back.
pub data Outage { console: Int, cause: Cause, from: Int, until: Int? = none }

// One console's totals. Skews are in millionths of a line, and the rest are in frames.
pub data Totals {
  first_lit: Int? = none,
  worst_skew: Int = 0,
  held_wall: Int = 0,
  blanked_late: Int = 0,
  blanked_out_of_step: Int = 0,
  blanked_power_cut: Int = 0,
  is_lit: Bool = false,
  open_outage: Int? = none,  // While it is blanked, which of the kept outages that is.
}

fn Totals.add_blanked(edit self, cause: Cause, frames: Int) {
  match cause {
    :late => @blanked_late += frames
    :out_of_step => @blanked_out_of_step += frames
    :power_cut => @blanked_power_cut += frames
  }
}

pub type Timing {
  pub readonly totals: List<Totals>,
  pub readonly frames: Int = 0,

  // The most time that there was between the first and the last lit screen starting one picture.
  pub readonly worst_spread: Int = 0,

  pub readonly outage_count: Int = 0,
  pub readonly outages: List<Outage> = [],  // Only the first ones are kept.
  outages_to_keep: Size,
}

pub fn Timing.new(consoles: Size, outages_to_keep: Size) -> Timing {
  Timing { totals: List.filled(consoles, Totals {}), outages_to_keep }
}

// Adds the frame that the wall has just reached.
pub fn Timing.record(edit self, wall: Wall) {
  claim @totals.size == old @totals.size
  claim every i, member in wall.signal.members { @totals[i].is_lit == member.is_lit() }

  var earliest = Int.max_value(), latest = Int.min_value()
  for console, member in wall.signal.members {
    status = wall.statuses[console]
    cause = Cause.of(status.power, status.is_in_step)
    if member.is_lit() != @totals[console].is_lit { @switch(console, cause) }

    edit totals = @totals[console]
    if member.is_lit() {
      skew = wall.machines[console].beam.skew()
      earliest = min(earliest, skew)
      latest = max(latest, skew)
      totals.worst_skew = max(totals.worst_skew, skew.abs())
      if wall.signal.waited > 0 and member.holds_wire(status) { totals.held_wall += 1 }
    } else {
      totals.add_blanked(cause, 1)
    }
  }

  if earliest <= latest { @worst_spread = max(@worst_spread, latest - earliest) }
  @frames += 1
}

// Adds frames until there are this many. In all of them, every console is in step or off, and the
// same screens are lit. The frames that they held the wall for are added separately.
pub fn Timing.record_until(edit self, frames: Size, edit lockstep: Lockstep) {
  claim @totals.size == old @totals.size
  claim every i, totals in @totals { totals.is_lit == (old @totals)[i].is_lit }

  // Each screen that's switched in a frame asks for the same frames, and only the first adds any.
  if frames == @frames { return }

  for console, edit totals in @totals {
    if totals.is_lit {
      totals.worst_skew = lockstep.worst_skew(console, @frames, frames, totals.worst_skew)
    } else {
      totals.add_blanked(Cause.of(lockstep.power(console), is_in_step: true), frames - @frames)
    }
  }

  @worst_spread = lockstep.worst_spread(@frames, frames, @worst_spread, i => @totals[i].is_lit)
  @frames = frames
}

pub fn Timing.add_held(edit self, console: Int, frames: Size) {
  @totals[console].held_wall += frames
}

// Notes that a screen is lit from the next frame to be added, or blanked for this cause.
pub fn Timing.switch(edit self, console: Int, cause: Cause) {
  edit totals = @totals[console]
  totals.is_lit = not totals.is_lit
  if not totals.is_lit {
    @outage_count += 1
    if @outages.size < @outages_to_keep {
      totals.open_outage = @outages.size
      @outages.push(Outage { console, cause, from: @frames })
    }
  } else if totals.first_lit is none {
    totals.first_lit = @frames
  } else if totals.open_outage.take() is some(index) {
    @outages[index].until = @frames
  }
}
