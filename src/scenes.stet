// The ready signal's rules in whole scenes, for a wall whose consoles are all in step or off. Only
// proofs use this. It's proved here to be what src/ready.stet does, and src/cruise.stet is proved
// to follow it.
//
// Times are in pulses since the consoles were switched on. `needs` has the frames that each console
// takes over the scene that it's drawing.
import ./ready { Member, Signal, Status }

// A console, the scene that it's drawing, how far ahead that was, and when it started on it.
pub spec data Seat { is_lit: Bool, drawing: Int, lead: Int, started: Int, is_off: Bool = false }

// The wall at the pulse where a scene begins.
pub spec data Standing { scene: Int, begun: Int, patience: Int, seats: List<Seat> }

// The frames that the slowest lit console needs, of the first `count`.
pub spec fn slowest(seats: [Seat], needs: [Int], count: Int) -> Int {
  require 0 <= count <= seats.size, seats.size == needs.size
  claim result >= 1
  claim every i in 0..count {
    if seats[i].is_lit { needs[i] <= result }
  }

  claim result == 1 or any i in 0..count { seats[i].is_lit and needs[i] == result }

  if count == 0 { return 1 }
  max(slowest(seats, needs, count - 1), if seats[count - 1].is_lit { needs[count - 1] } else { 1 })
}

// How many frames the scene lasts.
pub spec fn Standing.frames(self, needs: [Int]) -> Int {
  require needs.size == @seats.size

  min(slowest(@seats, needs, needs.size), @patience + 1)
}

// A console once the wall has reached this scene.
pub spec fn Seat.next(self, needed: Int, scene: Int, now: Int, patience: Int) -> Seat {
  if @is_off {
    return Seat { is_lit: false, drawing: scene + 1, lead: 1, started: now, is_off: true }
  }

  if @drawing > scene { return self }
  has_drawn = needed <= now - @started
  is_lit = has_drawn and needed <= patience + 1
  lead = if is_lit { 1 } else if has_drawn { @lead } else { min(2 * @lead, patience + 1) }
  Seat { is_lit, drawing: scene + lead, lead, started: now }
}

pub spec fn Standing.next(self, needs: [Int]) -> Standing {
  require needs.size == @seats.size

  (scene, begun) = (@scene + 1, @begun + @frames(needs))
  seats = range_list(0, @seats.size).map(i => @seats[i].next(needs[i], scene, begun, @patience))
  Standing { scene, begun, patience: @patience, seats }
}

spec fn Seat.describes(self, member: Member, needed: Int, now: Int) -> Bool {
  @is_lit == member.is_lit()
    and @drawing == member.drawing
    and @lead == member.lead
    and @started <= now
    and member.overdue == if @is_off { 0 } else { min(needed - 1, now - @started) }
}

// Whether this is how the signal stands, some frames into the scene.
spec fn Standing.describes(self, signal: Signal, needs: [Int], waited: Int) -> Bool {
  signal.scene == @scene
    and signal.waited == waited
    and signal.patience == @patience
    and signal.members.size == @seats.size
    and needs.size == @seats.size
    and every i, seat in @seats {
      needs[i] >= 1
        and seat.describes(signal.members[i], needs[i], @begun + waited)
        and (not seat.is_lit or seat.started == @begun)
        and (not seat.is_off or signal.members[i] == Member.without_power(@scene))
    }
}

// Takes the real signal through a scene, pulse by pulse. It's here for its claims, and never runs.
pub fn pulse_through_scene(
  edit signal: Signal,
  begun: Int,
  started: [Int],
  are_off: [Bool],
  needs: [Int],
  standing: ProofOnly<Standing>,
) -> Int {
  proved require standing.describes(signal, needs, 0) and begun == standing.begun
  proved require started == standing.seats.map(seat => seat.started)
  proved require are_off == standing.seats.map(seat => seat.is_off)

  // The scene lasts as long as these rules say, and leaves every console as they say.
  claim result == standing.frames(needs)
  claim standing.next(needs).describes(signal, needs, 0)

  var frames = 0
  loop {
    invariant 0 <= frames < standing.frames(needs) and standing.describes(signal, needs, frames)

    frames += 1
    signal.pulse(List.filled_by(needs.size, i => {
      has_drawn = begun + frames - started[i] >= needs[i]
      if are_off[i] { Status.cut(:off) } else { Status { is_in_step: true, has_drawn } }
    }))

    if signal.waited == 0 { return frames }
  }
}
