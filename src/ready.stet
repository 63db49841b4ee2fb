// The ready signal, which decides when the picture changes.
//
// The consoles share one wire. A lit console holds it low while it's still drawing the next scene,
// and at each pulse they all sample it. If it's high, the wall moves on by one scene.
import ./power { Power }

// How many frames in a row the wall will repeat a scene for a late console.
pub type Patience = Int where 0 <= it <= 1 << 30

// What a console knows about itself at a pulse.
pub data Status { is_in_step: Bool, has_drawn: Bool, power: Power = :on }
  where not (power.is_cut() and is_in_step)

// In a frame that a cut covers.
pub fn Status.cut(power: Power) -> Status { Status { is_in_step: false, has_drawn: false, power } }

// One console's part in the signal.
pub type Member {
  pub readonly shown: Int? = none,  // The scene on its screen, or none while it's blanked.
  pub readonly drawing: Int = 0,    // The scene in its back buffer.
  pub readonly lead: Int = 1,       // How far ahead of the wall it aimed when it chose that scene.
  pub readonly overdue: Int = 0,    // How many pulses have found that scene unfinished.
}

// A console as a scene begins, for a signal that's picked up there.
pub fn Member.lit(scene: Int) -> Member { Member { shown: scene, drawing: scene + 1 } }

pub fn Member.without_power(scene: Int) -> Member { Member { drawing: scene + 1 } }

pub fn Member.blanked(drawing: Int, lead: Int, overdue: Int) -> Member {
  Member { drawing, lead, overdue }
}

pub fn Member.is_lit(self) -> Bool { @shown is not none }

pub fn Member.holds_wire(self, status: Status) -> Bool {
  @is_lit() and status.is_in_step and not status.has_drawn
}

// `scene` is the one that the wall shows from this pulse on.
fn Member.follow(edit self, status: Status, scene: Int, patience: Patience) {
  // Whenever the power comes back, it starts afresh on the next scene.
  if status.power.is_cut() {
    self = Member.without_power(scene)
    return
  }

  if not status.has_drawn { @overdue += 1 }
  if not status.is_in_step { @shown = none }
  if @drawing > scene { return }

  // A console that took longer than the wall would wait hasn't caught up, even if it has the right
  // scene. Letting it back in would only stall the wall and blank it again.
  if status.is_in_step and status.has_drawn and @overdue <= patience {
    @shown = @drawing
    @lead = 1
  } else {
    @shown = none

    // The wall doesn't wait for a blanked console, which has to aim further ahead to meet it.
    if not status.has_drawn { @lead = min(2 * @lead, patience + 1) }
  }

  @drawing = scene + @lead
  @overdue = 0
}

spec fn Member.has_followed(self, was: Member, status: Status, scene: Int, patience: Int) -> Bool {
  if status.power.is_cut() {
    return @drawing == scene + 1 and @lead == 1 and @overdue == 0
  }

  if was.drawing > scene {
    missed = if status.has_drawn { 0 } else { 1 }
    return @drawing == was.drawing and @lead == was.lead and @overdue == was.overdue + missed
  }

  lead = if status.has_drawn { was.lead } else { min(2 * was.lead, patience + 1) }
  @lead == (if @is_lit() { 1 } else { lead }) and @drawing == scene + @lead and @overdue == 0
}

pub type Signal {
  pub readonly members: List<Member>,
  pub readonly scene: Int = -1,  // The scene that the wall shows. The first is 0.
  pub readonly waited: Int = 0,  // How many frames have repeated it.
  pub readonly patience: Patience,
}
  // Every lit screen shows the wall's scene, and is drawing the next one.
  claim every member in @members {
    if member.shown is some(shown) { shown == @scene and member.drawing == @scene + 1 }
  }

  // No scene is repeated for longer than the patience.
  claim 0 <= @waited <= @patience

  // A blanked screen gets a chance to come back within one scene more than the patience.
  claim every member in @members {
    1 <= member.lead <= @patience + 1 and @scene < member.drawing <= @scene + member.lead
  }

  claim every member in @members {
    if member.is_lit() { member.overdue <= @waited and member.lead == 1 }
  }

// Every screen starts blanked, and drawing scene 0.
pub fn Signal.new(consoles: Size, patience: Patience) -> Signal {
  claim result.members.size == consoles and result.patience == patience

  Signal { members: List.filled(consoles, Member {}), patience }
}

// Picks the signal up as a scene begins.
pub fn Signal.resume(take members: List<Member>, scene: Int, patience: Patience) -> Signal {
  proved require every member in members {
    member == Member.lit(scene)
      or (not member.is_lit()
        and 1 <= member.lead <= patience + 1
        and scene < member.drawing <= scene + member.lead)
  }

  Signal { members, scene, patience }
}

pub fn Signal.pulse(edit self, statuses: [Status]) {
  require statuses.size == @members.size
  claim @members.size == old @members.size and @patience == old @patience

  // The wall repeats its scene just when a lit screen needs more time and there's patience left.
  // Otherwise it moves on by exactly one.
  claim if old @waited < @patience and any i in 0..statuses.size {
    (old @members)[i].is_lit() and statuses[i].is_in_step and not statuses[i].has_drawn
  } {
    @scene == old @scene and @waited == old @waited + 1
  } else {
    @scene == old @scene + 1 and @waited == 0
  }

  // A screen is never lit while it's out of step, and never shows a picture that it hasn't
  // finished.
  claim every i in 0..statuses.size {
    if @members[i].is_lit() {
      statuses[i].is_in_step
        and (@members[i].shown == (old @members)[i].shown
          or (statuses[i].has_drawn and @members[i].shown == (old @members)[i].drawing))
    }
  }

  // A lit screen that's in step is only blanked if it's still late when the patience has run out.
  claim every i in 0..statuses.size {
    if (old @members)[i].is_lit() and statuses[i].is_in_step {
      @members[i].is_lit() == (statuses[i].has_drawn or old @waited < @patience)
    }
  }

  // A blanked screen comes back when the wall reaches a scene that it finished within the patience.
  claim every i in 0..statuses.size {
    if not (old @members)[i].is_lit() {
      @members[i].is_lit()
        == (statuses[i].is_in_step
          and statuses[i].has_drawn
          and (old @members)[i].drawing == @scene
          and (old @members)[i].overdue <= @patience)
    }
  }

  // A console keeps to its drawing until the wall gets there, and counts the pulses that it misses.
  // Then it starts another, twice as far ahead if it hadn't finished. A power cut forgets all that.
  claim every i in 0..statuses.size {
    @members[i].has_followed((old @members)[i], statuses[i], @scene, @patience)
  }

  var is_held = false
  for i, member in @members {
    if member.holds_wire(statuses[i]) { is_held = true }
  }

  if is_held and @waited < @patience {
    @waited += 1
  } else {
    @scene += 1
    @waited = 0
  }

  for i, edit member in @members { member.follow(statuses[i], @scene, @patience) }
}
