// A whole wall in which every console counts off every line, written from README.md. It shares only
// the phase-locked loop and the shapes' motion with the real one, and finds its own way into step.
import ./area { Area }
import ./beam { Stretches }
import ./mishap { Kind, Mishap }
import ./pll { Pll }
import ./show { Screen, Show, Unit }
import ./stage { Stage }
import ./timing { Outage }

const line = 1_000_000

// The lines that a console adds to a frame of this many, or drops.
pub fn choose_stretch(
  pll: Pll,
  lines: Int,
  limit: Size,
  was_in_step: Bool,
  frames_out: Int,
) -> Int {
  aim = (lines - 2) * line
  shorter = pll.stretch(aim, limit)
  (drift, most) = (pll.period - lines * line, limit * line)
  var to_add = (pll.next_pulse - aim).floor_mod(pll.period), to_drop = pll.period - to_add
  if was_in_step or limit == 0 or to_add == 0 { return shorter }

  // The last step is taken even if the limit seems a hair short of the drift.
  if min(to_add, to_drop) <= most and drift.abs() < most + line / 250 { return shorter }

  adding = min((to_add + line / 2) / line, limit)
  dropping = max((line / 2 - to_drop).floor_div(line), -limit)

  // After a lap and 100 frames, a limit that's within a hair of the drift only takes a last step.
  if frames_out > lines / (2 * limit) + 100 and (drift.abs() - most).abs() < line / 250 {
    if min(to_add, to_drop) <= most + 970_000 { return shorter }
    return if drift > 0 { dropping } else { adding }
  }

  if drift >= most { return dropping }
  if drift <= -most { return adding }

  // The two ways race, a frame at a time.
  loop {
    (to_add, to_drop) = (to_add - most, to_drop - most)
    if to_add <= line and to_drop <= line { return shorter }
    if to_add <= line { return adding }
    if to_drop <= line { return dropping }
    (to_add, to_drop) = (to_add + drift, to_drop - drift)
  }
}

pub data Toy {
  unit: Unit,
  error: Int,
  worst_error: Int,
  warmed_frames: Int = 0,
  error_before_warming: Int = 0,
  pll: Pll,
  line_number: Int,
  into_line: Int = 0,
  blank_lines: Int,
  was_in_step: Bool = false,
  frames_out: Int = 0,
  is_on: Bool = true,

  // In this frame.
  is_cut: Bool = false,
  is_in_step: Bool = false,

  is_lit: Bool = false,
  drawing: Int = 0,
  pixels_left: Int,
  frames_spent: Int = 0,  // On that drawing, until it's finished.
  lead: Int = 1,

  stretches: Stretches = Stretches {},
  first_lit: Int? = none,
  worst_skew: Int = 0,
  held_wall: Int = 0,
  blanked_late: Int = 0,
  blanked_out_of_step: Int = 0,
  blanked_power_cut: Int = 0,
}

// Switches it on, to draw a scene that has this much work.
fn Toy.switch_on(edit self, screen: Screen, scene: Int, pixels: Int) {
  lines = screen.height + screen.blank_lines
  (@line_number, @into_line) = ((@unit.head_start_lines - 2).floor_mod(lines), 0)
  @pll = Pll.new(lines * line, @line_number * line)
  (@is_on, @blank_lines, @frames_out) = (true, screen.blank_lines, 0)
  (@drawing, @pixels_left, @frames_spent, @lead) = (scene, pixels, 0, 1)
}

fn Toy.end_line(edit self, screen: Screen) {
  @pixels_left -= @unit.pixels_per_line
  @line_number += 1
  if @line_number == screen.height {
    lines = screen.height + screen.blank_lines
    stretch = choose_stretch(@pll, lines, @unit.max_stretch, @was_in_step, @frames_out)
    @blank_lines = screen.blank_lines + stretch
    if stretch > 0 { @stretches.added += stretch } else { @stretches.dropped -= stretch }
    @stretches.largest = max(@stretches.largest, stretch.abs())
  } else if @line_number == screen.height + @blank_lines {
    @pll.end_frame(@line_number * line)
    @line_number = 0
  }
}

fn Toy.scan_to_pulse(edit self, screen: Screen, is_heard: Bool) {
  @was_in_step = @is_within(screen, 1)
  if @pixels_left > 0 { @frames_spent += 1 }
  @into_line += (screen.height + screen.blank_lines) * (line + @error)
  while @into_line >= line {
    @into_line -= line
    @end_line(screen)
  }

  if @was_in_step or not is_heard { @frames_out = 0 } else { @frames_out += 1 }
  if is_heard { @pll.observe(@line_number * line + @into_line / 1000 * 1000) } else { @pll.coast() }
}

fn Toy.lines_to_picture(self, screen: Screen) -> Int { screen.height + @blank_lines - @line_number }

fn Toy.is_within(self, screen: Screen, lines: Int) -> Bool {
  thousandths = 1000 * @lines_to_picture(screen) - @into_line / 1000
  @line_number >= screen.height and 2000 - 1000 * lines <= thousandths <= 2000 + 1000 * lines
}

// Whether the last line of its next picture ends by the next pulse.
fn Toy.will_finish(self, screen: Screen) -> Bool {
  lines_to_pulse = (@into_line + (screen.height + screen.blank_lines) * (line + @error)) / line
  @lines_to_picture(screen) + screen.height <= lines_to_pulse
}

fn Toy.skew(self, screen: Screen) -> Int {
  (@lines_to_picture(screen) * line - @into_line) * line / (line + @error) - 2 * line
}

fn work(stage: Stage, screen: Screen, unit: Unit, scene: Int) -> Int {
  var boxes = List<Area>()
  stage.place(scene, edit boxes)
  screen.width * screen.height + boxes.sum(box => {
    columns = min(box.x + box.width, unit.x + screen.width) - max(box.x, unit.x)
    rows = min(box.y + box.height, unit.y + screen.height) - max(box.y, unit.y)
    max(columns, 0) * max(rows, 0)
  })
}

pub data PlainWall {
  show: Show,
  stage: Stage,
  toys: List<Toy>,
  frame: Int = -1,
  scene: Int = -1,
  waited: Int = 0,
  worst_spread: Int = 0,
  outages: List<Outage> = [],
}

pub fn PlainWall.new(show: Show) -> PlainWall {
  (stage, lines) = (show.stage(), show.screen.height + show.screen.blank_lines)
  toys = show.consoles.map(unit => {
    line_number = (unit.head_start_lines - 2).floor_mod(lines)
    Toy {
      unit,
      error: unit.clock_error_ppm,
      worst_error: unit.clock_error_ppm.abs(),
      pll: Pll.new(lines * line, line_number * line),
      line_number,
      blank_lines: show.screen.blank_lines,
      pixels_left: work(stage, show.screen, unit, 0),
    }
  })

  PlainWall { show, stage, toys }
}

// A frame's pulse comes `frame / pulse_hz` seconds in.
fn covers(show: Show, mishap: Mishap, frame: Int) -> Bool {
  mishap.from.at.micros() * show.pulse_hz
    <= frame * 1_000_000
    < mishap.until.at.micros() * show.pulse_hz
}

fn mishap_at(show: Show, unit: Unit, kind: Kind, frame: Int) -> read Mishap? {
  show.mishaps.first_where(mishap => {
    mishap.kind == kind and covers(show, mishap, frame) and mishap.console == unit.name
  })
}

fn Toy.warm(edit self, show: Show, warm_up: Mishap, frame: Int) {
  if not covers(show, warm_up, frame - 1) { (@error_before_warming, @warmed_frames) = (@error, 0) }
  @warmed_frames += 1
  frames_left = (1 << 42).partition_point(later => covers(show, warm_up, frame + 1 + later))
  way = (warm_up.clock_error_ppm else panic("it has no error")) - @error_before_warming
  gone = way.abs() * @warmed_frames / (@warmed_frames + frames_left)
  @error = @error_before_warming + way.sign() * gone
  @worst_error = max(@worst_error, @error.abs())
}

pub fn PlainWall.next_frame(edit self) {
  screen = @show.screen
  @frame += 1
  for edit toy in @toys {
    is_heard = mishap_at(@show, toy.unit, :lost_pulse, @frame) is none
    if toy.is_on { toy.scan_to_pulse(screen, is_heard) }
    if mishap_at(@show, toy.unit, :warm_up, @frame) is some(warm_up) {
      toy.warm(@show, warm_up, @frame)
    }

    toy.is_cut = mishap_at(@show, toy.unit, :power_cut, @frame) is not none
    if toy.is_cut { toy.is_on = false }
    toy.is_in_step = if toy.is_lit {
      toy.is_within(screen, @show.slack_lines) and toy.will_finish(screen)
    } else {
      toy.is_within(screen, 1)
    }
  }

  holds = @toys.map(toy => toy.is_lit and toy.is_on and toy.is_in_step and toy.pixels_left > 0)
  if holds.has(true) and @waited < @show.patience {
    @waited += 1
    for i, edit toy in @toys { toy.held_wall += Int(holds[i]) }
  } else {
    (@scene, @waited) = (@scene + 1, 0)
  }

  for console in 0..@toys.size {
    was_lit = @toys[console].is_lit
    @choose_picture(console)
    @count_frame(console, was_lit)
  }

  skews = @toys.filter(toy => toy.is_lit).map(toy => toy.skew(screen))
  @worst_spread = max(@worst_spread, (skews.max() else 0) - (skews.min() else 0))
}

fn PlainWall.choose_picture(edit self, console: Int) {
  edit toy = @toys[console]
  if mishap_at(@show, toy.unit, :power_cut, @frame) is some(cut) {
    toy.is_lit = false
    if not covers(@show, cut, @frame + 1) {
      toy.switch_on(@show.screen, @scene + 1, work(@stage, @show.screen, toy.unit, @scene + 1))
    }

    return
  }

  if not toy.is_in_step { toy.is_lit = false }
  if toy.drawing != @scene { return }

  has_drawn = toy.pixels_left <= 0
  toy.is_lit = toy.is_in_step and has_drawn and toy.frames_spent <= @show.patience + 1
  if toy.is_lit { toy.lead = 1 }
  if not has_drawn { toy.lead = min(2 * toy.lead, @show.patience + 1) }
  (toy.drawing, toy.frames_spent) = (@scene + toy.lead, 0)
  toy.pixels_left = work(@stage, @show.screen, toy.unit, toy.drawing)
}

fn PlainWall.count_frame(edit self, console: Int, was_lit: Bool) {
  edit toy = @toys[console]
  if toy.is_lit {
    toy.first_lit = toy.first_lit else @frame
    toy.worst_skew = max(toy.worst_skew, toy.skew(@show.screen).abs())
    if not was_lit and @outages.find_last_where(outage => outage.console == console) is some(at) {
      @outages[at].until = @frame
    }
  } else if toy.is_cut {
    toy.blanked_power_cut += 1
    if was_lit {
      @outages.push(Outage { console, cause: :power_cut, from: @frame })
    }
  } else if toy.is_in_step {
    toy.blanked_late += 1
    if was_lit {
      @outages.push(Outage { console, cause: :late, from: @frame })
    }
  } else {
    toy.blanked_out_of_step += 1
    if was_lit {
      @outages.push(Outage { console, cause: :out_of_step, from: @frame })
    }
  }
}
