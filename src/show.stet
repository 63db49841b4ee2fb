// The show file, which describes the consoles and the shapes in JSON.
import json { Json }
import ./area { Area, Extent, max_extent }
import ./beam { Beam, BlankLines, Limit, Ppm, Raster, Slack }
import ./color { Color, black }
import ./mishap { Mishap, first_clash }
import ./ready { Patience }
import ./schedule { Schedule }
import ./stage { PulseRate, Shape, Stage }

pub type Name = Text where not it.is_blank(), "can't be blank"
pub type Position = Int where 0 <= it <= max_extent
pub type DrawingSpeed = Int where 1 <= it <= 1 << 32

// Every console has the same kind of screen, with a visible line for each row of pixels.
pub data Screen { width: Extent, height: Extent, blank_lines: BlankLines }

pub data Unit {
  name: Name,
  x: Position,
  y: Position,
  clock_error_ppm: Ppm,
  pixels_per_line: DrawingSpeed,
  max_stretch: Limit = 2,
  head_start_lines: Int = 0,
}

pub data Show is Json {
  screen: Screen,
  consoles: List<Unit>,
  shapes: List<Shape>,
  pulse_hz: PulseRate = 50,
  patience: Patience = 3,
  slack_lines: Slack = 1,
  background: Color = Color { red: 0x10, green: 0x18, blue: 0x40 },
  mishaps: List<Mishap> = [],
}

pub fn Screen.raster(self) -> Raster {
  Raster { visible_lines: @height, blank_lines: @blank_lines }
}

// The part of the wall that a console shows.
pub fn Show.area_of(self, unit: Unit) -> Area {
  claim result.x == unit.x and result.width == @screen.width
  claim result.y == unit.y and result.height == @screen.height

  Area { x: unit.x, y: unit.y, width: @screen.width, height: @screen.height }
}

// Whether a beam has the screen's lines, and this console's limit.
pub spec fn Show.has_beam(self, unit: Unit, beam: Beam) -> Bool {
  beam.raster.visible_lines == @screen.height
    and beam.raster.blank_lines == @screen.blank_lines
    and beam.limit == unit.max_stretch
}

// Whether a schedule starts with this console's crystal, and is empty if no mishap names it.
pub spec fn Show.has_schedule(self, unit: Unit, schedule: Schedule) -> Bool {
  schedule.first_error() == unit.clock_error_ppm
    and (schedule.is_empty() or any mishap in @mishaps { mishap.console == unit.name })
}

// Each console's own mishaps.
pub fn Show.schedules(self) -> List<Schedule> {
  claim result.size == @consoles.size
  claim every i, unit in @consoles { @has_schedule(unit, result[i]) }

  var by_name = Map<Text, List<Mishap>>()
  for mishap in @mishaps {
    invariant every name, _ in by_name {
      any named in @mishaps { named.console == name }
    }

    by_name.get_or_insert(mishap.console, []).push(mishap)
  }

  @consoles.map(
    unit => Schedule.new(unit.clock_error_ppm, by_name.get(unit.name) else [], @pulse_hz)
  )
}

// The wall reaches from the origin to the far edges of the screens.
pub fn Show.stage(self) -> Stage {
  claim result.shapes == @shapes
  claim every unit in @consoles {
    unit.x + @screen.width <= result.width and unit.y + @screen.height <= result.height
  }

  var right: Position = 0, bottom: Position = 0
  for unit in @consoles {
    right = max(right, unit.x)
    bottom = max(bottom, unit.y)
  }

  Stage.new(right + @screen.width, bottom + @screen.height, @pulse_hz, @shapes)
}

pub type Mistake =
  | no_consoles
  | same_name(Text)
  | overlap(Text, Text)
  | limit_too_large(Text)
  | crystal_too_slow(Text)
  | no_room_to_bounce(Int)
  | bad_mishap(Int, Flaw)

pub table Flaw     | text: LogLine {
  unknown_console  | "is for a console that the show doesn't have"
  no_frame         | "covers no frame, since no pulse comes at or after its from and before its until"
  missing_error    | "is a warm_up, so it needs a clock_error_ppm"
  stray_error      | "can't have a clock_error_ppm, since it isn't a warm_up"
  crystal_too_slow | "makes its console too slow to scan a picture between two pulses, unless there are more blank_lines"
  clash            | "shares a frame with an earlier mishap of its console, which is only allowed if just one is a warm_up"
}

pub Mistake is Shown {
  fn text(self) -> LogLine {
    match self {
      :no_consoles => "there has to be at least one console"
      :same_name(name) => "two consoles are named {name}"
      :overlap(first, second) =>
        "consoles {first} and {second} overlap, and would show the same pixels twice"
      :limit_too_large(name) => "console {name} needs a max_stretch that's less than blank_lines"
      :crystal_too_slow(name) => "console {name} is too slow to scan a picture between two pulses, unless there are more blank_lines"
      :no_room_to_bounce(index) => "shapes[{index}] bounces, so it has to start inside the wall"
      :bad_mishap(index, flaw) => "mishaps[{index}] {flaw.text}"
    }
  }
}

pub fn parse(source: [u8]) -> Show {
  // No pixel of the wall is on two screens.
  claim if succeeds { result.has_no_overlap() }

  show = json.decode_strict<Show>(source)
  if show.consoles.is_empty() { fail Mistake.no_consoles }

  raster = show.screen.raster()
  var names = Set<Text>()
  for unit in show.consoles {
    if names.has(unit.name) { fail Mistake.same_name(unit.name) }
    names.add(unit.name)
    if not raster.has_lines_to_drop(unit.max_stretch) { fail Mistake.limit_too_large(unit.name) }
    if not raster.has_time_for_picture(unit.clock_error_ppm) {
      fail Mistake.crystal_too_slow(unit.name)
    }
  }

  stage = show.stage()
  for index, shape in show.shapes {
    if not stage.has_room_for(shape) { fail Mistake.no_room_to_bounce(index) }
  }

  show.check_overlap()
  for index, mishap in show.mishaps {
    if show.flaw_in(mishap, names) is some(flaw) { fail Mistake.bad_mishap(index, flaw) }
  }

  if first_clash(show.mishaps, show.pulse_hz) is some(index) {
    fail Mistake.bad_mishap(index, :clash)
  }

  show
}

fn Show.flaw_in(self, mishap: Mishap, names: Set<Text>) -> Flaw? {
  if not names.has(mishap.console) { return :unknown_console }
  span = mishap.span(@pulse_hz)
  if span.first >= span.end { return :no_frame }
  match (mishap.kind, mishap.clock_error_ppm) {
    (:warm_up, none) => :missing_error
    (:warm_up, some(error)) if not @screen.raster().has_time_for_picture(error) => :crystal_too_slow
    (:power_cut | :lost_pulse, some(_)) => :stray_error
    else => none
  }
}

spec fn Show.are_apart(self, a: Unit, b: Unit) -> Bool {
  (a.x - b.x).abs() >= @screen.width or (a.y - b.y).abs() >= @screen.height
}

pub spec fn Show.has_no_overlap(self) -> Bool {
  every i in 0..@consoles.size {
    every j in 0..i { @are_apart(@consoles[j], @consoles[i]) }
  }
}

// Which cell of a grid of whole screens a console's top left corner is in.
fn Show.cell_of(self, unit: Unit) -> (Int, Int) {
  (unit.x / @screen.width, unit.y / @screen.height)
}

// Two screens in one cell overlap, and two whose cells don't touch can't.
proof fn overlaps_are_near(show: Show, a: Unit, b: Unit) {
  spec (here, there) = (show.cell_of(a), show.cell_of(b))
  claim here != there or not show.are_apart(a, b)
  claim show.are_apart(a, b) or ((here.0 - there.0).abs() <= 1 and (here.1 - there.1).abs() <= 1)
}

fn Show.check_overlap(self) {
  claim succeeds == @has_no_overlap()

  var cells = Map<(Int, Int), Unit>()
  for i, unit in @consoles {
    // Each console so far has a cell to itself.
    invariant every j in 0..i { cells.get(@cell_of(@consoles[j])) == @consoles[j] }
    invariant every _, earlier in cells { @consoles[..i].has(earlier) }

    (column, row) = @cell_of(unit)
    for x in column - 1..column + 2 {
      invariant every across in column - 1..x, down in row - 1..row + 2 {
        if cells.get((across, down)) is some(earlier) { @are_apart(earlier, unit) }
      }

      for y in row - 1..row + 2 {
        invariant every down in row - 1..y {
          if cells.get((x, down)) is some(earlier) { @are_apart(earlier, unit) }
        }

        earlier = cells.get((x, y)) else continue
        if @area_of(earlier).shared_pixels(@area_of(unit)) > 0 {
          fail Mistake.overlap(earlier.name, unit.name)
        }
      }
    }

    prove every j in 0..i {
      @are_apart(@consoles[j], unit) and @cell_of(@consoles[j]) != (column, row)
    } by {
      overlaps_are_near(self, @consoles[j], unit)
    }

    cells[(column, row)] = unit
  }
}
