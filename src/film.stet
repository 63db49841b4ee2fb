// Combines the screens into one picture for each frame, and saves those as an animation.
import ./area { Area, Coordinate }
import ./color { Color, black }
import ./gif { Encoder, Format, max_colors }
import ./lzw { Change }
import ./paint { Sprite }
import ./stage { PulseRate, Stage }
import ./wall { Wall }

// Every palette starts with the colors of a blanked screen and of the wall between the screens.
const fixed_colors = [black, Color { red: 0x38, green: 0x38, blue: 0x38 }]
const blanked_ink = u8(0)
const gap_ink = u8(1)

// Browsers play a frame that's any shorter than this very slowly.
const shortest_delay = 2

pub type TooManyColors {}

pub TooManyColors is Shown {
  fn text(self) -> LogLine {
    "a GIF has room for only {max_colors - fixed_colors.size} of a show's colors"
  }
}

pub type Film {
  pub readonly frames: Int = 0,
  format: Format,
  encoder: Encoder,
  background: u8,
  inks: List<u8>,  // One for each shape.
}

pub fn Film.new(stage: Stage, background: Color) -> Film {
  var palette = copy fixed_colors[..]
  background_ink = ink_for(background, edit palette)
  var inks = List<u8>()
  for shape in stage.shapes { inks.push(ink_for(shape.color, edit palette)) }
  format = Format { width: u16(stage.width), height: u16(stage.height), palette }
  Film { format, encoder: Encoder.new(format), background: background_ink, inks }
}

fn ink_for(color: Color, edit palette: List<Color>) -> u8 {
  if palette.find(color) is some(ink) { return u8(ink) }
  if palette.size == max_colors { fail TooManyColors {} }
  palette.push(color)
  u8(palette.size - 1)
}

// Adds the frame that the wall has reached.
pub fn Film.shoot<E>(edit self, wall: Wall, write: fn([u8]) fails E) {
  // The ready signal guarantees that this is the scene on every lit screen.
  var boxes = List<Area>()
  wall.stage.place(wall.signal.scene, edit boxes)
  sprites = List.filled_by(boxes.size, i => {
    Sprite { form: wall.stage.shapes[i].form, box: boxes[i], ink: @inks[i] }
  })

  if @frames == 0 { write(@format.file_start()) }
  var out = @format.frame_start(delay(@frames, wall.stage.rate))
  var row = List.filled(wall.stage.width, gap_ink), changes = List<Change>()
  for y in 0..wall.stage.height {
    combine_lines(wall, sprites, @background, y, edit row)
    changes.clear()
    lzw.find_changes(row, 0, edit changes)
    @encoder.add(changes, row.size, edit out)
    write(out)
    out.clear()
  }

  @encoder.end_picture(edit out)
  write(out)
  @frames += 1
}

pub fn Film.finish<E>(self, write: fn([u8]) fails E) { write(gif.file_end) }

// Has each screen that this row of the wall crosses paint its own line of it.
fn combine_lines(wall: Wall, sprites: [Sprite], background: u8, y: Coordinate, edit row: [u8]) {
  row.fill(gap_ink)
  for i, machine in wall.machines {
    screen = machine.screen
    if not (screen.y <= y < screen.y + screen.height) { continue }
    edit pixels = row[screen.x..screen.x + screen.width]
    if wall.signal.members[i].is_lit() {
      paint.line(sprites, background, screen.x, y, edit pixels)
    } else {
      pixels.fill(blanked_ink)
    }
  }
}

// How long to show a frame. A GIF counts hundredths of a second, so the delays vary to keep time.
fn delay(frame: Int, rate: PulseRate) -> u16 {
  u16(max((frame + 1) * 100 / rate - frame * 100 / rate, shortest_delay))
}
