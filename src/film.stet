// Combines the screens into one picture for each frame, and saves those as an animation.
import ./color { Color, black }
import ./gif { Encoder, Format, max_colors }
import ./picture { Scenery, Shot }
import ./show { Show }
import ./stage { PulseRate }
import ./tracer { Tracer }

// These are the colors of `picture.blanked_ink` and `picture.gap_ink`.
const fixed_colors = [black, Color { red: 0x38, green: 0x38, blue: 0x38 }]

// Browsers play a frame that's any shorter than this very slowly.
const shortest_delay = 2

pub type TooManyColors {}

pub TooManyColors is Shown {
  fn text(self) -> LogLine {
    "a GIF has room for only {max_colors - fixed_colors.size} of a show's colors"
  }
}

pub type Film { format: Format, scenery: Scenery }

pub fn Film.new(show: Show) -> Film {
  var palette = copy fixed_colors[..]
  background = ink_for(show.background, edit palette)
  var inks = List<u8>()
  for shape in show.shapes { inks.push(ink_for(shape.color, edit palette)) }
  stage = show.stage()
  Film {
    format: Format { width: u16(stage.width), height: u16(stage.height), palette },
    scenery: Scenery.new(stage, show.consoles.map(unit => show.area_of(unit)), background, inks),
  }
}

fn ink_for(color: Color, edit palette: List<Color>) -> u8 {
  if palette.find(color) is some(ink) { return u8(ink) }
  if palette.size == max_colors { fail TooManyColors {} }
  palette.push(color)
  u8(palette.size - 1)
}

// Writes the whole file, with a frame for each shot that `next` returns.
pub fn Film.write<E>(self, next: fn() -> Shot?, write: fn([u8]) fails E) {
  var tracer = Tracer.new(@format.width), encoder = Encoder.new(@format)
  var out = @format.file_start(), frame = 0
  while next() is some(shot) {
    out.extend(@format.frame_start(delay(frame, @scenery.stage.rate)))
    @scenery.scan(shot, edit tracer, (changes, pixels) => {
      encoder.add(changes, pixels, edit out)
      write(out)
      out.clear()
    })

    encoder.end_picture(edit out)
    frame += 1
  }

  out.extend(gif.file_end)
  write(out)
}

// How long to show a frame. A GIF counts hundredths of a second, so the delays vary to keep time.
fn delay(frame: Int, rate: PulseRate) -> u16 {
  u16(max((frame + 1) * 100 / rate - frame * 100 / rate, shortest_delay))
}
