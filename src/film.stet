// Combines the screens into one picture for each frame, and saves those as an animation.
import ./color { Color, black }
import ./gif { Encoder, Format, max_colors }
import ./picture { Scenery, Shot }
import ./show { Show }
import ./stage { PulseRate }
import ./tracer { Tracer }

// These are the colors of `picture.blanked_ink` and `picture.gap_ink`.
const fixed_colors = [black, Color { red: 0x38, green: 0x38, blue: 0x38 }]

// Browsers play a frame that's any shorter than this very slowly.
const shortest_delay = 2

// Lists that all start with the same room can reuse each other's memory.
const usual_picture_bytes = 1 << 16

pub type TooManyColors {}

pub TooManyColors is Shown {
  fn text(self) -> LogLine {
    "a GIF has room for only {max_colors - fixed_colors.size} of a show's colors"
  }
}

pub type Film { format: Format, scenery: Scenery }

pub fn Film.new(show: Show) -> Film {
  proved require show.has_no_overlap()

  var palette = copy fixed_colors[..]
  background = ink_for(show.background, edit palette)
  var inks = List<u8>()
  for shape in show.shapes { inks.push(ink_for(shape.color, edit palette)) }
  stage = show.stage()
  Film {
    format: Format { width: u16(stage.width), height: u16(stage.height), palette },
    scenery: Scenery.new(stage, show.consoles.map(unit => show.area_of(unit)), background, inks),
  }
}

fn ink_for(color: Color, edit palette: List<Color>) -> u8 {
  if palette.find(color) is some(ink) { return u8(ink) }
  if palette.size == max_colors { fail TooManyColors {} }
  palette.push(color)
  u8(palette.size - 1)
}

// Frames in a row that all look the same, as they do while the wall waits.
pub data Take { first_frame: Int, frames: Int, shot: Shot }

// Some takes' compressed pictures, end to end.
pub type Prints { pictures: List<u8> = [], clips: List<Clip> = [] }

// A take's frames, and where its picture lies among the others.
data Clip { first_frame: Int, frames: Int, start: Size, end: Size }

// Whether a frame is small enough to be kept whole, so that several can be made at once.
pub fn Film.has_small_frames(self) -> Bool { Int(@format.width) * @format.height <= 1 << 24 }

pub fn Film.file_start(self) -> List<u8> { @format.file_start() }

pub fn Film.develop(self, takes: [Take]) -> Prints {
  var camera = @camera(), prints = Prints {}
  prints.pictures.reserve(takes.size * usual_picture_bytes)
  for Take { first_frame, frames, shot } in takes {
    start = prints.pictures.size
    @shoot(shot, edit camera, edit prints.pictures, (edit _) => {})
    prints.clips.push(Clip { first_frame, frames, start, end: prints.pictures.size })
  }

  prints
}

pub fn Film.write_prints<E>(self, prints: Prints, write: fn([u8]) fails E) {
  for clip in prints.clips {
    for frame in clip.first_frame..clip.first_frame + clip.frames {
      write(@frame_start(frame))
      write(prints.pictures[clip.start..clip.end])
    }
  }
}

// Writes a take's frames a band at a time, with no whole one in memory.
pub fn Film.write_take<E>(self, next: Take, write: fn([u8]) fails E) {
  var camera = @camera()
  for frame in next.first_frame..next.first_frame + next.frames {
    var out = @frame_start(frame)
    @shoot(next.shot, edit camera, edit out, (edit ready) => {
      write(ready)
      ready.clear()
    })

    write(out)
  }
}

type Camera { tracer: Tracer, encoder: Encoder }

fn Film.camera(self) -> Camera {
  Camera { tracer: Tracer.new(@format.width), encoder: Encoder.new(@format) }
}

// Appends a picture to `out`, which `after_band` may empty as it goes.
fn Film.shoot<E>(
  self,
  shot: Shot,
  edit camera: Camera,
  edit out: List<u8>,
  after_band: fn(edit List<u8>) fails E,
) {
  @scenery.scan(shot, edit camera.tracer, (changes, pixels) => {
    camera.encoder.add(changes, pixels, edit out)
    after_band(edit out)
  })

  camera.encoder.end_picture(edit out)
}

fn Film.frame_start(self, frame: Int) -> List<u8> {
  @format.frame_start(delay(frame, @scenery.stage.rate))
}

// How long to show a frame. A GIF counts hundredths of a second, so the delays vary to keep time.
fn delay(frame: Int, rate: PulseRate) -> u16 {
  u16(max((frame + 1) * 100 / rate - frame * 100 / rate, shortest_delay))
}
