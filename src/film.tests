import ./area { Area }
import ./gif_reader { Animation, decode }
import ./paint { Sprite }
import ./plain_wall { PlainWall }
import ./reel { Reel }
import ./run { Run }
import ./shows {
  any_show, pair, pair_with_slow_right, pair_with_stiff_right, with_any_mishaps, with_any_slack,
}
import ./stage { Shape }

fn film_of(plan: Show, frames: Int) -> Animation {
  film = Film.new(plan)
  var reel = Reel.new(Run.new(plan, frames, 0), 0, 1, frames)
  var file = film.file_start(), streamed = film.file_start()
  while reel.next_takes(3) is some(takes) {
    film.write_prints(film.develop(takes), bytes => file.extend(bytes))
    for next in takes { film.write_take(next, bytes => streamed.extend(bytes)) }
  }

  expect streamed == file
  file.extend(gif.file_end)
  decode(file)
}

table symbol(color: Str) -> Text {
  "#000000" => "_"
  "#383838" => "|"
  "#101840" => "."
  "#ff0000" => "#"
  else      => "?"
}

// Returns one row of each frame.
fn rows(plan: Show, frames: Int, y: Int = 0) -> List<Text> {
  Animation { width, palette, frames: shots, .. } = film_of(plan, frames)
  shots.map(shot => {
    shot.inks[y * width..(y + 1) * width].map(ink => symbol("{palette[ink]}")).join("")
  })
}

test "a shape keeps its width as it crosses a seam" {
  expect rows(pair(), 5) == [".###....", "..###...", "...###..", "....###.", ".....###"]
  expect rows(pair(), 1, y: 1) == ["........"]
}

test "a shape passes behind a gap between screens" {
  var apart = pair()
  apart.consoles[1].x = 5
  expect rows(apart, 4) == [".###|....", "..##|....", "...#|#...", "....|##.."]
}

test "a screen that's lower down shows its own part of the picture" {
  var lower = pair()
  (lower.consoles[1].y, lower.shapes[0].x, lower.shapes[0].y) = (1, 2, 1)
  expect rows(lower, 1, y: 0) == ["....||||"]
  expect rows(lower, 1, y: 1) == ["..###..."]
  expect rows(lower, 1, y: 2) == ["||||...."]
}

test "a late screen holds the picture, or is black if the wall won't wait" {
  expect rows(pair_with_slow_right(), 5)[2..] == ["...###..", "...###..", "....###."]
  expect rows(pair_with_slow_right(patience: 0), 6)[2..]
    == ["...###..", "....____", "....____", "......##"]
}

fn delays(rate: PulseRate) -> List<Int> {
  film_of(Show { ..pair(), pulse_hz: rate }, 3).frames.map(frame => frame.delay)
}

test "the animation keeps time, up to 50 frames a second" {
  expect delays(1) == [100, 100, 100] and delays(30) == [3, 3, 4]
  expect delays(each(50, 60, 1000)) == [2, 2, 2]
}

test "the palette holds 254 of the show's colors" {
  // The left screen has to be quick enough to draw all of these shapes, or it would be blanked.
  var plan = pair()
  plan.consoles[0].pixels_per_line = 900
  shapes = List.filled_by(254, i => {
    Shape { ..plan.shapes[0], color: Color { red: u8(i), green: 9, blue: 9 } }
  })

  animation = film_of(Show { ..plan, shapes: shapes[..253] + shapes[..253] }, 1)
  expect animation.palette[animation.frames[0].inks[1]] == shapes[252].color
  expect film_of(Show { ..plan, shapes }, 1) fails TooManyColors {}
}

// Paints each screen by itself, straight from the show.
fn plain_frame(wall: PlainWall) -> List<Color> {
  (plan, stage) = (wall.show, wall.stage)
  var boxes = List<Area>()
  var colors = List.filled(stage.width * stage.height, Color { red: 56, green: 56, blue: 56 })
  stage.place(wall.scene, edit boxes)
  sprites = List.filled_by(boxes.size, i => Sprite {
    form: plan.shapes[i].form,
    box: boxes[i],
    ink: u8(i + 1),
  })

  palette = [plan.background] + plan.shapes.map(shape => shape.color)
  for toy in wall.toys {
    for y in toy.unit.y..toy.unit.y + plan.screen.height {
      var inks = List.filled(plan.screen.width, u8(0))
      paint.line(sprites, 0, toy.unit.x, y, edit inks)
      for x, ink in inks {
        colors[y * stage.width + toy.unit.x + x] = if toy.is_lit { palette[ink] } else { black }
      }
    }
  }

  colors
}

type Interval = Int where 1 <= it <= 200

fn check_film(plan: Show, first: Int, interval: Int) {
  film = Film.new(plan)
  var reel = Reel.new(Run.new(plan, 5000, 0), first, interval, 12), file = film.file_start()
  while reel.next_takes(4) is some(takes) {
    film.write_prints(film.develop(takes), bytes => file.extend(bytes))
  }

  file.extend(gif.file_end)
  Animation { palette, frames, .. } = decode(file)
  expect frames.size == 12

  var wall = PlainWall.new(plan)
  for i, frame in frames {
    while wall.frame < first + i * interval { wall.next_frame() }
    expect frame.inks.map(ink => palette[ink]) == plain_frame(wall)
  }
}

test "a film reads back as what a wall that scans every line shows" (
  seed: u16,
  first: u8,
  interval: Interval,
) {
  check_film(any_show(seed), first, interval)
}

test "a film with slack reads back as what a wall that scans every line shows" (
  seed: u16,
  first: u8,
  interval: Interval,
) {
  plan = with_any_mishaps(any_show(seed), seed, 12, first + 12 * interval)
  check_film(with_any_slack(plan, seed), first, interval)
}

test "a screen shows its picture within its slack, and is black past it" {
  // The right screen is a line late in frame 49, and 3 in frame 149.
  is_black =
    rows(Show { ..pair_with_stiff_right(), slack_lines: 3 }, 200).map(row => row.ends_with("____"))
  expect is_black == List.filled_by(200, frame => frame >= 150)
}
