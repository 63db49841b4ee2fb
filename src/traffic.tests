import ./color { black }
import ./show { Position }
import ./shows { any_show }
import ./stage { PulseRate, Shape }
import ./work { Workload }

fn check(stage: Stage, screens: [Area], first_beat: Size, beats: Size = 3) {
  // The wide lanes have to be right for the shows that the narrow ones take, too.
  wide = traffic_of<u32>(stage, screens) else panic("the work is small enough")
  check_lanes(wide, stage, screens, first_beat, beats)
  if AnyTraffic.of(stage, screens) is some(:narrow(narrow)) {
    check_lanes(narrow, stage, screens, first_beat, beats)
  }
}

fn check_lanes<L: Lane>(
  traffic: Traffic<L>,
  stage: Stage,
  screens: [Area],
  first_beat: Size,
  beats: Size,
) {
  var beat = traffic.beat_at(first_beat), plain = Workload.new(stage)
  for number in first_beat..first_beat + beats {
    for i, screen in screens {
      most = traffic.most_moving_work(beat, i)
      for first in 0..traffic.beat by lanes {
        moving = traffic.moving_work(beat, i, first / lanes)
        for k in 0..min(traffic.beat - first, lanes) {
          expect moving[k] <= most
          expect traffic.fixed_work(i) + moving[k]
            == plain.pixels_for(screen, number * traffic.beat + first + k)
        }
      }
    }

    traffic.next_beat(edit beat)
  }
}

test "a beat's work is that of its scenes, and within its bound" (seed: u16, first_beat: u32) {
  show = any_show(seed)
  check(show.stage(), show.consoles.map(unit => show.area_of(unit)), first_beat)
}

const dot = Shape { form: :rectangle, color: black, x: 0, y: 0, width: 1, height: 1 }

test "the largest numbers that the narrow lanes take fit in them" {
  side = each(1, 4000, 8191)
  screens = [
    Area { x: 0, y: 0, width: side, height: side },
    Area { x: 8191 - side, y: 8191 - side, width: side, height: side },
  ]

  size = each(1, 4096, 8191)
  shape = Shape { ..dot, width: size, height: size, speed_x: each(-32_767, -5000, 1, 5000) }
  shapes = [
    Shape { ..shape, speed_y: 3000 },
    Shape { ..shape, speed_y: -3000, edge: :bounce },
    Shape { ..shape, y: -8191 },
    Shape { ..shape, y: 8191 },
  ]

  check(Stage.new(8191, 8191, 50, copy shapes[..]), screens, 1)
}

test "traffic takes a wall of any size, with shapes of any size and speed anywhere" (
  corner: (Position, Position),
  side: Side,
  rate: PulseRate,
  shapes: [Shape; 4],
  first_beat: u32,
) {
  (x, y) = corner
  stage = Stage.new(x + side, y + side, rate, shapes.list())
  screen = Area { x, y, width: side, height: side }
  fitting = shapes.filter(shape => stage.has_room_for(shape))
  check(
    Stage.new(stage.width, stage.height, rate, fitting),
    [screen, Area { ..screen, x: 0 }],
    first_beat,
  )
}

type Far = Int where 8000 <= it <= 65_534
type Side = Int where 1 <= it <= 2000
type Stride = Int where -3000 <= it <= 3000

test "a beat's work is right all the way around a lap that's too long for the narrow lanes" (
  far: Far,
  side: Side,
  size: Side,
  speed: Stride,
) {
  screens = [Area { x: 0, y: 0, width: side, height: side }]
  shape = Shape { ..dot, width: size, height: size }
  shapes = [
    Shape { ..shape, x: -far, speed_x: 3000 },
    Shape { ..shape, y: far, speed_y: -3000 },
    Shape { ..shape, speed_x: speed },
    Shape { ..shape, speed_y: speed },
    Shape { ..shape, x: side - 1, speed_x: speed, speed_y: speed },
  ]

  check(Stage.new(side, side, 50, copy shapes[..]), screens, 0, 50)
}

test "fast shapes on a lap that's too long for the narrow lanes come and go at the right time" {
  screens = [Area { x: 0, y: 0, width: 8191, height: 1 }]
  (rate, speed) = each((1000, 4095), (1, 63))
  shapes = List.filled_by(40, i => Shape { ..dot, x: -(8192 << (i % 3)) + i, speed_x: speed })
  backward = shapes.map(shape => Shape { ..shape, speed_x: -speed })
  check(Stage.new(8191, 1, rate, shapes + backward), screens, 0, 25)
}

test "what's too large for the narrow lanes has the wide ones, and only too much work is refused" {
  screens = [Area { x: 0, y: 0, width: 8191, height: 8191 }]
  moving = Shape { ..dot, speed_x: 1 }
  large = Shape { ..moving, width: 8191, height: 8191 }
  expect AnyTraffic.of(Stage.new(8191, 8191, 50, [large]), screens) is some(:narrow(_))
  expect AnyTraffic.of(Stage.new(8192, 8191, 50, []), screens) is some(:wide(_))
  racing = Shape { ..dot, x: -8192, speed_x: 4096 }
  shape = each(Shape { ..moving, y: -8192 }, Shape { ..moving, height: 8192 }, racing)
  expect AnyTraffic.of(Stage.new(8191, 8191, 50, [shape]), screens) is some(:wide(_))
  expect AnyTraffic.of(Stage.new(8191, 8191, 50, List.filled(33, large)), screens) is none
}

test "the largest numbers of all fit in the wide lanes" {
  side = each(1, 32_767)
  screens = [
    Area { x: 0, y: 0, width: side, height: side },
    Area { x: 32_767, y: 32_767, width: side, height: side },
  ]

  (size, speed) = (each(1, 32_767), each(-32_767, 1, 32_767))
  shape = Shape { ..dot, width: size, height: size, speed_x: speed, speed_y: speed }
  far = each(-65_534, 65_534)
  shapes = [Shape { ..shape, x: far, y: far }, Shape { ..shape, edge: :bounce }]
  check(Stage.new(32_767 + side, 32_767 + side, each(1, 50), shapes.list()), screens, 0, 6)
}
