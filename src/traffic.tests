import ./color { black }
import ./shows { any_show }
import ./stage { Shape }
import ./work { Workload }

fn check(stage: Stage, screens: [Area], first_beat: Size) {
  traffic = Traffic.new(stage, screens) else panic("the show is small enough")
  var beat = traffic.beat_at(first_beat), plain = Workload.new(stage)
  for number in first_beat..first_beat + 3 {
    for i, screen in screens {
      most = traffic.most_moving_work(beat, i)
      for first in 0..traffic.beat by lanes {
        moving = traffic.moving_work(beat, i, first / lanes)
        for k in 0..min(traffic.beat - first, lanes) {
          expect moving[k] <= most
          expect traffic.fixed_work(i) + moving[k]
            == plain.pixels_for(screen, number * traffic.beat + first + k)
        }
      }
    }

    traffic.next_beat(edit beat)
  }
}

test "a beat's work is that of its scenes, and within its bound" (seed: u16, first_beat: u32) {
  show = any_show(seed)
  check(show.stage(), show.consoles.map(unit => show.area_of(unit)), first_beat)
}

const dot = Shape { form: :rectangle, color: black, x: 0, y: 0, width: 1, height: 1 }

test "the largest numbers that it takes fit in its lanes" {
  side = each(1, 4000, 8191)
  screens = [
    Area { x: 0, y: 0, width: side, height: side },
    Area { x: 8191 - side, y: 8191 - side, width: side, height: side },
  ]

  size = each(1, 4096, 8191)
  shape = Shape { ..dot, width: size, height: size, speed_x: each(-32_767, -5000, 1, 5000) }
  shapes = [
    Shape { ..shape, speed_y: 3000 },
    Shape { ..shape, speed_y: -3000, edge: :bounce },
    Shape { ..shape, y: -8191 },
    Shape { ..shape, y: 8191 },
  ]

  check(Stage.new(8191, 8191, 50, copy shapes[..]), screens, 1)
}

test "anything larger is refused" {
  screens = [Area { x: 0, y: 0, width: 8191, height: 8191 }]
  moving = Shape { ..dot, speed_x: 1 }
  large = Shape { ..moving, width: 8191, height: 8191 }
  expect Traffic.new(Stage.new(8192, 8191, 50, []), screens) is none
  expect Traffic.new(Stage.new(8191, 8191, 50, [Shape { ..moving, y: -8192 }]), screens) is none
  expect Traffic.new(Stage.new(8191, 8191, 50, [Shape { ..moving, height: 8192 }]), screens) is none
  expect Traffic.new(Stage.new(8191, 8191, 50, List.filled(33, large)), screens) is none
}
