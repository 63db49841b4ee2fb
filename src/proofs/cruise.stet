// Why a jump ends up where going scene by scene would.
part of cruise

spec fn keeps_up(pace: Pace, frames: Int) -> Bool { pace.short >= line and pace.frames <= frames }

// Whether a console stays lit or blanked, with the same lead, for `count` scenes of this length.
spec fn is_steady(seat: Seat, start: Standing, pace: Pace, frames: Int, count: Int) -> Bool {
  if seat.is_off {
    return not seat.is_lit
      and seat.lead == 1
      and seat.drawing == start.scene + 1
      and seat.started == start.begun
  }

  if seat.is_lit {
    return keeps_up(pace, frames)
      and seat == Seat { is_lit: true, drawing: start.scene + 1, lead: 1, started: start.begun }
  }

  first_try = start.begun + (seat.drawing - start.scene) * frames - seat.started
  is_stuck = pace.frames - (if pace.short < line { 1 } else { 0 }) > start.patience + 1
    and (seat.lead == start.patience + 1 or pace.frames <= min(seat.lead * frames, first_try))
  1 <= seat.lead and start.scene < seat.drawing and (is_stuck or start.scene + count < seat.drawing)
}

// Such a console after those scenes. A blanked one starts again every `lead` scenes.
spec fn seat_after(seat: Seat, start: Standing, frames: Int, count: Int) -> Seat {
  scene = start.scene + count
  if seat.is_lit or seat.is_off {
    return Seat { ..seat, drawing: scene + 1, started: start.begun + count * frames }
  }

  if seat.drawing > scene or seat.lead < 1 { return seat }
  last_try = scene - (scene - seat.drawing) % seat.lead
  Seat {
    ..seat,
    drawing: last_try + seat.lead,
    started: start.begun + (last_try - start.scene) * frames,
  }
}

spec fn after(start: Standing, frames: Int, count: Int) -> Standing {
  Standing {
    scene: start.scene + count,
    begun: start.begun + count * frames,
    patience: start.patience,
    seats: start.seats.map(seat => seat_after(seat, start, frames, count)),
  }
}

proof fn steady_seat(seat: Seat, start: Standing, pace: Pace, frames: Int, count: Int, need: Int) {
  require 1 <= frames <= start.patience + 1, count >= 1, is_steady(seat, start, pace, frames, count)
  require need == pace.frames or (need == pace.frames - 1 and pace.short < line)
  claim seat_after(seat, start, frames, count - 1)
      .next(need, start.scene + count, start.begun + count * frames, start.patience)
    == seat_after(seat, start, frames, count)
}

proof fn steady_scenes(start: Standing, forecast: Forecast, frames: Int, count: Int) {
  require start.seats.size == forecast.paces.size, 1 <= frames <= start.patience + 1, count >= 0
  require every i, seat in start.seats { is_steady(seat, start, forecast.paces[i], frames, count) }
  require frames == 1
    or any i in 0..start.seats.size { start.seats[i].is_lit and forecast.paces[i].frames == frames }
  claim later(start, forecast, count) == after(start, frames, count)
  decreases count

  if count > 0 {
    steady_scenes(start, forecast, frames, count - 1)
    before = after(start, frames, count - 1)
    needs = needs_of(before, forecast)

    prove before.frames(needs) == frames
    prove every i, seat in start.seats {
      before.next(needs).seats[i] == seat_after(seat, start, frames, count)
    } by {
      steady_seat(seat, start, forecast.paces[i], frames, count, needs[i])
    }
  }
}
