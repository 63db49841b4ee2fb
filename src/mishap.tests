import ./shows { during }

type Frame = Int where 0 <= it <= 60
type Length = Int where 1 <= it <= 12
data Sketch { is_left: Bool, kind: Kind, first: Frame, length: Length }

// At 50 Hz.
fn Sketch.mishap(self) -> Mishap {
  during(if @is_left { "left" } else { "right" }, @kind, @first, @first + @length)
}

fn Sketch.covers(self, frame: Int) -> Bool { @first <= frame < @first + @length }

fn Sketch.clashes_with(self, other: Sketch) -> Bool {
  @is_left == other.is_left
    and [@kind, other.kind].count(kind => kind is :warm_up) != 1
    and List.filled_by(80, frame => @covers(frame) and other.covers(frame)).has(true)
}

test "the first clash is the one that comparing every pair finds" (sketches: List<Sketch>) {
  clashes = List.filled_by(sketches.size, i => {
    sketches[..i].any(earlier => earlier.clashes_with(sketches[i]))
  })

  expect first_clash(sketches.map(sketch => sketch.mishap()), 50) == clashes.find(true)
}

test "a mishap covers the frames whose pulses come at or after its start, and before its end" {
  mishap = Sketch { is_left: true, kind: :power_cut, first: 50, length: 2 }.mishap()
  expect mishap.span(50) == Span { first: 50, end: 52 }
  expect mishap.span(60) == Span { first: 60, end: 63 }
  expect Mishap { ..mishap, from: Cue { at: 1s + 1us } }.span(50) == Span { first: 51, end: 52 }
}
