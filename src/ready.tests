// Stands in for consoles that take a given number of frames for each drawing.
type Bench { signal: Signal, frames_spent: List<Int> }

fn Bench.new(consoles: Size, patience: Patience) -> Bench {
  Bench { signal: Signal.new(consoles, patience), frames_spent: List.filled(consoles, 0) }
}

// Returns what the screens show in the next frame, with a dash for a blanked one.
fn Bench.frame(edit self, frames_needed: [Int], out_of_step: Int? = none) -> Text {
  for edit spent in @frames_spent { spent += 1 }
  before = @signal.members.map(member => member.drawing)
  @signal.pulse(List.filled_by(frames_needed.size, i => Status {
    is_in_step: out_of_step != i,
    has_drawn: @frames_spent[i] >= frames_needed[i],
  }))

  for i, member in @signal.members {
    if member.drawing != before[i] { @frames_spent[i] = 0 }
  }

  @signal.members.map(member => member.shown.map(scene => "{scene}") else "-").join("/")
}

fn Bench.frames(edit self, count: Size, frames_needed: [Int], out_of_step: Int? = none) -> Text {
  var shown = List<Text>()
  for _ in 0..count { shown.push(@frame(frames_needed, out_of_step)) }
  shown.join(" ")
}

test "the wall waits for a screen that's a little late" {
  var bench = Bench.new(2, 2)
  expect bench.frames(2, [1, 1]) == "0/0 1/1"
  expect bench.frames(6, [1, 3]) == "1/1 1/1 2/2 2/2 2/2 3/3"
}

test "a screen that stays late is blanked until it catches up" {
  var bench = Bench.new(2, 2)
  expect bench.frames(1, [1, 1]) == "0/0"
  expect bench.frames(8, [1, 4]) == "0/0 0/0 1/- 2/- 3/- 4/- 5/- 6/-"
  expect bench.frames(4, [1, 1]) == "7/- 8/- 9/9 10/10"
}

test "with no patience, the wall never waits" {
  var bench = Bench.new(2, 0)
  expect bench.frames(1, [1, 1]) == "0/0"
  expect bench.frames(2, [1, 2]) == "1/- 2/-"
  expect bench.frames(1, [1, 1]) == "3/3"
}

test "a screen that's out of step is blanked at once, and isn't waited for" {
  var bench = Bench.new(2, 2)
  expect bench.frames(1, [1, 1]) == "0/0"
  expect bench.frames(1, [1, 2], out_of_step: 1) == "1/-"
  expect bench.frames(2, [1, 1]) == "2/- 3/3"
}

test "the scenes go on while every screen is blanked" {
  var bench = Bench.new(1, 3)
  expect bench.frames(4, [1], out_of_step: 0) == "- - - -"
  expect bench.frames(1, [1]) == "4"
}

type FramesNeeded = Int where 1 <= it <= 8
type SmallPatience = Int where 0 <= it <= 6

test "whatever came before, the screens that can keep up end up lit, and the others stay blanked" (
  before: List<[FramesNeeded; 3]>,
  after: [FramesNeeded; 3],
  patience: SmallPatience,
) {
  var bench = Bench.new(3, patience)
  for needed in before { _ = bench.frame(needed.map(frames => Int(frames))) }
  needed = after.map(frames => Int(frames))
  _ = bench.frames(150, needed)
  for _ in 0..50 {
    _ = bench.frame(needed)
    for i, member in bench.signal.members { expect member.is_lit() == (needed[i] <= patience + 1) }
  }
}
