// One console's mishaps, arranged so that it's quick to ask about any frame.
import ./beam { Ppm }
import ./mishap { Mishap, Span }
import ./power { Power }
import ./stage { PulseRate }
import ./times { Frames }

// Stands in for the frame of the next event when there is none, and is later than any real frame.
pub const no_further_event = Int.max_value()

// The frames that one kind of mishap covers.
type Spans { in_order: List<Span> = [] }
  claim every span in @in_order { span.first < span.end }
  claim every j in 0..@in_order.size {
    every i in 0..j { @in_order[i].end <= @in_order[j].first }
  }

spec fn Spans.covers(self, frame: Int) -> Bool {
  any span in @in_order { span.first <= frame < span.end }
}

fn Spans.add(edit self, span: Span) {
  require span.first < span.end, (@in_order.last()?.end else 0) <= span.first

  @in_order.push(span)
}

// How many are over before this frame.
fn Spans.ended_by(self, frame: Int) -> Size {
  claim result <= @in_order.size
  claim every i, span in @in_order { (i < result) == (span.end <= frame) }

  @in_order.partition_point(span => span.end <= frame)
}

fn Spans.covering(self, frame: Int) -> Span? {
  claim (result is not none) == @covers(frame)

  span = try @in_order.get(@ended_by(frame))
  if span.first <= frame { span } else { none }
}

// The first that's covered from this frame on, or else `no_further_event`.
fn Spans.next_covered(self, frame: Int) -> Int {
  claim frame <= result and (result == no_further_event or @covers(result))
  claim every earlier in frame..result { not @covers(earlier) }

  span = @in_order.get(@ended_by(frame)) else return no_further_event
  max(span.first, frame)
}

// The first from this frame on that begins or ends a span, or else `no_further_event`.
fn Spans.next_edge(self, frame: Int) -> Int {
  claim frame <= result

  span = @in_order.get(@ended_by(frame)) else return no_further_event
  if frame <= span.first { span.first } else { span.end - 1 }
}

pub type Schedule {
  cuts: Spans = Spans {},
  lost_pulses: Spans = Spans {},
  warm_ups: Spans = Spans {},
  errors: List<Ppm>,  // The crystal's at the start, and after each warm-up.
}
  claim @errors.size == @warm_ups.in_order.size + 1

// Takes mishaps that don't clash, in any order.
pub fn Schedule.new(error: Ppm, mishaps: [Mishap], rate: PulseRate) -> Schedule {
  claim result.first_error() == error and (result.is_empty() or not mishaps.is_empty())

  var schedule = Schedule { errors: [error] }
  for mishap in mishaps.sorted_by(mishap => mishap.from.at) {
    span = mishap.span(rate)
    match mishap.kind {
      :power_cut => schedule.cuts.add(span)
      :lost_pulse => schedule.lost_pulses.add(span)
      :warm_up => {
        schedule.warm_ups.add(span)
        schedule.errors.push(mishap.clock_error_ppm else panic("a warm-up has an error"))
      }
    }
  }

  schedule
}

pub fn Schedule.cut_at(self, frame: Int) -> Span? { @cuts.covering(frame) }

pub fn Schedule.loses_pulse(self, frame: Int) -> Bool { @lost_pulses.covering(frame) is not none }

// The crystal's error from this frame's pulse to the next.
pub fn Schedule.error_at(self, frame: Int) -> Ppm {
  claim never panics
  claim if frame < 0 or @is_empty() { result == @first_error() }

  done = @warm_ups.ended_by(frame)
  some(span) = @warm_ups.covering(frame) else return @errors[done]
  part_way(@errors[done], @errors[done + 1], frame - span.first + 1, span.end - span.first)
}

// The error in the kth of a warm-up's n frames.
fn part_way(from: Ppm, to: Ppm, k: Frames, n: Frames) -> Ppm {
  require 0 < k <= n

  // It never overshoots or goes the wrong way, and it gets there.
  claim min(from, to) <= result <= max(from, to) and (k < n or result == to)

  // It has gone k/n of the way, or less than one part per million short of that.
  claim (result - from).abs() * n <= (to - from).abs() * k < ((result - from).abs() + 1) * n

  from + (to - from) * k / n
}

test part_way {
  10, 20, 1, 3  => 13
  10, 20, 2, 3  => 16
  10, 20, 3, 3  => 20
  20, 10, 1, 3  => 17
  -60, 60, 1, 7 => -43
  60, -60, 4, 7 => -8
  5, -100, 1, 1 => -100
  -100_000, 100_000, 3_153_599_999_999, 3_153_600_000_000 => 99_999
}

pub spec fn Schedule.power_in(self, frame: Int) -> Power {
  some(cut) = @cut_at(frame) else return :on
  if frame + 1 < cut.end { :off } else { :starting }
}

// The first frame from this one on in which a mishap does anything to the console. A cut only does
// in its first frame and its last.
pub fn Schedule.next_event(self, frame: Int) -> Int {
  min(min(@cuts.next_edge(frame), @lost_pulses.next_covered(frame)), @warm_ups.next_covered(frame))
}

// Until then it stays on or stays off, loses no pulse, and its crystal stays as it was.
pub proof fn stays_calm(schedule: Schedule, from: Int, to: Int) {
  require 0 <= from <= to <= schedule.next_event(from)
  claim schedule.next_event(to) == schedule.next_event(from)
  claim schedule.error_at(to - 1) == schedule.error_at(from - 1)
  claim from == to or not schedule.loses_pulse(to - 1)

  spec was_off = schedule.power_in(from - 1) is :off
  claim from == to or schedule.power_in(to - 1) == if was_off { Power.off } else { :on }
  claim if from < to and schedule.cut_at(to - 1) is some(cut) { cut.first < from }
}

pub spec fn Schedule.first_error(self) -> Int { @errors[0] }

pub spec fn Schedule.is_empty(self) -> Bool {
  @cuts.in_order.is_empty() and @lost_pulses.in_order.is_empty() and @warm_ups.in_order.is_empty()
}
