// One console's mishaps, arranged so that it's quick to ask about any frame.
import ./mishap { Mishap, Span }
import ./stage { PulseRate }

// The frames that one kind of mishap covers.
type Spans { in_order: List<Span> = [] }

fn Spans.add(edit self, span: Span) {
  require span.first < span.end, (@in_order.last()?.end else 0) <= span.first

  @in_order.push(span)
}

// How many are over before this frame.
fn Spans.ended_by(self, frame: Int) -> Size { @in_order.partition_point(span => span.end <= frame) }

fn Spans.covering(self, frame: Int) -> Span? {
  span = try @in_order.get(@ended_by(frame))
  if span.first <= frame { span } else { none }
}

pub type Schedule { cuts: Spans = Spans {}, lost_pulses: Spans = Spans {} }

// Takes mishaps that don't clash, in any order.
pub fn Schedule.new(mishaps: [Mishap], rate: PulseRate) -> Schedule {
  var schedule = Schedule {}
  for mishap in mishaps.sorted_by(mishap => mishap.from.at) {
    span = mishap.span(rate)
    match mishap.kind {
      :power_cut => schedule.cuts.add(span)
      :lost_pulse => schedule.lost_pulses.add(span)
      :warm_up => {}
    }
  }

  schedule
}

pub fn Schedule.cut_at(self, frame: Int) -> Span? { @cuts.covering(frame) }

pub fn Schedule.loses_pulse(self, frame: Int) -> Bool { @lost_pulses.covering(frame) is not none }

pub spec fn Schedule.is_empty(self) -> Bool {
  @cuts.in_order.is_empty() and @lost_pulses.in_order.is_empty()
}
