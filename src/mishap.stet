// What a show says will go wrong, and in which frames.
import json { Json }
import ./beam { Ppm }
import ./stage { PulseRate }
import ./times { Cue, Frames, frames_before }

pub type Kind = power_cut | lost_pulse | warm_up

pub data Mishap { console: Text, kind: Kind, from: Cue, until: Cue, clock_error_ppm: Ppm? }

pub Mishap is Json { null_is_none = false }

// The frames from `first` to just before `end`.
pub data Span { first: Frames, end: Frames }

// The frames whose pulses come at or after `from`, and before `until`.
pub fn Mishap.span(self, rate: PulseRate) -> Span {
  Span { first: frames_before(@from.at, rate), end: frames_before(@until.at, rate) }
}

// Finds the first mishap in the list that shares a frame with an earlier one of its console, other
// than a warm-up with another kind. They all have to cover some frame.
pub fn first_clash(mishaps: [Mishap], rate: PulseRate) -> Int? {
  spans = mishaps.map(mishap => mishap.span(rate))
  var clash: Int? = none

  // They're taken in order of time, and of two that clash, the later in the list drops out. So each
  // only has to be compared with the latest of its sort that's still in.
  var latest = Map<(Text, Bool), Int>()
  for index in List.filled_by(spans.size, i => i).sorted_by(i => spans[i].first) {
    mishap = mishaps[index]
    edit rival = latest.get_or_insert((mishap.console, mishap.kind is :warm_up), index)
    if rival != index and spans[index].first < spans[rival].end {
      later = max(index, rival)
      clash = min(clash else later, later)
      rival = min(index, rival)
    } else {
      rival = index
    }
  }

  clash
}
