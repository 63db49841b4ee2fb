// Times since frame 0, as the command line and a show give them.
import cli
import time
import ./stage { PulseRate }

// A century keeps the distance that the fastest shape travels within an Int.
const longest_run = 100 * 365 * 24h

pub type Time = Duration where 0s <= it <= longest_run, "must be from 0s to 876000h"

// A century has this many at the fastest pulse.
pub type Frames = Int where 0 <= it <= 100 * 365 * 24 * 3600 * 1000

// How many frames start before this time, which is also the number of the first that doesn't.
pub fn frames_before(moment: Time, rate: PulseRate) -> Frames {
  (moment.micros() * rate).ceil_div(1_000_000)
}

// A time in a show.
pub data Cue { at: Time }

pub Cue is Shown {
  fn text(self) -> Text { time.format_duration(@at) }
}

data TimeOption is cli.Cli { at: Time }

pub Cue is FromText {
  misfit = "must be a time from 0s to 876000h, such as 250ms, 30s or 1h30m"

  // This goes through the command line's own reader, so that it takes just what `--for` does.
  fn read(text: Str) -> Cue? {
    option = cli.parse<TimeOption>("wall", ["--at={text}"]) catch _ { return none }
    Cue { at: option.at }
  }
}

test "a cue reads back from its text" (cue: Cue) { expect Cue.read("{cue}") == cue }

test "a cue is written as for --for" {
  expect Cue.read(each("2h20s", "2h 20s", "7220000ms", "PT2H20S")) == Cue { at: 2h + 20s }
  expect Cue.read("876000h") == Cue { at: longest_run }
  expect Cue.read(each("", "5", "soon", "-1s", "876000h1us", "1500ns", "--help")) is none
}
