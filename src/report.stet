// The timing report, as text.
import printf
import unicode { Align, format_table }
import ./advice { Advice, Case, NewLimit, advise }
import ./beam { Beam, Ppm, Stretches }
import ./pll { line }
import ./power { Power }
import ./show { Show, Unit }
import ./stage { PulseRate }
import ./timing { Outage, Timing }

// What a console's loop has made of its crystal.
pub data Crystal { error: Ppm, worst_error: Ppm, learned_error: Int?, stretches: Stretches }

// Takes a console as it is in the run's last frame. If a cut covers that, it has learned nothing.
pub fn Crystal.of(beam: Beam, power: Power) -> Crystal {
  Crystal {
    error: beam.error,
    worst_error: beam.worst_error,
    learned_error: if power.is_cut() { none } else { beam.learned_error() },
    stretches: beam.stretches,
  }
}

pub data Outcome { scenes: Int, crystals: List<Crystal>, timing: Timing }

pub fn text(show: Show, outcome: Outcome) -> Text {
  Outcome { scenes, crystals, timing } = outcome
  sections = [
    summary(show, scenes, timing),
    "Clocks\n" + clock_table(show, crystals, timing),
    "Pictures\n" + picture_table(show, timing),
    outage_table(show, timing),
    advice_lines(show, crystals, timing),
  ]

  sections.filter(section => not section.is_empty()).join("\n")
}

fn summary(show: Show, scenes: Int, timing: Timing) -> Text {
  stage = show.stage()
  lines_per_second = show.screen.raster().total_lines() * show.pulse_hz
  microseconds = F64(timing.worst_spread) / F64(lines_per_second)
  """
    Wall     {count(show.consoles.size, "screen")}, {stage.width} by {stage.height} pixels in all
    Run      {clock(timing.frames, show.pulse_hz)}, {count(timing.frames, "frame")} at {show.pulse_hz} Hz
    Scenes   {scenes.with_commas()}, and {count(timing.frames - scenes, "frame")} spent waiting for the ready signal
    Spread   lit screens started a picture at most {in_lines(timing.worst_spread)} lines apart ({microseconds.to_fixed(0)} us)
    Outages  {timing.outage_count.with_commas()}

    """
}

fn clock_table(show: Show, crystals: [Crystal], timing: Timing) -> Text {
  var rows: List<List<Text>> = [
    ["console", "error ppm", "learned", "lines added", "dropped", "most/limit", "worst skew"],
  ]

  for i, unit in show.consoles {
    crystal = crystals[i]
    totals = timing.totals[i]
    rows.push([
      unit.name,
      signed(crystal.error),
      crystal.learned_error.map(error => signed(error)) else "-",
      crystal.stretches.added.with_commas(),
      crystal.stretches.dropped.with_commas(),
      "{crystal.stretches.largest}/{unit.max_stretch}",
      if totals.first_lit is none { "-" } else { in_lines(totals.worst_skew) },
    ])
  }

  numbers_table(rows)
}

fn picture_table(show: Show, timing: Timing) -> Text {
  var rows: List<List<Text>> = [
    ["console", "first lit", "held the wall", "blanked: late", "out of step", "power cut"],
  ]

  for i, totals in timing.totals {
    rows.push([
      show.consoles[i].name,
      totals.first_lit.map(frame => clock(frame, show.pulse_hz)) else "never",
      totals.held_wall.with_commas(),
      totals.blanked_late.with_commas(),
      totals.blanked_out_of_step.with_commas(),
      totals.blanked_power_cut.with_commas(),
    ])
  }

  if show.mishaps.is_empty() {
    for edit row in rows { _ = row.pop() }
  }

  numbers_table(rows)
}

fn outage_table(show: Show, timing: Timing) -> Text {
  if timing.outages.is_empty() { return "" }

  var rows: List<List<Text>> = [["console", "blanked at", "back at", "cause"]]
  for outage in timing.outages {
    rows.push([
      show.consoles[outage.console].name,
      clock(outage.from, show.pulse_hz),
      outage.until.map(frame => clock(frame, show.pulse_hz)) else "not yet",
      outage.cause.text,
    ])
  }

  left_out = timing.outage_count - timing.outages.size
  ending = if left_out > 0 { "and {left_out.with_commas()} more\n" } else { "" }
  "Outages\n" + format_table(rows, [:left, :right, :right]) + ending
}

// Names the consoles whose limits are too small for their crystals.
fn advice_lines(show: Show, crystals: [Crystal], timing: Timing) -> Text {
  raster = show.screen.raster()
  cases = List.filled_by(crystals.size, i => Case {
    error: crystals[i].worst_error,
    limit: show.consoles[i].max_stretch,
    was_out_of_step: timing.totals[i].blanked_out_of_step > 0,
  })

  Advice { blank_lines, new_limits } = advise(raster, cases)
  var lines = ""
  for i, new_limit in new_limits {
    some(NewLimit { limit, reason }) = new_limit else continue
    name = printf.replace_control_chars(show.consoles[i].name)
    match reason {
      :falls_short => {
        needed = if blank_lines > raster.blank_lines {
          "{blank_lines} blank_lines and a max_stretch of {limit}"
        } else {
          "a max_stretch of {limit} or more"
        }

        drift = in_lines(raster.drift_size(cases[i].error))
        lines.add("{name} drifts {drift} lines in a frame. To lock, it needs {needed}.\n")
      }
      :left_short =>
        lines.add("With {blank_lines} blank_lines, {name} needs a max_stretch of {limit}.\n")
    }
  }

  lines
}

// Lines up a column of names, and then columns of numbers.
fn numbers_table(rows: [List<Text>]) -> Text {
  format_table(rows, List.filled_by(rows[0].size, i => if i == 0 { Align.left } else { :right }))
}

pub fn count(number: Int, noun: Str) -> Text {
  "{number.with_commas()} {noun}{if number == 1 { "" } else { "s" }}"
}

fn signed(number: Int) -> Text {
  if number > 0 { "+{number}" } else { "{number}" }
}

fn in_lines(time: Int) -> Text { (F64(time) / F64(line)).to_fixed(2) }

// When a frame starts, as hours, minutes, seconds and milliseconds.
fn clock(frame: Int, rate: PulseRate) -> Text {
  seconds = frame / rate
  ms = frame % rate * 1000 / rate
  "{seconds / 3600}:{(seconds / 60 % 60).zero_pad(2)}:{(seconds % 60).zero_pad(2)}.{ms.zero_pad(3)}"
}

test clock {
  0, 50         => "0:00:00.000"
  61, 60        => "0:00:01.016"
  5_000_001, 50 => "27:46:40.020"
}
