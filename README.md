# Wall of Drifting Screens

Simulates a wall of toy consoles whose crystals all run at slightly different speeds. Each times a
shared pulse, and adds or drops blank lines to stay with it. A ready signal makes them change
pictures together. You get a timing report and the combined frames as an animated GIF. On four
cores, a day of twelve screens takes 10 to 30 ms, and a minute of film 60 to 250 ms.

    stet build -o tmp/wall
    tmp/wall examples/dusk.json --for 8h
    tmp/wall examples/dusk.json --for 10s --out tmp/dusk.gif

In that GIF the screens light up one by one as they lock, and the wall slows down while the balloon
is over A2, the slowest console. If the wall has no patience, A2 is blanked instead:

    sed 's/"patience": 3/"patience": 0/' examples/dusk.json > tmp/strict.json
    tmp/wall tmp/strict.json --for 1m --out tmp/strict.gif

| Option | Default | |
|-|-|-|
| `--for TIME` | `1h` | How long the wall runs |
| `--outages N` | 10 | How many outages the report lists |
| `-o`, `--out FILE` | | Where to save the GIF |
| `--from TIME` | `0s` | When the GIF starts |
| `--frames N` | 500 | The most frames that it has |
| `--every N` | 1 | Film one frame in every N, for a time lapse |

It exits with 1 for a mistake in the show, 2 for a wrong option or a file that can't be read, and 3
if output can't be written.

## A show
```json
{
  "screen": {"width": 160, "height": 120, "blank_lines": 30},
  "consoles": [
    {"name": "left", "x": 0, "y": 0, "clock_error_ppm": 80, "pixels_per_line": 400},
    {"name": "right", "x": 160, "y": 0, "clock_error_ppm": -250, "pixels_per_line": 300}
  ],
  "shapes": [
    {"form": "ellipse", "color": "#ff8800", "x": 20, "y": 30, "width": 60, "height": 60, "speed_x": 100}
  ]
}
```
Numbers are whole. Positions are in pixels from the wall's top left, and sizes go up to 32,767.

| In | Name | Default | |
|-|-|-|-|
| the show | `pulse_hz` | 50 | Pulses, and so frames, in a second |
| | `patience` | 3 | How many frames in a row the wall waits for a late screen |
| | `background` | `#101840` | |
| `screen` | `width`, `height`, `blank_lines` | | A frame has `height` visible lines, and then 4 or more blank ones |
| a console | `name`, `x`, `y` | | Screens can't overlap. Shapes pass behind any gap between them |
| | `clock_error_ppm` | | How many parts per million its crystal is fast, or slow if negative, up to 10% |
| | `pixels_per_line` | | How much it draws in the time of one line. A scene costs the whole screen, plus the part of each shape's box that's on it |
| | `max_stretch` | 2 | Its limit: the most blank lines that it may add or drop in a frame |
| | `head_start_lines` | 0 | How far ahead of its place the beam is when it's switched on |
| a shape | `form` | | `rectangle`, `ellipse`, `diamond` or `triangle`. Later shapes are in front |
| | `color`, `x`, `y`, `width`, `height` | | The box is where it is in scene 0 |
| | `speed_x`, `speed_y` | 0 | Pixels a second, while the wall isn't waiting |
| | `edge` | `wrap` | Or `bounce` |

## How it works, and what the report says
A console is *in step* if the pulse comes in its blank interval, 2 lines before its picture, give or
take one. As each blank interval begins, its phase-locked loop (src/pll.stet) chooses how many lines
to add or drop. The simulation jumps from there to the pulse and to the frame's end (src/beam.stet).

At each pulse the wall moves to the next scene, unless a lit screen is still drawing it
(src/ready.stet). When the patience runs out, that screen is blanked. It then draws a scene further
ahead, and is lit when the wall gets there. A screen that's out of step is blanked at once.

Under **Clocks**, `learned` is the loop's own estimate of the crystal's error, `most/limit` is the
largest stretch of one frame beside its limit, and `worst skew` is how many lines early or late a lit
picture started. **Pictures** counts frames. An **outage** is when a lit screen goes blank.

## How it goes fast
None of this changes a byte of the report or the GIF. test/shows/busy.json is a large show to time.

- **A locked beam follows a formula** (src/orbit.stet). The wall goes *pulse by pulse*, as above, until
  every loop has settled into a cycle, which takes some hundreds or thousands of frames. After that it
  *cruises* (src/cruise.stet), jumping from one change in a console's drawing time to the next. If
  a beam never settles, as when its limit is too small, the whole run goes pulse by pulse, and a
  day takes about two seconds.
- **Drawing times are forecast** on all cores, a second of scenes at a time (src/forecast.stet and
  src/traffic.stet).
- **Frames are traced,** not painted: only the edges of shapes are found (src/tracer.stet), and the
  GIF is compressed a run of pixels at a time (src/lzw.stet), several frames at once. Rows with too
  many shapes to trace, and walls of over 256 screens, are *painted* line by line.

## What's proved
The first three hold for the wall as it goes pulse by pulse. Most of a long run is cruised, and that
the cruise gives the same results is only tested.
- No frame is stretched past its screen's limit, or cut short enough to lose a visible line. A jump
  of the beam skips and repeats nothing.
- A console only counts as in step if its whole picture falls between one pulse and the next.
- Given each console's word on whether it's in step and has finished drawing:
  - Every lit screen has the same scene number, and none is lit out of step or with an unfinished
    picture.
  - The wall repeats a scene just when a lit screen needs more time and there's patience left.
    Otherwise it moves on by exactly one.
  - A lit screen that's in step is only blanked if it's still late when the patience runs out. A
    blanked one that's in step is lit when the wall reaches a scene that it drew within the patience.
- No two screens of an accepted show share a pixel.
- A painted line is an exact window on one picture of the whole wall. Most lines are traced, and
  that tracing gives the same pixels is only tested.

## What's only tested
- That the loop locks and stays within a line, whenever the limit is more than a frame's drift.
- That jumping gives the same timing as scanning each line, against a plain version that does.
- Each fast part against a plain one: the formula against its beam, the forecast against adding up each
  scene, a whole run against going pulse by pulse, tracing against painting, and the compressor
  against one that looks up every pixel. test/answers.sh pins two shows' reports and GIFs.
- That the show's numbers reach each console, and each console's state reaches the ready signal.
- How long drawing takes, and that a screen which can keep up always comes back in the end.
- The shapes' outlines and motion, putting each screen's lines in their place, the GIF and the report.

Overflows and indexes that the compiler couldn't rule out are checked at run time.
