# Wall of Drifting Screens

Simulates a wall of toy consoles whose crystals all run at slightly different speeds. Each times a
shared pulse, and adds or drops blank lines to stay with it. A ready signal makes them change
pictures together. You get a timing report and the combined frames as an animated GIF. On four
cores, a day of twelve screens takes 10 to 30 ms, and a minute of film 60 to 250 ms.

    stet build -o tmp/wall
    tmp/wall examples/dusk.json --for 8h
    tmp/wall examples/dusk.json --for 10s --out tmp/dusk.gif

In that GIF the screens light up one by one as they lock, and the wall slows down while the balloon
is over A2, the slowest console. If the wall has no patience, A2 is blanked instead:

    sed 's/"patience": 3/"patience": 0/' examples/dusk.json > tmp/strict.json
    tmp/wall tmp/strict.json --for 1m --out tmp/strict.gif

| Option | Default | |
|-|-|-|
| `--for TIME` | `1h` | How long the wall runs |
| `--outages N` | 10 | How many outages the report lists |
| `-o`, `--out FILE` | | Where to save the GIF |
| `--from TIME` | `0s` | When the GIF starts |
| `--frames N` | 500 | The most frames that it has |
| `--every N` | 1 | Film one frame in every N, for a time lapse |

It exits with 1 for a mistake in the show, 2 for a wrong option or a file that can't be read, and 3
if the report or the GIF can't be written. A closed pipe ends it quietly, with 141.

## A show
```json
{
  "screen": {"width": 160, "height": 120, "blank_lines": 30},
  "consoles": [
    {"name": "left", "x": 0, "y": 0, "clock_error_ppm": 80, "pixels_per_line": 400},
    {"name": "right", "x": 160, "y": 0, "clock_error_ppm": -250, "pixels_per_line": 300}
  ],
  "shapes": [
    {"form": "ellipse", "color": "#ff8800", "x": 20, "y": 30, "width": 60, "height": 60, "speed_x": 100}
  ]
}
```
Numbers are whole. Positions are in pixels from the wall's top left, and sizes go up to 32,767.

| In | Name | Default | |
|-|-|-|-|
| the show | `pulse_hz` | 50 | Pulses, and so frames, in a second |
| | `patience` | 3 | How many frames in a row the wall waits for a late screen |
| | `slack_lines` | 1 | How many lines early or late a lit screen may be before it's blanked, from 1 to 32,767. See [Slack](#slack) |
| | `background` | `#101840` | |
| | `mishaps` | none | What goes wrong, as below |
| `screen` | `width`, `height`, `blank_lines` | | A frame has `height` visible lines, and then 4 or more blank ones |
| a console | `name`, `x`, `y` | | Screens can't overlap. Shapes pass behind any gap between them |
| | `clock_error_ppm` | | How many parts per million its crystal is fast, or slow if negative, up to 10% |
| | `pixels_per_line` | | How much it draws in the time of one line. A scene costs the whole screen, plus the part of each shape's box that's on it |
| | `max_stretch` | 2 | Its limit: the most blank lines that it may add or drop in a frame |
| | `head_start_lines` | 0 | How far ahead of its place the beam is when it's switched on |
| a shape | `form` | | `rectangle`, `ellipse`, `diamond` or `triangle`. Later shapes are in front |
| | `color`, `x`, `y`, `width`, `height` | | The box is where it is in scene 0. One that wraps can start far off the wall, to come in later, which makes the lap longer for all (see NOTES.md) |
| | `speed_x`, `speed_y` | 0 | Pixels a second, while the wall isn't waiting |
| | `edge` | `wrap` | Or `bounce` |

### Mishaps
To rehearse what goes wrong in a gallery, list some `mishaps`, in any order:
```json
"mishaps": [
  {"console": "left", "kind": "power_cut", "from": "2h", "until": "2h20s"},
  {"console": "right", "kind": "warm_up", "from": "0s", "until": "30m", "clock_error_ppm": -190}
]
```
Times are written as for `--for`, and may lie past the run's end. A mishap covers the frames whose
pulses come at or after `from` and before `until`, and has to cover at least one. Two mishaps of one
console may share a frame only if just one is a `warm_up`. A refusal names `mishaps[N]`, from 0.

| Kind | |
|-|-|
| `power_cut` | The console runs up to the first covered pulse. Then it's blanked, scans and draws nothing, and never holds the wall. At the last covered pulse it's switched on, with its head start and a loop that has learned nothing. It draws the scene after that frame's, and is lit by the usual rules |
| `lost_pulse` | Its loop takes each covered pulse to have come just when expected, and goes on stretching. It still draws and follows the ready signal, and stays lit until it really drifts out. The first pulse that it hears again resets only the phase, and then it learns as quickly as when it's switched on |
| `warm_up` | The crystal goes evenly to this `clock_error_ppm`, and keeps it, with or without power. In the kth of n covered frames it has gone k/n of the way, in whole ppm, rounded toward where it began. A frame's error holds from its pulse to the next. The loop isn't told |

### Slack
A screen that creeps past one line out blinks off and on. With `"slack_lines": 8`, one that's lit stays
lit until it's more than 8 of its own lines out. Until then it's like any lit screen: it can hold the
wall, and its skew counts in the report. Once it's blanked, for any cause, it has no slack until it's
lit again, which takes being within one line. Slack never changes how a beam moves.

**A screen can't always use all of its slack.** Scenes change at the pulse, so a lit picture has to lie
whole between two pulses. Whatever its slack, a screen is blanked as out of step once it's 2 lines
early, or late by about `blank_lines` - 2.

## How it works, and what the report says
A console is *in step* if the pulse comes in its blank interval, 2 lines before its picture, give or
take one, or its slack if it was lit in the frame before. As each blank interval begins, its
phase-locked loop (src/pll.stet) chooses how many lines to add or drop. The simulation jumps from there
to the pulse and to the frame's end (src/beam.stet).
A console that was within one line at the latest pulse corrects the shorter way. Any other, whatever
its slack, goes the quicker way, at its full limit and by the drift that its loop has learned, even if
that's the long way round. If that's taking far too long, it stops relying on a limit that's within a
hair of its drift (see NOTES.md).

At each pulse the wall moves to the next scene, unless a lit screen is still drawing it
(src/ready.stet). When the patience runs out, that screen is blanked. It then draws a scene further
ahead, and is lit when the wall gets there. A screen that's out of step is blanked at once.

Under **Clocks**, `learned` is the loop's own estimate of the crystal's error, `most/limit` is the
largest stretch of one frame beside its limit, and `worst skew` is how many lines early or late a lit
picture started. **Pictures** counts frames. An **outage** is when a lit screen goes blank. The
report ends with what each console needs whose drift is more than its limit, by the largest error that
its crystal had in the run. One whose drift just equals its limit only gets that advice once it has been
out of step. The screens share their `blank_lines`, so all the advice is for the most that any of those
consoles needs. If that's more than the show has, any other console whose limit wouldn't then be more
than its drift is told what it needs too.

`error ppm` and `learned` are as of the last frame, and `learned` is `-` if a power cut covers it.
Totals carry on across a cut. With any mishap listed, Pictures has a column for the frames that cuts
cover, which count there alone. An outage keeps the cause that it began with.

## How it goes fast
None of this changes a byte of the report or the GIF. test/shows/busy.json is a large show to time.

- **A locked beam follows a formula** (src/orbit.stet). The wall goes *pulse by pulse*, as above, until
  every loop has settled into a cycle, which takes some hundreds or thousands of frames. After that it
  *cruises* (src/cruise.stet), jumping from one change in a console's drawing time to the next. If
  a beam never settles, as when its limit is too small, the whole run goes pulse by pulse, and a
  day takes two or three seconds.
- **The wall cruises between mishaps, and through power cuts** (src/run.stet). It goes pulse by pulse
  through a warm-up, a lost pulse, and a cut's first and last frames, and on until the loops have settled
  again. A month of the dusk example with a hundred one-minute mishaps takes under two seconds, and
  ninety days with the wall off every night under one. But a long warm-up or lost pulse is slow: a day
  of one takes about nine.
- **Drawing times are forecast** on all cores, a second of scenes at a time (src/forecast.stet and
  src/traffic.stet). A wall of over 8,191 pixels, or a lap or a moving shape that long, needs wider
  numbers, and takes up to about twice as long. If the moving shapes could put over two billion pixels
  on one screen, they're added up scene by scene, and a day takes a few seconds.
- **Frames are traced,** not painted: only the edges of shapes are found (src/tracer.stet), and the
  GIF is compressed a run of pixels at a time (src/lzw.stet), several frames at once. Rows with too
  many shapes to trace, and walls of over 256 screens, are *painted* line by line. A film's time and
  size do grow with the wall, since every frame holds the gaps between the screens too.

## What's proved
The rules are numbered as in NOTES.md, and just these parts of them are proved. Lemmas are in src/proofs/.

**The beams** (rules 1, 6 and 7)
- Each beam has its own console's limit from the show for the whole run, and starts with its crystal.
  That crystal never changes if no mishap names the console.
- No frame is stretched past that limit, or cut short enough to lose a visible line. A jump of the
  beam skips and repeats nothing.
- A console only counts as in step if its whole picture falls between one pulse and the next. With
  no slack, its skew is then at most 1⅓ true lines.
- A beam that's within one line, and whose limit covers its drift, stays so until it has a mishap.
  It closes in by all that the limit has to spare, until it's within 0.53 of its own lines and less
  than one true line. Once within a true line, it stays there too. After a mishap, that holds again
  once its loop has settled. It isn't proved that a loop settles, or that a beam gets into step at all.
- A console that's more than one line out doesn't fight a drift that it can't beat, which is one that
  it has learned to be 0.004 of a line or more over its limit.
- The formula for a locked beam, its *orbit*, says just where that beam is at every later pulse up to
  a mishap. The beam is then in step, within its limit, and less than a line out. The formula also has
  the right lines added and dropped, largest stretch, and worst skew within each round of 1,000 frames.

**The advice** (rule 14), given each console's limit and largest error. That it's given those, that the
report's text says what it answers, and when a drift that just equals its limit gets advice, are only tested.
- With all of it followed, every limit is less than `blank_lines`, and no console's drift is more than
  its limit. It never takes blank lines away.
- It only names a console whose limit wouldn't be more than its drift, and names the least limit that
  is. If it adds blank lines, they're the fewest with which one of the advised consoles can lock.

**The ready signal** (rules 2, 3, 4 and 7). These hold both pulse by pulse and while cruising, given
how long each drawing takes.
- Every lit screen has the same scene number, and none is lit out of step or with an unfinished
  picture. Pulse by pulse, the signal hears each console's own beam and the pixels that it has left.
- The wall repeats a scene just when a lit screen needs more time and there's patience left.
  Otherwise it moves on by exactly one.
- A lit screen that has power and is in step is only blanked if it's still late when the patience runs
  out. A blanked one that has power and is in step is lit when the wall reaches a scene that it drew
  within the patience.
- Cruising starts from the scene and the screens as they were. Whether it moves on by one scene or by
  many, it leaves them just as going pulse by pulse would (src/scenes.stet). The screens that it has
  lit are the ones that the report counts as lit.
- The frames that the cruise allows for some pixels are those that drawing them line by line takes.
  That it's given each console's own speed and crystal, and the right work for each scene, is only
  tested. So is counting down a console's pixels, pulse by pulse.

**Mishaps.** These go by each console's *schedule* of them (src/schedule.stet). That it has just the
show's mishaps, in the right frames, is only tested.
- A console isn't lit in any frame that a cut covers, pulse by pulse or while cruising. Pulse by pulse,
  the signal hears that it has no power in just those frames. It then doesn't hold the wall, and is set
  to draw the next scene.
- A pulse that isn't heard leaves the period that the loop has learned as it was.
- In every frame, a crystal has the schedule's error. The kth of a warm-up's n steps is k/n of the
  way, or less than 1 ppm short. It never overshoots, and the last step gets there. That each frame
  is given the right step is only tested.
- When the wall stops cruising for a mishap, it carries on from the same scene, with the same screens
  lit and the same scenes being drawn. It has skipped no frame of a warm-up or a lost pulse, and
  neither end of a cut. That it always stops in time, even at the run's very end, is only tested. So is
  that each beam is picked up at the right pulse, and each drawing as far on as it had got.

**Slack** (rules 2, 12 and 13). These are for a wall that goes pulse by pulse. It only cruises while
every beam that's on is within one line.
- The wall has the show's slack. A screen that has power and was lit in the frame before is in step
  just when it's within that slack and its picture lies between two pulses. That's to within the
  thousandth of a line that a console can measure.
- Any other has no slack, and is only lit within one line. With a slack of 1, a lit one has none either.
- Whatever the slack, every lit picture lies whole between its pulse and the next.
- Where a beam goes next follows from the beam, its head start and its mishaps alone, and so never
  from the slack.

**The picture** (rules 5 and 9)
- In scene 0, each shape's box is where the show puts it, or else both places are off the wall. That
  the GIF and the report's work are given those boxes is only tested.
- No two screens of an accepted show share a pixel.
- Every lit screen is an exact window on one picture, so no column is shown twice or lost at a seam.
  A blanked screen is all one color, and the wall between screens another. That's proved for each band
  of rows, traced or painted, given the screens, which are lit, and the shapes' places, outlines and
  colors. That every band reaches the GIF, once and in order, is only tested.
- Every code in the GIF is from 0 to 4,095, and fits the number of bits that it's written in. That
  the codes read back as those pixels is only tested.

## What's checked at run time
- That a band's edges have been sorted. The sorting networks aren't proved, so this is checked on
  every band, and one that failed would be painted.
- That a loop has really settled and repeated itself within its limit, before its beam gets an orbit.
- Overflows, indexes and `require` lines that the compiler couldn't rule out.

## What's only tested
- A whole run against a wall that scans every line (src/plain_wall.tests): the scenes, the lit
  screens, the report's numbers and the GIF's pixels. That's what checks how the proved parts are put
  together, and the report's counts, outages, spread, `learned` and worst skew over a whole run. It has
  mishaps and slack too, and checks where a console stops and starts, and the error that the advice
  goes by.
- That a beam goes the quicker way, and gets into step from anywhere within rule 6's frames, whenever
  the limit is more than a frame's drift.
- That after its last mishap it's in step within rule 10's frames, however little its limit has to spare.
- That a mishap changes no earlier frame and no other console's beam (rule 11). Which mishaps and
  slacks are refused.
- That a screen which can keep up always comes back in the end.
- The other fast parts against plain ones: the forecast against adding up each scene, a whole run
  against going pulse by pulse, and the compressor against one that looks up every pixel.
  test/answers.sh pins the reports and GIFs of two shows that have no mishaps, and of
  one with a slack of 1.
- That ordinary shows do get to cruise, with slack or without and through long cuts, and are traced.
  The proofs would allow the slow way every time.
- That the number of cores makes no difference (rule 8). test/cores.sh compares 17 runs on 1, 2, 3,
  4, 7 and 16 cores.
- That the time doesn't grow as the square of the screens (test/crowds.sh). That long runs stay
  quick with a hundred mishaps (test/mishaps.sh), with long cuts (test/nights.sh), and on a wide or high
  wall (test/wide.sh).
- That a save which fails or is stopped leaves the old GIF as it was.
- How much work a scene is, the shapes' outlines and motion, the palette, and the report's text.
