# Wall of Drifting Screens

This program rehearses an art installation in which a wall of toy consoles acts as one large screen.
No two consoles' crystals run at quite the same speed, so their pictures would drift apart. To stay
together, each console times a shared pulse, and adds or drops some of the blank lines that come between
two pictures. They also share a ready signal, so that they all change pictures at once.

You describe the consoles and some moving shapes in a file, which is called a *show*. The program
simulates hours of it in a moment, and prints a report of which screens went dark, when and why. It can
also save what the wall would look like as an animated GIF.

## Rehearsing a show
This is examples/three.json. It has three screens in a row, and a ball that rolls across them. The left
console is switched on 40 lines out of place, the middle one draws slowly, and the right one isn't
allowed to add or drop any lines.

```json
{
  "screen": {"width": 160, "height": 120, "blank_lines": 30},
  "consoles": [
    {"name": "left", "x": 0, "y": 0, "clock_error_ppm": 80, "pixels_per_line": 400, "head_start_lines": 40},
    {"name": "middle", "x": 160, "y": 0, "clock_error_ppm": -250, "pixels_per_line": 150},
    {"name": "right", "x": 320, "y": 0, "clock_error_ppm": 130, "pixels_per_line": 400, "max_stretch": 0}
  ],
  "shapes": [
    {"form": "ellipse", "color": "#ff8800", "x": 20, "y": 30, "width": 60, "height": 60, "speed_x": 100}
  ]
}
```

From the top of this project, build the program, and run that show for a minute:

    stet build -o tmp/wall
    tmp/wall examples/three.json --for 1m

It prints this report:

```text
Wall     3 screens, 480 by 120 pixels in all
Run      0:01:00.000, 3,000 frames at 50 Hz
Scenes   2,501, and 499 frames spent waiting for the ready signal
Spread   lit screens started a picture at most 1.38 lines apart (184 us)
Outages  1

Clocks
console  error ppm  learned  lines added  dropped  most/limit  worst skew
left           +80      +80           76        0         2/2        0.50
middle        -250     -250            0      113         1/2        0.50
right         +130     +130            0        0         0/0        0.99

Pictures
console    first lit  held the wall  blanked: late  out of step
left     0:00:00.380              0              0           19
middle   0:00:00.000            499              0            0
right    0:00:00.000              0              0        2,949

Outages
console   blanked at  back at  cause
right    0:00:01.020  not yet  out of step

right drifts 0.02 lines in a frame. To lock, it needs a max_stretch of 1 or more.
```

### Reading the report
The wall shows one *frame* for each pulse, and a *scene* is one position of the shapes. A screen is
either *lit*, and shows its part of the scene, or *blanked*, and shows nothing. It can only be lit while
it's *in step*, which normally means that its picture starts within one line of the right time.

**The first five lines** are about the whole wall. This one got through 2,501 scenes in 3,000 frames,
because it repeats a scene while a lit screen is still drawing the next. The spread is the furthest apart
that two lit screens ever started the same picture.

**Clocks** says how each console kept time.
- `error ppm` is how many parts per million its crystal is fast or slow, and `learned` is the console's
  own estimate of that. Both are as of the last frame, and `learned` is `-` if a power cut covers it.
- `lines added` and `dropped` count blank lines. A fast crystal has to add them, and a slow one has to
  drop them. `most/limit` is the most that it added or dropped in one frame, beside the most that it may.
- `worst skew` is how many lines early or late a lit picture ever started.

**Pictures** says when each screen was first lit, and then counts frames. Here the left screen took 19
frames to get into step, the middle one held the wall for 499 while the ball was on it, and the right one
was out of step for most of the run. A screen is blanked as `late` if it's in step but doesn't have the
wall's scene drawn. If the show lists any mishap, another column counts the frames that power cuts cover,
and those count there alone. All totals carry on across a cut.

**Outages** lists the times when a lit screen went blank. An outage keeps the cause that it began with.

**The advice** comes last, and says what a console needs to *lock*, which is to get into step and stay
there. Here it's to give the right console a `max_stretch` of 1, after which the show has no outage.
- A console gets advice if its *drift*, the lines that its crystal gains or loses in a frame, is more
  than its limit. That goes by the largest error that the crystal had in the run. One whose drift just
  equals its limit only gets advice once it has been out of step.
- The screens share their `blank_lines`, so all the advice is for the most that any of those consoles
  needs. If that's more than the show has, any other console whose limit wouldn't then be more than its
  drift is told what it needs too.

### Filming a show
The larger example, *dusk*, has twelve screens. These commands rehearse eight hours of it, and film its
first ten seconds:

    tmp/wall examples/dusk.json --for 8h
    tmp/wall examples/dusk.json --for 10s --out tmp/dusk.gif

In that GIF the screens light up one by one as they get into step, and the wall slows down while the
balloon is over A2, the slowest console. If the wall has no patience, A2 is blanked instead:

    sed 's/"patience": 3/"patience": 0/' examples/dusk.json > tmp/strict.json
    tmp/wall tmp/strict.json --for 1m --out tmp/strict.gif

### Options
| Option | Default | |
|-|-|-|
| `--for TIME` | `1h` | How long the wall runs |
| `--outages N` | 10 | How many outages the report lists |
| `-o`, `--out FILE` | | Where to save the GIF |
| `--from TIME` | `0s` | When the GIF starts |
| `--frames N` | 500 | The most frames that it has |
| `--every N` | 1 | Film one frame in every N, for a time lapse |

The program exits with 1 for a mistake in the show, 2 for a wrong option or a file that can't be read,
and 3 if the report or the GIF can't be written. A closed pipe ends it quietly, with 141.

## Writing a show
A show is JSON, with the fields below. Numbers are whole. Positions are in pixels from the wall's top
left, and sizes go up to 32,767.

| In | Name | Default | |
|-|-|-|-|
| the show | `pulse_hz` | 50 | Pulses, and so frames, in a second |
| | `patience` | 3 | How many frames in a row the wall waits for a late screen |
| | `slack_lines` | 1 | How many lines early or late a lit screen may be before it's blanked, from 1 to 32,767. See [Slack](#slack) |
| | `background` | `#101840` | |
| | `mishaps` | none | What goes wrong, as below |
| `screen` | `width`, `height`, `blank_lines` | | A frame has `height` visible lines, and then 4 or more blank ones |
| a console | `name`, `x`, `y` | | Screens can't overlap. Shapes pass behind any gap between them |
| | `clock_error_ppm` | | How many parts per million its crystal is fast, or slow if negative, up to 10% |
| | `pixels_per_line` | | How much it draws in the time of one line. A scene costs the whole screen, plus the part of each shape's box that's on it |
| | `max_stretch` | 2 | Its limit: the most blank lines that it may add or drop in a frame |
| | `head_start_lines` | 0 | How far ahead of its place the beam is when it's switched on |
| a shape | `form` | | `rectangle`, `ellipse`, `diamond` or `triangle`. Later shapes are in front |
| | `color`, `x`, `y`, `width`, `height` | | The box is where it is in scene 0. One that wraps can start far off the wall, to come in later, which makes the lap longer for all (see NOTES.md) |
| | `speed_x`, `speed_y` | 0 | Pixels a second, while the wall isn't waiting |
| | `edge` | `wrap` | Or `bounce` |

### Mishaps
To rehearse what goes wrong in a gallery, list some `mishaps`, in any order:
```json
"mishaps": [
  {"console": "left", "kind": "power_cut", "from": "2h", "until": "2h20s"},
  {"console": "right", "kind": "warm_up", "from": "0s", "until": "30m", "clock_error_ppm": -190}
]
```
Times are written as for `--for`, and may lie past the run's end. A mishap covers the frames whose
pulses come at or after `from` and before `until`, and has to cover at least one. Two mishaps of one
console may share a frame only if just one is a `warm_up`. A refusal names `mishaps[N]`, from 0.

| Kind | |
|-|-|
| `power_cut` | The console runs up to the first covered pulse. Then it's blanked, scans and draws nothing, and never holds the wall. At the last covered pulse it's switched on, with its head start and nothing learned. It draws the scene after that frame's, and is lit by the usual rules |
| `lost_pulse` | The console takes each covered pulse to have come just when expected, and goes on stretching. It still draws and follows the ready signal, and stays lit until it really drifts out. The first pulse that it hears again resets only the phase, and then it learns as quickly as when it's switched on |
| `warm_up` | The crystal goes evenly to this `clock_error_ppm`, and keeps it, with or without power. In the kth of n covered frames it has gone k/n of the way, in whole ppm, rounded toward where it began. A frame's error holds from its pulse to the next. The console isn't told |

### Slack
A screen that creeps past one line out blinks off and on. With `"slack_lines": 8`, one that's lit stays
lit until it's more than 8 of its own lines out. Until then it's like any lit screen: it can hold the
wall, and its skew counts in the report. Once it's blanked, it has to be within one line to be lit again.
A slack of 1 is the same as none.

**A screen can't always use all of its slack.** Scenes change at the pulse, so a lit picture has to lie
whole between two pulses. Whatever its slack, a screen is blanked as out of step once it's 2 lines
early, or late by about `blank_lines` - 2.

## How it works
A console's *beam* scans its visible lines and then its blank ones. The pulse should come among the blank
ones, 2 lines before the picture. A *phase-locked loop* in each console (src/pll.stet) times the pulses,
learns the crystal's error from them, and chooses how many lines to add or drop as the blank ones begin.
The simulation jumps from there to the pulse and to the frame's end (src/beam.stet).

A console that was within one line at the latest pulse corrects the shorter way. Any other, whatever
its slack, goes the quicker way, at its full limit and by the drift that it has learned, even if that's
the long way round. NOTES.md has the exceptions.

At each pulse the wall moves to the next scene, unless a lit screen is still drawing it
(src/ready.stet). When the patience runs out, that screen is blanked. It then draws a scene further
ahead, and is lit when the wall gets there. A screen that's out of step is blanked at once.

### How it goes fast
On four cores, a day of twelve screens takes 10 to 30 ms, and a minute of film 50 to 250 ms. None of
these shortcuts changes a byte of the report or the GIF. test/shows/busy.json is a large show to time.

- **The wall skips ahead.** It starts by going *pulse by pulse*, as above. After some hundreds or
  thousands of frames, every loop has *settled* into a cycle, and a formula says where each beam will be
  (src/orbit.stet). The wall then *cruises*, jumping from one change in a console's drawing time to the
  next (src/cruise.stet).
- **It cruises between mishaps, and through power cuts** (src/run.stet). It goes pulse by pulse through
  a warm-up, a lost pulse, and a cut's first and last frames, and on until the loops have settled again.
  A month of dusk with a hundred one-minute mishaps takes under two seconds, and ninety days with the
  wall off every night under one.
- **Drawing times are forecast** on all cores, a second of scenes at a time (src/forecast.stet and
  src/traffic.stet).
- **Frames are *traced*,** which means that only the edges of shapes are found, for a band of rows at a
  time (src/tracer.stet). The GIF is compressed a run of pixels at a time (src/lzw.stet), several frames
  at once.

### What's still slow
The first three make the whole wall go pulse by pulse. Their times are for a day of dusk.
- It takes about 3 seconds if a beam never locks, as when its limit is too small.
- It can also take about 3 seconds if a crystal's drift is a hair from a whole number of lines. With C4
  at -6667 ppm, its drift is almost exactly one line. That screen stays in step, but the formula doesn't
  cover it, and nothing in the report says so. At -6666 or -6668 it's as quick as ever.
- It takes about 6 seconds through a long `warm_up` or `lost_pulse`.
- A wall of over 8,191 pixels, or a lap or a moving shape that long, takes up to about twice as long as
  a small one. If the moving shapes could put over two billion pixels on one screen, a day takes a few
  seconds.
- A film's time and size grow with the wall, since every frame holds the gaps between the screens too.
  Rows with too many shapes to trace, and walls of over 256 screens, are *painted* line by line, which is
  slower.

## What's proved
A test tries some shows, but `stet prove` establishes the statements below for all of them. That doesn't
rule out that a run stops at one of the checks in the next section. The rules are numbered as in NOTES.md,
and just these parts of them are proved. The longer proofs are in src/proofs/.

**Keeping time** (rules 1, 6 and 7)
- Each console keeps the limit that the show gives it for the whole run, and starts with the show's
  crystal. That crystal never changes if no mishap names the console.
- No frame gains or loses more lines than that limit, or is cut short enough to lose a visible line.
  When the simulation jumps a beam ahead, it skips and repeats nothing.
- A console only counts as in step if its whole picture falls between one pulse and the next. With
  no slack, its skew is then at most 1⅓ lines. Skews are in true lines, as an exact crystal would scan them.
- A console that's within one line, and whose limit covers its drift, stays so until it has a mishap.
  In each frame it gets closer by all that the limit has to spare, until it's within 0.53 of its own lines
  and less than one true line. Once within a true line, it stays there too. After a mishap, that holds
  again once its loop has settled. It isn't proved that a loop settles, or that a console gets into step
  at all.
- A console that's more than one line out doesn't work against a drift that it can't beat, which is one
  that it has learned to be 0.004 of a line or more over its limit.
- The formula that the wall cruises by says just where a beam is at every later pulse, up to a mishap.
  The beam is then in step, within its limit, and less than a line out. The formula also gives the right
  lines added and dropped, and the most in one frame. It gives the right worst skew within each block of
  1,000 frames, but putting those blocks together is only tested.

**The advice** (rule 14)
- With all of it followed, every limit is less than `blank_lines`, and no console's drift is more than
  its limit. It never takes blank lines away.
- It only names a console whose limit wouldn't be more than its drift, and names the least limit that
  is. If it adds blank lines, they're the fewest with which one of the advised consoles can lock.
- Both take each console's limit and largest error as given. It's only tested that those are the right
  numbers, that the report's sentences say what was worked out, and when a drift that just equals its
  limit gets advice.

**Changing scenes together** (rules 2, 3, 4 and 7). These hold both pulse by pulse and while cruising,
given how long each drawing takes.
- Every lit screen shows the same scene, and none is lit while it's out of step or its picture is
  unfinished. Pulse by pulse, that goes by each console's own beam and the pixels that it has left to draw.
- The wall repeats a scene just when a lit screen needs more time and there's patience left.
  Otherwise it moves on by exactly one.
- A lit screen that has power and is in step is only blanked if it's still late when the patience runs
  out. A blanked one that has power and is in step is lit when the wall reaches a scene that it drew
  within the patience.
- Cruising starts from the scene and the screens as they were. Whether it moves on by one scene or by
  many, it leaves them just as going pulse by pulse would (src/scenes.stet). The screens that it has
  lit are the ones that the report counts as lit.
- While cruising, a drawing takes as many frames as it would line by line. It's only tested that this is
  worked out from each console's own speed and crystal, and from the right number of pixels for each
  scene. Counting off a console's pixels pulse by pulse is only tested too.

**Mishaps.** These take the frames of each console's mishaps as given. It's only tested that those are
just the show's mishaps, in the right frames.
- A console isn't lit in any frame that a cut covers, pulse by pulse or while cruising. Pulse by pulse,
  it counts as having no power in just those frames. It then doesn't hold the wall, and is set to draw
  the next scene.
- A pulse that a console doesn't hear leaves what it has learned of its crystal as it was.
- In every frame, a crystal has the error that's worked out from its warm-ups. The kth of a warm-up's n
  steps is k/n of the way, or less than 1 ppm short. It never overshoots, and the last step gets there.
  It's only tested that each frame is given the right step.
- When the wall stops cruising for a mishap, it carries on from the same scene, with the same screens
  lit and the same scenes being drawn. It has skipped no frame of a warm-up or a lost pulse, and
  neither end of a cut. It's only tested that it always stops in time, even at the run's very end, that
  each beam is picked up at the right pulse, and that each drawing is as far on as it had got.

**Slack** (rules 2, 12 and 13). These are for a wall that goes pulse by pulse. It only cruises while
every console that has power is within one line.
- The wall has the show's slack. A screen that has power and was lit in the frame before is in step
  just when it's within that slack and its picture lies between two pulses. That's to within the
  thousandth of a line that a console can measure.
- Any other has no slack, and is only lit within one line. With a slack of 1, a lit one has none either.
- Whatever the slack, every lit picture lies whole between its pulse and the next.
- Where a beam goes next depends only on where it was, its head start and its own mishaps, and so never
  on the slack.

**The picture** (rules 5 and 9)
- In scene 0, each shape's box is where the show puts it, or else both places are off the wall. It's
  only tested that the GIF and the drawing times go by those boxes.
- No two screens of an accepted show share a pixel.
- Every lit screen is an exact window on one picture, so no column is shown twice or lost at a seam.
  A blanked screen is all one color, and the wall between screens another. That's proved for each band
  of rows, traced or painted, given the screens, which are lit, and the shapes' places, outlines and
  colors. It's only tested that every band reaches the GIF, once and in order.
- Every number in the GIF's compressed pictures is from 0 to 4,095, and fits the bits that it's written
  in. It's only tested that they read back as the right pixels.

## What's checked as it runs
- The shapes' edges in each band of rows are checked to be in order, since the code that sorts them
  isn't proved. A band that failed would be painted.
- A loop is checked to have really settled, and repeated itself within its limit, before the formula is
  used for its beam.
- Any overflow, index or `require` line that the compiler couldn't rule out is checked, and would stop
  the program if it failed.

## What's only tested
`stet test --scripts` runs the tests. Those of the whole command are in src/command/, with a file for
each subject, and the scripts in test/ try the built program. Besides what's named above, they cover this:

- Whole runs match a slow, plain wall that scans every line (src/plain_wall.tests), in their scenes, lit
  screens, numbers and pixels. That's what checks how the proved parts are put together, and the report's
  counts, outages, spread, `learned` and worst skew over a whole run. The plain wall has mishaps and slack
  too, and checks where a console stops and starts, and the error that the advice goes by.
- A console goes the quicker way, and gets into step from anywhere within rule 6's frames, whenever its
  limit is more than its drift.
- After its last mishap it's in step within rule 10's frames, however little its limit has to spare.
- A mishap changes no earlier frame and no other console's beam (rule 11).
- Mishaps and slacks that are wrong are refused.
- A screen that can keep up always comes back in the end.
- The other shortcuts match plain code. The forecast is compared with adding up each scene, a whole run
  with going pulse by pulse, and the compressor with one that looks up every pixel.
- Two shows that have no mishaps keep their reports and GIFs byte for byte, and so does one with a slack
  of 1 (test/answers.sh).
- Ordinary shows do get to cruise, with slack or without and through long cuts, and are traced. The
  proofs would allow the slow way every time.
- The number of cores makes no difference (rule 8). test/cores.sh compares 17 runs on 1, 2, 3, 4, 7 and
  16 cores.
- The time doesn't grow as the square of the screens (test/crowds.sh). Long runs stay quick with a
  hundred mishaps (test/mishaps.sh), with long cuts (test/nights.sh), and on a wide or high wall
  (test/wide.sh).
- A save that fails or is stopped leaves the old GIF as it was.
- The pixels that a scene costs, the shapes' outlines and motion, the GIF's colors and the report's text
  are right.
