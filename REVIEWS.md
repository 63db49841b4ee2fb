# Reviews

## 2027-01-07, at 60ccf3e: one bug, in a narrow corner

### Bug: after a mishap, a screen can stay dark for ten times what rule 10 allows
```json
{"screen": {"width": 160, "height": 497, "blank_lines": 4}, "shapes": [],
 "consoles": [{"name": "a", "x": 0, "y": 0, "clock_error_ppm": 3419, "pixels_per_line": 900,
               "max_stretch": 3, "head_start_lines": 48}],
 "mishaps": [{"console": "a", "kind": "warm_up", "from": "1780ms", "until": "1800ms", "clock_error_ppm": 5988}]}
```
Run it with `tmp/wall show.json`.

**The right answer:** `a` is back by about 0:00:11.2. Its drift ends at 2.999988 lines, which is less
than its limit of 3. So by rule 10 of NOTES.md, which is the owner's own, it's in step within
501 / 3 + 300 = 467 frames of the mishap.

**What it did:** `a  0:00:01.800  0:01:08.560  out of step`, which is 3,338 frames, with no advice.

More shows that break the rule, at 50 Hz and otherwise as above:

| `height`, `blank_lines` | `max_stretch` | `head_start_lines` | The crystal | Frames allowed after the mishap | First lit |
|-|-|-|-|-|-|
| 497, 4 | 3 | 360 | 5993, warming to 5988 from 760ms until 780ms | 467 | 0:01:38.400 |
| 995, 7 | 6 | 96 | 5993, warming to 5988 from 1700ms until 1720ms | 467 | 0:00:52.980 |
| 227, 4 | 3 | 133 | 11264, warming to 12987 from 20ms until 40ms, then a `lost_pulse` until 60ms | 377 | 0:00:07.920 |

It's rare. Every case that I found has a fast crystal, a `max_stretch` of `blank_lines` - 1, and under
0.00003 of a line to spare. All of them did lock in the end.

### For the owner to decide
README.md or NOTES.md names each of these, so I don't count them as bugs.
1. **On the early side, no slack gives more than 2 lines.** The ticket says "early or late". Take its
   rehearsal (a crystal of 66 ppm with a `max_stretch` of 1, and the pulse lost from 10m until 20m), but
   warm it to 86 in place of 46. With a slack of 2, 8 or 32,767 alike, the screen is dark from 0:12:57
   to 0:20:00. It doesn't blink, but the report doesn't say why more slack is no help. This is the open
   question in NOTES.md.
2. **Switching the wall off every night is slow to rehearse.** 90 days of the dusk example take half a
   second. With a `power_cut` for every console for 14 hours of each day, they took 5¾ minutes, with the
   other cores busy. Two days with 12-hour cuts took over 4 seconds.
3. **Slack can hide a screen that will go dark.** With a 120 + 30 line screen, -1 ppm, a `max_stretch`
   of 0 and a slack of 20, `--for 30m` has no outage and no advice. Only a worst skew of 13.50 hints at
   it. The screen goes dark at 0:44:26. The advice then reads "drifts 0.00 lines in a frame".
4. **A GIF of a 60 Hz wall plays slowly,** and the report doesn't say so: 10 seconds take 12.
5. **Ctrl-C leaves a hidden file,** which was 414 MB after one second of a long film. The old GIF was
   kept, and the next save to that name cleared the file away.

### What I tried
- 19,800 random shows against a model of my own, with up to 12 consoles, frames of up to 39,000 lines,
  mishaps, slack, far and fast shapes, and runs of up to 200,000 frames. The reports' numbers and outages
  all matched, and so did every pixel of 15,000 GIFs, read by another decoder. The model takes its loop
  from src/pll.stet, so it's no check on that design.
- Rules 6 and 10 on some 50 million single beams in that model, most with little to spare. Rule 6 always
  held. The four shows above were then run through the built program.
- Bad `slack_lines`, odd JSON, times and names, extreme options and head starts, a century's run and
  100,000 mishaps. Every crystal within 400 ppm on ten screens: only ±1 ppm on one of 40 lines was slow.
- `--out` as the show itself (by a link too), a link, a folder and a device, a full disk for the report,
  and two saves at once. Nothing panicked, and no old file was harmed.

## 2027-01-07, at 03e2684: no wrong answer, and two shows that take minutes

The code is as it was in the review above, whose bug is still there. Times are on four idle cores.

### Bug: a wall of over 8,191 pixels takes hundreds of times as long
Move one screen of the dusk example along the gallery, so that the wall is 8,192 pixels wide:

    sed 's/"A4", "x": 492/"A4", "x": 8032/' examples/dusk.json > tmp/wide.json
    tmp/wall tmp/wide.json --for 90d

**The right answer:** the report in about a second. With 8031 in place of 8032 it takes 0.6 s. README.md
says that a day of twelve screens takes 10 to 30 ms, and a wide wall isn't among its slow cases. Its
8,191 is about the part of a lap that's off the wall, and this show has little of that.

**What it did:** 117 s, with all four cores busy.

More shapes make it worse. Put the twelve screens of test/shows/busy.json at an `x` of 0, 720, 1440 and
so on, with a `y` of 0 for all but the last. Then 30 days take 174 s, against 0.3 s if they're 700 apart.
A wall that's 8,192 high is slow too. Twelve screens of 720 by 480 in a row are already over the edge.

### Bug: one crystal that locks well can make a run 400 times as long

    sed 's/-4200/-6667/' examples/dusk.json > tmp/one-line.json
    tmp/wall tmp/one-line.json --for 90d

**The right answer:** the report in about a second, as with -6666, which takes 0.7 s. C4 drifts one line
in a frame and has a limit of 2. It's lit from frame 2, with no outage and a worst skew of 0.52. README.md
warns of a beam that never settles, but nothing that a user can see says that this is one.

**What it did:** 274 s. And with dusk as it is, one `warm_up` of C4 to -6667, from 1h until 61m, makes a
month take 72 s. README.md gives under two seconds for a month with a hundred one-minute mishaps.

It's rare. On dusk's screen, only ±6667 were slow, of every crystal within 13,300 ppm. On eleven other
screens, within 2,100 ppm, only ±1 was slow on 32 + 8 lines, and ±1 and ±2 on 16 + 8.

### For the owner to decide
1. **Following all of a report's advice can leave a screen blinking.** Each line is right by itself, but
   the screens share `blank_lines`. Take 480 + 4 lines, with `a` at 20,000 ppm and `b` at 6,150, and both
   limits 2. The report says that `a` needs 11 `blank_lines` and a `max_stretch` of 10, and `b` a
   `max_stretch` of 3 or more. With 11, 10 and 3, `b` has 19 outages in a minute, and is dark for over
   half of it. That run's report does then ask for 4.
2. **A crystal that ages slowly is slow to rehearse.** A `warm_up` of dusk's A1 from 42 to 43 ppm, from 0s
   until 876000h, takes 6.5 s for a day in which its error never changes. README.md names long mishaps.

### What I tried
- 5,100 GIFs of kinds that the last review doesn't list, read by Go's decoder and compared pixel by pixel
  with a painter of my own: up to 900 screens, 20,000 shapes and a full palette, walls 65,534 wide or
  high, and frames of over 16 million pixels. Which screens were dark came from the report. All matched.
- Rules 6 and 10 on 7.4 million beams in the built program, with no model: frames of any size, jumps of
  up to 200,000 ppm, and cuts and lost pulses beside warm-ups. None broke. The known bug is too rare for this.
- 618 runs of 1.2 to 4 million frames, cruising, against the same show held to going pulse by pulse by a
  `warm_up` that changes nothing. The reports and GIFs were the same.
- Rules 12 and 15: 620 shows against builds from before mishaps and before slack. The same, byte for byte.
- The time for a day of 400 likely walls of twelve screens, and the given cases, which all pass.
- The show through a pipe, cut short, twice in one file and with a byte order mark. A GIF as the show.
  `--out` as a hard link to the show, a dangling link and /dev/stdout. A closed standard output.
