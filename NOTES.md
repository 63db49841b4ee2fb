# Notes

## Rules that must always hold
1. Every line of my picture is scanned in every frame. Only blank lines are added or dropped, and
   never more in one frame than that screen's limit.
2. All the screens that are lit show the same scene number, and they change it together, between
   two pictures.
3. One slow screen can't freeze my wall. It's waited for only so long, and then it's blanked.
4. A screen that keeps up is never blanked, and a blanked one comes back when it has caught up.
5. A shape crosses a seam with no column shown twice and none lost.
6. A screen whose limit is more than its crystal's drift in a frame is out of step for at most
   (`height` + `blank_lines`) / `max_stretch` + 5 frames, from any head start, and then stays in step
   for as long as the show runs. It settles within a line of the pulse, in true lines as in its own.
7. Jumping between line events, or over many frames, gives just what scanning every line would.
8. The report and the GIF are the same on any number of cores.
9. In scene 0, the wall looks as it would with every shape just where the show puts it.
10. After its last mishap, a screen whose limit is more than its drift is in step within
    (`height` + `blank_lines`) / `max_stretch` + 300 frames, and stays so.
11. A mishap changes no earlier frame, and never moves another console's beam.
12. `slack_lines` never changes how a beam moves.
13. Only a screen that was lit in the frame before has slack, whatever put it out, and only as far as
    rule 2 allows. Any other is only lit, or counted as in step, once it's within one line. So a slack
    of 1 is none.
14. If I follow all of a report's advice, the show is accepted, and no console's drift is more than
    its limit.

These give way for a console that has a mishap. With its power cut, it scans nothing (rule 1)
and is blanked (rule 4). Any mishap may put it out of step (rule 6), and then rule 10 holds.

## Other rules
These are the ones that neither SPEC.md nor README.md gives.

### Getting into step
- The consoles are switched on one pulse before frame 0, blanked, and drawing scene 0.
- The pulse is exact, and only a `warm_up` changes a crystal's error.
- A console that's more than one line out takes the first of these that applies. That goes by where
  its beam really is, even if it doesn't hear the pulse.
  - **A gain in doubt,** so that rule 10 holds. A console is *overdue* once it has heard the pulse and
    been out of step for more than (`height` + `blank_lines`) / (2 × `max_stretch`) + 100 frames in a
    row. If its learned drift is then less than 0.004 of a line from its limit, it takes a last step of
    up to 0.97 of a line more than that limit, and otherwise goes round with its drift.
  - **The last step,** so that rule 6 holds. It takes a step that fits in one frame's limit, unless
    its learned drift is 0.004 of a line or more over that limit. Any closer, and its loop can't tell
    whether the limit has something to spare.
  - **The quicker way.** That's counted in whole frames of the console's own, and a tie goes the
    shorter way. A way that gains nothing on the learned drift is never the quicker, even for a screen
    that can't lock.
- Whether a picture fits between two pulses goes by its own frame's error. One that starts just at the
  pulse has already begun, and one that ends just at it is over.

### The ready signal
- The scenes go on while every screen is blanked, since nothing holds the ready signal.
- A screen that needs more than `patience` + 1 frames for a scene stays blanked, so that it doesn't
  stall the wall again and again. Any other slows the whole wall to its own pace.
- A screen that has drawn ahead stays blanked until the wall gets there, however long that takes. The
  wall never skips a scene.

### Shows and mishaps
- A show is refused if it has an unknown field or no console, two consoles have one name, a
  `max_stretch` could drop every blank line, a crystal is too slow to scan a picture between two
  pulses, or a shape starts outside the edges that it bounces between.
- To keep the arithmetic exact, the pulse is at most 1,000 Hz, and a run's or a mishap's times are from
  0s to 876000h, in whole microseconds.
- A mishap that lies past the run's end is checked like any other. Of several that share frames, the
  refusal names the first in the list that shares one with an earlier mishap.
- Two cuts that follow each other are still two: the console is switched on at the last pulse of the
  first, and runs up to the next. Two `lost_pulse`s that follow each other are as one.
- The shapes that wrap and have a `speed_x` share one lap, so those with the same speed stay together.
  It's the wall's width, plus the largest of their widths, of how far a left side starts left of the
  wall, and of how far a right side starts right of it. The same goes for down the wall.

### The report
- In step is counted in a console's own lines, but a skew is in true ones, by the error that its
  picture is scanned with. So a screen that's still being pulled in, or that can't lock, may be lit with
  a skew of up to 1.33. With slack, a slow crystal's may likewise be more than `slack_lines`.
- If the patience runs out on a screen that's using its slack, the outage and its first frame count as
  late, and the next frames as out of step until it's within one line.
- The largest error that the advice goes by may be the one that the crystal started with, even if a
  `warm_up` covers frame 0. Errors that it would only reach after the run's last frame don't count.

### The GIF
- A blanked screen is black, and the wall between screens is gray. A show can have 254 other colors if
  it's filmed.
- The GIF loops, and plays at most 50 frames a second, so a faster pulse looks slowed down.
- The GIF ends early if the run does. It's refused if it would have no frame, or replace the show.
- Ctrl-C keeps the old GIF, but may leave the part that was saved in a hidden file beside it,
  `.NAME.….saving~`, until the next save to that name.
- `--out` has to be a file or /dev/null, and not a pipe. Without it, `--from`, `--frames` and
  `--every` do nothing.
