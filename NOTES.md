# Notes

## Open questions
- **May a console take its last step by a way that seems to gain nothing?** The ticket says that such
  a way is never the quicker. But a limit with almost nothing to spare can seem to gain nothing, and
  that screen would go round again and break rule 6. So it may, as the rule below says. That also
  covers a screen that can't lock, if its drift is within about 0.004 of a line of its limit.

## Rules that must always hold
1. Every line of my picture is scanned in every frame. Only blank lines are added or dropped, and
   never more in one frame than that screen's limit.
2. All the screens that are lit show the same scene number, and they change it together, between
   two pictures.
3. One slow screen can't freeze my wall. It's waited for only so long, and then it's blanked.
4. A screen that keeps up is never blanked, and a blanked one comes back when it has caught up.
5. A shape crosses a seam with no column shown twice and none lost.
6. A screen whose limit is more than its crystal's drift in a frame is out of step for at most
   (`height` + `blank_lines`) / `max_stretch` + 5 frames, from any head start, and then stays in step
   for as long as the show runs. It settles within a line of the pulse, in true lines as in its own.
7. Jumping between line events, or over many frames, gives just what scanning every line would.
8. The report and the GIF are the same on any number of cores.
9. In scene 0, the wall looks as it would with every shape just where the show puts it.

## Other rules
- The consoles are switched on one pulse before frame 0, blanked, and drawing scene 0.
- The quicker way into step is counted in whole frames of the console's own, and a tie goes the
  shorter way. A way that gains nothing on the learned drift is never the quicker, even for a screen
  that can't lock.
- So that rule 6 holds, there's one exception to that. A console takes a last step that fits in one
  frame's limit, unless its learned drift is 0.004 of a line or more over that limit. Any closer, and
  its loop can't tell whether the limit has something to spare.
- In step is counted in a console's own lines, and the report's skews in true ones. So a screen that's
  still being pulled in, or that can't lock, may be lit with a skew of up to 1.33.
- The pulse is exact, and a crystal's error doesn't change during a run.
- The scenes go on while every screen is blanked, since nothing holds the ready signal.
- A screen that needs more than `patience` + 1 frames for a scene stays blanked, so that it doesn't
  stall the wall again and again. Any other slows the whole wall to its own pace.
- A screen that has drawn ahead stays blanked until the wall gets there, however long that takes. The
  wall never skips a scene.
- A blanked frame counts as "out of step" if the beam was, and otherwise as "late".
- A show is refused if it has an unknown field or no console, two consoles have one name, a
  `max_stretch` could drop every blank line, a crystal is too slow to scan a picture between two
  pulses, or a shape starts outside the edges that it bounces between.
- The shapes that wrap and have a `speed_x` share one lap, so those with the same speed stay together.
  It's the wall's width, plus the largest of their widths, of how far a left side starts left of the
  wall, and of how far a right side starts right of it. The same goes for down the wall.
- A blanked screen is black in the GIF, and the wall between screens is gray. A show can have 254
  other colors if it's filmed.
- The GIF loops, and plays at most 50 frames a second, so a faster pulse looks slowed down.
- The GIF ends early if the run does. It's refused if it would have no frame, or replace the show.
- Ctrl-C keeps the old GIF, but may leave the part that was saved in a hidden file beside it,
  `.NAME.….saving~`, until the next save to that name.
- `--out` has to be a file or /dev/null, and not a pipe. Without it, `--from`, `--frames` and
  `--every` do nothing.
- To keep the arithmetic exact, a run is at most a century, and the pulse at most 1,000 Hz.
