# Notes

## Open questions
- **How long does a screen have to "stay late" before it's blanked?** SPEC.md doesn't say. The show
  sets it as `patience`, which is 3 frames unless it's given.
- **Is a screen whose beam has drifted also "late"?** It can't change its picture together with the
  others, so it's blanked at once, with no patience, until its beam is back in step.

## Rules that must always hold
1. Every line of my picture is scanned in every frame. Only blank lines are added or dropped, and
   never more in one frame than that screen's limit.
2. All the screens that are lit show the same scene number, and they change it together, between
   two pictures.
3. One slow screen can't freeze my wall. It's waited for only so long, and then it's blanked.
4. A screen that keeps up is never blanked, and a blanked one comes back when it has caught up.
5. A shape crosses a seam with no column shown twice and none lost.
6. A screen whose limit covers its crystal's error gets within a line of the pulse, and stays there
   for as long as the show runs.
7. Jumping between line events gives just what scanning every line would.
