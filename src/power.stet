// Whether a console has power in a frame.
//
// A cut's last frame needs a case of its own. The cut covers it, so the screen is dark and the
// frame counts as cut. But the console is switched on at its pulse, so the beam is already running.
pub type Power =
  | on        // No cut covers the frame.
  | off       // One cut covers it and the next, and the beam stands still.
  | starting  // It's a cut's last frame.

pub fn Power.is_cut(self) -> Bool { self is not :on }
