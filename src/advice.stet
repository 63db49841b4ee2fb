// What a show has to change for its consoles to lock.
//
// The screens share their blank lines, and each one that's added makes every crystal drift further
// in a frame. So the advice is worked out for the whole wall at once.
import ./beam { BlankLines, Limit, Ppm, Raster, max_lines }
import ./pll { line }

// What a show needs for a crystal to lock.
data Remedy { blank_lines: Int, limit: Int }

// Whether a show may have that limit with those lines, and it's more than the crystal's drift.
spec fn would_lock(raster: Raster, error: Ppm, remedy: Remedy) -> Bool {
  Remedy { blank_lines, limit } = remedy
  raster.blank_lines <= blank_lines <= max_lines
    and limit < blank_lines
    and (raster.visible_lines + blank_lines) * error.abs() < limit * line
}

fn remedy_for(raster: Raster, error: Ppm) -> Remedy {
  // The advice can be followed, and asks for no more than is needed.
  claim would_lock(raster, error, result)
  claim every other: Remedy {
    if would_lock(raster, error, other) {
      result.blank_lines <= other.blank_lines and result.limit <= other.limit
    }
  }

  // The drift has to be less than all the blank lines but one, and each of them adds to it.
  fewest = (raster.visible_lines * error.abs() + line) / (line - error.abs()) + 1
  blank_lines = max(raster.blank_lines, fewest)
  Remedy { blank_lines, limit: (raster.visible_lines + blank_lines) * error.abs() / line + 1 }
}

// A console in a run, with the largest error that its crystal had.
pub data Case { error: Ppm, limit: Limit, was_out_of_step: Bool }

// Whether the limit is more than the drift. If not, the loop has nothing to pull the beam in with.
fn Case.can_lock(self, raster: Raster) -> Bool { raster.drift_size(@error) < @limit * line }

// Whether it needs advice for its own sake. A limit that just equals the drift holds a beam that's
// in step, but can't bring one back.
fn Case.falls_short(self, raster: Raster) -> Bool {
  raster.drift_size(@error) > @limit * line or (@was_out_of_step and not @can_lock(raster))
}

// Why a console is named.
pub type Reason =
  | falls_short  // Its limit is too small for its crystal, as the show stands.
  | left_short   // Its limit would be too small with the blank lines that another console needs.

// Why it needs a new limit, if it does, when the wall's raster is to be changed to `mended`.
fn Case.reason(self, raster: Raster, mended: Raster) -> Reason? {
  if @falls_short(raster) { return :falls_short }
  if mended.blank_lines > raster.blank_lines and not @can_lock(mended) { :left_short } else { none }
}

pub data NewLimit { limit: Int, reason: Reason }

// The wall's blank lines, and a new limit for each console that needs one.
pub data Advice { blank_lines: BlankLines, new_limits: List<NewLimit?> }

// Whether the show is accepted with this advice followed, and the console's limit covers its drift.
spec fn Advice.mends(self, raster: Raster, console: Int, case: Case) -> Bool {
  require 0 <= console < @new_limits.size

  limit = @new_limits[console]?.limit else case.limit
  raster.blank_lines <= @blank_lines
    and 0 <= limit < @blank_lines
    and (raster.visible_lines + @blank_lines) * case.error.abs() <= limit * line
}

pub fn advise(raster: Raster, cases: [Case]) -> Advice {
  require cases.all(case => raster.has_lines_to_drop(case.limit))
  claim result.new_limits.size == cases.size
  claim every console, case in cases { result.mends(raster, console, case) }

  // It asks for no more than is needed, and each limit that it names is enough to lock.
  claim result.blank_lines == raster.blank_lines or any case in cases {
    case.falls_short(raster) and result.blank_lines == remedy_for(raster, case.error).blank_lines
  }

  claim every console, case in cases {
    drift = (raster.visible_lines + result.blank_lines) * case.error.abs()
    if result.new_limits[console] is some(NewLimit { limit, .. }) {
      case.limit * line <= drift and (limit - 1) * line <= drift < limit * line
    }
  }

  var blank_lines = raster.blank_lines
  for at, case in cases {
    invariant every earlier in cases[..at] {
      if earlier.falls_short(raster) {
        remedy_for(raster, earlier.error).blank_lines <= blank_lines
      }
    }

    if case.falls_short(raster) {
      blank_lines = max(blank_lines, remedy_for(raster, case.error).blank_lines)
    }
  }

  mended = Raster { ..raster, blank_lines }
  new_limits = cases.map(case => {
    reason = case.reason(raster, mended) else return none
    NewLimit { limit: remedy_for(mended, case.error).limit, reason }
  })

  Advice { blank_lines, new_limits }
}
