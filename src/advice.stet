// What a show has to change for its consoles to lock.
//
// The screens share their blank lines, and each one that's added makes every crystal drift further
// in a frame. So the advice is worked out for the whole wall at once.
import ./beam { BlankLines, Limit, Ppm, Raster }
import ./pll { line }

// A console in a run, with the largest error that its crystal had.
pub data Case { error: Ppm, limit: Limit, was_out_of_step: Bool }

// Whether the limit is more than the drift. If not, the loop has nothing to pull the beam in with.
fn Case.can_lock(self, raster: Raster) -> Bool { raster.drift_size(@error) < @limit * line }

// Whether it needs advice for its own sake. A limit that just equals the drift holds a beam that's
// in step, but can't bring one back.
pub fn Case.falls_short(self, raster: Raster) -> Bool {
  raster.drift_size(@error) > @limit * line or (@was_out_of_step and not @can_lock(raster))
}

// The wall's blank lines, and a new limit for each console that needs one.
pub data Advice { blank_lines: BlankLines, limits: List<Int?> }

// Whether the show is accepted with this advice followed, and the console's limit covers its drift.
spec fn Advice.mends(self, raster: Raster, console: Int, case: Case) -> Bool {
  require 0 <= console < @limits.size

  limit = @limits[console] else case.limit
  raster.blank_lines <= @blank_lines
    and 0 <= limit < @blank_lines
    and (raster.visible_lines + @blank_lines) * case.error.abs() <= limit * line
}

pub fn advise(raster: Raster, cases: [Case]) -> Advice {
  require cases.all(case => raster.has_lines_to_drop(case.limit))
  claim result.limits.size == cases.size
  claim every console, case in cases { result.mends(raster, console, case) }

  // It asks for no more than is needed, and each limit that it names is enough to lock.
  claim result.blank_lines == raster.blank_lines or any case in cases {
    case.falls_short(raster) and result.blank_lines == raster.remedy(case.error).blank_lines
  }

  claim every console, case in cases {
    drift = (raster.visible_lines + result.blank_lines) * case.error.abs()
    if result.limits[console] is some(limit) {
      case.limit * line <= drift and (limit - 1) * line <= drift < limit * line
    }
  }

  var blank_lines = raster.blank_lines
  for at, case in cases {
    invariant every earlier in cases[..at] {
      if earlier.falls_short(raster) { raster.remedy(earlier.error).blank_lines <= blank_lines }
    }

    if case.falls_short(raster) {
      blank_lines = max(blank_lines, raster.remedy(case.error).blank_lines)
    }
  }

  mended = Raster { ..raster, blank_lines }
  limits = cases.map(case => {
    is_left_short = blank_lines > raster.blank_lines and not case.can_lock(mended)
    if case.falls_short(raster) or is_left_short { mended.remedy(case.error).limit } else { none }
  })

  Advice { blank_lines, limits }
}
