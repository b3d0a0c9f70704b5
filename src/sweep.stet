// The last resort: tries the ways down a ladder of thicknesses, one more pass at a time.
//
// When the last passes are near the limits, the finishes come in clusters, and getting from one to
// another takes moving several passes at once. This finds those. Descents that bring the steel to
// the same thickness, side and degree have about the same future, so it follows only the first.

import ./descent { Descent }
import ./job { Job, Side, Thickness, side_after }
import ./limits
import ./rules

// The ladder has at most this many thicknesses, which is every gauge step on thin, coarse plate.
const max_rungs = 100

// It gives up after solving this many passes, which takes a few seconds.
const max_tries = 250_000

// Returns the thicknesses of the shortest schedule that it finds for the order.
pub fn exits(job: Job, max_passes: Int) -> List<Thickness>? {
  claim if result is some(found) { rules.ends_on_side(job, found.size) }

  rungs = ladder(job)
  var descents = Deque<Descent>(), reached = Set<(Thickness, Side, Int)>(), tries = 0
  descents.push_back(Descent.at_slab(job))
  while descents.pop_front() is some(descent)
      and descent.exits.size < max_passes
      and tries < max_tries {
    side = side_after(descent.exits.size + 1)
    for exit_mm in rungs.filter(rung => rung < descent.stock.thickness_mm) {
      tries += 1
      next = limits.allowed_pass(job, descent.stock, exit_mm) else break
      if exit_mm == job.plate.thickness_mm {
        if side == job.plate.side and job.plate.accepts(next.exit_c) {
          return descent.exits + [exit_mm]
        }
      } else if reached.add((exit_mm, side, next.exit_c.to_int() else panic("it settled"))) {
        descents.push_back(descent.with_pass(job, next))
      }
    }
  }

  none
}

// Gauge steps from the slab down to the plate, each about the same share thinner than the last.
fn ladder(job: Job) -> List<Thickness> {
  (plate_mm, step_mm) = (job.plate.thickness_mm, job.mill.gauge_step_mm)
  ratio = F64(job.slab.thickness_mm) / F64(plate_mm)
  var rungs = List<Thickness>()
  for at in reverse 0..max_rungs {
    ideal_mm = F64(plate_mm) * ratio.pow(F64(at) / F64(max_rungs))
    steps = (ideal_mm / F64(step_mm)).round().to_int() else panic("a thickness is a number")
    rung = step_mm * steps
    if rung < job.slab.thickness_mm { rungs.push_unique(rung) }
  }

  rungs
}
