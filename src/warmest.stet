// Finds the thicknesses that bring the plate to its order as warm as it can be.
//
// Thick steel keeps its heat, so the warmest way to a thickness is one pass from the thickest steel
// that can reach it. This works that out for each gauge step in turn, from the slab down. On a
// coarse gauge it finds schedules that tilting misses, since a pass that's one step heavier can
// leave the steel too cold for the next to take as many steps.

import ./descent { Descent }
import ./gauge
import ./job { Job, Thickness }
import ./limits
import ./rules

// The work grows with the number of gauge steps, and on a finer gauge tilting does as well.
const max_steps = 1000

// Returns none if it finds no way to the requested side, or if there are too many gauge steps.
pub fn exits(job: Job) -> List<Thickness>? {
  claim if result is some(found) { rules.ends_on_side(job, found.size) }

  steps = gauge.step_count(job)
  if steps > max_steps { return none }

  // The descents that have got to each side of the mill, thickest first.
  var at_furnace = Deque<Descent>(), at_runout = Deque<Descent>()
  at_furnace.push_back(Descent.at_slab(job))
  for steps_left in reverse 0..steps {
    invariant every descent in at_furnace { descent.exits.size % 2 == 0 }
    invariant every descent in at_runout { descent.exits.size % 2 == 1 }

    exit_mm = job.plate.thickness_mm + job.mill.gauge_step_mm * steps_left
    to_runout = extend_thickest(job, edit at_furnace, exit_mm)
    to_furnace = extend_thickest(job, edit at_runout, exit_mm)
    if steps_left == 0 {
      return (if job.plate.side == :runout { to_runout } else { to_furnace })?.exits
    }

    if to_runout is some(descent) { at_runout.push_back(descent) }
    if to_furnace is some(descent) { at_furnace.push_back(descent) }
  }

  none
}

// A descent that can't reach `exit_mm` in one pass can't go thinner either, so it's dropped.
fn extend_thickest(job: Job, edit descents: Deque<Descent>, exit_mm: Thickness) -> Descent? {
  while descents.first() is some(descent) {
    if limits.allowed_pass(job, descent.stock, exit_mm) is some(next) {
      return descent.with_pass(job, next)
    }

    _ = descents.pop_front()
  }

  none
}
