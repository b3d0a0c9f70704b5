// Finds the thicknesses that bring the plate to its order as warm as it can be.
//
// Thick steel keeps its heat, so the warmest way to a thickness is one pass from the thickest steel
// that can reach it. This works that out for each gauge step in turn, from the slab down. On a
// coarse gauge it finds schedules that tilting misses, since a pass that's one step heavier can
// leave the steel too cold for the next to take as many steps.

import ./gauge
import ./job { Job, Thickness }
import ./limits
import ./pass { Stock }
import ./rules

// The work grows with the number of gauge steps, and on a finer gauge tilting does as well.
const max_steps = 1000

// The thickness after each pass so far, and the steel as they leave it.
type Route { exits: List<Thickness>, stock: Stock }

// Returns none if it finds no way to the requested side, or if there are too many gauge steps.
pub fn exits(job: Job) -> List<Thickness>? {
  claim if result is some(found) { rules.ends_on_side(job, found.size) }

  steps = gauge.step_count(job)
  if steps > max_steps { return none }

  // The routes that have got to each side of the mill, thickest first.
  var at_furnace = Deque<Route>(), at_runout = Deque<Route>()
  at_furnace.push_back(Route { exits: [], stock: pass.slab_stock(job) })
  for steps_left in reverse 0..steps {
    invariant every route in at_furnace { route.exits.size % 2 == 0 }
    invariant every route in at_runout { route.exits.size % 2 == 1 }

    exit_mm = job.plate.thickness_mm + job.mill.gauge_step_mm * steps_left
    to_runout = extend_thickest(job, edit at_furnace, exit_mm)
    to_furnace = extend_thickest(job, edit at_runout, exit_mm)
    if steps_left == 0 {
      return (if job.plate.side == :runout { to_runout } else { to_furnace })?.exits
    }

    if to_runout is some(route) { at_runout.push_back(route) }
    if to_furnace is some(route) { at_furnace.push_back(route) }
  }

  none
}

// A route that can't reach `exit_mm` in one pass can't go thinner either, so it's dropped.
fn extend_thickest(job: Job, edit routes: Deque<Route>, exit_mm: Thickness) -> Route? {
  while routes.first() is some(route) {
    if limits.allowed_pass(job, route.stock, exit_mm) is some(next) {
      return Route { exits: route.exits + [exit_mm], stock: next.next_stock(job) }
    }

    _ = routes.pop_front()
  }

  none
}
