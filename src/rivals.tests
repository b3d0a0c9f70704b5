// Other ways to find schedules for full-size jobs. Each schedule that they find shows that a job
// can be rolled, and in how many passes. They share the program's passes and limits, but none of
// its search.

import random { Rng }
import ./hold { Wait }
import ./job { Controlled, Job, Millimeters, Thickness }
import ./limits
import ./pass { Pass, Stock }
import ./planned { passes_before }
import ./samples { job_with }

// Passes from the slab, all within the limits.
pub data Route { passes: List<Pass> = [], wait: Wait = Wait {} }

pub fn Route.finish_c(self) -> F64 { @passes[@passes.size - 1].exit_c }

// The job with the side that this route ends on, and a window around its finish.
pub fn Route.ordered(self, given: Job, below_c: F64, above_c: F64) -> Job {
  side = job.side_after(@passes.size)
  job_with(given, side: side, window_c: (@finish_c() - below_c, @finish_c() + above_c))
}

fn Route.stock(self, given: Job) -> Stock {
  last = @passes.last() else return pass.slab_stock(given)
  last.next_stock(given, @wait.seconds_after(@passes.size))
}

fn allowed(given: Job, stock: Stock, exit_mm: Thickness) -> Pass? {
  next = try pass.solve(given, stock, exit_mm)
  if limits.exceeded(given, next) is not none or not limits.is_warm_enough(given, next) {
    return none
  }

  next
}

// Every gauge step from below the slab down to the plate.
fn gauge_steps(given: Job) -> List<Thickness> {
  var steps = List<Thickness>(), step_mm: Millimeters = given.plate.thickness_mm
  while step_mm < given.slab.thickness_mm {
    steps.push(step_mm)
    step_mm += given.mill.gauge_step_mm
  }

  steps.reversed()
}

// Each pass takes a share of the heaviest draft that it could, from `least_share` up to all of it.
// Those whose indexes are `light` take just one gauge step.
pub fn drawn(
  given: Job,
  least_share: F64,
  edit rng: Rng,
  wait: Wait = Wait {},
  light: [Int] = [],
) -> Route? {
  steps = gauge_steps(given)
  var route = Route { wait }, done = 0
  while done < steps.size {
    stock = route.stock(given)
    reach = steps[done..].partition_point(exit_mm => allowed(given, stock, exit_mm) is not none)
    if reach == 0 { return none }

    share = samples.between(edit rng, least_share, 1.0)
    is_light = light.has(route.passes.size)
    done += if is_light { 1 } else { (share * F64(reach)).ceil().to_int_clamped(1, reach) }
    route.passes.push(try allowed(given, stock, steps[done - 1]))
  }

  route
}

// A job, and a route that's known to suit it.
pub data Known { given: Job, route: Route }

pub fn Route.known(self, base: Job, below_c: F64, above_c: F64) -> Known {
  Known { given: @ordered(base, below_c, above_c), route: self }
}

// Draws a route that waits after any of its passes, and a job that the route just suits. Its window
// is `window_c` wide.
pub fn waiting(base: Job, window_c: F64, edit rng: Rng, step_s: Int = 1) -> Known? {
  route = try drawn_with_wait(base, step_s, edit rng)
  given = job_with(route.held(base, window_c, edit rng), step_s: step_s)
  Known { given, route }
}

// The same for controlled rolling. The route keeps each of its temperatures by up to `window_c`.
pub fn controlled(base: Job, window_c: F64, edit rng: Rng, step_s: Int = 1) -> Known? {
  route = try drawn_with_wait(base, step_s, edit rng)
  route.staged(base, window_c, step_s, edit rng)
}

// The same for a route that has up to three light passes around a short wait, or around none.
pub fn dawdling(base: Job, window_c: F64, edit rng: Rng, step_s: Int = 1) -> Known? {
  trial = try drawn(base, 0.6, edit rng)
  heavy = trial.passes.size - min(1 + rng.below(3), trial.passes.size)
  light = List.filled_by(rng.below(4), at => heavy + at)
  after = heavy + rng.below(light.size + 1)
  seconds = samples.between(edit rng, -0.5, 2.0) * F64(trial.passes[heavy].entry_mm)
  wait = Wait { place: :after(after), seconds: seconds.to_int_clamped(0, 3000).round_up(step_s) }
  route = try drawn(base, 0.6, edit rng, wait, light)
  if not (1 <= after < route.passes.size) { return none }
  route.staged(base, window_c, step_s, edit rng)
}

// A job in two stages that the route suits. It may ask for less reduction than the route gives, and
// allow a longer wait.
fn Route.staged(self, base: Job, window_c: F64, step_s: Int, edit rng: Rng) -> Known? {
  (roughing, finishing) = (@passes[..passes_before(@wait)], @passes[passes_before(@wait)..])
  coldest = try roughing.min_by(rolled => rolled.entry_c)
  hottest = try finishing.max_by(rolled => rolled.entry_c)
  rough_min_c = coldest.entry_c - samples.between(edit rng, 0.0, window_c)
  resume_max_c = hottest.entry_c + samples.between(edit rng, 0.0, window_c)
  start = finishing[0].entry_mm.units
  percent = 100 * (start - base.plate.thickness_mm.units) / start - [0, 5, 30][rng.below(3)]
  if rough_min_c <= resume_max_c or percent < 1 { return none }

  given = job_with(@held(base, window_c, edit rng), step_s: step_s, controlled: Controlled {
    rough_min_c,
    resume_max_c,
    min_reduction_percent: percent,
  })

  Known { given, route: self }
}

fn drawn_with_wait(base: Job, step_s: Int, edit rng: Rng) -> Route? {
  least_share = samples.between(edit rng, 0.3, 1.0)
  trial = try drawn(base, least_share, edit rng)
  after = 1 + rng.below(trial.passes.size)

  // Steel cools by about 50 °C if it waits a second for each millimeter.
  seconds = samples.between(edit rng, 0.0, 5.0) * F64(trial.passes[after - 1].exit_mm)
  wait = Wait { place: :after(after), seconds: seconds.to_int_clamped(1, 3600).round_up(step_s) }
  route = try drawn(base, least_share, edit rng, wait)
  if route.passes.size > after { route } else { none }
}

fn Route.held(self, base: Job, window_c: F64, edit rng: Rng) -> Job {
  below_c = samples.between(edit rng, 0.0, window_c)
  max_s = (@wait.seconds + [0, 10, 3600][rng.below(3)]).clamp(1, 3600)
  side = if rng.below(2) == 0 { some(job.side_after(passes_before(@wait))) } else { none }
  job_with(@ordered(base, below_c, window_c - below_c), max_s: max_s, wait_side: side)
}

// Up to `count` gauge steps down to the plate, each about the same share thinner than the last.
fn ladder(given: Job, count: Int) -> List<Thickness> {
  steps = gauge_steps(given)
  slab_mm = F64(given.slab.thickness_mm)
  var rungs = List.filled_by(count, at => {
    ideal_mm = slab_mm * (F64(given.plate.thickness_mm) / slab_mm).pow(F64(at + 1) / F64(count))
    steps[steps.partition_point(step_mm => F64(step_mm) > ideal_mm + 1e-6)]
  })

  rungs.dedup()
  rungs
}

// Each pass takes about the same share of the thickness.
pub fn steady(given: Job, count: Int) -> Route? {
  var route = Route {}
  for exit_mm in ladder(given, count) {
    route.passes.push(try allowed(given, route.stock(given), exit_mm))
  }

  route
}

// The warmest routes, or the coldest, for the two fewest numbers of passes over a ladder of 120
// thicknesses. After each pass, it keeps the best route to every rung.
pub fn extremes(given: Job, is_warmest: Bool) -> List<Route> {
  rungs = ladder(given, 120)
  var found = List<Route>(), routes: List<Route> = [Route {}]
  while found.size < 2 and not routes.is_empty() {
    var best = Map<Thickness, Route>()
    for route in routes {
      stock = route.stock(given)
      for exit_mm in rungs.filter(rung => rung < stock.thickness_mm) {
        next = allowed(given, stock, exit_mm) else break
        if best.get(exit_mm) is some(rival) and (rival.finish_c() > next.exit_c) == is_warmest {
          continue
        }

        best[exit_mm] = Route { passes: route.passes + [next] }
      }
    }

    if best.swap_remove(given.plate.thickness_mm) is some(route) { found.push(route) }
    routes = best.values()
  }

  found
}
