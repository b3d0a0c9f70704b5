// Looks for a better schedule in two stages than spreading and shifting the load has found.
//
// Those keep to smooth loads, and start finishing as thin as the reduction allows. Some jobs need
// light passes that let the plate cool, or a thicker start whose heavy passes warm it again. So
// this walks a coarse grid of all the ways down, and refines each route that comes near on ever
// finer grids around it. The routes are only estimates, and are rolled under the proved checks.

import ./attempts { Attempt, is_schedule, is_sound }
import ./drafting
import ./estimates { EstimateCache }
import ./grids { Goal, coarse_grid, grid_around }
import ./hold { Wait }
import ./job { Controlled, Job, side_after }
import ./limits
import ./pass { Pass }
import ./routes { Route, Walk }
import ./settling { retimed }

// Schedules with more passes than this aren't surveyed.
const max_surveyed_passes = 60

// A route's thicknesses are moved by this share at first, and by no less than this at last.
const widest_share = 0.04
const finest_share = 0.0005

// Moves of a size are made again while each leaves less than this share of the miss. One that
// gains less isn't worth repeating, and the moves are halved.
const gaining_miss_share = 0.9

// How many degrees of a miss the moves can still mend, for each unit of their share. So once moves
// of 1% have stopped helping, smaller ones won't make up for a miss of over 3 °C.
const mendable_c_per_share = 300.0

// A load may be this far above a whole percent, and still be printed as it. Half would round up.
const unprinted_percent = 0.499

// A schedule with fewer passes than `start`, or else `start`. If that isn't a schedule, this
// returns any that it finds.
pub fn shortened(
  job: Job,
  stages: Controlled,
  start: Attempt?,
  edit cache: EstimateCache,
) -> Attempt? {
  claim if is_sound(job, start) { is_sound(job, result) }

  schedule = if is_schedule(job, start) { start } else { none }
  most = if schedule is some(:rolled(passes, _)) {
    passes.size - 2
  } else {
    drafting.most_passes(job)
  }

  surveyed(job, Goal { stages, most: min(most, max_surveyed_passes) }, edit cache) else schedule
}

// With as many passes, a later start wins unless its hardest pass is nearer a limit.
pub fn started_later(
  job: Job,
  stages: Controlled,
  start: Attempt,
  edit cache: EstimateCache,
) -> Attempt {
  claim if is_sound(job, start) { is_sound(job, result) }

  var best = copy start
  while copy best is :rolled(passes, wait)
      and wait.place is :between_stages(roughing_passes)
      and passes.size <= max_surveyed_passes {
    ceiling = printed_alike(hardest(job, passes))
    goal = Goal { stages, most: passes.size, earliest: roughing_passes + 1, ceiling }
    best = surveyed(job, goal, edit cache) else break
  }

  best
}

// Loads are compared as they're printed, to the whole percent. This is about the largest share of a
// limit that's printed as `load` is.
fn printed_alike(load: F64) -> F64 {
  min(((100.0 * load).round() + unprinted_percent) / 100.0, 1.0)
}

// The largest share of a limit that any of some passes uses.
fn hardest(job: Job, passes: [Pass]) -> F64 {
  passes.map(rolled => limits.peak_load(job, rolled)).max_by(load => load)
    else panic("there is a pass")
}

// The schedule with the fewest passes that meets a goal, and of those the one that starts earliest.
fn surveyed(job: Job, goal: Goal, edit cache: EstimateCache) -> Attempt? {
  claim is_sound(job, result)

  grid = try coarse_grid(job, goal)
  var walk = Walk(job, goal.stages, grid)
  for _ in grid.lanes {
    for route in walk.advance(edit cache) {
      if refined(job, goal, route, edit cache) is some(found) { return found }
    }
  }

  none
}

// Moves a route until it suits the job, then until finishing starts as thin as it can, and then
// toward an even load. The moves get smaller whenever they stop gaining much.
fn refined(job: Job, goal: Goal, coarse: Route, edit cache: EstimateCache) -> Attempt? {
  claim is_sound(job, result)

  var route = without_stays(job, coarse), share = widest_share
  var found = checked(job, goal, route)
  while share >= finest_share {
    before = route.score
    if moved(job, goal, route, share, edit cache) is some(next) and next.score.beats(before) {
      route = next
      if checked(job, goal, route) is some(attempt) { found = attempt }
    }

    now = route.score
    is_thinner = now.miss_c == 0.0 and now.start_mm < before.start_mm
    if now.miss_c < gaining_miss_share * before.miss_c or is_thinner { continue }
    if now.miss_c > mendable_c_per_share * share { break }
    share /= 2.0
  }

  found
}

// The best route on a grid around this one.
fn moved(job: Job, goal: Goal, route: Route, share: F64, edit cache: EstimateCache) -> Route? {
  grid = grid_around(job, goal, route, share)
  var walk = Walk(job, goal.stages, grid), found = List<Route>()
  for _ in grid.lanes { found.append(walk.advance(edit cache)) }
  found.pop()
}

// Gives each pass that stayed at one thickness its gauge step. The route's score then no longer
// holds, so any other beats it.
fn without_stays(job: Job, coarse: Route) -> Route {
  var route = copy coarse
  for index in reverse 0..route.exits.size - 1 {
    if route.exits[index] <= route.exits[index + 1] {
      route.exits[index] = route.exits[index + 1] + job.mill.gauge_step_mm
      route.score.miss_c = F64.infinity()
    }
  }

  route
}

// The schedule that a route really gives, with its shortest wait, if that meets the goal.
fn checked(job: Job, goal: Goal, route: Route) -> Attempt? {
  claim is_sound(job, result)

  if side_after(route.exits.size) != job.plate.side {
    panic("a walk ends on the side that's ordered")
  }

  wait = Wait { place: :between_stages(route.roughing_passes), seconds: route.wait_s }
  attempt = retimed(job, drafting.roll_to(job, route.exits, wait))
  :rolled(passes, _) = attempt else return none
  if is_schedule(job, attempt) and hardest(job, passes) <= goal.ceiling { attempt } else { none }
}
