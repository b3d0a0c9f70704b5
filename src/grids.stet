// The grids that a survey walks: a coarse one over the whole job, and finer ones around a route.

import ./bisect
import ./gauge
import ./hold
import ./job { Controlled, Job, Thickness }
import ./limits
import ./pass { Stock }
import ./routes { Grid, Lane, Route }

// An order of up to this many gauge steps has every step on its coarse grid. A larger one has this
// many thicknesses for each of the heaviest passes.
const max_small_steps = 48
const rungs_per_pass = 4

// An order of few gauge steps may have just one schedule, so it gets more bands of temperature.
const usual_bands = 24
const most_bands = 2048
const most_banded_steps = 20

// How far a route may miss on the coarse grid, and how much further than before on a finer one.
const coarse_miss_c = 40.0
const added_miss_c = 5.0

// On the coarse grid, each wait is longer than the last by this many bands' share of it. Waits that
// are closer would mostly share a band.
const bands_between_waits = 1.5

// How many strides a thickness may move either way on a finer grid. The walk tries every pair of
// thicknesses for each pass, so its work grows with the square of their number.
const thickness_strides = 2

// The same for the wait, which is tried only once in a route, and so can have more and finer
// strides. With these, it reaches twice as far as a thickness, by share, to make up for their
// moves.
const wait_strides = 8
const wait_stride_ratio = 0.5  // to the share by which a thickness strides

// What's wanted of a schedule: at most `most` passes, at least `earliest` of them in roughing, and
// none that uses more than the share `ceiling` of a limit.
pub data Goal { stages: Controlled, most: Int, earliest: Int = 1, ceiling: F64 = 1.0 }

// The furthest gauge step that each number of passes can reach: `thinnest` in roughing, down from
// the slab, and `thickest` in finishing, back from the plate. The steel is as hot as its stage
// allows.
data Reach { thinnest: List<Int>, thickest: List<Int> }

fn Reach.of(job: Job, goal: Goal) -> Reach {
  (plate, slab) = (gauge.ordered_step(job), gauge.slab_step(job))
  var thinnest: List<Int> = [slab], thickest: List<Int> = [plate]
  for index in 0..goal.most {
    (from, to) = (thinnest[index], thickest[index])
    thinnest.push(
      bisect.least(plate, from, step => goal.fits(job, from, step, job.slab.temperature_c))
    )
    too_thick =
      bisect.least(to + 1, slab, step => not goal.fits(job, step, to, goal.stages.resume_max_c))
    thickest.push(too_thick - 1)
  }

  Reach { thinnest, thickest }
}

// Whether a pass between two gauge steps keeps to the ceiling. The slab counts as the top step.
fn Goal.fits(self, job: Job, from: Int, to: Int, temperature_c: F64) -> Bool {
  is_slab = from == gauge.slab_step(job)
  thickness_mm = if is_slab { job.slab.thickness_mm } else { gauge.thickness_at(job, from) }
  pass.solve(job, Stock { thickness_mm, temperature_c }, gauge.thickness_at(job, to)) is some(next)
    and limits.peak_load(job, next) <= @ceiling
}

// Returns none if the stages can't reach each other, which settles most ordinary jobs at once.
pub fn coarse_grid(job: Job, goal: Goal) -> Grid? {
  if goal.most <= goal.earliest { return none }

  (reach, reduced) = (Reach.of(job, goal), gauge.thinnest_start(job, goal.stages))
  latest = try List
    .filled_by(goal.most - goal.earliest, at => goal.earliest + at)
    .last_where(after => max(reach.thinnest[after], reduced) <= reach.thickest[goal.most - after])

  is_small = gauge.step_count(job) <= max_small_steps
  rungs = if is_small {
    List.filled_by(gauge.step_count(job), at => gauge.ordered_step(job) + at)
  } else {
    rungs_between((reach.thinnest + reach.thickest + [reduced]).sorted())
  }

  lanes = List.filled_by(goal.most, index => {
    done = index + 1
    steps = rungs.filter(step => reach.thinnest[done] <= step <= gauge.thickest_after(job, done))
    thickest = reach.thickest[goal.most - done]
    roughing = steps.filter(step => step >= reduced and done <= latest)
    Lane {
      roughing: thicknesses(job, roughing),
      starts: thicknesses(job, roughing.filter(step => step <= thickest and done >= goal.earliest)),
      finishing: thicknesses(job, steps.filter(step => step <= thickest)),
    }
  })

  bands = if is_small { small_bands(rungs.size) } else { usual_bands }
  Grid {
    lanes,
    waits_s: spaced_waits_s(job, bands_between_waits / F64(bands)),
    ceiling: goal.ceiling,
    max_miss_c: coarse_miss_c,
    bands,
    may_stay: not is_small,
  }
}

// A walk has about as many passes, starts, thicknesses and drafts as there are gauge steps, so its
// work stays level if the bands fall with their fourth power.
fn small_bands(steps: Int) -> Int {
  most_bands * most_banded_steps.pow(4) / max(steps, most_banded_steps).pow(4)
}

// Evenly spaced gauge steps from each mark up to the next.
fn rungs_between(marks: [Int]) -> List<Int> {
  var rungs = List<Int>()
  for at in 1..marks.size {
    for piece in 0..rungs_per_pass {
      rungs.push_unique(marks[at - 1] + (marks[at] - marks[at - 1]) * piece / rungs_per_pass)
    }
  }

  rungs
}

// The timer's settings from none to the longest, each about a share longer than the one before.
fn spaced_waits_s(job: Job, share: F64) -> List<Int> {
  var waits_s = List<Int>(), seconds = 0
  while seconds < hold.longest_setting_s(job) {
    waits_s.push(seconds)
    seconds += wait_stride_s(job, seconds, share)
  }

  waits_s + [hold.longest_setting_s(job)]
}

// The first whole number of the timer's steps that's more than a share of a wait.
fn wait_stride_s(job: Job, seconds: Int, share: F64) -> Int {
  steps = (share * F64(seconds / job.step_s())).to_int() else panic("a share is a number")
  (steps + 1) * job.step_s()
}

// Keeps a route's passes and stages, and lets each thickness move in strides of about a
// share of itself.
pub fn grid_around(job: Job, goal: Goal, route: Route, share: F64) -> Grid {
  (count, after) = (route.exits.size, route.roughing_passes)
  (plate, reduced) = (gauge.ordered_step(job), gauge.thinnest_start(job, goal.stages))
  lanes = List.filled_by(count, index => {
    (done, step) = (index + 1, gauge.step_at(job, route.exits[index]))

    // A power of two is the same for a run of light passes, so that they can move together.
    var stride = 1
    while F64(2 * stride) <= share * F64(step) { stride *= 2 }

    lowest = if done <= after { reduced + after - done } else { plate + count - done }
    highest = if done < count { gauge.thickest_after(job, done) } else { plate }
    exits = thicknesses(job, around(step, stride, thickness_strides, lowest, highest))
    if done > after { return Lane { finishing: exits } }
    Lane { roughing: exits, starts: if done == after { exits } else { [] } }
  })

  stride_s = wait_stride_s(job, route.wait_s, wait_stride_ratio * share)
  Grid {
    lanes,
    waits_s: around(
      route.wait_s,
      stride_s,
      wait_strides,
      0,
      hold.longest_s(job, :between_stages(after)),
    ),
    ceiling: goal.ceiling,
    max_miss_c: route.score.miss_c + added_miss_c,
    bands: usual_bands,
  }
}

// The numbers within some strides of `center`. Those outside the range are moved to its ends.
fn around(center: Int, stride: Int, strides: Int, lowest: Int, highest: Int) -> List<Int> {
  var numbers =
    List.filled_by(2 * strides + 1, at => (center + (at - strides) * stride).clamp(lowest, highest))
  numbers.dedup()
  numbers
}

fn thicknesses(job: Job, steps: [Int]) -> List<Thickness> {
  steps.map(step => gauge.thickness_at(job, step))
}
