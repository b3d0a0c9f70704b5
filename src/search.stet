// Searches for a short schedule that ends on the right side and inside the temperature window.
//
// For each number of passes, it first shares the load evenly. Thin plate cools fastest, so if that
// finishes too hot it tilts the load toward the first passes, and if too cold toward the last.
// If that's still too cold, it tries the warmest way that the gauge steps allow. If some way
// was too hot and none was inside the window, it sweeps a ladder of thicknesses before it gives up.
//
// A job with a hold is searched in waiting.stet, or in controlled.stet if it has two stages.
// timer.stet fits either search to a timer that counts in steps. survey.stet then looks for a
// better schedule in two stages.

part controlled, grids, survey, timer, waiting

import ./attempts { Attempt, Block, Verdict, finish_c, is_sound, judge, miss_c, nearer }
import ./bisect
import ./drafting { Aim }
import ./estimates { Estimates }
import ./gauge
import ./hold { Wait }
import ./job { Controlled, Hold, Job, Plate, Thickness, longest_wait_s, side_after }
import ./limits
import ./pass { Pass, Stock }
import ./routes { Grid, Lane, Route, Walk }
import ./rules
import ./sweep
import ./warmest

// How finely the passes' share of the limits is found.
const share_tolerance = 1e-4

// How many times the range of tilts is halved.
const tilt_halvings = 12

// How many single steps a schedule may be moved from its tilt.
const max_nudges = 16

// Each move rolls the whole schedule again. One that's longer than this has only some of its passes
// moved, so that it costs no more.
const fully_nudged_passes = 64

// A window can lie between schedules that are too hot and steel that's too cold to roll. More
// passes don't mend that, so the search gives up once this many numbers of passes have straddled
// it.
const max_straddles = 4

// A schedule that's longer than this has passes too light for the sweep's ladder.
const max_swept_passes = 30

// `if_even` is how as many passes do with an even load. If that's `inside`, these are those passes.
// It's none for a job with a hold.
pub data Schedule { passes: List<Pass>, wait: Wait, if_even: Verdict? = none }

pub fn Schedule.finish_c(self) -> F64 { finish_c(@passes) }

// Why no schedule was found.
pub type Refusal =
  | outside_window(Schedule)  // This is the one that came nearest.
  | blocked(Block)
  | wrong_side  // There are too few gauge steps for a number of passes that ends on that side.
  | below_table  // The window is colder than the steel may be rolled.
  | resumes_below_table  // So is finishing.
  | too_thin  // The slab leaves no room for roughing before the reduction.

pub fn plan(job: Job) -> Schedule {
  claim if succeeds { rules.rolls_to_order(job, result.passes, result.wait) }
  claim if succeeds { rules.ends_on_side(job, result.passes.size) }
  claim if succeeds { rules.finishes_in_window(job, result.passes) }
  claim if succeeds { rules.keeps_stages(job, result.passes, result.wait.after) }
  claim if succeeds { rules.has_fine_grain(job, result.passes) }

  if job.plate.finish_max_c <= job.steel.strength.coldest_c() { fail Refusal.below_table }
  if job.hold is none { return plan_without_hold(job) }
  if job.stages() is some(stages) {
    if stages.resume_max_c <= job.steel.strength.coldest_c() { fail Refusal.resumes_below_table }

    nearest = nearest_in_stages(job, stages)
    if nearest is :too_thick and is_too_thin(job, stages) { fail Refusal.too_thin }
    return accepted(job, nearest)
  }

  // Neither search tries everything, so the job is also planned as if it had no hold.
  held = nearest_with_wait(job)
  unheld = plan_without_hold(Job { ..job, hold: none }) catch _ { return accepted(job, held) }
  if is_preferred(job, held, unheld) {
    accepted(job, held)
  } else {
    Schedule { ..unheld, if_even: none }
  }
}

// Without controlled rolling, a hold never costs a pass or turns a schedule into a refusal.
pub proof fn hold_costs_nothing(job: Job) {
  require job.stages() is none

  claim if planned_passes(Job { ..job, hold: none }) returns some(without)
      and planned_passes(job) returns held {
    held is some(count) and count <= without
  }
}

fn planned_passes(job: Job) -> Int? {
  schedule = plan(job) catch _ { return none }
  schedule.passes.size
}

// The even load is rolled afresh, since how the search got to its passes doesn't say what it would
// do.
fn plan_without_hold(job: Job) -> Schedule {
  claim if succeeds { rules.keeps_every_rule(job, result.passes, result.wait) }

  nearest = rescued(job, nearest_attempt(job))
  :rolled(passes, _) = nearest else return accepted(job, nearest)
  even = balance(job, passes.size, 0.0)
  if_even = judge(job, even)
  Schedule { ..accepted(job, if if_even == :inside { even } else { nearest }), if_even }
}

// With as many passes, a wait is better than a load that was shifted to cool the plate.
fn is_preferred(job: Job, held: Attempt, unheld: Schedule) -> Bool {
  :rolled(passes, _) = held else return false
  if judge(job, held) != :inside { return false }
  passes.size < unheld.passes.size
    or (passes.size == unheld.passes.size and unheld.if_even == :too_hot)
}

// The schedule that a search ended with, or the reason that it isn't one.
fn accepted(job: Job, nearest: Attempt) -> Schedule {
  proved require is_sound(job, nearest)

  claim if succeeds { rules.keeps_every_rule(job, result.passes, result.wait) }

  match nearest {
    :too_thick => fail Refusal.wrong_side
    :blocked(block) => fail Refusal.blocked(block)
    :rolled(passes, wait) => {
      schedule = Schedule { passes, wait }
      if judge(job, nearest) != :inside { fail Refusal.outside_window(schedule) }
      schedule
    }
  }
}

// Returns the first attempt that finishes inside the window, or else the one that came nearest.
fn nearest_attempt(job: Job) -> Attempt {
  claim is_sound(job, result)

  var nearest = Attempt.too_thick, straddles = 0
  for count in first_count(job)..=drafting.most_passes(job) by 2 {
    even = balance(job, count, 0.0)
    verdict = judge(job, even)
    if verdict == :too_thick { continue }
    if verdict == :inside { return even }

    steepest = balance(job, count, steepest_tilt(verdict))
    if judge(job, steepest) == verdict {
      nearest = nearer(job, nearest, nearer(job, even, steepest))

      // If the warmest way is too cold, more passes would only cool it further.
      if verdict == :too_cold { break }
    } else {
      least = least_tilt(job, count, even, steepest, steepest_tilt(verdict))
      nearest = nearer(job, nearest, nudge(job, count, least))
      straddles += 1
      if judge(job, nearest) == :inside or straddles == max_straddles { break }
    }
  }

  nearest
}

// Before a plate is refused, this tries the slower searches that could still reach its window.
fn rescued(job: Job, nearest: Attempt) -> Attempt {
  claim if is_sound(job, nearest) { is_sound(job, result) }

  if judge(job, nearest) is :inside | :too_hot { return swept(job, nearest) }
  exits = warmest.exits(job) else return nearest
  attempt = roll_to(job, exits)
  if judge(job, attempt) != :too_hot { return nearer(job, attempt, nearest) }
  swept(job, nearer(job, nudge(job, exits.size, attempt), nearest))
}

// If an attempt misses the window, this sweeps for a schedule with up to two more passes.
fn swept(job: Job, nearest: Attempt) -> Attempt {
  claim if is_sound(job, nearest) { is_sound(job, result) }

  :rolled(passes, _) = nearest else return nearest
  if judge(job, nearest) == :inside or passes.size > max_swept_passes { return nearest }
  exits = sweep.exits(job, passes.size + 2) else return nearest
  nearer(job, nearest, roll_to(job, exits))
}

// The other searches only propose thicknesses, and this rolls them under the proved checks.
fn roll_to(job: Job, exits: [Thickness], wait: Wait = Wait {}) -> Attempt {
  claim if rules.ends_on_side(job, exits.size) { is_sound(job, result) }

  drafting.roll(job, exits.size, index => Aim { exit_mm: exits[index] }, wait)
}

// Skips the numbers of passes that are plainly too few, by strides that double and then halve. It
// returns the last of them, whose finish may turn out to be the nearest miss.
fn first_count(job: Job) -> Int {
  claim result >= 1 and rules.ends_on_side(job, result)

  var count = if job.plate.side == :runout { 1 } else { 2 }
  var pairs = 1, is_doubling = true
  while pairs > 0 {
    further = count + 2 * pairs
    if further <= drafting.most_passes(job) and is_too_few(job, further) {
      count = further
    } else {
      is_doubling = false
    }

    pairs = if is_doubling { pairs * 2 } else { pairs / 2 }
  }

  count
}

fn is_too_few(job: Job, count: Int) -> Bool {
  require 1 <= count <= drafting.most_passes(job)

  // Where controlled rolling waits isn't known yet, so only the thickness can tell.
  if job.stages() is not none { return drafting.roll(job, count, _ => Aim {}) is :too_thick }

  // A wait that's rounded up makes the steel harder than it has to be.
  (exact, after) = (by_the_second(job), hold.latest_place(job, count))
  match judge(job, heaviest_with_wait(exact, count, after)) {
    :too_thick => true
    :too_hot => judge(job, balance_with_wait(exact, count, 0.0, after)) == :too_hot
    :inside | :too_cold => false
  }
}

// Spreads the work over `count` passes, by finding the smallest share of the limits with which they
// still reach the ordered thickness.
//
// `tilt` is how much less of the limits each pass may use than the one before. At 1, the first
// passes are as heavy as they can be and the rest are one gauge step each. At -1 it's the reverse.
// The first passes keep the thicknesses of any that are `fixed`, and aren't part of the spread.
fn balance(job: Job, count: Int, tilt: F64, wait: Wait = Wait {}, fixed: [Pass] = []) -> Attempt {
  require 1 <= count <= drafting.most_passes(job)

  claim if rules.ends_on_side(job, count) { is_sound(job, result) }

  var best = drafting.roll(job, count, index => aim(fixed, index, 1.0), wait)
  if best is :too_thick { return best }

  // The share is the middle pass's. At these two ends, every pass has none or all of the limits.
  middle = F64(count - fixed.size - 1) / 2.0
  var too_low = -tilt.abs() * middle, enough = 1.0 + tilt.abs() * middle
  while enough - too_low > share_tolerance {
    share = (too_low + enough) / 2.0
    attempt = drafting.roll(
      job,
      count,
      index => aim(fixed, index, share - tilt * (F64(index - fixed.size) - middle)),
      wait,
    )
    if attempt is :too_thick {
      too_low = share
    } else {
      // Lighter passes keep the plate thick, and so warm, for longer, which may get past a block.
      enough = share
      if attempt is :rolled(..) { best = attempt }
    }
  }

  best
}

fn aim(fixed: [Pass], index: Int, share: F64) -> Aim {
  if fixed.get(index) is some(done) { Aim { exit_mm: done.exit_mm } } else { Aim { share } }
}

// The tilt that does most to correct an even load that's too hot or too cold.
fn steepest_tilt(if_even: Verdict) -> F64 {
  if if_even == :too_hot { 1.0 } else { -1.0 }
}

// Bisects between an even load that misses the window, and the attempt at `full_tilt`, which
// reaches or overshoots it.
fn least_tilt(
  job: Job,
  count: Int,
  even: Attempt,
  steepest: Attempt,
  full_tilt: F64,
  scope: Scope = :whole(0),
) -> Attempt {
  require 1 <= count <= drafting.most_passes(job)
  proved require rules.ends_on_side(job, count) and is_sound(job, even) and is_sound(job, steepest)

  claim is_sound(job, result)

  var nearest = nearer(job, even, steepest)
  var too_little = 0.0, enough = full_tilt
  for _ in 0..tilt_halvings {
    tilt = (too_little + enough) / 2.0
    attempt = tilted(job, count, scope, tilt)
    if judge(job, attempt) == judge(job, even) { too_little = tilt } else { enough = tilt }

    nearest = nearer(job, nearest, attempt)
  }

  nearest
}

// Gauge steps make the finish jump as the tilt changes, and it can jump over a narrow window. This
// moves one pass at a time by one step, for as long as that brings the finish nearer.
fn nudge(job: Job, count: Int, start: Attempt) -> Attempt {
  require 1 <= count <= drafting.most_passes(job)
  proved require rules.ends_on_side(job, count) and is_sound(job, start)

  claim is_sound(job, result)

  stride = (count * count).ceil_div(fully_nudged_passes * fully_nudged_passes)
  var nearest = start
  for _ in 0..max_nudges {
    :rolled(passes, wait) = copy nearest else break
    before_c = miss_c(job, nearest)
    if before_c == 0.0 { break }

    for moved in 0..count - 1 by stride {
      for steps in [-1, 1] {
        shift_mm = job.mill.gauge_step_mm * steps
        attempt = drafting.roll(job, count, index => {
          Aim { exit_mm: passes[index].exit_mm + if index == moved { shift_mm } else { 0 } }
        }, wait)

        nearest = nearer(job, nearest, retimed(job, attempt))
      }
    }

    if miss_c(job, nearest) == before_c { break }
  }

  nearest
}
