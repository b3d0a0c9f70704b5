// Searches for a short schedule that ends on the right side and inside the temperature window.
//
// For each number of passes, it first shares the load evenly. Thin plate cools fastest, so if that
// finishes too hot it tilts the load toward the first passes, and if too cold toward the last.
// If that's still too cold, it tries the warmest way that the gauge steps allow. If some way
// was too hot and none was inside the window, it sweeps a ladder of thicknesses before it gives up.
//
// A job with a hold is searched in waiting.stet, or in controlled.stet if it has two stages.
// timer.stet fits either search to a timer that counts in steps. survey.stet then looks for a
// better schedule in two stages.

part controlled, grids, survey, timer, waiting

import ./attempts { Attempt, Block, Verdict, finish_c, is_sound, judge, miss_c, nearer }
import ./bisect
import ./counts
import ./drafting { Aim }
import ./estimates { Estimates }
import ./gauge
import ./hold { Wait }
import ./job { Controlled, Hold, Job, Plate, Thickness, longest_wait_s, side_after }
import ./limits
import ./pass { Pass, Stock }
import ./routes { Grid, Lane, Route, Walk }
import ./rules
import ./sweep
import ./tilting { balance, least_tilt, nudge, tilt_halvings }
import ./warmest

// A window can lie between schedules that are too hot and steel that's too cold to roll. More
// passes don't mend that, so the search gives up once this many numbers of passes have straddled
// it.
const max_straddles = 4

// A schedule that's longer than this has passes too light for the sweep's ladder.
const max_swept_passes = 30

// `if_even` is how as many passes do with an even load. If that's `inside`, these are those passes.
// It's none for a job with a hold.
pub data Schedule { passes: List<Pass>, wait: Wait, if_even: Verdict? = none }

pub fn Schedule.finish_c(self) -> F64 { finish_c(@passes) }

// Why no schedule was found.
pub type Refusal =
  | outside_window(Schedule)  // This is the one that came nearest.
  | blocked(Block)
  | wrong_side  // There are too few gauge steps for a number of passes that ends on that side.
  | below_table  // The window is colder than the steel may be rolled.
  | resumes_below_table  // So is finishing.
  | too_thin  // The slab leaves no room for roughing before the reduction.

pub fn plan(job: Job) -> Schedule {
  claim if succeeds { rules.rolls_to_order(job, result.passes, result.wait) }
  claim if succeeds { rules.ends_on_side(job, result.passes.size) }
  claim if succeeds { rules.finishes_in_window(job, result.passes) }
  claim if succeeds { rules.keeps_stages(job, result.passes, result.wait.after) }
  claim if succeeds { rules.has_fine_grain(job, result.passes) }

  if job.plate.finish_max_c <= job.steel.strength.coldest_c() { fail Refusal.below_table }
  if job.hold is none { return plan_without_hold(job) }
  if job.stages() is some(stages) {
    if stages.resume_max_c <= job.steel.strength.coldest_c() { fail Refusal.resumes_below_table }

    nearest = nearest_in_stages(job, stages)
    if nearest is :too_thick and is_too_thin(job, stages) { fail Refusal.too_thin }
    return accepted(job, nearest)
  }

  // Neither search tries everything, so the job is also planned as if it had no hold.
  held = nearest_with_wait(job)
  unheld = plan_without_hold(Job { ..job, hold: none }) catch _ { return accepted(job, held) }
  if is_preferred(job, held, unheld) {
    accepted(job, held)
  } else {
    Schedule { ..unheld, if_even: none }
  }
}

// Without controlled rolling, a hold never costs a pass or turns a schedule into a refusal.
pub proof fn hold_costs_nothing(job: Job) {
  require job.stages() is none

  claim if planned_passes(Job { ..job, hold: none }) returns some(without)
      and planned_passes(job) returns held {
    held is some(count) and count <= without
  }
}

fn planned_passes(job: Job) -> Int? {
  schedule = plan(job) catch _ { return none }
  schedule.passes.size
}

// The even load is rolled afresh, since how the search got to its passes doesn't say what it would
// do.
fn plan_without_hold(job: Job) -> Schedule {
  claim if succeeds { rules.keeps_every_rule(job, result.passes, result.wait) }

  nearest = rescued(job, nearest_attempt(job))
  :rolled(passes, _) = nearest else return accepted(job, nearest)
  even = balance(job, passes.size, 0.0)
  if_even = judge(job, even)
  Schedule { ..accepted(job, if if_even == :inside { even } else { nearest }), if_even }
}

// With as many passes, a wait is better than a load that was shifted to cool the plate.
fn is_preferred(job: Job, held: Attempt, unheld: Schedule) -> Bool {
  :rolled(passes, _) = held else return false
  if judge(job, held) != :inside { return false }
  passes.size < unheld.passes.size
    or (passes.size == unheld.passes.size and unheld.if_even == :too_hot)
}

// The schedule that a search ended with, or the reason that it isn't one.
fn accepted(job: Job, nearest: Attempt) -> Schedule {
  proved require is_sound(job, nearest)

  claim if succeeds { rules.keeps_every_rule(job, result.passes, result.wait) }

  match nearest {
    :too_thick => fail Refusal.wrong_side
    :blocked(block) => fail Refusal.blocked(block)
    :rolled(passes, wait) => {
      schedule = Schedule { passes, wait }
      if judge(job, nearest) != :inside { fail Refusal.outside_window(schedule) }
      schedule
    }
  }
}

// Returns the first attempt that finishes inside the window, or else the one that came nearest.
fn nearest_attempt(job: Job) -> Attempt {
  claim is_sound(job, result)

  var nearest = Attempt.too_thick, straddles = 0
  for count in counts.first(job, passes => is_too_few(job, passes))..=drafting.most_passes(
    job
  ) by 2 {
    even = balance(job, count, 0.0)
    verdict = judge(job, even)
    if verdict == :too_thick { continue }
    if verdict == :inside { return even }

    steepest = balance(job, count, steepest_tilt(verdict))
    if judge(job, steepest) == verdict {
      nearest = nearer(job, nearest, nearer(job, even, steepest))

      // If the warmest way is too cold, more passes would only cool it further.
      if verdict == :too_cold { break }
    } else {
      least =
        least_tilt(job, even, steepest, steepest_tilt(verdict), tilt => balance(job, count, tilt))
      nearest = nearer(job, nearest, nudge(job, count, least, moved => moved))
      straddles += 1
      if judge(job, nearest) == :inside or straddles == max_straddles { break }
    }
  }

  nearest
}

fn is_too_few(job: Job, count: Int) -> Bool {
  require 1 <= count <= drafting.most_passes(job)

  counts.are_too_few(job, tilting.heaviest(job, count), () => balance(job, count, 0.0))
}

// Before a plate is refused, this tries the slower searches that could still reach its window.
fn rescued(job: Job, nearest: Attempt) -> Attempt {
  claim if is_sound(job, nearest) { is_sound(job, result) }

  if judge(job, nearest) is :inside | :too_hot { return swept(job, nearest) }
  exits = warmest.exits(job) else return nearest
  attempt = roll_to(job, exits)
  if judge(job, attempt) != :too_hot { return nearer(job, attempt, nearest) }
  swept(job, nearer(job, nudge(job, exits.size, attempt, moved => moved), nearest))
}

// If an attempt misses the window, this sweeps for a schedule with up to two more passes.
fn swept(job: Job, nearest: Attempt) -> Attempt {
  claim if is_sound(job, nearest) { is_sound(job, result) }

  :rolled(passes, _) = nearest else return nearest
  if judge(job, nearest) == :inside or passes.size > max_swept_passes { return nearest }
  exits = sweep.exits(job, passes.size + 2) else return nearest
  nearer(job, nearest, roll_to(job, exits))
}

// The other searches only propose thicknesses, and this rolls them under the proved checks.
fn roll_to(job: Job, exits: [Thickness], wait: Wait = Wait {}) -> Attempt {
  claim if rules.ends_on_side(job, exits.size) { is_sound(job, result) }

  drafting.roll(job, exits.size, index => Aim { exit_mm: exits[index] }, wait)
}

// The tilt that does most to correct an even load that's too hot or too cold.
fn steepest_tilt(if_even: Verdict) -> F64 {
  if if_even == :too_hot { 1.0 } else { -1.0 }
}
