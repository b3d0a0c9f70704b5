// Plans a job, with whichever search suits its hold.
//
// A job with no hold is searched in unheld.stet, one that may wait in waiting.stet, and one in two
// stages in controlled.stet. None of those three uses another.

import ./attempts { Attempt, Verdict, finish_c, is_schedule, is_sound, judge }
import ./controlled { Closest }
import ./hold { Wait }
import ./job { Controlled, Job }
import ./pass { Pass }
import ./rules
import ./tilting
import ./unheld
import ./waiting

pub data Schedule { passes: List<Pass>, wait: Wait, method: Method }

// `if_even` is how as many passes do with an even load. If that's `inside`, these are those passes.
pub type Method = without_hold(if_even: Verdict) | with_hold

pub fn Schedule.finish_c(self) -> F64 { finish_c(@passes) }

// Where the search stopped, if it found no schedule. refusals.stet works out the cause.
pub type Miss =
  | window_below_table  // Nothing was tried, as the steel may not be rolled that cold.
  | finishing_below_table(Controlled)
  | nearest(Attempt?)  // It's none if no number of passes could be tried.
  | in_stages(Controlled, Closest)

pub fn plan(job: Job) -> Schedule {
  claim if succeeds { rules.rolls_to_order(job, result.passes, result.wait) }
  claim if succeeds { rules.ends_on_side(job, result.passes.size) }
  claim if succeeds { rules.finishes_in_window(job, result.passes) }
  claim if succeeds { rules.keeps_stages(job, result.passes, result.wait.place) }
  claim if succeeds { rules.has_fine_grain(job, result.passes) }

  if job.plate.finish_max_c <= job.steel.strength.coldest_c() { fail Miss.window_below_table }
  if job.hold is none { return plan_without_hold(job) }
  if job.stages() is some(stages) {
    if stages.resume_max_c <= job.steel.strength.coldest_c() {
      fail Miss.finishing_below_table(stages)
    }

    closest = controlled.closest_attempt(job, stages)
    return accepted(job, closest.attempt, :with_hold) catch _ {
      fail Miss.in_stages(stages, closest)
    }
  }

  // Neither search tries everything, so the job is also planned as if it had no hold.
  held = waiting.nearest_attempt(job)
  without = plan_without_hold(Job { ..job, hold: none }) catch _ {
    return accepted(job, held, :with_hold)
  }

  if is_preferred(job, held, without) {
    accepted(job, held, :with_hold)
  } else {
    Schedule { ..without, method: :with_hold }
  }
}

// Without controlled rolling, a hold never costs a pass or turns a schedule into a refusal.
pub proof fn hold_costs_nothing(job: Job) {
  require job.stages() is none

  claim if planned_passes(Job { ..job, hold: none }) returns some(without)
      and planned_passes(job) returns held {
    held is some(count) and count <= without
  }
}

pub fn planned_passes(job: Job) -> Int? {
  schedule = plan(job) catch _ { return none }
  schedule.passes.size
}

// The even load is rolled afresh, since how the search got to its passes doesn't say what it would
// do.
fn plan_without_hold(job: Job) -> Schedule {
  claim if succeeds { rules.keeps_every_rule(job, result.passes, result.wait) }

  nearest = unheld.nearest_attempt(job)
  some(:rolled(passes, _)) = nearest else fail Miss.nearest(nearest)
  even = tilting.balance(job, passes.size, 0.0)
  if_even = judge(job, even)
  accepted(job, if if_even == :inside { even } else { nearest }, :without_hold(if_even))
}

// With as many passes, a wait is better than a load that was shifted to cool the plate.
fn is_preferred(job: Job, held: Attempt?, without: Schedule) -> Bool {
  some(:rolled(passes, _)) = held else return false
  if not is_schedule(job, held) { return false }
  passes.size < without.passes.size
    or (passes.size == without.passes.size and without.method == :without_hold(:too_hot))
}

// The schedule that a search ended with. This fails if it isn't one.
fn accepted(job: Job, nearest: Attempt?, method: Method) -> Schedule {
  proved require is_sound(job, nearest)

  claim if succeeds { rules.keeps_every_rule(job, result.passes, result.wait) }

  if nearest is some(:rolled(passes, wait)) and is_schedule(job, nearest) {
    return Schedule { passes, wait, method }
  }

  fail Miss.nearest(nearest)
}
