// Decides why a job has no schedule. That may take planning it again with a more generous hold.
// report.stet only puts the answer into words.

import ./attempts { Attempt, Block, finish_c, judge }
import ./controlled { Closest }
import ./hold { Wait }
import ./job { Controlled, Hold, Job, longest_wait_s }
import ./pass { Pass, Stock }
import ./search { Miss, planned_passes }

// The timer is to blame if the same job with a `step_s` of 1 gets a schedule.
pub data Refusal { cause: Cause, is_timer_to_blame: Bool }

pub type Cause =
  | too_hot(nearest: List<Pass>, WaitLimit)
  | too_cold(nearest: List<Pass>, Chill)
  | blocked(Block)
  | wrong_side  // There are too few gauge steps for a number of passes that ends on that side.
  | window_below_table
  | finishing_below_table(resume_max_c: F64)
  | too_hot_to_finish(Stock, resume_max_c: F64)  // The plate has waited for as long as it may.
  | too_thin(min_reduction_percent: Int)  // The slab leaves no room for roughing before that.

// Why a plate that's too hot didn't wait for longer.
pub type WaitLimit =
  | no_hold
  | below_one_step(max_s: Int)
  | no_place(max_s: Int)
  | all_of(max_s: Int)
  | last_step_within(max_s: Int, waited_s: Int)

// What in the hold, if anything, makes a plate too cold.
pub data Chill {
  rounded_wait_s: Int?,  // a wait that the timer is to blame for
  resume_max_c: F64?,    // if it's below the window, which only the last pass's heat can then reach
}

pub fn explain(job: Job, miss: Miss) -> Refusal {
  is_timer_to_blame = needs_finer_timer(job)
  cause: Cause = match miss {
    :window_below_table => :window_below_table
    :finishing_below_table(stages) => :finishing_below_table(stages.resume_max_c)
    :nearest(attempt) => attempt_cause(job, attempt, is_timer_to_blame)
    :in_stages(stages, closest) =>
      stage_cause(job, stages, closest) else attempt_cause(job, closest.attempt, is_timer_to_blame)
  }

  Refusal { cause, is_timer_to_blame }
}

// The timer is blamed whenever its steps are all that keeps a job from a schedule.
pub proof fn coarse_timer_is_blamed(job: Job, allowed: Hold, miss: Miss) {
  require identical(job.hold, some(allowed)) and allowed.step_s > 1

  claim if planned_passes(Job { ..job, hold: Hold { ..allowed, step_s: 1 } }) returns some(_)
      and explain(job, miss) returns refusal {
    refusal.is_timer_to_blame
  }
}

fn needs_finer_timer(job: Job) -> Bool {
  allowed = job.hold else return false
  allowed.step_s > 1
    and planned_passes(Job { ..job, hold: Hold { ..allowed, step_s: 1 } }) is not none
}

fn needs_longer_wait(job: Job, stages: Controlled) -> Bool {
  allowed = job.hold else return false
  allowed.max_s < longest_wait_s
    and controlled.has_schedule(
      Job { ..job, hold: Hold { ..allowed, max_s: longest_wait_s } },
      stages,
    )
}

// Returns none if the stages say less about the trouble than the nearest attempt does.
fn stage_cause(job: Job, stages: Controlled, closest: Closest) -> Cause? {
  too_hot =
    closest.too_hot_to_finish.map(stock => Cause.too_hot_to_finish(stock, stages.resume_max_c))
  match closest.attempt.map(attempt => judge(job, attempt)) {
    none | some(:too_thick) => {
      if too_hot is not none { return too_hot }
      if closest.too_cold_to_rough is some(block) { return :blocked(block) }
      if controlled.is_too_thin(job, stages) {
        :too_thin(stages.min_reduction_percent)
      } else {
        none
      }
    }

    // The passes that were added to make up for a short wait may be why the plate ends too cold.
    some(:too_cold) => if too_hot is not none and needs_longer_wait(job, stages) {
      too_hot
    } else {
      none
    }
    some(:too_hot | :inside) => none
  }
}

fn attempt_cause(job: Job, nearest: Attempt?, is_timer_to_blame: Bool) -> Cause {
  match nearest {
    none | some(:too_thick) => :wrong_side
    some(:blocked(block)) => :blocked(block)
    some(:rolled(passes, wait)) => if finish_c(passes) > job.plate.finish_max_c {
      :too_hot(passes, wait_limit(job, wait))
    } else {
      :too_cold(passes, chill(job, wait, is_timer_to_blame))
    }
  }
}

fn wait_limit(job: Job, wait: Wait) -> WaitLimit {
  Hold { max_s, step_s, .. } = job.hold else return :no_hold
  if max_s < step_s { return :below_one_step(max_s) }
  if wait.seconds == 0 { return :no_place(max_s) }
  if max_s % step_s == 0 { :all_of(max_s) } else { :last_step_within(max_s, wait.seconds) }
}

fn chill(job: Job, wait: Wait, is_timer_to_blame: Bool) -> Chill {
  Chill {
    rounded_wait_s: if is_timer_to_blame and wait.seconds > 0 { wait.seconds } else { none },
    resume_max_c: if job.stages() is some(stages) and stages.resume_max_c < job.plate.finish_min_c {
      stages.resume_max_c
    } else {
      none
    },
  }
}
