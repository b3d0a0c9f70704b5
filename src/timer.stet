// Fits a schedule to a timer that counts in steps.
//
// The searches bisect, and count on a small change to the thicknesses making a small change to the
// finish. Here it may add a whole step to the wait, which can take the plate right across its
// window. So they're held to one setting of the timer at a time.

import ./attempts { Attempt, is_schedule, is_sound }
import ./hold
import ./job { Hold, Job }

// Finds the wait that `search` would take to the second. Then it plans the thicknesses afresh for
// the setting that this goes up to, or else for the one before. Returns none if neither gives a
// schedule, or if there are no steps to fit.
pub fn fitted(job: Job, search: fn(Job) -> Attempt?) -> Attempt? {
  step_s = job.step_s()
  if step_s == 1 { return none }

  exact = search(by_the_second(job))
  if exact is some(:rolled(_, wait)) and is_schedule(job, exact) {
    above_s = wait.seconds.round_up(step_s)
    for setting_s in [above_s, above_s - step_s].filter(seconds => seconds >= 0) {
      attempt = search(shorter_than(job, setting_s + step_s))
      if is_schedule(job, attempt) { return attempt }
    }
  }

  none
}

// The job with any whole number of seconds allowed, up to the timer's longest setting.
pub fn by_the_second(job: Job) -> Job {
  allowed = job.hold else return job
  max_s = hold.longest_setting_s(job)
  if max_s == 0 { job } else { Job { ..job, hold: Hold { ..allowed, max_s, step_s: 1 } } }
}

// The job with its timer's settings from `too_long_s` on ruled out.
fn shorter_than(job: Job, too_long_s: Int) -> Job {
  // What's planned for fewer settings is allowed by the job itself.
  claim every attempt: Attempt? {
    if is_sound(result, attempt) { is_sound(job, attempt) }
  }

  allowed = job.hold else return job
  Job { ..job, hold: Hold { ..allowed, max_s: min(too_long_s - 1, allowed.max_s) } }
}
