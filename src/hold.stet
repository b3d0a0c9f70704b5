// The wait that a job's `hold` allows: where it goes, and how long it has to be.

import ./bisect { least }
import ./heat
import ./job { Job, side_after }
import ./pass { Pass }

// The plate waits for `seconds` once it has had `after` passes. Zero passes means that there's no
// place for a wait. In controlled rolling, those passes are the roughing, even if it waits no time.
pub data Wait { after: Int = 0, seconds: Int = 0 }

// How long the plate waits once it has had this many passes.
pub fn Wait.seconds_after(self, passes: Int) -> Int {
  if passes == @after { @seconds } else { 0 }
}

// Whether the plate is where it may wait once it has had `after` passes.
pub fn is_place(job: Job, after: Int) -> Bool {
  job.hold is some(hold) and after >= 1 and (hold.side is none or hold.side == side_after(after))
}

// The longest wait that the timer can be set to without going over `max_s`.
pub fn longest_setting_s(job: Job) -> Int {
  hold = job.hold else return 0
  hold.max_s - hold.max_s % hold.step_s
}

// The longest that the plate may wait once it has had `after` passes.
pub fn longest_s(job: Job, after: Int) -> Int {
  if is_place(job, after) { longest_setting_s(job) } else { 0 }
}

// The timer's shortest setting that's enough, or else the longest that's allowed.
fn least_setting_s(job: Job, after: Int, is_enough: fn(Int) -> Bool) -> Int {
  step_s = job.step_s()
  step_s * least(0, longest_s(job, after) / step_s, steps => is_enough(steps * step_s))
}

// How many of `count` passes come before the last place where the plate may wait.
pub fn latest_place(job: Job, count: Int) -> Int {
  if longest_s(job, count - 1) > 0 { return count - 1 }
  if longest_s(job, count - 2) > 0 { count - 2 } else { 0 }
}

// The shortest wait with which these thicknesses aren't too hot, or else the longest that's
// allowed. The limits are left to the roll that follows.
pub fn shortest_s(job: Job, passes: [Pass], after: Int) -> Int {
  require 0 <= after < passes.size

  least_setting_s(job, after, seconds => not stays_too_hot(job, passes, Wait { after, seconds }))
}

// In controlled rolling, the wait after which the first finishing pass is cool enough, or else the
// longest that's allowed. The later ones, or the window, may need more.
pub fn resuming_s(job: Job, roughing: [Pass]) -> Int {
  (some(stages), some(last)) = (job.stages(), roughing.last()) else return 0
  least_setting_s(
    job,
    roughing.size,
    seconds => last.next_stock(job, seconds).temperature_c <= stages.resume_max_c,
  )
}

// Rolls the passes after the wait again. If one doesn't settle, waiting longer won't help it.
fn stays_too_hot(job: Job, passes: [Pass], wait: Wait) -> Bool {
  var last = passes[wait.after - 1]
  for index in wait.after..passes.size {
    stock = last.next_stock(job, wait.seconds_after(index))
    if job.stages() is some(stages) and stock.temperature_c > stages.resume_max_c { return true }
    last = pass.solve(job, stock, passes[index].exit_mm) else return false
  }

  last.exit_c > job.plate.finish_max_c
}

// In controlled rolling, whether the first `after` passes are hot enough, and leave the reduction.
pub fn keeps_roughing(job: Job, passes: [Pass], after: Int) -> Bool {
  stages = job.stages() else return true
  if not (1 <= after < passes.size) { return false }

  (start, end) = (passes[after].entry_mm.units, job.plate.thickness_mm.units)
  passes[..after].all(rolled => rolled.entry_c >= stages.rough_min_c)
    and 100 * (start - end) >= stages.min_reduction_percent * start
}

// In controlled rolling, the hottest of the finishing passes that enter above `resume_max_c`.
pub fn too_hot_to_finish(job: Job, passes: [Pass], after: Int) -> Pass? {
  require 0 <= after <= passes.size

  stages = try job.stages()
  passes[after..]
    .filter(rolled => not (rolled.entry_c <= stages.resume_max_c))
    .max_by(rolled => rolled.entry_c)
}

// The time from the first pass to the last, without the moments that the plate's middle is in the
// rolls.
pub fn total_s(job: Job, passes: [Pass], wait: Wait) -> F64 {
  passes[..passes.size - 1].sum(done => heat.seconds_between_passes(job, F64(done.exit_mm)))
    + F64(wait.seconds)
}
