// The wait that a job's `hold` allows: where it goes, and how long it has to be.

import ./bisect { least }
import ./heat
import ./job { Job, side_after }
import ./pass { Pass }

// Where a schedule's one wait goes. Each number counts the passes that come before it.
pub type Place =
  | nowhere
  | after(passes: Int)
  | between_stages(roughing_passes: Int)  // Finishing starts here, even after a wait of no time.

pub fn Place.passes_before(self) -> Int? {
  match self {
    :nowhere => none
    :after(passes) | :between_stages(passes) => passes
  }
}

// Whether a schedule of `count` passes has one on each side of the place, if it's anywhere.
pub fn Place.fits(self, count: Int) -> Bool {
  after = @passes_before() else return true
  1 <= after < count
}

pub data Wait { place: Place = :nowhere, seconds: Int = 0 }

// How long the plate waits once it has had this many passes.
pub fn Wait.seconds_after(self, passes: Int) -> Int {
  if @place.passes_before() == passes { @seconds } else { 0 }
}

// Whether the plate is where it may wait once it has had this many passes.
pub fn may_wait_after(job: Job, passes: Int) -> Bool {
  job.hold is some(hold) and passes >= 1 and (hold.side is none or hold.side == side_after(passes))
}

// The longest wait that the timer can be set to without going over `max_s`.
pub fn longest_setting_s(job: Job) -> Int {
  hold = job.hold else return 0
  hold.max_s - hold.max_s % hold.step_s
}

// The longest that the plate may wait at a place.
pub fn longest_s(job: Job, place: Place) -> Int {
  if place.passes_before() is some(after) and may_wait_after(job, after) {
    longest_setting_s(job)
  } else {
    0
  }
}

// The timer's shortest setting that's enough, or else the longest that's allowed.
fn least_setting_s(job: Job, place: Place, is_enough: fn(Int) -> Bool) -> Int {
  step_s = job.step_s()
  step_s * least(0, longest_s(job, place) / step_s, steps => is_enough(steps * step_s))
}

// The last place among `count` passes where the plate may wait.
pub fn latest_place(job: Job, count: Int) -> Place {
  if longest_s(job, :after(count - 1)) > 0 { return :after(count - 1) }
  if longest_s(job, :after(count - 2)) > 0 { :after(count - 2) } else { :nowhere }
}

// The shortest wait with which these thicknesses aren't too hot, or else the longest that's
// allowed. The limits are left to the roll that follows.
pub fn shortest_s(job: Job, passes: [Pass], place: Place) -> Int {
  require place.fits(passes.size)

  after = place.passes_before() else return 0
  least_setting_s(job, place, seconds => not stays_too_hot(job, passes, after, seconds))
}

// In controlled rolling, the wait after which the first finishing pass is cool enough, or else the
// longest that's allowed. The later ones, or the window, may need more.
pub fn resuming_s(job: Job, roughing: [Pass]) -> Int {
  (some(stages), some(last)) = (job.stages(), roughing.last()) else return 0
  least_setting_s(
    job,
    :between_stages(roughing.size),
    seconds => last.next_stock(job, seconds).temperature_c <= stages.resume_max_c,
  )
}

// Rolls the passes after the wait again. If one doesn't settle, waiting longer won't help it.
fn stays_too_hot(job: Job, passes: [Pass], after: Int, wait_s: Int) -> Bool {
  var last = passes[after - 1]
  for index in after..passes.size {
    stock = last.next_stock(job, if index == after { wait_s } else { 0 })
    if job.stages() is some(stages) and stock.temperature_c > stages.resume_max_c { return true }
    last = pass.solve(job, stock, passes[index].exit_mm) else return false
  }

  last.exit_c > job.plate.finish_max_c
}

// In controlled rolling, whether the roughing passes are hot enough, and leave the reduction.
pub fn keeps_roughing(job: Job, passes: [Pass], place: Place) -> Bool {
  stages = job.stages() else return true
  :between_stages(after) = place else return false
  if not place.fits(passes.size) { return false }

  (start, end) = (passes[after].entry_mm.units, job.plate.thickness_mm.units)
  passes[..after].all(rolled => rolled.entry_c >= stages.rough_min_c)
    and 100 * (start - end) >= stages.min_reduction_percent * start
}

// In controlled rolling, the hottest of the finishing passes that enter above `resume_max_c`.
pub fn too_hot_to_finish(job: Job, passes: [Pass], place: Place) -> Pass? {
  require place.fits(passes.size)

  (some(stages), :between_stages(after)) = (job.stages(), place) else return none
  passes[after..]
    .filter(rolled => not (rolled.entry_c <= stages.resume_max_c))
    .max_by(rolled => rolled.entry_c)
}

// The time from the first pass to the last, without the moments that the plate's middle is in the
// rolls.
pub fn total_s(job: Job, passes: [Pass], wait: Wait) -> F64 {
  passes[..passes.size - 1].sum(done => heat.seconds_between_passes(job, F64(done.exit_mm)))
    + F64(wait.seconds)
}
