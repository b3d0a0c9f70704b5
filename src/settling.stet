// Settles the thicknesses and a wait together, for the two searches that have a hold.
//
// They depend on each other: a longer wait makes the passes after it lighter, which leaves the
// plate thinner while it waits. Every attempt here has the shortest wait for its own thicknesses,
// so one that's too hot has waited for as long as it may.

import ./attempts { Attempt, is_sound, judge, miss_c, nearer }
import ./drafting
import ./hold { Place, Wait }
import ./job { Job }
import ./pass { Pass }
import ./rules
import ./tilting

// Single steps aren't tried on an attempt that's further than this from the window.
const max_nudged_c = 10.0

pub fn balance_with_wait(
  job: Job,
  count: Int,
  tilt: F64,
  place: Place,
  roughing: [Pass] = [],
) -> Attempt {
  require 1 <= count <= drafting.most_passes(job) and place.fits(count)

  claim if rules.ends_on_side(job, count) { is_sound(job, result) }

  settle_wait(job, place, roughing, wait => tilting.balance(job, count, tilt, wait, roughing))
}

pub fn heaviest_with_wait(job: Job, count: Int, place: Place, roughing: [Pass] = []) -> Attempt {
  require 1 <= count <= drafting.most_passes(job) and place.fits(count)

  claim if rules.ends_on_side(job, count) { is_sound(job, result) }

  settle_wait(job, place, roughing, wait => tilting.heaviest(job, count, wait, roughing))
}

// Looks for the wait that's needed by the passes that were planned for it. If the steel can't be
// rolled once it's cool enough, this gives what stopped it after the shortest such wait.
fn settle_wait(
  job: Job,
  place: Place,
  roughing: [Pass],
  attempt_with: fn(Wait) -> Attempt,
) -> Attempt {
  var nearest: Attempt? = none, stopped: Attempt? = none
  step_s = job.step_s()
  var steps = hold.resuming_s(job, roughing) / step_s
  var too_short = steps - 1, too_long = hold.longest_s(job, place) / step_s + 1
  while too_long - too_short > 1 {
    attempt = attempt_with(Wait { place, seconds: steps * step_s })
    :rolled(passes, _) = attempt else {
      stopped = attempt
      too_long = steps
      steps = (too_short + too_long) / 2
      continue
    }

    nearest = nearer(job, nearest, retimed(job, attempt))
    needed = hold.shortest_s(job, passes, place) / step_s
    if needed == steps { break }
    if needed > steps { too_short = steps } else { too_long = steps }
    steps = if too_short < needed < too_long { needed } else { (too_short + too_long) / 2 }
  }

  if nearest is some(found) and found is :rolled(..) { return found }

  // If nothing was stopped, each plan fell short of the order once it had the wait that it needs.
  stopped else :too_thick
}

// Gives an attempt the shortest wait for its thicknesses. The colder steel may keep a pass from
// going as thin as it did, and then the wait is worked out again.
pub fn retimed(job: Job, start: Attempt) -> Attempt {
  claim if is_sound(job, start) { is_sound(job, result) }

  var attempt = copy start
  while copy attempt is :rolled(passes, wait) {
    needed = Wait { ..wait, seconds: hold.shortest_s(job, passes, wait.place) }
    if needed == wait { break }
    attempt = drafting.roll_to(job, passes.map(rolled => rolled.exit_mm), needed)
  }

  attempt
}

// Tries an even load, and shifts it if that misses the window. `tilted` makes the attempt for a
// tilt.
pub fn shifted(job: Job, count: Int, tilted: fn(F64) -> Attempt) -> Attempt {
  require 1 <= count <= drafting.most_passes(job)

  even = tilted(0.0)

  // One step of the timer can take thin plate across a narrow window, and single gauge
  // steps mend that best.
  is_cold = judge(job, even) == :too_cold
  var nearest = if is_cold { nudge_if_near(job, count, even) } else { even }

  // Lighter last passes heat the plate less, so it needn't wait until it's as cold and hard. That
  // can help whatever is wrong.
  full_tilts: List<F64> = if is_cold { [-1.0, 1.0] } else { [1.0] }
  for full_tilt in full_tilts {
    if judge(job, nearest) == :inside { break }

    steepest = tilted(full_tilt)
    verdict = judge(job, steepest)
    nearest = nearer(job, nearest, steepest)
    if verdict != :too_thick and verdict != judge(job, even) {
      least = tilting.least_tilt(job, even, steepest, full_tilt, tilted)
      nearest = nearer(job, nearest, least)
    }
  }

  nudge_if_near(job, count, nearest)
}

fn nudge_if_near(job: Job, count: Int, start: Attempt) -> Attempt {
  require 1 <= count <= drafting.most_passes(job)

  claim if rules.ends_on_side(job, count) and is_sound(job, start) { is_sound(job, result) }

  if miss_c(job, start) > max_nudged_c { return start }
  tilting.nudge(job, count, start, moved => retimed(job, moved))
}
