// Searches for a schedule in which the plate doesn't wait.
//
// For each number of passes, it first shares the load evenly. Thin plate cools fastest, so if that
// finishes too hot it tilts the load toward the first passes, and if too cold toward the last.
// If that's still too cold, it tries the warmest way that the gauge steps allow. If some way
// was too hot and none was inside the window, it sweeps a ladder of thicknesses before it gives up.

import ./attempts { Attempt, Verdict, is_schedule, is_sound, judge, nearer }
import ./counts
import ./drafting
import ./job { Job }
import ./rules
import ./sweep
import ./tilting { balance, least_tilt, nudge }
import ./warmest

// A window can lie between schedules that are too hot and steel that's too cold to roll. More
// passes don't mend that, so the search gives up once this many numbers of passes have straddled
// it.
const max_straddles = 4

// A schedule that's longer than this has passes too light for the sweep's ladder.
const max_swept_passes = 30

// Returns the first attempt that finishes inside the window, or else the one that came nearest.
// It's none if there are too few gauge steps for any number of passes that ends on the right side.
pub fn nearest_attempt(job: Job) -> Attempt? {
  claim is_sound(job, result)

  rescued(job, nearest_by_tilting(job))
}

fn nearest_by_tilting(job: Job) -> Attempt? {
  claim is_sound(job, result)

  first = counts.first(job, count => is_too_few(job, count))
  var nearest: Attempt? = none, straddles = 0
  for count in first..=drafting.most_passes(job) by 2 {
    even = balance(job, count, 0.0)
    verdict = judge(job, even)
    if verdict == :inside { return even }
    if verdict == :too_thick {
      nearest = nearer(job, nearest, even)
      continue
    }

    steepest = balance(job, count, steepest_tilt(verdict))
    if judge(job, steepest) == verdict {
      nearest = nearer(job, nearest, nearer(job, even, steepest))

      // If the warmest way is too cold, more passes would only cool it further.
      if verdict == :too_cold { break }
    } else {
      least =
        least_tilt(job, even, steepest, steepest_tilt(verdict), tilt => balance(job, count, tilt))
      nearest = nearer(job, nearest, nudged(job, count, least))
      straddles += 1
      if is_schedule(job, nearest) or straddles == max_straddles { break }
    }
  }

  nearest
}

fn is_too_few(job: Job, count: Int) -> Bool {
  require 1 <= count <= drafting.most_passes(job)

  counts.are_too_few(job, tilting.heaviest(job, count), () => balance(job, count, 0.0))
}

// The tilt that does most to correct an even load that's too hot or too cold.
fn steepest_tilt(if_even: Verdict) -> F64 {
  if if_even == :too_hot { 1.0 } else { -1.0 }
}

// With no wait, a schedule that's been moved has nothing to adjust.
fn nudged(job: Job, count: Int, take start: Attempt) -> Attempt {
  require 1 <= count <= drafting.most_passes(job)
  proved require rules.ends_on_side(job, count) and is_sound(job, start)

  claim is_sound(job, result)

  nudge(job, count, start, moved => moved)
}

// Before a plate is refused, this tries the slower searches that could still reach its window.
fn rescued(job: Job, tilted: Attempt?) -> Attempt? {
  claim if is_sound(job, tilted) { is_sound(job, result) }

  if tilted is some(attempt) and judge(job, attempt) is :inside | :too_hot {
    return swept(job, attempt)
  }

  exits = warmest.exits(job) else return tilted
  var nearest = drafting.roll_to(job, exits)
  is_too_hot = judge(job, nearest) == :too_hot
  if is_too_hot { nearest = nudged(job, exits.size, nearest) }
  if tilted is some(attempt) { nearest = nearer(job, nearest, attempt) }
  if is_too_hot { swept(job, nearest) } else { nearest }
}

// If an attempt misses the window, this sweeps for a schedule with up to two more passes.
fn swept(job: Job, nearest: Attempt) -> Attempt {
  claim if is_sound(job, nearest) { is_sound(job, result) }

  :rolled(passes, _) = nearest else return nearest
  if is_schedule(job, nearest) or passes.size > max_swept_passes { return nearest }
  exits = sweep.exits(job, passes.size + 2) else return nearest
  nearer(job, nearest, drafting.roll_to(job, exits))
}
