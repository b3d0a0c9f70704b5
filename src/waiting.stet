// Searches for a schedule in which the plate may wait, as late as it can.

import ./attempts { Attempt, is_schedule, is_sound, nearer }
import ./counts
import ./drafting
import ./hold { Place }
import ./job { Job }
import ./rules
import ./settling { balance_with_wait, heaviest_with_wait }
import ./timer { by_the_second }

// The search gives up once this many numbers of passes weren't too few, and yet missed the window.
const max_missed_counts = 4

// Returns the first attempt that finishes inside the window, or else the one that came nearest.
// It's none if there are too few gauge steps for any number of passes that ends on the right side.
pub fn nearest_attempt(job: Job) -> Attempt? {
  claim is_sound(job, result)

  first = counts.first(job, count => is_too_few(job, count))
  var nearest: Attempt? = none, misses = 0
  for count in first..=drafting.most_passes(job) by 2 {
    nearest = nearer(job, nearest, waiting_late(job, count))
    if is_schedule(job, nearest) { break }
    if not is_too_few(job, count) { misses += 1 }
    if misses == max_missed_counts { break }
  }

  nearest
}

fn is_too_few(job: Job, count: Int) -> Bool {
  require 1 <= count <= drafting.most_passes(job)

  // A wait that's rounded up makes the steel harder than it has to be.
  (exact, place) = (by_the_second(job), hold.latest_place(job, count))
  heaviest = heaviest_with_wait(exact, count, place)
  counts.are_too_few(job, heaviest, () => balance_with_wait(exact, count, 0.0, place))
}

// A step of the timer cools thick plate less. So if the steps are all that's wrong with the latest
// place, this tries the earlier ones.
fn waiting_late(job: Job, count: Int) -> Attempt {
  require 1 <= count <= drafting.most_passes(job)
  proved require rules.ends_on_side(job, count)

  claim is_sound(job, result)

  latest = hold.latest_place(job, count)
  nearest = on_timer(job, count, latest)
  if job.step_s() == 1 or is_schedule(job, nearest) { return nearest }

  :after(latest_after) = latest else return nearest
  for after in reverse 1..latest_after {
    if not hold.may_wait_after(job, after) { continue }
    if not is_schedule(job, waiting_at(by_the_second(job), count, :after(after))) { break }

    earlier = on_timer(job, count, :after(after))
    if is_schedule(job, earlier) { return earlier }
  }

  nearest
}

fn on_timer(job: Job, count: Int, place: Place) -> Attempt {
  require 1 <= count <= drafting.most_passes(job)
  proved require rules.ends_on_side(job, count)

  claim is_sound(job, result)

  timer.fitted(job, timed => waiting_at(timed, count, place)) else waiting_at(job, count, place)
}

fn waiting_at(job: Job, count: Int, place: Place) -> Attempt {
  require 1 <= count <= drafting.most_passes(job)
  proved require rules.ends_on_side(job, count)

  claim is_sound(job, result)

  settling.shifted(job, count, tilt => balance_with_wait(job, count, tilt, place))
}
