// Searches for a schedule in which the plate may wait, as late as it can.
//
// The wait and the thicknesses depend on each other: a longer wait makes the passes after it
// lighter, which leaves the plate thinner while it waits. Every attempt here has the shortest wait
// for its own thicknesses, so one that's too hot has waited for as long as it may.

part of search

// Returns the first attempt that finishes inside the window, or else the one that came nearest.
fn nearest_with_wait(job: Job) -> Attempt {
  claim is_sound(job, result)

  var nearest = Attempt.too_thick, misses = 0
  for count in first_count(job)..=drafting.most_passes(job) by 2 {
    attempt = balance_with_wait(job, count, 0.0, hold.latest_place(job, count))
    nearest = nearer(job, nearest, attempt)
    if judge(job, attempt) == :too_cold { misses += 1 }
    if judge(job, nearest) == :inside or misses == max_straddles { break }
  }

  nearest
}

// Looks for the wait that's needed by the passes that were balanced for it.
fn balance_with_wait(job: Job, count: Int, tilt: F64, after: Int) -> Attempt {
  require 0 <= after < count <= drafting.most_passes(job)

  claim if rules.ends_on_side(job, count) { is_sound(job, result) }

  var nearest = Attempt.too_thick
  var too_short = -1, too_long = hold.longest_s(job, after) + 1, seconds = 0
  while too_long - too_short > 1 {
    attempt = balance(job, count, tilt, Wait { after, seconds })
    :rolled(passes, _) = attempt else {
      if seconds == 0 { return attempt }
      too_long = seconds
      seconds = (too_short + too_long) / 2
      continue
    }

    nearest = nearer(job, nearest, retimed(job, attempt))
    needed = hold.shortest_s(job, passes, after)
    if needed == seconds { break }
    if needed > seconds { too_short = seconds } else { too_long = seconds }
    seconds = if too_short < needed < too_long { needed } else { (too_short + too_long) / 2 }
  }

  nearest
}

// Gives an attempt the shortest wait for its thicknesses. The colder steel may keep a pass from
// going as thin as it did, and then the wait is worked out again.
fn retimed(job: Job, start: Attempt) -> Attempt {
  claim if is_sound(job, start) { is_sound(job, result) }

  var attempt = copy start
  while copy attempt is :rolled(passes, wait) {
    needed = Wait { ..wait, seconds: hold.shortest_s(job, passes, wait.after) }
    if needed == wait { break }
    attempt = roll_to(job, passes.map(rolled => rolled.exit_mm), needed)
  }

  attempt
}
