// Searches for a schedule in which the plate may wait, as late as it can.
//
// The wait and the thicknesses depend on each other: a longer wait makes the passes after it
// lighter, which leaves the plate thinner while it waits. Every attempt here has the shortest wait
// for its own thicknesses, so one that's too hot has waited for as long as it may.

part of search

// Single steps aren't tried on an attempt that's further than this from the window.
const max_nudged_c = 10.0

// Returns the first attempt that finishes inside the window, or else the one that came nearest.
fn nearest_with_wait(job: Job) -> Attempt {
  claim is_sound(job, result)

  var nearest = Attempt.too_thick, misses = 0
  for count in first_count(job)..=drafting.most_passes(job) by 2 {
    after = hold.latest_place(job, count)
    even = balance_with_wait(job, count, 0.0, after)
    attempt = shifted(job, count, even, tilt => balance_with_wait(job, count, tilt, after))
    nearest = nearer(job, nearest, attempt)
    if judge(job, nearest) == :inside { break }
    if not is_too_few(job, count) { misses += 1 }
    if misses == max_straddles { break }
  }

  nearest
}

// Shifts the load if an even one misses the window. With a wait, either tilt may help a plate
// that's too cold: a lighter last pass heats it less, and so needn't enter as cold.
fn shifted(job: Job, count: Int, even: Attempt, attempt_at: fn(F64) -> Attempt) -> Attempt {
  require 1 <= count <= drafting.most_passes(job)
  proved require rules.ends_on_side(job, count) and is_sound(job, even)

  claim is_sound(job, result)

  // One second can take thin plate across a narrow window, and single steps mend that best.
  verdict = judge(job, even)
  var nearest = if verdict == :too_cold { nudge_if_near(job, count, even) } else { even }
  for full_tilt in [steepest_tilt(verdict), -steepest_tilt(verdict)] {
    if judge(job, nearest) == :inside { break }

    steepest = attempt_at(full_tilt)
    nearest = nearer(
      job,
      nearest,
      if judge(job, steepest) == verdict {
        steepest
      } else {
        least_tilt(job, even, steepest, full_tilt, attempt_at)
      },
    )
  }

  nudge_if_near(job, count, nearest)
}

fn nudge_if_near(job: Job, count: Int, start: Attempt) -> Attempt {
  require 1 <= count <= drafting.most_passes(job)
  proved require rules.ends_on_side(job, count) and is_sound(job, start)

  claim is_sound(job, result)

  if miss_c(job, start) <= max_nudged_c { nudge(job, count, start) } else { start }
}

// Looks for the wait that's needed by the passes that were balanced for it.
fn balance_with_wait(
  job: Job,
  count: Int,
  tilt: F64,
  after: Int,
  roughing: [Thickness] = [],
) -> Attempt {
  require 0 <= after < count <= drafting.most_passes(job)

  claim if rules.ends_on_side(job, count) { is_sound(job, result) }

  var nearest = Attempt.too_thick
  var too_short = -1, too_long = hold.longest_s(job, after) + 1, seconds = 0
  while too_long - too_short > 1 {
    attempt = balance(job, count, tilt, Wait { after, seconds }, roughing)
    :rolled(passes, _) = attempt else {
      if seconds == 0 { return attempt }
      too_long = seconds
      seconds = (too_short + too_long) / 2
      continue
    }

    nearest = nearer(job, nearest, retimed(job, attempt))
    needed = hold.shortest_s(job, passes, after)
    if needed == seconds { break }
    if needed > seconds { too_short = seconds } else { too_long = seconds }
    seconds = if too_short < needed < too_long { needed } else { (too_short + too_long) / 2 }
  }

  nearest
}

// Gives an attempt the shortest wait for its thicknesses. The colder steel may keep a pass from
// going as thin as it did, and then the wait is worked out again.
fn retimed(job: Job, start: Attempt) -> Attempt {
  claim if is_sound(job, start) { is_sound(job, result) }

  var attempt = copy start
  while copy attempt is :rolled(passes, wait) {
    needed = Wait { ..wait, seconds: hold.shortest_s(job, passes, wait.after) }
    if needed == wait { break }
    attempt = roll_to(job, exits_of(passes), needed)
  }

  attempt
}
