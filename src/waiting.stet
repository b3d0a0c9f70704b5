// Searches for a schedule in which the plate may wait, as late as it can.
//
// The wait and the thicknesses depend on each other: a longer wait makes the passes after it
// lighter, which leaves the plate thinner while it waits. Every attempt here has the shortest wait
// for its own thicknesses, so one that's too hot has waited for as long as it may.

part of search

// The search gives up once this many numbers of passes weren't too few, and yet missed the window.
const max_missed_counts = 4

// Single steps aren't tried on an attempt that's further than this from the window.
const max_nudged_c = 10.0

// Returns the first attempt that finishes inside the window, or else the one that came nearest.
fn nearest_with_wait(job: Job) -> Attempt {
  claim is_sound(job, result)

  var nearest = Attempt.too_thick, misses = 0
  for count in counts.first(
    job,
    passes => is_too_few_with_wait(job, passes),
  )..=drafting.most_passes(job) by 2 {
    nearest = nearer(job, nearest, waiting_late(job, count))
    if judge(job, nearest) == :inside { break }
    if not is_too_few_with_wait(job, count) { misses += 1 }
    if misses == max_missed_counts { break }
  }

  nearest
}

fn is_too_few_with_wait(job: Job, count: Int) -> Bool {
  require 1 <= count <= drafting.most_passes(job)

  // A wait that's rounded up makes the steel harder than it has to be.
  (exact, after) = (by_the_second(job), hold.latest_place(job, count))
  heaviest = heaviest_with_wait(exact, count, after)
  counts.are_too_few(job, heaviest, () => balance_with_wait(exact, count, 0.0, after))
}

// A step of the timer cools thick plate less. So if the steps are all that's wrong with the latest
// place, this tries the earlier ones.
fn waiting_late(job: Job, count: Int) -> Attempt {
  require 1 <= count <= drafting.most_passes(job)
  proved require rules.ends_on_side(job, count)

  claim is_sound(job, result)

  latest = hold.latest_place(job, count)
  nearest = on_timer(job, timed => shifted(timed, count, :whole(latest)))
  if job.step_s() == 1 or judge(job, nearest) == :inside { return nearest }

  for after in reverse 1..latest {
    if not hold.is_place(job, after) { continue }
    if judge(job, shifted(by_the_second(job), count, :whole(after))) != :inside { break }

    earlier = on_timer(job, timed => shifted(timed, count, :whole(after)))
    if judge(job, earlier) == :inside { return earlier }
  }

  nearest
}

// The passes over which the load is tilted. `after` is how many come before the wait.
type Scope =
  | whole(after: Int)
  | roughing(stages: Controlled, after: Int, down_to_step: Int)  // Finishing has an even load.
  | finishing(roughing: List<Pass>)

fn tilted(job: Job, count: Int, scope: Scope, tilt: F64) -> Attempt {
  claim if rules.ends_on_side(job, count) { is_sound(job, result) }

  match scope {
    :whole(after) => balance_with_wait(job, count, tilt, after)
    :finishing(roughing) => balance_with_wait(job, count, tilt, roughing.size, roughing)
    :roughing(stages, after, step) => match roughed(job, stages, after, step, tilt) {
      :too_thick => :too_thick
      :blocked(block) => :blocked(block)
      :rolled(roughing, _) => balance_with_wait(job, count, 0.0, after, roughing)
    }
  }
}

// Tries an even load, and shifts it if that misses the window.
fn shifted(job: Job, count: Int, scope: Scope) -> Attempt {
  require 1 <= count <= drafting.most_passes(job)
  proved require rules.ends_on_side(job, count)

  claim is_sound(job, result)

  even = tilted(job, count, scope, 0.0)

  // One step of the timer can take thin plate across a narrow window, and single gauge
  // steps mend that best.
  is_cold = judge(job, even) == :too_cold
  var nearest = if is_cold { nudge_if_near(job, count, even) } else { even }

  // Lighter last passes heat the plate less, so it needn't wait until it's as cold and hard. That
  // can help whatever is wrong.
  full_tilts: List<F64> = if is_cold { [-1.0, 1.0] } else { [1.0] }
  for full_tilt in full_tilts {
    if judge(job, nearest) == :inside { break }

    steepest = tilted(job, count, scope, full_tilt)
    verdict = judge(job, steepest)
    nearest = nearer(job, nearest, steepest)
    if verdict != :too_thick and verdict != judge(job, even) {
      least = least_tilt(job, even, steepest, full_tilt, tilt => tilted(job, count, scope, tilt))
      nearest = nearer(job, nearest, least)
    }
  }

  nudge_if_near(job, count, nearest)
}

fn nudge_if_near(job: Job, count: Int, start: Attempt) -> Attempt {
  require 1 <= count <= drafting.most_passes(job)
  proved require rules.ends_on_side(job, count) and is_sound(job, start)

  claim is_sound(job, result)

  if miss_c(job, start) > max_nudged_c { return start }
  nudge(job, count, start, moved => retimed(job, moved))
}

fn balance_with_wait(
  job: Job,
  count: Int,
  tilt: F64,
  after: Int,
  roughing: [Pass] = [],
) -> Attempt {
  require 0 <= after < count <= drafting.most_passes(job)

  claim if rules.ends_on_side(job, count) { is_sound(job, result) }

  settle_wait(job, after, roughing, wait => balance(job, count, tilt, wait, roughing))
}

fn heaviest_with_wait(job: Job, count: Int, after: Int, roughing: [Pass] = []) -> Attempt {
  require 0 <= after < count <= drafting.most_passes(job)

  claim if rules.ends_on_side(job, count) { is_sound(job, result) }

  settle_wait(job, after, roughing, wait => tilting.heaviest(job, count, wait, roughing))
}

// Looks for the wait that's needed by the passes that were planned for it. If the steel can't be
// rolled once it's cool enough, this gives what stopped it after the shortest such wait.
fn settle_wait(
  job: Job,
  after: Int,
  roughing: [Pass],
  attempt_with: fn(Wait) -> Attempt,
) -> Attempt {
  var nearest = Attempt.too_thick, stopped = Attempt.too_thick
  step_s = job.step_s()
  var steps = hold.resuming_s(job, roughing) / step_s
  var too_short = steps - 1, too_long = hold.longest_s(job, after) / step_s + 1
  while too_long - too_short > 1 {
    attempt = attempt_with(Wait { after, seconds: steps * step_s })
    :rolled(passes, _) = attempt else {
      stopped = attempt
      too_long = steps
      steps = (too_short + too_long) / 2
      continue
    }

    nearest = nearer(job, nearest, retimed(job, attempt))
    needed = hold.shortest_s(job, passes, after) / step_s
    if needed == steps { break }
    if needed > steps { too_short = steps } else { too_long = steps }
    steps = if too_short < needed < too_long { needed } else { (too_short + too_long) / 2 }
  }

  if nearest is :rolled(..) { nearest } else { stopped }
}

// Gives an attempt the shortest wait for its thicknesses. The colder steel may keep a pass from
// going as thin as it did, and then the wait is worked out again.
fn retimed(job: Job, start: Attempt) -> Attempt {
  claim if is_sound(job, start) { is_sound(job, result) }

  var attempt = copy start
  while copy attempt is :rolled(passes, wait) {
    needed = Wait { ..wait, seconds: hold.shortest_s(job, passes, wait.after) }
    if needed == wait { break }
    attempt = drafting.roll_to(job, passes.map(rolled => rolled.exit_mm), needed)
  }

  attempt
}
