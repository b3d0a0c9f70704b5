// Searches for a schedule in two stages: roughing while the steel is hot, and finishing once it has
// cooled.
//
// Roughing gets as many of the passes as it can, and goes as thin as the reduction allows, which is
// where the plate cools soonest. It's balanced as an order of its own, and finishing follows it.
// survey.stet then looks for what that misses.

import ./attempts { Attempt, Block, is_schedule, is_sound, judge, nearer }
import ./bisect
import ./counts
import ./drafting
import ./estimates { EstimateCache }
import ./gauge
import ./hold
import ./job { Controlled, Job, Plate }
import ./pass { Pass, Stock }
import ./rules
import ./settling { balance_with_wait, heaviest_with_wait }
import ./survey { shortened, started_later }
import ./tilting { balance, tilt_halvings }
import ./timer

// For each number of passes, only this many of the latest places to start finishing are tried. The
// earlier ones have more cold passes, and so do no better.
const max_splits = 3

// The search gives up once this many numbers of passes have had a split to try, and none served.
const max_split_counts = 4

// The result's attempt is the best that keeps every rule, if any was found.
pub fn closest_attempt(job: Job, stages: Controlled) -> Closest {
  claim is_sound(job, result.attempt)

  tilted = closest_by_tilting(job, stages)
  var cache = EstimateCache()
  shortest = shortened(job, stages, tilted.attempt, edit cache) else return tilted
  Closest { attempt: started_later(job, stages, shortest, edit cache) }
}

// Whether `closest_attempt` would find a schedule. This stops at the first, so it's quicker.
pub fn has_schedule(job: Job, stages: Controlled) -> Bool {
  var cache = EstimateCache()
  is_schedule(job, closest_by_tilting(job, stages).attempt)
    or shortened(job, stages, none, edit cache) is not none
}

fn closest_by_tilting(job: Job, stages: Controlled) -> Closest {
  claim is_sound(job, result.attempt)

  // Where the plate waits isn't known yet, so only the thickness can tell that passes are too few.
  first = counts.first(job, count => tilting.heaviest(job, count) is :too_thick)
  var closest = Closest {}, split_counts = 0, roughings = Roughings {}
  for count in first..=drafting.most_passes(job) by 2 {
    roughings.extend_below(job, stages, count, edit closest)
    if roughings.usable.is_empty() and roughings.is_complete(job, stages) { break }

    // If the heaviest passes leave the plate too thick or too hot, so do any others.
    var splits = List<Split>()
    for coldest in reverse roughings.usable {
      if splits.size == max_splits { break }

      heaviest = heaviest_with_wait(job, count, :between_stages(coldest.size), coldest)
      closest.consider(job, heaviest)
      if judge(job, heaviest) is :inside | :too_cold {
        splits.push(Split { stages, count, coldest })
      }
    }

    if nearest_split(job, splits) is some(attempt) {
      closest.consider(job, attempt)
      split_counts += 1
    }

    if is_schedule(job, closest.attempt) or split_counts == max_split_counts { break }
  }

  closest
}

// The nearest attempt that got past both of the stages' temperatures, and the last that each
// stopped.
pub data Closest {
  attempt: Attempt? = none,
  too_hot_to_finish: Stock? = none,  // after waiting for as long as it may
  too_cold_to_rough: Block? = none,
}

fn Closest.consider(edit self, job: Job, attempt: Attempt) {
  claim if is_sound(job, old @attempt) and is_sound(job, attempt) { is_sound(job, @attempt) }

  match attempt {
    :blocked(block) if block.obstacle is :colder_than_roughing(_) => @too_cold_to_rough = block
    :rolled(passes, wait) if hold.too_hot_to_finish(job, passes, wait.place) is some(hottest) => {
      @too_hot_to_finish = hottest.entry()
    }
    :rolled(passes, wait) if not hold.keeps_roughing(job, passes, wait.place) => {}
    else => @attempt = nearer(job, @attempt, attempt)
  }
}

// The thinnest and coldest roughing, for each number of passes after which the plate can cool
// enough to be finished.
data Roughings { usable: List<List<Pass>> = [], tried: Int = 0, too_cold: Int = 0 }

// Once roughing gets too cold on both sides of the mill, more passes leave it no thinner or cooler.
fn Roughings.is_complete(self, job: Job, stages: Controlled) -> Bool {
  @too_cold == 2 or @tried >= most_roughing(job, stages)
}

// Tells `closest` what stopped those that aren't usable.
fn Roughings.extend_below(
  edit self,
  job: Job,
  stages: Controlled,
  count: Int,
  edit closest: Closest,
) {
  claim if is_sound(job, old closest.attempt) { is_sound(job, closest.attempt) }

  while @tried + 1 < count and not @is_complete(job, stages) {
    @tried += 1
    var coldest = heaviest_roughing(job, stages, @tried)
    if coldest is not :rolled(..) {
      @too_cold += 1
      coldest = barely_hot_roughing(job, stages, @tried)
    }

    if coldest is :blocked(_) { closest.consider(job, coldest) }
    :rolled(passes, _) = coldest else continue
    stock = passes[@tried - 1].next_stock(job, hold.longest_s(job, :between_stages(@tried)))
    if stock.temperature_c <= stages.resume_max_c {
      @usable.push(passes)
    } else if hold.may_wait_after(job, @tried) {
      closest.too_hot_to_finish = stock
    }
  }
}

fn heaviest_roughing(job: Job, stages: Controlled, passes: Int) -> Attempt {
  step = bisect.least(
    gauge.thinnest_start(job, stages),
    gauge.thickest_after(job, passes),
    step => {
      tilting.heaviest(roughing_order(job, step), passes) is not :too_thick
    },
  )

  kept_hot(stages, tilting.heaviest(roughing_order(job, step), passes))
}

// Roughing whose last passes are the heaviest gets thinnest before it's too cold. If that has heat
// to spare, the load is moved forward until it has none.
fn barely_hot_roughing(job: Job, stages: Controlled, passes: Int) -> Attempt {
  step = bisect.least(
    gauge.thinnest_start(job, stages),
    gauge.thickest_after(job, passes),
    step => { roughed(job, stages, passes, step, -1.0) is :rolled(..) },
  )

  var coldest = roughed(job, stages, passes, step, -1.0), hot_enough = -1.0, too_much = 1.0
  for _ in 0..tilt_halvings {
    tilt = (hot_enough + too_much) / 2.0
    attempt = roughed(job, stages, passes, step, tilt)
    if attempt is :rolled(..) {
      coldest = attempt
      hot_enough = tilt
    } else {
      too_much = tilt
    }
  }

  coldest
}

// The roughing passes alone, down to a gauge step.
fn roughed(job: Job, stages: Controlled, passes: Int, step: Int, tilt: F64) -> Attempt {
  kept_hot(stages, balance(roughing_order(job, step), passes, tilt))
}

// Blocks roughing at the first pass that enters too cold.
fn kept_hot(stages: Controlled, roughing: Attempt) -> Attempt {
  :rolled(passes, _) = roughing else return roughing
  cold = passes.first_where(rolled => rolled.entry_c < stages.rough_min_c) else return roughing
  :blocked(Block { stock: cold.entry(), obstacle: :colder_than_roughing(stages.rough_min_c) })
}

// Of `count` passes, roughing has as many as `coldest`.
data Split { stages: Controlled, count: Int, coldest: List<Pass> }

fn Split.roughing_passes(self) -> Int { @coldest.size }

// An even load with any of the splits is better than a shifted one, and then the first is best.
// Returns none if there are no splits.
fn nearest_split(job: Job, splits: [Split]) -> Attempt? {
  proved require every split in splits { rules.ends_on_side(job, split.count) }

  claim is_sound(job, result)

  var evens = List<Attempt?>()
  for split in splits {
    invariant every done in evens { is_sound(job, done) }

    even = timer.fitted(job, timed => split.evened(timed)) else split.evened(job)
    if is_schedule(job, even) { return even }
    evens.push(even)
  }

  var nearest: Attempt? = none
  for at, split in splits {
    // What's planned for one setting of the timer is sound for the job itself.
    invariant is_sound(job, nearest)

    // Each of a timer's settings has an even load of its own to start from.
    attempt = timer.fitted(job, timed => split.shifted(timed, split.evened(timed)))
      else split.shifted(job, evens[at])
    nearest = nearer(job, nearest, attempt)
    if is_schedule(job, nearest) { break }
  }

  nearest
}

// If either stage gets too cold, finishing starts from thicker plate, which cools less. Returns
// none if no even roughing can be rolled.
fn Split.evened(self, job: Job) -> Attempt? {
  claim if rules.ends_on_side(job, @count) { is_sound(job, result) }

  var nearest: Attempt? = none
  _ = bisect.least(@lowest_step(job), gauge.thickest_after(job, @roughing_passes()) + 1, step => {
    :rolled(roughing, _) = roughed(job, @stages, @roughing_passes(), step, 0.0) else return false
    attempt = @finished(job, roughing, 0.0)
    nearest = nearer(job, nearest, attempt)
    judge(job, attempt) != :too_cold
  })

  nearest
}

// Shifts the load in roughing, unless the plate is already cool enough, and then in finishing.
fn Split.shifted(self, job: Job, even: Attempt?) -> Attempt {
  proved require rules.ends_on_side(job, @count) and is_sound(job, even)

  claim is_sound(job, result)

  nearest = if even is some(cold) and cold is :rolled(..) and judge(job, cold) == :too_cold {
    cold
  } else {
    nearer(job, even, settling.shifted(job, @count, tilt => @with_tilted_roughing(job, tilt)))
  }

  if is_schedule(job, nearest) { return nearest }

  roughing = if nearest is :rolled(passes, _) { passes[..@roughing_passes()] } else { @coldest[..] }
  nearer(job, nearest, settling.shifted(job, @count, tilt => @finished(job, roughing, tilt)))
}

// Roughing goes as thin as it can, and finishing has an even load.
fn Split.with_tilted_roughing(self, job: Job, tilt: F64) -> Attempt {
  claim if rules.ends_on_side(job, @count) { is_sound(job, result) }

  match roughed(job, @stages, @roughing_passes(), @lowest_step(job), tilt) {
    :too_thick => :too_thick
    :blocked(block) => :blocked(block)
    :rolled(roughing, _) => @finished(job, roughing, 0.0)
  }
}

// Keeps the thicknesses of `roughing`, and plans the wait and the passes that follow it.
fn Split.finished(self, job: Job, roughing: [Pass], tilt: F64) -> Attempt {
  claim if rules.ends_on_side(job, @count) { is_sound(job, result) }

  balance_with_wait(job, @count, tilt, :between_stages(@roughing_passes()), roughing)
}

// The thinnest that roughing can go, and still leave a gauge step for each finishing pass.
fn Split.lowest_step(self, job: Job) -> Int {
  max(
    gauge.step_at(job, @coldest[@roughing_passes() - 1].exit_mm),
    gauge.ordered_step(job) + @count - @roughing_passes(),
  )
}

fn roughing_order(job: Job, step: Int) -> Job {
  Job {
    ..job,
    plate: Plate { ..job.plate, thickness_mm: gauge.thickness_at(job, step) },
    hold: none,
  }
}

fn most_roughing(job: Job, stages: Controlled) -> Int {
  gauge.slab_step(job) - gauge.thinnest_start(job, stages)
}

// Whether the reduction leaves too few gauge steps for roughing to get to where the plate may wait.
pub fn is_too_thin(job: Job, stages: Controlled) -> Bool {
  most_roughing(job, stages) < if hold.may_wait_after(job, 1) { 1 } else { 2 }
}
