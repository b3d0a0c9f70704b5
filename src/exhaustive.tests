// Tries every way to roll a small job: every sequence of gauge steps, and with a hold every place
// for the wait. It shares the program's passes and limits, but none of its search.

import random { Rng }
import ./attempts { finish_c }
import ./helpers { drawn_batches, replayed }
import ./job { Controlled, Job, Millimeters, Thickness }
import ./limits
import ./pass { Pass, Stock }
import ./planned
import ./report
import ./samples { job_with }
import ./search
import ./tilting

// Jobs with no hold

type Ending { passes: Int, finish_c: F64 }

// Tries every sequence of gauge steps from `stock`, and returns how each one that can be rolled
// ends.
fn every_ending(given: Job, stock: Stock, passes: Int) -> List<Ending> {
  var endings = List<Ending>(), exit_mm = given.plate.thickness_mm
  while exit_mm < stock.thickness_mm {
    if pass.solve(given, stock, exit_mm) is some(next)
        and limits.exceeded(given, next) is none
        and limits.is_warm_enough(given, next) {
      if exit_mm == given.plate.thickness_mm {
        endings.push(Ending { passes: passes + 1, finish_c: next.exit_c })
      } else {
        endings.append(every_ending(given, next.next_stock(given), passes + 1))
      }
    }

    exit_mm += given.mill.gauge_step_mm
  }

  endings
}

// The search doesn't promise this for every job, so the jobs are a fixed sample.
test "with no hold, it finds as few passes as trying every sequence does" {
  set_time_limit(120s)
  var rng = random.new(1), compared = 0
  for _ in 0..100 {
    step = [100, 500, 1000, 2000, 4000][rng.below(5)]
    plate = (5000 + rng.below(30_000)) / step * step
    slab = plate + step * (5 + rng.below(6))
    var given = job_with(
      slab_mm: Millimeters.units(slab),
      plate_mm: Millimeters.units(plate),
      gauge_mm: Millimeters.units(step),
    )
    given.slab.length_mm = 3000.0 + F64(rng.below(20_000))
    given.mill.max_force_kn = 12_000.0 + F64(rng.below(30_000))

    // The window is 5 °C wide, around a finish that's known to be possible.
    endings = every_ending(given, pass.slab_stock(given), 0)
    known = rng.choice(endings) else continue
    low_c = known.finish_c - 5.0 * rng.float()
    fewest = endings
      .filter(ending => ending.passes % 2 == known.passes % 2)
      .filter(ending => low_c <= ending.finish_c <= low_c + 5.0)
      .map(ending => ending.passes)
      .min()
    expect search.plan(
      job_with(given, side: job.side_after(known.passes), window_c: (low_c, low_c + 5.0))
    ).passes.size == fewest
    compared += 1
  }

  expect compared >= 80
}

// Plans a job, and checks the line above its table against as many even passes.
fn expect_explained(given: Job) {
  schedule = search.plan(given)
  line = Text(report.schedule_text(given, schedule).lines()[2])
  match tilting.balance(given, schedule.passes.size, 0.0) {
    :too_thick => { expect line.ends_with("too thick.") }
    :blocked(_) => { expect line.ends_with("too cold.") }
    :rolled(even, _) => {
      expect line.ends_with("too hot.") == (finish_c(even) > given.plate.finish_max_c)
      expect line.ends_with("too cold.") == (finish_c(even) < given.plate.finish_min_c)
      expect line.ends_with("an even load.") == (schedule.passes == even)
    }
  }
}

// Thin, cool plate has its passes near the limits, and its finishes come in clusters.
test "on a coarse gauge, a window that some sequence finishes well inside is planned and explained" {
  set_time_limit(480s)
  cases = drawn_batches(seed: 5, count: 300, (edit rng, _) => {
    var given = job_with(
      slab_mm: Millimeters(rng.between(16, 20)),
      plate_mm: Millimeters(rng.between(5, 7)),
      gauge_mm: 1,
    )
    given.slab.length_mm = samples.between(edit rng, 5000.0, 30_000.0)
    given.slab.temperature_c = samples.between(edit rng, 1000.0, 1150.0)
    given.mill.max_force_kn = samples.between(edit rng, 25_000.0, 45_000.0)

    var windows = Set<(job.Side, Int)>()
    for ending in every_ending(given, pass.slab_stock(given), 0) {
      degree = ending.finish_c.to_int_clamped(0, 1600)
      if 1 <= degree % 10 <= 8 {
        _ = windows.add((job.side_after(ending.passes), degree / 10 * 10))
      }
    }

    windows.map(
      ((side, low_c)) => job_with(given, side: side, window_c: (F64(low_c), F64(low_c + 10)))
    )
  })

  for given in cases { expect_explained(given) }
}

// Jobs with a hold

// Every way down the gauge steps that ends on the right side.
fn every_sequence(given: Job) -> List<List<Thickness>> {
  var sequences: List<List<Thickness>> = [[given.plate.thickness_mm]]
  var step_mm = given.plate.thickness_mm + given.mill.gauge_step_mm
  while step_mm < given.slab.thickness_mm {
    sequences.append(sequences.map(exits => [Thickness(step_mm)] + exits))
    step_mm += given.mill.gauge_step_mm
  }

  sequences.filter(exits => job.side_after(exits.size) == given.plate.side)
}

// The fewest passes that suit the job, if any do.
fn fewest_passes(given: Job) -> Int? {
  every_sequence(given)
    .sorted_by(exits => exits.size)
    .first_where(
      exits => List
        .filled_by(exits.size, after => after)
        .any(after => can_suit(given, exits, after))
    )?.size
}

// Tries the shortest wait after `after` passes that doesn't leave the plate too hot.
fn can_suit(given: Job, exits: [Thickness], after: Int) -> Bool {
  hold = given.hold else panic("the job should have a hold")
  may_wait = after > 0 and (hold.side is none or hold.side == job.side_after(after))
  waits = List
    .filled_by(if may_wait { hold.max_s + 1 } else { 1 }, seconds => seconds)
    .filter(seconds => seconds % hold.step_s == 0)
  shortest = waits.partition_point(seconds => {
    replayed(given, exits, after, seconds) is some(passes) and is_too_hot(given, passes, after)
  })

  if shortest == waits.size { return false }
  passes = replayed(given, exits, after, waits[shortest]) else return false
  if passes[passes.size - 1].exit_c < given.plate.finish_min_c { return false }

  stages = hold.controlled else return true
  after > 0
    and passes[..after].all(done => done.entry_c >= stages.rough_min_c)
    and given.plate.thickness_mm * 100 <= exits[after - 1] * (100 - stages.min_reduction_percent)
}

fn is_too_hot(given: Job, passes: [Pass], after: Int) -> Bool {
  if passes[passes.size - 1].exit_c > given.plate.finish_max_c { return true }
  given.stages() is some(stages) and passes[after..].any(done => done.entry_c > stages.resume_max_c)
}

// A job of up to eight gauge steps, which may or may not be possible.
fn small_job(is_controlled: Bool, edit rng: Rng) -> Job {
  step = [1000, 2000, 5000, 10_000][rng.below(4)]
  plate = step * rng.between(4, 12)
  slab = plate + step * rng.between(2, 8)
  var given = job_with(
    slab_mm: Millimeters.units(slab),
    plate_mm: Millimeters.units(plate),
    gauge_mm: Millimeters.units(step),
  )
  given.mill.max_force_kn = samples.between(edit rng, 25_000.0, 60_000.0)
  low_c = samples.between(edit rng, 780.0, 1000.0)
  given = job_with(
    given,
    side: job.Side.all[rng.below(2)],
    window_c: (low_c, low_c + samples.between(edit rng, 5.0, 60.0)),
  )

  // Steel cools by about 50 °C if it waits a second for each millimeter.
  max_s = 1 + rng.below(10 * plate / 1000)
  given = job_with(
    given,
    max_s: max_s,
    wait_side: [none, none, some(job.Side.furnace), some(job.Side.runout)][rng.below(4)],
  )
  if not is_controlled { return given }

  resume_max_c = low_c + samples.between(edit rng, 0.0, 100.0)
  rough_min_c = samples.between(edit rng, resume_max_c + 1.0, 1150.0)
  job_with(given, controlled: Controlled {
    rough_min_c,
    resume_max_c,
    min_reduction_percent: rng.between(1, 40),
  })
}

// The search doesn't promise this for every job, so the jobs are a fixed sample.
test "with a hold, it finds as few passes and as late a wait as trying everything does" {
  set_time_limit(480s)
  is_controlled = each(false, true)
  (has_timer, seed, least_possible) = each((false, 8, 30), (true, 10, 20))
  var rng = random.new(seed), possible = 0
  for _ in 0..150 {
    var given = small_job(is_controlled, edit rng)
    if has_timer {
      given = job_with(given, step_s: [5, 10, 15, 30, 60][rng.below(5)])
    }

    if fewest_passes(given) is some(fewest) {
      schedule = planned.checked_plan(given)
      expect schedule.passes.size == fewest
      if schedule.wait.seconds > 0 and not is_controlled {
        expect_no_later_wait(given, fewest, planned.passes_before(schedule.wait))
      }

      possible += 1
    } else {
      expect search.plan(given) fails _
    }
  }

  expect least_possible <= possible <= 120
}

fn expect_no_later_wait(given: Job, count: Int, after: Int) {
  for exits in every_sequence(given).filter(sequence => sequence.size == count) {
    for later in after + 1..count { expect not can_suit(given, exits, later) }
  }
}
