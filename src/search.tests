// What `plan` gives for any job, and how it chooses between the searches.

import ./job { Millimeters, Side }
import ./planned { checked_plan, expect_true_passes, load_spread }
import ./refusals { expect_true_reason }
import ./rivals
import ./samples { job_with }

type PlateSteps = Int where 4 <= it <= 400
type Reduction = Int where 1 <= it <= 6000  // in hundredths of the plate's thickness
type Meganewtons = Int where 25 <= it <= 100
type Hundredths = Int where 20 <= it <= 100
type Degrees = Int where 1 <= it <= 300

table Gauge | microns: Int {
  fine      | 50
  usual     | 100
  odd       | 254
  coarse    | 1000
}

data Order {
  gauge: Gauge,
  plate_steps: PlateSteps,
  reduction: Reduction,
  side: Side,
  force: Meganewtons,
  friction: Hundredths,
  below_slab: Degrees,
  window: Degrees,
}

fn Order.job(self) -> Job {
  plate = (@plate_steps + 5000 / @gauge.microns) * @gauge.microns
  slab = plate + min(plate * @reduction / 100, 300_000)
  var given = job_with(
    slab_mm: Millimeters.units(slab),
    plate_mm: Millimeters.units(plate),
    gauge_mm: Millimeters.units(@gauge.microns),
  )
  given.mill.max_force_kn = 1000.0 * F64(@force)
  given.mill.friction = F64(@friction) / 100.0
  low_c = 1150.0 - F64(@below_slab)
  job_with(given, side: @side, window_c: (low_c, low_c + F64(@window)))
}

// Each schedule is rolled again from its thicknesses alone. A refusal, or a number of passes, is
// set beside what steady reductions can do.
test "a schedule can be rolled again, and a refusal gives a true reason" (drawn: Order) {
  set_time_limit(120s)
  given = drawn.job()
  fewest = fewest_steady_passes(given)
  schedule = plan(given) catch miss {
    expect fewest is none
    expect_true_reason(given, refusals.explain(given, miss).cause)
    return
  }

  if fewest is some(count) { expect schedule.passes.size <= count }
  expect_true_passes(given, schedule.passes)
}

// Of the steady schedules that suit the order. The search may miss a window that's only grazed.
fn fewest_steady_passes(given: Job) -> Int? {
  List
    .filled_by(24, at => at + 1)
    .filter_map(count => rivals.steady(given, count))
    .filter(route => job.side_after(route.passes.size) == given.plate.side)
    .filter(route => route.finish_c() >= given.plate.finish_min_c + 2.5)
    .filter(route => route.finish_c() <= given.plate.finish_max_c - 2.5)
    .map(route => route.passes.size)
    .min()
}

test "a wait is preferred to a shifted load" {
  sample = job_with(window_c: (900.0, 1000.0), max_s: 900)
  schedule = checked_plan(sample)
  expect schedule.passes.size == 9
    and schedule.wait.place == :after(8)
    and schedule.wait.seconds > 0
  expect load_spread(sample, schedule.passes) < 0.05
}

test "a plate that isn't too hot gets the schedule that it would without a hold" {
  sample = job_with(window_c: (each(880.0, 1030.0), 1050.0))
  expect plan(job_with(sample, max_s: 900)) == Schedule { ..plan(sample), method: :with_hold }
}

// Only the sweep finds these.
test "a hold that's no use doesn't cost a pass or the schedule" {
  set_time_limit(120s)
  (sample, count) = each(
    (
      job_with(slab_mm: 220, plate_mm: 7, gauge_mm: 1, side: :furnace, window_c: (830.0, 870.0)),
      10,
    ),
    (
      job_with(slab_mm: 200, plate_mm: 6, gauge_mm: 1, side: :furnace, window_c: (750.0, 790.0)),
      10,
    ),
  )
  expect plan(job_with(sample, max_s: 1)).passes.size == count
}

test "a timer that's no use doesn't cost a pass or the schedule" {
  sample = job_with(window_c: (900.0, 1000.0))
  schedule = checked_plan(job_with(sample, max_s: 59, step_s: 60))
  expect schedule.passes.size == plan(sample).passes.size and schedule.wait.seconds == 0
}
