// Plans generated jobs, and rolls each schedule again from its thicknesses alone. A refusal,
// or a number of passes, is set beside what steady reductions can do.
import ./attempts { finish_c }
import ./helpers { exits_of, replayed }
import ./job { Millimeters, Side }
import ./refusals { Cause }
import ./rivals
import ./samples
import ./search
import ./limits

type PlateSteps = Int where 4 <= it <= 400
type Reduction = Int where 1 <= it <= 6000  // in hundredths of the plate's thickness
type Meganewtons = Int where 25 <= it <= 100
type Hundredths = Int where 20 <= it <= 100
type Degrees = Int where 1 <= it <= 300

table Gauge | microns: Int {
  fine      | 50
  usual     | 100
  odd       | 254
  coarse    | 1000
}

data Order {
  gauge: Gauge,
  plate_steps: PlateSteps,
  reduction: Reduction,
  side: Side,
  force: Meganewtons,
  friction: Hundredths,
  below_slab: Degrees,
  window: Degrees,
}

fn Order.job(self) -> Job {
  plate = (@plate_steps + 5000 / @gauge.microns) * @gauge.microns
  slab = plate + min(plate * @reduction / 100, 300_000)
  var given = samples.order(
    Millimeters.units(slab),
    Millimeters.units(plate),
    Millimeters.units(@gauge.microns),
  )
  given.mill.max_force_kn = 1000.0 * F64(@force)
  given.mill.friction = F64(@friction) / 100.0
  low_c = 1150.0 - F64(@below_slab)
  samples.finishing(given, @side, low_c, low_c + F64(@window))
}

test "a schedule can be rolled again, and a refusal gives a true reason" (order: Order) {
  set_time_limit(120s)
  given = order.job()
  fewest = fewest_steady_passes(given)
  schedule = search.plan(given) catch miss {
    expect fewest is none
    expect_true_reason(given, refusals.explain(given, miss).cause)
    return
  }

  if fewest is some(count) { expect schedule.passes.size <= count }
  expect_true_passes(given, schedule.passes)
}

// Of the steady schedules that suit the order. The search may miss a window that's only grazed.
fn fewest_steady_passes(given: Job) -> Int? {
  List
    .filled_by(24, at => at + 1)
    .filter_map(count => rivals.steady(given, count))
    .filter(route => job.side_after(route.passes.size) == given.plate.side)
    .filter(route => route.finish_c() >= given.plate.finish_min_c + 2.5)
    .filter(route => route.finish_c() <= given.plate.finish_max_c - 2.5)
    .map(route => route.passes.size)
    .min()
}

fn expect_true_reason(given: Job, cause: Cause) {
  step_mm = given.mill.gauge_step_mm
  match cause {
    :too_hot(nearest, limit) => {
      expect_true_passes(given, nearest)
      expect finish_c(nearest) > given.plate.finish_max_c and limit == :no_hold
    }
    :too_cold(nearest, _) => {
      expect_true_passes(given, nearest)
      expect finish_c(nearest) < given.plate.finish_min_c
    }
    :blocked(block) => {
      exit_mm =
        Millimeters.units((block.stock.thickness_mm.units - 1) / step_mm.units * step_mm.units)
      lightest = pass.solve(given, block.stock, exit_mm)
      match block.obstacle {
        :unsettled => { expect lightest is none }
        :over(limit) => {
          expect lightest is some(next) and limits.load(given, next, limit) > 1.0
        }

        // No pass on this mill chills the steel by 50 °C.
        :colder_than_table => { expect block.stock.temperature_c < 750.0 + 50.0 }
        :colder_than_roughing(_) => panic("the job has no hold")
      }
    }
    :too_thin(_) | :finishing_below_table(_) | :too_hot_to_finish(..) =>
      panic("the job has no hold")
    :window_below_table => { expect given.plate.finish_max_c <= 750.0 }
    :wrong_side => {
      expect given.slab.thickness_mm - given.plate.thickness_mm <= step_mm
      expect given.plate.side == :furnace
    }
  }
}

// The passes reach the order, and are what their thicknesses give.
fn expect_true_passes(given: Job, passes: [Pass]) {
  expect job.side_after(passes.size) == given.plate.side
  expect passes[passes.size - 1].exit_mm == given.plate.thickness_mm
  expect replayed(given, exits_of(passes)) is some(again) and again == passes
  for planned in passes {
    expect planned.force_kn > 0.0 and planned.torque_knm > 0.0 and planned.gap_mm() >= 0.0
    expect planned.flattened_radius_mm > 500.0 and limits.peak_load(given, planned) <= 1.0
  }
}
