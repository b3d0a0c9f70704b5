// Plans generated jobs, and rolls each schedule again from its thicknesses alone.
import ./job { Millimeters, Side }
import ./samples
import ./search

type PlateSteps = Int where 4 <= it <= 400
type Reduction = Int where 1 <= it <= 6000  // in hundredths of the plate's thickness
type Meganewtons = Int where 25 <= it <= 100
type Hundredths = Int where 20 <= it <= 100
type Degrees = Int where 1 <= it <= 300

table Gauge | microns: Int {
  fine      | 50
  usual     | 100
  odd       | 254
  coarse    | 1000
}

data Order {
  gauge: Gauge,
  plate_steps: PlateSteps,
  reduction: Reduction,
  side: Side,
  force: Meganewtons,
  friction: Hundredths,
  below_slab: Degrees,
  window: Degrees,
}

fn Order.job(self) -> Job {
  plate = (@plate_steps + 5000 / @gauge.microns) * @gauge.microns
  slab = plate + min(plate * @reduction / 100, 300_000)
  var given = samples.order(
    Millimeters.units(slab),
    Millimeters.units(plate),
    Millimeters.units(@gauge.microns),
  )
  given.mill.max_force_kn = 1000.0 * F64(@force)
  given.mill.friction = F64(@friction) / 100.0
  low_c = 1150.0 - F64(@below_slab)
  samples.finishing(given, @side, low_c, low_c + F64(@window))
}

test "a schedule's numbers are those of rolling the slab to its thicknesses" (order: Order) {
  set_time_limit(120s)
  given = order.job()
  schedule = search.plan(given) catch _ { return }
  var stock = pass.slab_stock(given)
  for planned in schedule.passes {
    expect pass.solve(given, stock, planned.exit_mm) == planned
    expect planned.force_kn > 0.0 and planned.torque_knm > 0.0 and planned.gap_mm() >= 0.0
    expect planned.flattened_radius_mm > 500.0 and limits.peak_load(given, planned) <= 1.0
    stock = planned.next_stock(given)
  }
}
