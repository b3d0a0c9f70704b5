// What the metallurgist gives: the slab, the plate that's ordered, the steel and the mill.
//
// The ranges are far wider than any hot mill's. They catch a wrong unit, and keep the model finite.

import json { Json }
import ./strength { Celsius }

// The most that a job may give as `max_s`.
pub const longest_wait_s = 3600

// Thicknesses are exact, to the micron, so that gauge steps add up with no rounding.
pub type Millimeters = Decimal(3)
pub type Thickness = Millimeters where 0.001 <= it <= 2000, "must be 0.001 to 2000"

type Length = F64 where 10.0 <= it <= 1e6, "must be 10 to 1000000"
type Rating = F64 where 0.001 <= it <= 1e9, "must be 0.001 to 1000000000"
type Fraction = F64 where 0.01 <= it <= 1.0, "must be 0.01 to 1"
type Speed = F64 where 0.01 <= it <= 100.0, "must be 0.01 to 100"
type Pause = F64 where 0.0 <= it <= 3600.0, "must be 0 to 3600"
type Modulus = F64 where 10.0 <= it <= 1000.0, "must be 10 to 1000"
type Transfer = F64 where 0.0 <= it <= 1000.0, "must be 0 to 1000"
type Density = F64 where 1000.0 <= it <= 25_000.0, "must be 1000 to 25000"
type SpecificHeat = F64 where 100.0 <= it <= 5000.0, "must be 100 to 5000"
type LongestWait = Int where 1 <= it <= longest_wait_s, "must be 1 to 3600"
pub type TimerStep = Int where 1 <= it <= 60, "must be 1 to 60"
type Percent = Int where 1 <= it <= 99, "must be 1 to 99"

// The slab starts on the furnace side, and each pass carries it across.
pub type Side = furnace | runout

pub fn side_after(passes: Int) -> Side {
  if passes % 2 == 0 { :furnace } else { :runout }
}

// The slab as it enters the first pass.
pub data Slab {
  thickness_mm: Thickness,
  width_mm: Length,
  length_mm: Length,
  temperature_c: Celsius,
}

// The plate as it leaves the last pass.
pub data Plate { thickness_mm: Thickness, side: Side, finish_min_c: Celsius, finish_max_c: Celsius }
  where finish_min_c < finish_max_c, "needs finish_min_c to be below finish_max_c"

pub fn Plate.accepts(self, finish_c: F64) -> Bool { @finish_min_c <= finish_c <= @finish_max_c }

pub data Steel {
  strength: strength.Table,
  density_kg_per_m3: Density = 7600.0,
  specific_heat_j_per_kg_k: SpecificHeat = 650.0,
  emissivity: Fraction = 0.8,
}

pub data Mill {
  roll_diameter_mm: Length,
  max_force_kn: Rating,
  max_torque_knm: Rating,  // of both rolls together
  stiffness_kn_per_mm: Rating,
  gauge_step_mm: Thickness,
  friction: Fraction = 0.3,
  speed_m_per_s: Speed = 2.5,
  reversal_s: Pause = 6.0,
  roll_modulus_gpa: Modulus = 200.0,
  roll_temperature_c: Celsius = 60.0,
  roll_heat_transfer_kw_per_m2_k: Transfer = 15.0,
}

// Controlled rolling has two stages. Roughing passes enter at or above `rough_min_c`, and finishing
// passes at or below `resume_max_c`.
pub data Controlled { rough_min_c: Celsius, resume_max_c: Celsius, min_reduction_percent: Percent }
  where rough_min_c > resume_max_c, "needs rough_min_c to be above resume_max_c"

// The plate may wait once between two passes, on `side` if that's given. The wait is set on a timer
// that counts in steps of `step_s`.
pub data Hold {
  max_s: LongestWait,
  step_s: TimerStep = 1,
  side: Side? = none,
  controlled: Controlled? = none,
}

pub data Job { slab: Slab, plate: Plate, steel: Steel, mill: Mill, hold: Hold? = none }
  where plate.thickness_mm < slab.thickness_mm, "the plate must be thinner than the slab",
    plate.thickness_mm.units % mill.gauge_step_mm.units == 0,
    "the plate's thickness must be a whole number of gauge steps",
    steel.strength.coldest_c() <= slab.temperature_c <= steel.strength.hottest_c(),
    "the strength table must cover the slab's temperature",
    not (hold?.controlled is some(stages) and stages.rough_min_c > slab.temperature_c),
    "rough_min_c must be no higher than the slab's temperature"

pub fn Job.stages(self) -> Controlled? { @hold?.controlled }
pub fn Job.step_s(self) -> TimerStep { @hold?.step_s else 1 }

// A null is refused, as it is for every other setting.
pub Job is Json { null_is_none = false }
pub Hold is Json { null_is_none = false }

// Unknown names are refused, so that a misspelled setting can't fall back on its default.
pub fn read(source: [u8]) -> Job { json.decode_strict<Job>(source, accepts_non_finite: false) }

pub fn Mill.roll_radius_mm(self) -> F64 { @roll_diameter_mm / 2.0 }
