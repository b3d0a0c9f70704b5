// How the steel's temperature changes. There's one temperature, the mean through the thickness.

import ./job { Job }
import ./rules

const air_c = 25.0
const convection_w_per_m2_k = 15.0
const stefan_boltzmann = 5.670374e-8
const zero_c_in_kelvin = 273.15

// This many steps put the cooling between two passes within about 0.01 °C of the exact answer, or
// 0.1 °C for thin plate that waits for minutes.
const cooling_steps = 64

// The time from the middle of the plate leaving one pass until it enters the next: the tail half
// runs out, the mill reverses, and that half runs back in. The plate keeps its width and volume.
pub fn seconds_between_passes(job: Job, thickness_mm: F64) -> F64 {
  length_m = job.slab.length_mm / 1000.0 * F64(job.slab.thickness_mm) / thickness_mm
  job.mill.reversal_s + length_m / job.mill.speed_m_per_s
}

// The temperature after radiation and convection from both faces and both edges.
pub fn after_air(job: Job, thickness_mm: F64, start_c: F64, seconds: F64) -> F64 {
  claim identical(result, rules.cooled_c(job, thickness_mm, start_c, seconds, 64))

  area_per_volume = 2000.0 / thickness_mm + 2000.0 / job.slab.width_mm
  exposure = area_per_volume * seconds / F64(cooling_steps) / heat_capacity(job)

  // Each step is an exponential decay, so even thin steel in a long wait can't overshoot the air.
  var temperature_c = start_c
  for step in 0..cooling_steps {
    invariant identical(temperature_c, rules.cooled_c(job, thickness_mm, start_c, seconds, step))

    halfway_c = decay(temperature_c, air_c, air_transfer(job, temperature_c) * exposure / 2.0)
    temperature_c = decay(temperature_c, air_c, air_transfer(job, halfway_c) * exposure)
  }

  temperature_c
}

// The temperature on leaving the rolls, which chill the steel while their work heats it.
pub fn after_bite(
  job: Job,
  mean_thickness_mm: F64,
  arc_mm: F64,
  entry_c: F64,
  work_mpa: F64,
) -> F64 {
  mill = job.mill
  contact_s = arc_mm / 1000.0 / mill.speed_m_per_s
  exposure = 2000.0 / mean_thickness_mm * contact_s / heat_capacity(job)
  transfer = mill.roll_heat_transfer_kw_per_m2_k * 1000.0
  decay(entry_c, mill.roll_temperature_c, transfer * exposure) + gain_c(job, work_mpa)
}

// How much the work of rolling heats the steel, for an amount in MJ/m³.
pub fn gain_c(job: Job, work_mpa: F64) -> F64 { work_mpa * 1e6 / heat_capacity(job) }

// In J/(m³ K).
fn heat_capacity(job: Job) -> F64 {
  job.steel.density_kg_per_m3 * job.steel.specific_heat_j_per_kg_k
}

// The heat lost to the air for each degree above it, in W/(m² K).
fn air_transfer(job: Job, temperature_c: F64) -> F64 {
  steel = temperature_c + zero_c_in_kelvin
  air = air_c + zero_c_in_kelvin
  radiation = job.steel.emissivity * stefan_boltzmann * (steel * steel + air * air) * (steel + air)
  radiation + convection_w_per_m2_k
}

fn decay(from_c: F64, toward_c: F64, time_constants: F64) -> F64 {
  toward_c + (from_c - toward_c) * (-time_constants).exp()
}
