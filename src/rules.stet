// The rules in NOTES.md that are proved of every schedule.
//
// They spell out their own formulas, and don't call the code that they judge, so that a slip there
// can't change them too. Keep them apart, however alike they look.

import math { pi }
import ./hold { Place, Wait }
import ./job { Job }
import ./pass { Pass }

// Each pass takes the steel from where the last one left it, starting with the slab, and thins it.
pub spec fn thins_from_slab(job: Job, passes: [Pass]) -> Bool {
  every i in 0..passes.size {
    passes[i].entry_mm == (if i == 0 { job.slab.thickness_mm } else { passes[i - 1].exit_mm })
      and passes[i].exit_mm < passes[i].entry_mm
  }
}

// The temperature at which the steel comes to the next pass, after those that are `done`.
pub spec fn arrives_at(job: Job, done: [Pass], wait: Wait, temperature_c: F64) -> Bool {
  if done.is_empty() { return identical(temperature_c, F64(job.slab.temperature_c)) }
  wait_s = match wait.place {
    :after(passes) | :between_stages(passes) if passes == done.size => wait.seconds
    else => 0
  }

  identical(temperature_c, returns_at_c(job, done[done.size - 1], wait_s))
}

// After a pass, the plate is in the air while its length runs by, the mill reverses and it waits.
pub spec fn returns_at_c(job: Job, pass: Pass, wait_s: Int) -> F64 {
  thickness_mm = F64(pass.exit_mm)
  length_m = job.slab.length_mm / 1000.0 * F64(job.slab.thickness_mm) / thickness_mm
  seconds = job.mill.reversal_s + length_m / job.mill.speed_m_per_s + F64(wait_s)
  cooled_c(job, thickness_mm, pass.exit_c, seconds, 64)
}

// The temperature after some 64ths of a wait. In each, the faces and edges lose heat to air at
// 25 °C, at the rate that holds halfway through it.
pub spec fn cooled_c(job: Job, thickness_mm: F64, start_c: F64, seconds: F64, steps: Int) -> F64 {
  if steps <= 0 { return start_c }
  before_c = cooled_c(job, thickness_mm, start_c, seconds, steps - 1)
  surface_per_m3 = 2000.0 / thickness_mm + 2000.0 / job.slab.width_mm
  joules_per_m3_k = job.steel.density_kg_per_m3 * job.steel.specific_heat_j_per_kg_k
  exposure = surface_per_m3 * seconds / 64.0 / joules_per_m3_k
  halfway_c = 25.0 + (before_c - 25.0) * (-(watts_per_m2_k(job, before_c) * exposure / 2.0)).exp()
  25.0 + (before_c - 25.0) * (-(watts_per_m2_k(job, halfway_c) * exposure)).exp()
}

// Radiation by Stefan and Boltzmann, for each degree above the air, and 15 more for convection.
spec fn watts_per_m2_k(job: Job, temperature_c: F64) -> F64 {
  (steel, air) = (temperature_c + 273.15, 25.0 + 273.15)
  job.steel.emissivity * 5.670374e-8 * (steel * steel + air * air) * (steel + air) + 15.0
}

// No wait between passes is left out of the cooling.
pub spec fn cools_from_slab(job: Job, passes: [Pass], wait: Wait) -> Bool {
  every i in 0..passes.size { arrives_at(job, passes[..i], wait, passes[i].entry_c) }
}

pub spec fn ends_as_ordered(job: Job, passes: [Pass]) -> Bool {
  passes.size > 0 and passes[passes.size - 1].exit_mm == job.plate.thickness_mm
}

pub spec fn is_on_gauge_step(job: Job, pass: Pass) -> Bool {
  pass.exit_mm.units % job.mill.gauge_step_mm.units == 0
}

// The slab starts on the furnace side, so an odd number of passes leaves it on the other.
pub spec fn ends_on_side(job: Job, count: Int) -> Bool {
  (count % 2 == 1) == (job.plate.side == :runout)
}

pub spec fn finishes_in_window(job: Job, passes: [Pass]) -> Bool {
  passes.size > 0
    and job.plate.finish_min_c <= passes[passes.size - 1].exit_c <= job.plate.finish_max_c
}

pub spec fn spares_mill(job: Job, pass: Pass) -> Bool {
  pass.force_kn <= job.mill.max_force_kn
    and pass.torque_knm <= job.mill.max_torque_knm
    and is_bitten(job, pass)
    and pass.stretch_mm <= F64(pass.exit_mm)
}

// The draft is the diameter times 1 - cos of the angle at which the steel meets the rolls, and the
// tangent of that angle may be no more than the friction.
spec fn is_bitten(job: Job, pass: Pass) -> Bool {
  least_cosine = 1.0 / (1.0 + job.mill.friction * job.mill.friction).sqrt()
  F64(pass.entry_mm - pass.exit_mm) <= job.mill.roll_diameter_mm * (1.0 - least_cosine)
}

// The harm that the bite limit is there to prevent: the rolls push the steel back harder than their
// friction draws it in. The two go as the sine and the cosine of the angle at which they meet it.
pub spec fn never_skids(job: Job, pass: Pass) -> Bool {
  cosine = 1.0 - F64(pass.entry_mm - pass.exit_mm) / job.mill.roll_diameter_mm
  pull = job.mill.friction * cosine
  cosine > 0.0 and 1.0 - cosine * cosine <= pull * pull + 1e-12
}

// The stretch is that of this pass's force on this mill.
pub spec fn stretches_by_force(job: Job, pass: Pass) -> Bool {
  identical(pass.stretch_mm, pass.force_kn / job.mill.stiffness_kn_per_mm)
}

// The flattened radius is Hitchcock's for this pass's own force, to a part in 100,000. That the
// force is positive is only tested, and 1e9 kN is the most that a mill may be rated for.
pub spec fn flattens_by_force(job: Job, pass: Pass) -> Bool {
  compliance = 16.0 * 0.91 / (pi * job.mill.roll_modulus_gpa)
  draft_mm = F64(pass.entry_mm - pass.exit_mm)
  hitchcock_mm = job.mill.roll_diameter_mm / 2.0
    * (1.0 + compliance * pass.force_kn / job.slab.width_mm / draft_mm)
  if 0.0 < pass.force_kn <= 1e9 {
    (pass.flattened_radius_mm - hitchcock_mm).abs() <= 1e-5 * pass.flattened_radius_mm
  } else {
    true
  }
}

// `gap_mm` is what the table prints. It can be set, and the force opens it to the exit thickness.
pub spec fn has_true_gap(job: Job, pass: Pass) -> Bool {
  pass.gap_mm() >= 0.0
    and identical(pass.gap_mm(), F64(pass.exit_mm) - pass.force_kn / job.mill.stiffness_kn_per_mm)
}

// The equivalent strain, by von Mises, of thinning steel that can't spread.
pub spec fn is_strain_listed(job: Job, pass: Pass) -> Bool {
  strains = job.steel.strength.strains
  2.0 / (3.0).sqrt() * (F64(pass.entry_mm) / F64(pass.exit_mm)).ln() <= strains[strains.size - 1]
}

pub spec fn stays_in_table(job: Job, pass: Pass) -> Bool {
  rows = job.steel.strength.rows
  pass.entry_c >= rows[0].temperature_c
    and pass.exit_c >= rows[0].temperature_c
    and is_strain_listed(job, pass)
}

pub spec fn is_allowed(job: Job, pass: Pass) -> Bool {
  is_on_gauge_step(job, pass)
    and spares_mill(job, pass)
    and never_skids(job, pass)
    and flattens_by_force(job, pass)
    and has_true_gap(job, pass)
    and stays_in_table(job, pass)
}

// There's one wait at most. It's between two passes, on the side and for the time that's allowed,
// and the timer can be set to it.
pub spec fn waits_as_allowed(job: Job, count: Int, wait: Wait) -> Bool {
  if wait.seconds == 0 { return true }
  wait.place is :after(after) | :between_stages(after)
    and job.hold is some(hold)
    and 1 <= wait.seconds <= hold.max_s
    and wait.seconds % hold.step_s == 0
    and 1 <= after < count
    and (hold.side is none or (hold.side == :runout) == (after % 2 == 1))
}

// The wait's place is between the stages. Roughing comes before it, and finishing is the rest.
pub spec fn keeps_stages(job: Job, passes: [Pass], place: Place) -> Bool {
  stages = job.hold?.controlled else return true
  :between_stages(after) = place else return false
  1 <= after < passes.size
    and (every i in 0..after { passes[i].entry_c >= stages.rough_min_c })
    and (every i in after..passes.size { passes[i].entry_c <= stages.resume_max_c })
    and 100 * job.plate.thickness_mm.units
      <= (100 - stages.min_reduction_percent) * passes[after].entry_mm.units
}

// The harm that the stages are there to prevent, wherever the search says that they meet: steel
// that's rolled between the two temperatures, or too little of it rolled below them.
pub spec fn has_fine_grain(job: Job, passes: [Pass]) -> Bool {
  stages = job.hold?.controlled else return true
  (every pass in passes {
    not (stages.resume_max_c < pass.entry_c < stages.rough_min_c)
  })
    and any first in 0..passes.size {
      (every i in first..passes.size { passes[i].entry_c <= stages.resume_max_c })
        and 100 * (passes[first].entry_mm.units - passes[passes.size - 1].exit_mm.units)
          >= stages.min_reduction_percent * passes[first].entry_mm.units
    }
}

// All the rules but the side, the window and the stages, which depend on the search.
pub spec fn rolls_to_order(job: Job, passes: [Pass], wait: Wait) -> Bool {
  thins_from_slab(job, passes)
    and cools_from_slab(job, passes, wait)
    and waits_as_allowed(job, passes.size, wait)
    and ends_as_ordered(job, passes)
    and every pass in passes { is_allowed(job, pass) }
}

pub spec fn keeps_every_rule(job: Job, passes: [Pass], wait: Wait) -> Bool {
  rolls_to_order(job, passes, wait)
    and ends_on_side(job, passes.size)
    and finishes_in_window(job, passes)
    and keeps_stages(job, passes, wait.place)
    and has_fine_grain(job, passes)
}
