// One pass, with its force, roll flattening, mill stretch and temperatures solved together.

import math { pi }
import ./heat
import ./job { Job, Thickness }
import ./pressure
import ./rules

const roll_poisson_ratio = 0.3

// A pass has settled when another round changes its arc and its temperature by less than these.
const arc_tolerance = 1e-6  // as a share of the arc
const temperature_tolerance_c = 1e-3

// An ordinary pass settles in about five rounds.
const max_rounds = 200

// The steel as it's about to enter the rolls.
pub data Stock { thickness_mm: Thickness, temperature_c: F64 }

pub fn slab_stock(job: Job) -> Stock {
  Stock { thickness_mm: job.slab.thickness_mm, temperature_c: job.slab.temperature_c }
}

// Only `solve` makes one, so its numbers always belong together.
pub type Pass {
  pub readonly entry_mm: Thickness,
  pub readonly exit_mm: Thickness,
  pub readonly entry_c: F64,
  pub readonly exit_c: F64,
  pub readonly force_kn: F64,
  pub readonly torque_knm: F64,  // of both rolls together
  pub readonly stretch_mm: F64,
  pub readonly peak_mpa: F64,
  pub readonly flattened_radius_mm: F64,
}

pub fn Pass.entry(self) -> Stock { Stock { thickness_mm: @entry_mm, temperature_c: @entry_c } }
pub fn Pass.draft_mm(self) -> F64 { F64(@entry_mm - @exit_mm) }
pub fn Pass.strain(self) -> F64 { pressure.strain_between(F64(@entry_mm), F64(@exit_mm)) }

// The gap to set on the empty mill, which the force then stretches to the exit thickness.
pub fn Pass.gap_mm(self) -> F64 { F64(@exit_mm) - @stretch_mm }

// The steel when it comes back for the next pass, after the usual time and any wait.
pub fn Pass.next_stock(self, job: Job, wait_s: Int = 0) -> Stock {
  claim identical(result.temperature_c, rules.returns_at_c(job, self, wait_s))

  seconds = heat.seconds_between_passes(job, F64(@exit_mm)) + F64(wait_s)
  Stock {
    thickness_mm: @exit_mm,
    temperature_c: heat.after_air(job, F64(@exit_mm), @exit_c, seconds),
  }
}

// Force flattens the rolls, which lengthens the arc, which changes both the force and the chill,
// and so the steel's strength. This starts from round rolls and repeats until they all agree. It
// returns none if they never do, as when the steel is so thin and hard that the rolls just keep
// flattening.
pub fn solve(job: Job, stock: Stock, exit_mm: Thickness) -> Pass? {
  require exit_mm < stock.thickness_mm

  claim if result is some(pass) { identical(pass.entry_c, stock.temperature_c) }
  claim if result is some(pass) { rules.stretches_by_force(job, pass) }
  claim if result is some(pass) { rules.flattens_by_force(job, pass) }
  claim if result is some(pass) {
    pass.entry_mm == stock.thickness_mm and pass.exit_mm == exit_mm
  }

  entry = F64(stock.thickness_mm)
  exit = F64(exit_mm)
  strength = job.steel.strength
  var arc_mm = arc_under_load(job, entry - exit, 0.0), bite_c = stock.temperature_c
  for _ in 0..max_rounds {
    invariant 0.0 <= arc_mm <= 1e6

    bite = pressure.Bite { entry_mm: entry, exit_mm: exit, arc_mm, friction: job.mill.friction }
    hill = pressure.solve(bite, strain => strength.mpa_at(bite_c, strain), strength.strains)
    exit_c = heat.after_bite(job, (entry + exit) / 2.0, arc_mm, stock.temperature_c, hill.work_mpa)
    next_arc_mm = arc_under_load(job, entry - exit, hill.force_n)
    next_bite_c = (stock.temperature_c + exit_c) / 2.0
    if next_arc_mm.is_near(arc_mm, arc_tolerance * arc_mm)
        and next_bite_c.is_near(bite_c, temperature_tolerance_c) {
      return settled_pass(job, stock, exit_mm, arc_mm, hill, exit_c)
    }

    if not (next_arc_mm < job.mill.roll_radius_mm()) { return none }
    arc_mm = next_arc_mm
    bite_c = next_bite_c
  }

  none
}

// Hitchcock's length of contact, for a force on each millimeter of width.
fn arc_under_load(job: Job, draft_mm: F64, force_n: F64) -> F64 {
  claim not (result < 0.0)
  claim if force_n == 0.0 and 0.0 <= draft_mm <= 2001.0 { result <= 1e6 }

  modulus_mpa = job.mill.roll_modulus_gpa * 1000.0
  compliance = 16.0 * (1.0 - roll_poisson_ratio * roll_poisson_ratio) / (pi * modulus_mpa)
  (job.mill.roll_radius_mm() * (draft_mm + compliance * force_n)).sqrt()
}

fn settled_pass(
  job: Job,
  stock: Stock,
  exit_mm: Thickness,
  arc_mm: F64,
  hill: pressure.Hill,
  exit_c: F64,
) -> Pass {
  proved require exit_mm < stock.thickness_mm and 0.0 <= arc_mm <= 1e6
  proved require arc_under_load(job, F64(stock.thickness_mm) - F64(exit_mm), hill.force_n)
    .is_near(arc_mm, arc_tolerance * arc_mm)

  claim rules.flattens_by_force(job, result)

  force_kn = hill.force_n * job.slab.width_mm / 1000.0
  flattened_radius_mm = arc_mm * arc_mm / F64(stock.thickness_mm - exit_mm)

  // The moment is about the flattened arc's center. By Bland and Ford, the share that turns the
  // roll is its own radius over the flattened one.
  torque_nmm = hill.moment_nmm * job.mill.roll_radius_mm() / flattened_radius_mm
  Pass {
    entry_mm: stock.thickness_mm,
    exit_mm,
    entry_c: stock.temperature_c,
    exit_c,
    force_kn,
    torque_knm: 2.0 * torque_nmm * job.slab.width_mm / 1e6,
    stretch_mm: force_kn / job.mill.stiffness_kn_per_mm,
    peak_mpa: hill.peak_mpa,
    flattened_radius_mm,
  }
}
