// The limits on how heavy a pass can be.

import ./job { Job, Mill, Thickness }
import ./pass { Pass, Stock }
import ./rules

// A limit that doesn't vary with the steel's temperature depends only on the pass's thicknesses.
pub table Limit | varies_with_temperature: Bool | description: Str {
  force         | true                          | "the force limit"
  torque        | true                          | "the torque limit"
  bite          | false                         | "the angle at which the rolls can bite"
  stretch       | true                          | "the stretch that closes the gap to zero"
  strain        | false                         | "the largest strain in the strength table"
}

// What a pass asks for and what there is, in the limit's own unit.
type Usage { demand: F64, capacity: F64 }

fn usage(job: Job, pass: Pass, limit: Limit) -> Usage {
  match limit {
    :force => Usage { demand: pass.force_kn, capacity: job.mill.max_force_kn }
    :torque => Usage { demand: pass.torque_knm, capacity: job.mill.max_torque_knm }
    :bite => Usage { demand: pass.draft_mm(), capacity: largest_bite_mm(job.mill) }
    :stretch => Usage { demand: pass.stretch_mm, capacity: F64(pass.exit_mm) }
    :strain => Usage { demand: pass.strain(), capacity: job.steel.strength.largest_strain() }
  }
}

// Friction only draws the steel in if it meets the rolls at no more than the angle of friction.
pub fn largest_bite_mm(mill: Mill) -> F64 {
  mill.roll_diameter_mm * (1.0 - 1.0 / (1.0 + mill.friction * mill.friction).sqrt())
}

// The share of a limit that a pass uses, where 1 is all of it.
pub fn load(job: Job, pass: Pass, limit: Limit) -> F64 {
  used = usage(job, pass, limit)
  used.demand / used.capacity
}

// The limit that a pass comes closest to.
pub fn governing(job: Job, pass: Pass) -> Limit {
  Limit.all.max_by(limit => load(job, pass, limit)) else panic("there is always a limit")
}

// The share of its governing limit that a pass uses.
pub fn peak_load(job: Job, pass: Pass) -> F64 { load(job, pass, governing(job, pass)) }

// The first limit that a pass exceeds, if any.
pub fn exceeded(job: Job, pass: Pass) -> Limit? {
  claim (result is none) == (rules.spares_mill(job, pass) and rules.is_strain_listed(job, pass))
  claim if result is none { pass.gap_mm() >= 0.0 and rules.never_skids(job, pass) }

  for limit in Limit.all {
    used = usage(job, pass, limit)
    if not (used.demand <= used.capacity) { return limit }
  }

  none
}

// Whether the strength table goes as cold as the steel gets in this pass.
pub fn is_warm_enough(job: Job, pass: Pass) -> Bool {
  coldest_c = job.steel.strength.coldest_c()
  pass.entry_c >= coldest_c and pass.exit_c >= coldest_c
}

// The pass to `exit_mm`, if it settles within the limits and the strength table.
pub fn allowed_pass(job: Job, stock: Stock, exit_mm: Thickness) -> Pass? {
  require exit_mm < stock.thickness_mm

  next = try pass.solve(job, stock, exit_mm)
  if exceeded(job, next) is none and is_warm_enough(job, next) { next } else { none }
}
