// Numbers the gauge steps, up from a thickness of zero.

import ./job { Controlled, Job, Millimeters, Thickness }

pub fn step_at(job: Job, thickness_mm: Millimeters) -> Int {
  thickness_mm.units / job.mill.gauge_step_mm.units
}

pub fn step_below(job: Job, thickness_mm: Thickness) -> Int {
  (thickness_mm.units - 1) / job.mill.gauge_step_mm.units
}

pub fn thickness_at(job: Job, step: Int) -> Thickness {
  Millimeters.units(step * job.mill.gauge_step_mm.units)
}

pub fn ordered_step(job: Job) -> Int { step_at(job, job.plate.thickness_mm) }

// A slab that's between two steps counts as the upper one.
pub fn slab_step(job: Job) -> Int { step_below(job, job.slab.thickness_mm) + 1 }

// How many steps there are from the slab down to the order.
pub fn step_count(job: Job) -> Int { slab_step(job) - ordered_step(job) }

// Where some passes end if each goes down by just one step.
pub fn thickest_after(job: Job, passes: Int) -> Int { slab_step(job) - passes }

// The thinnest step from which finishing takes its reduction.
pub fn thinnest_start(job: Job, stages: Controlled) -> Int {
  (100 * ordered_step(job)).ceil_div(100 - stages.min_reduction_percent)
}
