// Quick estimates of passes and of cooling, for a search that tries the same ones at many
// temperatures. Each is solved at evenly spaced temperatures, as they're needed, and interpolated.

import ./heat
import ./job { Job, Thickness }
import ./limits { Limit }
import ./pass { Stock }

// These put an estimate within 0.05 °C and 0.5% of the load, and usually far closer.
const pass_spacing_c = 5.0
const cooling_spacing_c = 2.0

// `load` is the share of its governing limit that a pass uses, which may be more than all of it.
pub data Effect { exit_c: F64, load: F64 }

// A pass that was solved. Only `mill_load` changes with the temperature, so the peak of the two has
// a corner that interpolating would cut.
type Sample { exit_c: F64, draft_load: F64, mill_load: F64 }

// What has been solved so far, for one job. Each key ends with a knot, which is a temperature in
// units of the spacing.
pub type EstimateCache {
  passes: Map<(Thickness, Thickness, Int), Sample?>,
  coolings: Map<(Thickness, Int, Int), F64>,
}

pub fn EstimateCache.new() -> EstimateCache { EstimateCache { passes: Map(), coolings: Map() } }

// Returns none if the pass doesn't settle.
pub fn EstimateCache.effect(edit self, job: Job, stock: Stock, exit_mm: Thickness) -> Effect? {
  require exit_mm < stock.thickness_mm

  (knot, fraction) = locate(stock.temperature_c / pass_spacing_c)
  colder = try @solved(job, stock.thickness_mm, exit_mm, knot)
  warmer = try @solved(job, stock.thickness_mm, exit_mm, knot + 1)
  Effect {
    exit_c: blend(colder.exit_c, warmer.exit_c, fraction),
    load: max(colder.draft_load, blend(colder.mill_load, warmer.mill_load, fraction)),
  }
}

// The temperature at which steel that has `left` the rolls comes back, after the usual time and any
// wait.
pub fn EstimateCache.returns_at_c(edit self, job: Job, left: Stock, wait_s: Int) -> F64 {
  (knot, fraction) = locate(left.temperature_c / cooling_spacing_c)
  colder_c = @cooled_c(job, left.thickness_mm, wait_s, knot)
  blend(colder_c, @cooled_c(job, left.thickness_mm, wait_s, knot + 1), fraction)
}

fn EstimateCache.solved(
  edit self,
  job: Job,
  entry_mm: Thickness,
  exit_mm: Thickness,
  knot: Int,
) -> Sample? {
  @passes.get_or_insert_by((entry_mm, exit_mm, knot), () => {
    stock = Stock { thickness_mm: entry_mm, temperature_c: F64(knot) * pass_spacing_c }
    next = try pass.solve(job, stock, exit_mm)
    var sample = Sample { exit_c: next.exit_c, draft_load: 0.0, mill_load: 0.0 }
    for limit in Limit.all {
      edit peak = if limit.varies_with_temperature { sample.mill_load } else { sample.draft_load }
      peak = max(peak, limits.load(job, next, limit))
    }

    sample
  })
}

fn EstimateCache.cooled_c(
  edit self,
  job: Job,
  thickness_mm: Thickness,
  wait_s: Int,
  knot: Int,
) -> F64 {
  @coolings.get_or_insert_by((thickness_mm, wait_s, knot), () => {
    seconds = heat.seconds_between_passes(job, F64(thickness_mm)) + F64(wait_s)
    heat.after_air(job, F64(thickness_mm), F64(knot) * cooling_spacing_c, seconds)
  })
}

// The knot below a position, and how far that is toward the next.
fn locate(position: F64) -> (Int, F64) {
  knot = position.floor()
  (knot.to_int() else panic("a temperature is a number"), position - knot)
}

fn blend(low: F64, high: F64, fraction: F64) -> F64 { low + fraction * (high - low) }
