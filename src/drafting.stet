// Rolls the slab in a set number of passes, each as heavy as its aim and the limits allow.

import ./attempts { Attempt, Block, Obstacle, is_sound }
import ./gauge
import ./hold { Wait }
import ./job { Job, Millimeters, Thickness }
import ./limits
import ./pass { Pass, Stock }
import ./rules

// Every pass takes at least one gauge step.
pub fn most_passes(job: Job) -> Int { gauge.step_count(job) }

// How far a pass tries to go: down to a thickness, but using no more than a share of the limits.
pub data Aim { exit_mm: Millimeters = 0, share: F64 = 1.0 }

// `aim_for` gives each pass's aim, by its index. Whatever that is, the pass takes at least one
// gauge step, leaves one for each later pass, and stays within the limits.
pub fn roll(job: Job, count: Int, aim_for: fn(Int) -> Aim, wait: Wait = Wait {}) -> Attempt {
  require 1 <= count <= most_passes(job)
  require wait.place.fits(count) and 0 <= wait.seconds <= hold.longest_s(job, wait.place)
  require wait.seconds % job.step_s() == 0

  claim if result is :rolled(passes, waited) {
    passes.size == count and waited == wait and rules.rolls_to_order(job, passes, wait)
  }

  var passes = List<Pass>(), stock = pass.slab_stock(job)
  for index in 0..count {
    // The passes so far keep the rules, and `stock` is the steel as they left it.
    invariant passes.size == index and rules.thins_from_slab(job, passes)
    invariant rules.cools_from_slab(job, passes, wait)
      and rules.arrives_at(job, passes, wait, stock.temperature_c)
    invariant every done in passes { rules.is_allowed(job, done) }
    invariant stock.thickness_mm
      == if index == 0 { job.slab.thickness_mm } else { passes[index - 1].exit_mm }

    aim = aim_for(index)
    later_passes = count - 1 - index
    lowest_step = max(gauge.step_at(job, aim.exit_mm), gauge.ordered_step(job) + later_passes)
    next = heaviest_pass(job, stock, lowest_step, aim.share) catch obstacle {
      return :blocked(Block { stock, obstacle })
    }

    if not limits.is_warm_enough(job, next) {
      return :blocked(Block { stock, obstacle: :colder_than_table })
    }

    stock = next.next_stock(job, wait.seconds_after(index + 1))
    passes.push(next)
  }

  if stock.thickness_mm == job.plate.thickness_mm { :rolled(passes, wait) } else { :too_thick }
}

// Some searches only propose thicknesses, and this rolls them under the proved checks.
pub fn roll_to(job: Job, exits: [Thickness], wait: Wait = Wait {}) -> Attempt {
  claim if rules.ends_on_side(job, exits.size) { is_sound(job, result) }

  roll(job, exits.size, index => Aim { exit_mm: exits[index] }, wait)
}

// Loads rise with the draft, so this bisects between one step's draft and `lowest_step`.
fn heaviest_pass(job: Job, stock: Stock, lowest_step: Int, share: F64) -> Pass {
  claim if succeeds { identical(result.entry_c, stock.temperature_c) }
  claim if succeeds {
    rules.stretches_by_force(job, result) and rules.flattens_by_force(job, result)
  }

  claim if succeeds {
    result.entry_mm == stock.thickness_mm and result.exit_mm < result.entry_mm
  }

  claim if succeeds {
    rules.is_on_gauge_step(job, result) and limits.exceeded(job, result) is none
  }

  var fitting_step = gauge.step_below(job, stock.thickness_mm), too_low_step = lowest_step - 1
  var best =
    pass.solve(job, stock, gauge.thickness_at(job, fitting_step)) else fail Obstacle.unsettled
  if limits.exceeded(job, best) is some(limit) { fail Obstacle.over(limit) }
  if limits.peak_load(job, best) > share { return best }

  var step = lowest_step  // This comes first, because it often fits.
  while fitting_step - too_low_step > 1 {
    if pass.solve(job, stock, gauge.thickness_at(job, step)) is some(heavier)
        and limits.exceeded(job, heavier) is none
        and limits.peak_load(job, heavier) <= share {
      best = heavier
      fitting_step = step
    } else {
      too_low_step = step
    }

    step = (too_low_step + fitting_step) / 2
  }

  best
}
