// What came of trying to roll the slab in some way, and how that compares with the order.

import ./hold { Wait }
import ./job { Job }
import ./limits { Limit }
import ./pass { Pass, Stock }
import ./rules

pub type Obstacle =
  | over(Limit)
  | unsettled
  | colder_than_table
  | colder_than_roughing(rough_min_c: F64)

// The steel reached a state from which it can't be rolled any further.
pub data Block { stock: Stock, obstacle: Obstacle }

pub type Attempt =
  | rolled(List<Pass>, Wait)
  | too_thick  // The passes ran out before the ordered thickness.
  | blocked(Block)

// If the attempt reached the ordered thickness, it kept every rule but perhaps the window and
// the stages.
pub spec fn is_sound(job: Job, attempt: Attempt?) -> Bool {
  if attempt is some(:rolled(passes, wait)) {
    rules.rolls_to_order(job, passes, wait) and rules.ends_on_side(job, passes.size)
  } else {
    true
  }
}

pub fn finish_c(passes: [Pass]) -> F64 { passes[passes.size - 1].exit_c }

// How an attempt compares with the order. Steel that's blocked counts as too cold, since it can
// only help to get there warmer.
pub type Verdict = too_thick | too_hot | inside | too_cold

pub fn judge(job: Job, attempt: Attempt) -> Verdict {
  match attempt {
    :too_thick => :too_thick
    :blocked(_) => :too_cold
    :rolled(passes, wait) => {
      if hold.too_hot_to_finish(job, passes, wait.place) is not none { return :too_hot }
      if job.plate.accepts(finish_c(passes)) and hold.keeps_roughing(job, passes, wait.place) {
        return :inside
      }

      if finish_c(passes) > job.plate.finish_max_c { :too_hot } else { :too_cold }
    }
  }
}

// Whether something has been tried, and keeps every rule.
pub fn is_schedule(job: Job, attempt: Attempt?) -> Bool {
  attempt is some(tried) and judge(job, tried) == :inside
}

// How far outside the window an attempt finishes. One that doesn't finish is furthest, but a block
// says more about why than running out of passes does. In controlled rolling, it adds how far
// finishing enters too hot, and roughing has to be right to count at all.
pub fn miss_c(job: Job, attempt: Attempt) -> F64 {
  match attempt {
    :too_thick => F64.infinity()
    :blocked(_) => F64.max_value()
    :rolled(passes, wait) => {
      if not hold.keeps_roughing(job, passes, wait.place) { return F64.infinity() }

      finish = finish_c(passes)
      outside_c = max(max(job.plate.finish_min_c - finish, finish - job.plate.finish_max_c), 0.0)
      (some(stages), some(hottest)) =
        (job.stages(), hold.too_hot_to_finish(job, passes, wait.place)) else return outside_c
      outside_c + (hottest.entry_c - stages.resume_max_c)
    }
  }
}

// `earlier` is none if nothing has been tried yet. A tie goes to the later attempt, which in a
// bisection has less tilt.
pub fn nearer(job: Job, earlier: Attempt?, later: Attempt) -> Attempt {
  rival = earlier else return later
  if miss_c(job, later) <= miss_c(job, rival) { later } else { rival }
}
