// Searches for a short schedule that ends on the right side and inside the temperature window.

import ./drafting { Attempt, Block }
import ./job { Job }
import ./pass { Pass }

// How finely the passes' share of the limits is found.
const share_tolerance = 1e-4

pub data Schedule { passes: List<Pass> }

pub fn Schedule.finish_c(self) -> F64 { @passes[@passes.size - 1].exit_c }

// Why no schedule was found.
pub type Refusal =
  | outside_window(Schedule)  // This is the one that came nearest.
  | blocked(Block)
  | wrong_side  // There are too few gauge steps for a number of passes that ends on that side.

// How a trial compares with the order. Steel that's blocked counts as too cold, since it can only
// help to get there warmer.
type Verdict = too_thick | too_hot | inside | too_cold

pub fn plan(job: Job) -> Schedule {
  var nearest = Refusal.wrong_side
  var count = if job.plate.side == :runout { 1 } else { 2 }
  while count <= drafting.most_passes(job) {
    attempt = balance(job, count)
    verdict = judge(job, attempt)
    if verdict == :inside and attempt is :rolled(passes) { return Schedule { passes } }
    keep_nearer(job, edit nearest, attempt)

    // More passes would only cool it further.
    if verdict == :too_cold { break }
    count += 2
  }

  fail nearest
}

fn judge(job: Job, attempt: Attempt) -> Verdict {
  match attempt {
    :too_thick => :too_thick
    :blocked(_) => :too_cold
    :rolled(passes) => {
      finish_c = passes[passes.size - 1].exit_c
      if job.plate.finish_min_c <= finish_c <= job.plate.finish_max_c { return :inside }
      if finish_c > job.plate.finish_max_c { :too_hot } else { :too_cold }
    }
  }
}

// Keeps the failure that tells the metallurgist most: the finish nearest her window, if any.
fn keep_nearer(job: Job, edit nearest: Refusal, attempt: Attempt) {
  match attempt {
    :too_thick => {}
    :blocked(block) => if nearest is not :outside_window(_) { nearest = :blocked(block) }
    :rolled(passes) => {
      schedule = Schedule { passes }
      if nearest is :outside_window(kept) and miss_c(job, kept) <= miss_c(job, schedule) { return }
      nearest = :outside_window(schedule)
    }
  }
}

fn miss_c(job: Job, schedule: Schedule) -> F64 {
  max(job.plate.finish_min_c - schedule.finish_c(), schedule.finish_c() - job.plate.finish_max_c)
}

// Spreads the work over `count` passes, by finding the smallest share of the limits with which they
// still reach the ordered thickness.
fn balance(job: Job, count: Int) -> Attempt {
  require 1 <= count <= drafting.most_passes(job)

  var too_low = 0.0, enough = 1.0
  var best = drafting.roll(job, count, _ => enough)
  if best is :too_thick { return best }

  while enough - too_low > share_tolerance {
    share = (too_low + enough) / 2.0
    attempt = drafting.roll(job, count, _ => share)
    if attempt is :too_thick {
      too_low = share
    } else {
      // Lighter passes keep the plate thick, and so warm, for longer, which may get past a block.
      enough = share
      if attempt is :rolled(_) { best = attempt }
    }
  }

  best
}
