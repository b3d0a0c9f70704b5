// Searches for a short schedule that ends on the right side and inside the temperature window.
//
// For each number of passes, it first shares the load evenly. Thin plate cools fastest, so if that
// finishes too hot it tilts the load toward the first passes, and if too cold toward the last.

import ./drafting { Aim, Attempt, Block }
import ./job { Job }
import ./pass { Pass }

// How finely the passes' share of the limits is found.
const share_tolerance = 1e-4

// How many times the range of tilts is halved.
const tilt_halvings = 12

// `tilt` is how much less of the limits each pass may use than the one before. At 1, the first
// passes are as heavy as they can be and the rest are one gauge step each. At -1 it's the reverse.
pub data Schedule { passes: List<Pass>, tilt: F64 }

pub fn Schedule.finish_c(self) -> F64 { @passes[@passes.size - 1].exit_c }

// Why no schedule was found.
pub type Refusal =
  | outside_window(Schedule)  // This is the one that came nearest.
  | blocked(Block)
  | wrong_side  // There are too few gauge steps for a number of passes that ends on that side.

// How a trial compares with the order. Steel that's blocked counts as too cold, since it can only
// help to get there warmer.
type Verdict = too_thick | too_hot | inside | too_cold

// What the search has found so far: a schedule, or else the failure that says most about why not.
type Finding = accepted(Schedule) | refused(Refusal)

type Next = add_passes | stop

pub fn plan(job: Job) -> Schedule {
  var finding = Finding.refused(:wrong_side)
  var count = if job.plate.side == :runout { 1 } else { 2 }
  while count <= drafting.most_passes(job) {
    if try_count(job, count, edit finding) == :stop { break }
    count += 2
  }

  match finding {
    :accepted(schedule) => schedule
    :refused(refusal) => fail refusal
  }
}

// Looks for the least tilt with which `count` passes finish inside the window.
fn try_count(job: Job, count: Int, edit finding: Finding) -> Next {
  require 1 <= count <= drafting.most_passes(job)

  even = try_tilt(job, count, 0.0, edit finding)
  if even == :too_thick { return :add_passes }
  if even == :inside { return :stop }

  var too_little = 0.0, enough = if even == :too_hot { 1.0 } else { -1.0 }
  if try_tilt(job, count, enough, edit finding) == even {
    // If even the warmest way is too cold, more passes would only cool it further.
    return if even == :too_hot { :add_passes } else { :stop }
  }

  for _ in 0..tilt_halvings {
    tilt = (too_little + enough) / 2.0
    if try_tilt(job, count, tilt, edit finding) == even { too_little = tilt } else { enough = tilt }
  }

  // A narrow window can fall between two schedules that differ by a single gauge step.
  if finding is :accepted(_) { :stop } else { :add_passes }
}

fn try_tilt(job: Job, count: Int, tilt: F64, edit finding: Finding) -> Verdict {
  require 1 <= count <= drafting.most_passes(job)

  attempt = balance(job, count, tilt)
  verdict = judge(job, attempt)
  match attempt {
    :too_thick => {}
    :blocked(block) => if finding is :refused(:wrong_side | :blocked(_)) {
      finding = :refused(:blocked(block))
    }
    :rolled(passes) => {
      schedule = Schedule { passes, tilt }
      if verdict == :inside {
        finding = :accepted(schedule)
      } else if is_nearest_miss(job, schedule, finding) {
        finding = :refused(:outside_window(schedule))
      }
    }
  }

  verdict
}

fn judge(job: Job, attempt: Attempt) -> Verdict {
  match attempt {
    :too_thick => :too_thick
    :blocked(_) => :too_cold
    :rolled(passes) => {
      finish_c = passes[passes.size - 1].exit_c
      if job.plate.finish_min_c <= finish_c <= job.plate.finish_max_c { return :inside }
      if finish_c > job.plate.finish_max_c { :too_hot } else { :too_cold }
    }
  }
}

fn is_nearest_miss(job: Job, schedule: Schedule, finding: Finding) -> Bool {
  match finding {
    :accepted(_) => false
    :refused(:outside_window(nearest)) => miss_c(job, schedule) < miss_c(job, nearest)
    :refused(:blocked(_) | :wrong_side) => true
  }
}

fn miss_c(job: Job, schedule: Schedule) -> F64 {
  max(job.plate.finish_min_c - schedule.finish_c(), schedule.finish_c() - job.plate.finish_max_c)
}

// Spreads the work over `count` passes, by finding the smallest share of the limits with which they
// still reach the ordered thickness.
fn balance(job: Job, count: Int, tilt: F64) -> Attempt {
  require 1 <= count <= drafting.most_passes(job)

  // The share is the middle pass's. At these two ends, every pass has none or all of the limits.
  middle = F64(count - 1) / 2.0
  var too_low = -tilt.abs() * middle, enough = 1.0 + tilt.abs() * middle
  var best = drafting.roll(job, count, _ => Aim {})
  if best is :too_thick { return best }

  while enough - too_low > share_tolerance {
    share = (too_low + enough) / 2.0
    attempt =
      drafting.roll(job, count, index => Aim { share: share - tilt * (F64(index) - middle) })
    if attempt is :too_thick {
      too_low = share
    } else {
      // Lighter passes keep the plate thick, and so warm, for longer, which may get past a block.
      enough = share
      if attempt is :rolled(_) { best = attempt }
    }
  }

  best
}
