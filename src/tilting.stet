// The ways in which every search shares the load among a number of passes: evenly, tilted toward
// the first or the last passes, and then moved by single gauge steps.

import ./attempts { Attempt, is_sound, judge, miss_c, nearer }
import ./drafting { Aim }
import ./hold { Wait }
import ./job { Job }
import ./pass { Pass }
import ./rules

// How finely the passes' share of the limits is found.
const share_tolerance = 1e-4

// How many times the range of tilts is halved.
pub const tilt_halvings = 12

// How many single steps a schedule may be moved from its tilt.
const max_nudges = 16

// Each move rolls the whole schedule again. One that's longer than this has only some of its passes
// moved, so that it costs no more.
const fully_nudged_passes = 64

// Each pass is as heavy as it can be, apart from any first ones that are `fixed`. That leaves the
// plate thinnest and coldest.
pub fn heaviest(job: Job, count: Int, wait: Wait = Wait {}, fixed: [Pass] = []) -> Attempt {
  require 1 <= count <= drafting.most_passes(job)

  claim if rules.ends_on_side(job, count) { is_sound(job, result) }

  drafting.roll(job, count, index => aim(fixed, index, 1.0), wait)
}

// Spreads the work over `count` passes, by finding the smallest share of the limits with which they
// still reach the ordered thickness.
//
// `tilt` is how much less of the limits each pass may use than the one before. At 1, the first
// passes are as heavy as they can be and the rest are one gauge step each. At -1 it's the reverse.
// The first passes keep the thicknesses of any that are `fixed`, and aren't part of the spread.
pub fn balance(
  job: Job,
  count: Int,
  tilt: F64,
  wait: Wait = Wait {},
  fixed: [Pass] = [],
) -> Attempt {
  require 1 <= count <= drafting.most_passes(job)

  claim if rules.ends_on_side(job, count) { is_sound(job, result) }

  var best = heaviest(job, count, wait, fixed)
  if best is :too_thick { return best }

  // The share is the middle pass's. At these two ends, every pass has none or all of the limits.
  middle = F64(count - fixed.size - 1) / 2.0
  var too_low = -tilt.abs() * middle, enough = 1.0 + tilt.abs() * middle
  while enough - too_low > share_tolerance {
    share = (too_low + enough) / 2.0
    attempt = drafting.roll(
      job,
      count,
      index => aim(fixed, index, share - tilt * (F64(index - fixed.size) - middle)),
      wait,
    )
    if attempt is :too_thick {
      too_low = share
    } else {
      // Lighter passes keep the plate thick, and so warm, for longer, which may get past a block.
      enough = share
      if attempt is :rolled(..) { best = attempt }
    }
  }

  best
}

fn aim(fixed: [Pass], index: Int, share: F64) -> Aim {
  if fixed.get(index) is some(done) { Aim { exit_mm: done.exit_mm } } else { Aim { share } }
}

// Bisects between an even load that misses the window, and the attempt at `full_tilt`, which
// reaches or overshoots it. `tilted` makes the attempt for a tilt.
pub fn least_tilt(
  job: Job,
  even: Attempt,
  steepest: Attempt,
  full_tilt: F64,
  tilted: fn(F64) -> Attempt,
) -> Attempt {
  var nearest = nearer(job, even, steepest)
  var too_little = 0.0, enough = full_tilt
  for _ in 0..tilt_halvings {
    tilt = (too_little + enough) / 2.0
    attempt = tilted(tilt)
    if judge(job, attempt) == judge(job, even) { too_little = tilt } else { enough = tilt }

    nearest = nearer(job, nearest, attempt)
  }

  nearest
}

// Gauge steps make the finish jump as the tilt changes, and it can jump over a narrow window. This
// moves one pass at a time by one step, for as long as that brings the finish nearer. `adjusted` is
// given each moved schedule before it's compared.
pub fn nudge(
  job: Job,
  count: Int,
  take start: Attempt,
  adjusted: fn(Attempt) -> Attempt,
) -> Attempt {
  require 1 <= count <= drafting.most_passes(job)

  stride = (count * count).ceil_div(fully_nudged_passes * fully_nudged_passes)
  var nearest = start
  for _ in 0..max_nudges {
    :rolled(passes, wait) = copy nearest else break
    before_c = miss_c(job, nearest)
    if before_c == 0.0 { break }

    for moved in 0..count - 1 by stride {
      for steps in [-1, 1] {
        shift_mm = job.mill.gauge_step_mm * steps
        attempt = drafting.roll(job, count, index => {
          Aim { exit_mm: passes[index].exit_mm + if index == moved { shift_mm } else { 0 } }
        }, wait)

        nearest = nearer(job, nearest, adjusted(attempt))
      }
    }

    if miss_c(job, nearest) == before_c { break }
  }

  nearest
}
