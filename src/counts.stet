// The number of passes from which a search starts.

import ./attempts { Attempt, judge }
import ./drafting
import ./job { Job }
import ./rules

// Skips the numbers of passes that are plainly too few, by strides that double and then halve. It
// returns the last of them, whose finish may turn out to be the nearest miss.
pub fn first(job: Job, is_too_few: fn(Int) -> Bool) -> Int {
  claim result >= 1 and rules.ends_on_side(job, result)

  var count = if job.plate.side == :runout { 1 } else { 2 }
  var pairs = 1, is_doubling = true
  while pairs > 0 {
    further = count + 2 * pairs
    if further <= drafting.most_passes(job) and is_too_few(further) {
      count = further
    } else {
      is_doubling = false
    }

    pairs = if is_doubling { pairs * 2 } else { pairs / 2 }
  }

  count
}

// Passes are plainly too few if the heaviest leave the plate too thick, or if both those and an
// even load leave it too hot.
pub fn are_too_few(job: Job, heaviest: Attempt, even: fn() -> Attempt) -> Bool {
  match judge(job, heaviest) {
    :too_thick => true
    :too_hot => judge(job, even()) == :too_hot
    :inside | :too_cold => false
  }
}
