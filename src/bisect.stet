// Bisection over whole numbers, such as seconds and gauge steps.

// The least number from `lowest` that's enough, or `highest` if none below it is. Whatever
// `is_enough` does, the number before the result was tried and wasn't enough, or is below `lowest`.
pub fn least(lowest: Int, highest: Int, is_enough: fn(Int) -> Bool) -> Int {
  require lowest <= highest

  claim lowest <= result <= highest

  var too_low = lowest - 1, enough = highest
  var number = lowest  // This comes first, because it's often enough.
  while enough - too_low > 1 {
    // The number to try is always between the two bounds, until they meet.
    invariant lowest - 1 <= too_low < enough <= highest
      and (too_low < number < enough or enough - too_low == 1)

    if is_enough(number) { enough = number } else { too_low = number }
    number = too_low + (enough - too_low) / 2
  }

  enough
}

test "it finds the first number that's enough, and stays in its range" {
  (highest, first) = (each(3..9), each(0..12))
  expect least(3, highest, number => number >= first) == first.clamp(3, highest)
}
