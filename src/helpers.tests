// Small tools that the tests share.

import random { Rng }
import ./job { Job, Thickness }
import ./limits
import ./pass { Pass }

pub fn is_within(value: F64, expected: F64, share: F64) -> Bool {
  value.is_near(expected, share * expected)
}

// Thicknesses in millimeters, as in "29.5 29 28.5".
pub fn words(thicknesses: [Thickness]) -> Text {
  thicknesses.map(thickness_mm => thickness_mm.text().without_trailing_zeros()).join(" ")
}

pub fn exits_of(passes: [Pass]) -> List<Thickness> { passes.map(rolled => rolled.exit_mm) }

// Rolls the slab to each thickness in turn, with none of the search's code. Returns none if a pass
// is over a limit or outside the strength table.
pub fn replayed(
  given: Job,
  exits: [Thickness],
  wait_after: Int? = none,
  wait_s: Int = 0,
) -> List<Pass>? {
  var passes = List<Pass>(), stock = pass.slab_stock(given)
  for exit_mm in exits {
    next = try limits.allowed_pass(given, stock, exit_mm)
    passes.push(next)
    stock = next.next_stock(given, if wait_after == passes.size { wait_s } else { 0 })
  }

  passes
}

// Draws until it has `count` cases. `draw` is told how many there are so far, and returns none for
// a draw that's no use. The search doesn't promise to suit every job, so most seeds are fixed.
pub fn drawn_cases<T: Copy>(seed: u32, count: Int, draw: fn(edit Rng, Int) -> T?) -> List<T> {
  drawn_batches<T>(seed, count, (edit rng, so_far) => if draw(edit rng, so_far) is some(one) {
    [one]
  } else {
    []
  })
}

// The same when a draw can give several cases. All of the last one's are kept.
pub fn drawn_batches<T: Copy>(
  seed: u32,
  count: Int,
  draw: fn(edit Rng, Int) -> List<T>,
) -> List<T> {
  var rng = random.new(seed), cases = List<T>()
  while cases.size < count { cases.append(draw(edit rng, cases.size)) }
  cases
}
