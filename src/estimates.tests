import random
import ./samples

test "estimates are close to solving the pass and its cooling" (seed: u32) {
  var rng = random.new(seed), cache = EstimateCache()
  given = samples.random_job(edit rng)
  entry_mm = samples.thickness_between(edit rng, 10.0, 200.0)
  exit_mm = entry_mm - samples.thickness_between(edit rng, 0.1, 0.3 * F64(entry_mm))
  (around_c, wait_s) = (samples.between(edit rng, 860.0, 1200.0), rng.below(200))

  // The later ones are interpolated from what the first has solved.
  for _ in 0..4 {
    entry_c = around_c + samples.between(edit rng, 0.0, 10.0)
    real = samples.solved(given, entry_mm, exit_mm, entry_c)
    effect = cache.effect(given, real.entry(), exit_mm) else panic("the pass should settle")
    expect effect.exit_c.is_near(real.exit_c, 0.05)
    expect effect.load.is_near(limits.peak_load(given, real), 0.005 * effect.load)

    left = Stock { thickness_mm: exit_mm, temperature_c: real.exit_c }
    expect cache.returns_at_c(given, left, wait_s)
      .is_near(real.next_stock(given, wait_s).temperature_c, 0.01)
  }
}

test "a pass that doesn't settle has no estimate" {
  var cache = EstimateCache()
  stock = Stock { thickness_mm: 0.02, temperature_c: 1150.0 }
  expect cache.effect(samples.plate_job(), stock, 0.01) is none
}
