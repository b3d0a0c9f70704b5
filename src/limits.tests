import ./job { Thickness }
import ./samples

// Returns the limit that governs a pass on the sample's mill, and the one that it exceeds.
fn limits_of(entry_mm: Thickness, exit_mm: Thickness, entry_c: F64) -> (Limit, Limit?) {
  sample = samples.plate_job()
  pass = samples.solved(sample, entry_mm, exit_mm, entry_c)
  (governing(sample, pass), exceeded(sample, pass))
}

test limits_of {
  150, 108, 1250.0 => (:bite, none)
  150, 107, 1250.0 => (:bite, :bite)
  200, 170, 1100.0 => (:torque, none)
  200, 166, 1100.0 => (:torque, :torque)
  15, 12, 950.0    => (:force, none)
  15, 10, 850.0    => (:force, :force)
  4, 3.7, 1000.0   => (:stretch, none)
  4, 3, 1000.0     => (:stretch, :stretch)
  30, 18, 1250.0   => (:strain, none)
  30, 17.8, 1250.0 => (:strain, :strain)
}

test "a limit's load changes with the temperature just if its row says so" {
  (sample, limit) = (samples.plate_job(), each(Limit.all))
  (cold, hot) = (
    samples.solved(sample, entry_mm: 30, exit_mm: 24, entry_c: 900.0),
    samples.solved(sample, entry_mm: 30, exit_mm: 24, entry_c: 1100.0),
  )
  expect (load(sample, cold, limit) != load(sample, hot, limit)) == limit.varies_with_temperature
}

test "the rolls bite up to the angle of friction" {
  angle = (0.3).atan()
  expect largest_bite_mm(samples.plate_job().mill).is_near(1000.0 * (1.0 - angle.cos()), 1e-9)
}

test "a pass may use all of a limit, and no more" {
  var sample = samples.plate_job()
  pass = samples.solved(sample, entry_mm: 15, exit_mm: 12, entry_c: 950.0)
  sample.mill.max_force_kn = pass.force_kn
  expect exceeded(sample, pass) is none and load(sample, pass, :force) == 1.0
  sample.mill.max_force_kn = pass.force_kn.nextafter(0.0)
  expect exceeded(sample, pass) == :force
}

test "steel has to be within the table both as it enters and as it leaves" {
  var sample = samples.plate_job()
  expect is_warm_enough(sample, samples.solved(sample, entry_mm: 15, exit_mm: 14.9, entry_c: 760.0))

  heated = samples.solved(sample, entry_mm: 100, exit_mm: 80, entry_c: 749.0)
  expect heated.exit_c > 750.0 and not is_warm_enough(sample, heated)

  chilled = samples.solved(sample, entry_mm: 15, exit_mm: 14.9, entry_c: 750.1)
  expect chilled.exit_c < 750.0 and not is_warm_enough(sample, chilled)
}
