import random
import ./helpers { is_within }
import ./limits
import ./plain
import ./samples

fn sample_pass(entry_mm: Thickness, exit_mm: Thickness, entry_c: F64) -> Pass {
  samples.solved(samples.plate_job(), entry_mm, exit_mm, entry_c)
}

// The sample's force and torque by another route, in SI units: by angle on a circular arc, in small
// plain steps, with the torque taken from the friction on the rolls and not from the pressure.
fn plain_loads(pass: Pass) -> (F64, F64) {
  steps = 20_000
  strength = samples.plate_job().steel.strength
  (entry, exit) = (F64(pass.entry_mm) / 1000.0, F64(pass.exit_mm) / 1000.0)
  radius = pass.flattened_radius_mm / 1000.0
  angle = (1.0 - (entry - exit) / (2.0 * radius)).acos()
  turn = angle / F64(steps)
  angles = List.filled_by(steps, at => (F64(at) + 0.5) * turn)
  heights = angles.map(phi => exit + 2.0 * radius * (1.0 - phi.cos()))
  bite_c = (pass.entry_c + pass.exit_c) / 2.0
  yields = heights.map(h => 1.1547e6 * strength.mpa_at(bite_c, 1.1547 * (entry / h).ln()))

  // Two fronts move in from the ends, the lower one first, and so meet at the neutral point.
  var ahead = 0, behind = steps - 1, squeeze_ahead = 0.0, squeeze_behind = 0.0
  var force = 0.0, drag = 0.0
  while ahead <= behind {
    p_ahead = yields[ahead] + squeeze_ahead / heights[ahead]
    p_behind = yields[behind] + squeeze_behind / heights[behind]
    (at, p) = if p_ahead < p_behind { (ahead, p_ahead) } else { (behind, p_behind) }
    shear = min(0.3 * p, yields[at] / 2.0) * radius * turn
    push = p * angles[at].sin() * radius * turn
    force += p * radius * turn
    if p_ahead < p_behind {
      squeeze_ahead += 2.0 * (shear + push)
      drag -= shear
      ahead += 1
    } else {
      squeeze_behind += 2.0 * (shear - push)
      drag += shear
      behind -= 1
    }
  }

  (force * 2.4 / 1000.0, 2.0 * drag * 0.5 * 2.4 / 1000.0)
}

test "force and torque match a plain integration around the flattened roll" {
  pass = each(sample_pass(60, 45, 1100.0), sample_pass(15, 12, 950.0), sample_pass(6, 5.5, 850.0))
  (force_kn, torque_knm) = plain_loads(pass)
  expect is_within(pass.force_kn, force_kn, 0.005)
  expect is_within(pass.torque_knm, torque_knm, 0.005)
}

test "on any mill and steel, a pass and the cooling after it match the plain model" (seed: u32) {
  expect_plain_pass(seed, is_from_zero: each(false, true))
}

test "a pass matches the plain model when the steel yields partway through a slice" {
  expect_plain_pass(each(1636, 2_478_080_688), is_from_zero: true)
}

fn expect_plain_pass(seed: u32, is_from_zero: Bool) {
  var rng = random.new(seed), given = samples.random_job(edit rng)
  if is_from_zero {
    yielding = samples.between(edit rng, (0.0005).ln(), (0.04).ln()).exp()
    given.steel.strength = samples.rising_from_zero(given.steel.strength, yielding)
  }

  entry_mm = samples.thickness_between(edit rng, 5.0, 320.0)
  heaviest_mm = min(F64(entry_mm) / 2.0, plain.largest_draft_mm(given))
  exit_mm = entry_mm - samples.thickness_between(edit rng, 0.01, heaviest_mm)
  entry_c = samples.between(edit rng, 750.0, 1280.0)

  pass = samples.solved(given, entry_mm, exit_mm, entry_c)
  expected = plain.roll(given, F64(entry_mm), F64(exit_mm), entry_c)
  expect is_within(pass.force_kn, expected.force_kn, 0.005)
  expect is_within(pass.torque_knm, expected.torque_knm, 0.005)
  round_mm = given.mill.roll_diameter_mm / 2.0
  flattening_mm = expected.flattened_radius_mm - round_mm
  expect is_within(pass.flattened_radius_mm - round_mm, flattening_mm, 0.005)
  expect is_within(F64(exit_mm) - pass.gap_mm(), F64(exit_mm) - expected.gap_mm, 0.005)
  expect pass.exit_c.is_near(expected.exit_c, 0.05)
  expect is_within(pass.peak_mpa, expected.peak_mpa, 0.005)

  next_c = plain.cooled(given, F64(exit_mm), pass.exit_c)
  expect pass.next_stock(given).temperature_c.is_near(next_c, 0.2)
}

test "a flow curve that starts from zero doesn't hide a torque that's over the limit" {
  var sample = samples.plate_job()
  sample.steel.strength = samples.rising_from_zero(sample.steel.strength, 0.002)
  expected = plain.roll(sample, 220.0, 184.0, 1150.0)
  sample.mill.max_torque_knm = 0.99 * expected.torque_knm
  expect limits.exceeded(
    sample,
    samples.solved(sample, entry_mm: 220, exit_mm: 184, entry_c: 1150.0),
  ) == :torque
}

type Entry = Int where 5 <= it <= 300
type Permille = Int where 1 <= it <= 300
type Degrees = Int where 800 <= it <= 1250

test "a pass's force, flattening, stretch and temperatures agree" (
  entry: Entry,
  reduction: Permille,
  degrees: Degrees,
) {
  exit_mm = job.Millimeters.units(entry * (1000 - reduction))
  pass = sample_pass(job.Millimeters(entry), exit_mm, F64(degrees))

  // Hitchcock's formula, with its constant for 200 GPa.
  force_n_per_mm = pass.force_kn * 1000.0 / 2400.0
  radius_mm = 500.0 * (1.0 + 2.317296e-5 * force_n_per_mm / pass.draft_mm())
  expect is_within(pass.flattened_radius_mm, radius_mm, 1e-5)
  expect (pass.gap_mm() + pass.force_kn / 7000.0).is_near(F64(exit_mm), 1e-9)

  // The force and the exit temperature are those of the flattened arc at the mean temperature.
  sample = samples.plate_job()
  arc_mm = (radius_mm * pass.draft_mm()).sqrt()
  bite = pressure.Bite { entry_mm: F64(entry), exit_mm: F64(exit_mm), arc_mm, friction: 0.3 }
  bite_c = (pass.entry_c + pass.exit_c) / 2.0
  strength = sample.steel.strength
  hill = pressure.solve(bite, strain => strength.mpa_at(bite_c, strain), strength.strains)
  expect is_within(force_n_per_mm, hill.force_n, 1e-4)
  mean_mm = F64(entry) - pass.draft_mm() / 2.0
  expect pass.exit_c.is_near(
    heat.after_bite(sample, mean_mm, arc_mm, F64(degrees), hill.work_mpa),
    0.01,
  )
}

test "colder steel and a heavier draft both take more force" {
  expect sample_pass(20, 16, 900.0).force_kn > sample_pass(20, 16, 1000.0).force_kn
  expect sample_pass(20, 15, 1000.0).force_kn > sample_pass(20, 16, 1000.0).force_kn
}

test "the steel cools on its way to the next pass" {
  pass = sample_pass(30, 22, 1000.0)
  stock = pass.next_stock(samples.plate_job())
  expect stock.thickness_mm == 22
  expect stock.temperature_c.is_near(
    heat.after_air(samples.plate_job(), 22.0, pass.exit_c, 17.2),
    1e-9,
  )
}

test "foil only flattens the rolls" {
  expect solve(samples.plate_job(), Stock { thickness_mm: 0.03, temperature_c: 800.0 }, 0.02)
    is none
}
