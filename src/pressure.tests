// The solver is compared with the cases that have answers in closed form.

import ./helpers { is_within }

const flow = 100.0
const plane = 115.470054  // the same strength in plane strain

fn rigid_bite(entry_mm: F64, exit_mm: F64, friction: F64) -> Bite {
  Bite { entry_mm, exit_mm, arc_mm: (500.0 * (entry_mm - exit_mm)).sqrt(), friction }
}

test "steel that sticks to the rolls follows Sims's solution" {
  (entry, exit) = each((20.0, 15.0), (10.0, 6.0), (50.0, 40.0), (4.0, 3.9), (8.0, 7.9))
  bite = rigid_bite(entry, exit, 0.5)
  r = (entry - exit) / entry
  root = (500.0 / exit).sqrt()
  entry_angle = (r / (1.0 - r)).sqrt().atan()

  // Sims has pi / 4 where even deformation has 1.
  neutral = ((1.0 - r).ln() / (2.0 * root) + entry_angle / 2.0).tan()
  neutral_mm = exit * (1.0 + neutral * neutral)
  factor = ((1.0 - r) / r).sqrt() * (
    2.0 * entry_angle - root * (neutral_mm / exit).ln() - root * (1.0 - r).ln() / 2.0
  ) - 1.0

  // Only the last case is thicker than its arc is long, which adds Tselikov's factor.
  thick = if entry == 8.0 { 1.04798 } else { 1.0 }
  expect is_within(solve(bite, _ => flow).force_n, plane * bite.arc_mm * factor * thick, 0.002)
}

test "a light pass that slides follows Stone's solution" {
  bite = Bite { entry_mm: 2.001, exit_mm: 1.999, arc_mm: 20.0, friction: 0.1 }
  hill = solve(bite, _ => flow)

  // friction * arc / thickness is 1.
  expect is_within(hill.force_n, plane * 20.0 * ((1.0).exp() - 1.0), 0.002)
  expect is_within(hill.peak_mpa, plane * (1.0).exp(), 0.002)
  expect is_within(hill.moment_nmm, hill.force_n * 10.0, 0.002)
}

test "the peak is the top of the hill, though that lies between two slices" {
  exit = each(6.0, 7.0, 8.0)
  bite = rigid_bite(10.0, exit, 0.5)

  // By Sims's solution, as above.
  root = (500.0 / exit).sqrt()
  angle = (exit / 10.0).ln() / (2.0 * root) + (10.0 / exit - 1.0).sqrt().atan() / 2.0
  peak_mpa = plane * (1.0 + (1.0 + angle.tan().powi(2)).ln() + root * angle)
  expect is_within(solve(bite, _ => flow).peak_mpa, peak_mpa, 0.002)
}

test "a short arc on a thick slab is a punch" {
  hill = solve(Bite { entry_mm: 300.0, exit_mm: 299.99, arc_mm: 2.0, friction: 0.3 }, _ => flow)
  expect is_within(hill.force_n, 2.5708 * plane * 2.0, 0.005)
}

test "the plastic work is the area under the hardening curve" {
  strain = 1.1547005 * (20.0 / 15.0).ln()
  hill = solve(rigid_bite(20.0, 15.0, 0.3), reached => 80.0 + 200.0 * reached)
  expect is_within(hill.work_mpa, 80.0 * strain + 100.0 * strain * strain, 1e-6)
}

type Thickness = Int where 2 <= it <= 300
type Percent = Int where 1 <= it <= 40

test "the rolls supply the plastic work, and more friction takes more force" (
  thickness: Thickness,
  reduction: Percent,
) {
  entry = F64(thickness)
  exit = entry - min(entry * F64(reduction) / 100.0, 40.0)
  hill = solve(rigid_bite(entry, exit, 0.3), strain => flow + 50.0 * strain)

  // The steel leaves at least as fast as the rolls turn, which bounds the work from below.
  expect 2.0 * hill.moment_nmm / 500.0 >= hill.work_mpa * exit
  expect solve(rigid_bite(entry, exit, 0.4), strain => flow + 50.0 * strain).force_n > hill.force_n
}
