// The pressure between the rolls and the steel, from von Karman's equation for a slice of the bite.
//
// At a distance x before the exit, the steel is h thick, and is squeezed lengthwise by a force f
// for each millimeter of width. It yields, so the roll's pressure is p = S + f / h, where S is its
// strength in plane strain. Friction drags on both faces, toward the neutral point:
//
//     df/dx = p dh/dx ± 2 min(friction * p, S / 2)
//
// There's no tension, so f is 0 at both ends. Integrating from each end gives two curves, which
// cross at the neutral point. The pressure is the lower of the two, known as the friction hill.

import math { pi }

// This many slices put the force within about 0.1% of the equation's exact answer, or 0.3% for a
// heavy pass on thin plate.
const even_slices = 40

// By von Mises, steel that can't spread is this much stronger than in simple compression, and its
// strain counts for this much more.
const plane_strain_factor = 2.0 / (3.0).sqrt()

// The steel between the rolls. `arc_mm` is the length of contact, along the line of rolling.
pub data Bite { entry_mm: F64, exit_mm: F64, arc_mm: F64, friction: F64 }

// What the pressure on one roll adds up to, for each millimeter of width.
pub data Hill {
  force_n: F64,
  moment_nmm: F64,  // about the exit
  peak_mpa: F64,
  work_mpa: F64,  // the plastic work for each unit of volume, in MJ/m³
}

// The equivalent strain of rolling from one thickness to another.
pub fn strain_between(entry_mm: F64, exit_mm: F64) -> F64 {
  plane_strain_factor * (entry_mm / exit_mm).ln()
}

// `flow_mpa` gives the steel's strength in simple compression at a strain, and `bends` are the
// strains at which that curve changes its slope.
pub fn solve(bite: Bite, flow_mpa: fn(F64) -> F64, bends: [F64] = []) -> Hill {
  sections = bite.cuts(bends).map(fraction => bite.section(fraction, flow_mpa))
  from_exit = pressures_along(sections, bite.friction)
  from_entry = pressures_along(sections.reversed(), bite.friction).reversed()
  factor = bite.thick_stock_factor()
  pressures = List.filled_by(sections.size, at => factor * min(from_exit[at], from_entry[at]))

  peak_mpa = max(pressures[0], factor * (neutral_mpa(from_exit, from_entry) else 0.0))
  var hill = Hill { force_n: 0.0, moment_nmm: 0.0, peak_mpa, work_mpa: 0.0 }
  for at in 0..sections.size - 1 {
    near = sections[at]
    far = sections[at + 1]
    half_length = (far.x_mm - near.x_mm) / 2.0
    hill.force_n += half_length * (pressures[at] + pressures[at + 1])
    hill.moment_nmm += half_length * (pressures[at] * near.x_mm + pressures[at + 1] * far.x_mm)
    hill.peak_mpa = max(hill.peak_mpa, pressures[at + 1])
    mean_flow_mpa = (near.yield_mpa + far.yield_mpa) / 2.0 / plane_strain_factor
    hill.work_mpa += mean_flow_mpa * (near.strain - far.strain)
  }

  hill
}

// Where the bite is cut, from 0 at the exit to 1 at the entry. A slice takes the steel to harden
// evenly across it, so there's also a cut at each bend. Steel can gain most of its strength within
// what would be the first slice.
fn Bite.cuts(self, bends: [F64]) -> List<F64> {
  var fractions = List.filled_by(even_slices + 1, at => F64(at) / F64(even_slices))
  for strain in bends {
    thickness_mm = @entry_mm * (-strain / plane_strain_factor).exp()
    if @exit_mm < thickness_mm < @entry_mm {
      fractions.push(((thickness_mm - @exit_mm) / (@entry_mm - @exit_mm)).sqrt())
    }
  }

  fractions.sorted_by(fraction => fraction)
}

// The pressure where the two curves cross, which is usually inside a slice.
fn neutral_mpa(from_exit: [F64], from_entry: [F64]) -> F64? {
  for at in 1..from_exit.size {
    before = from_entry[at - 1] - from_exit[at - 1]
    after = from_entry[at] - from_exit[at]
    if after <= 0.0 < before {
      return from_exit[at - 1] + (from_exit[at] - from_exit[at - 1]) * before / (before - after)
    }
  }

  none
}

// Slices assume even deformation, which understates the pressure on a slab that's thicker than the
// arc is long. This is Tselikov's correction, up to Prandtl's pressure for a punch on a deep block.
fn Bite.thick_stock_factor(self) -> F64 {
  mean_mm = (@entry_mm + @exit_mm) / 2.0
  (mean_mm / @arc_mm).pow(0.4).clamp(1.0, 1.0 + pi / 2.0)
}

// A cut through the steel, `x_mm` before the exit. `slope` is dh/dx, and `yield_mpa` is S.
type Section { x_mm: F64, thickness_mm: F64, slope: F64, strain: F64, yield_mpa: F64 }

// `fraction` is 0 at the exit and 1 at the entry. The roll's surface is taken as a parabola.
fn Bite.section(self, fraction: F64, flow_mpa: fn(F64) -> F64) -> Section {
  draft_mm = @entry_mm - @exit_mm
  thickness_mm = @exit_mm + draft_mm * fraction * fraction
  strain = strain_between(@entry_mm, thickness_mm)
  Section {
    x_mm: fraction * @arc_mm,
    thickness_mm,
    slope: 2.0 * draft_mm * fraction / @arc_mm,
    strain,
    yield_mpa: plane_strain_factor * flow_mpa(strain),
  }
}

fn Section.pressure(self, squeeze: F64) -> F64 { @yield_mpa + squeeze / @thickness_mm }

// How much f changes over a step. Friction adds to it in either direction of travel.
fn Section.squeeze_change(self, squeeze: F64, step_mm: F64, friction: F64) -> F64 {
  pressure = @pressure(squeeze)
  drag = min(friction * pressure, @yield_mpa / 2.0)
  pressure * @slope * step_mm + 2.0 * drag * step_mm.abs()
}

// Integrates from the first section to the last, by Heun's method.
fn pressures_along(sections: [Section], friction: F64) -> List<F64> {
  var squeeze = 0.0
  var pressures: List<F64> = [sections[0].pressure(squeeze)]
  for at in 1..sections.size {
    step_mm = sections[at].x_mm - sections[at - 1].x_mm
    predicted = sections[at - 1].squeeze_change(squeeze, step_mm, friction)
    corrected = sections[at].squeeze_change(squeeze + predicted, step_mm, friction)
    squeeze += (predicted + corrected) / 2.0
    pressures.push(sections[at].pressure(squeeze))
  }

  pressures
}
