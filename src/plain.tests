// A slow, plain version of the model in README.md, for the tests to compare the program with.
//
// It reads the job's fields and calls none of the program's code, so that one slip can't be in
// both. Keep it that way. It works in meters, newtons, pascals and seconds.

import math { pi }
import ./job { Job }

const slices = 200
const time_steps = 2000

pub data Pass {
  exit_c: F64,
  force_kn: F64,
  torque_knm: F64,
  gap_mm: F64,
  peak_mpa: F64,
  flattened_radius_mm: F64,
}

// Rolls one pass. It starts from round rolls, and repeats until the radius and temperature hold.
pub fn roll(job: Job, entry_mm: F64, exit_mm: F64, entry_c: F64) -> Pass {
  (entry, exit) = (entry_mm / 1000.0, exit_mm / 1000.0)
  radius = job.mill.roll_diameter_mm / 2000.0
  width = job.slab.width_mm / 1000.0
  hitchcock = 16.0 * 0.91 / (pi * job.mill.roll_modulus_gpa * 1e9)
  var flattened = radius, exit_c = entry_c
  for _ in 0..1000 {
    contact = Contact { entry, exit, radius: flattened, temperature_c: (entry_c + exit_c) / 2.0 }
    loads = contact.loads(job)
    next_flattened = radius * (1.0 + hitchcock * loads.force / (entry - exit))
    next_exit_c = contact.chilled(job, entry_c) + contact.heating(job)
    if next_flattened.is_near(flattened, 1e-6 * radius) and next_exit_c.is_near(exit_c, 1e-3) {
      force_kn = loads.force * width / 1000.0
      return Pass {
        exit_c: next_exit_c,
        force_kn,
        torque_knm: 2.0 * loads.drag * radius * width / 1000.0,
        gap_mm: exit_mm - force_kn / job.mill.stiffness_kn_per_mm,
        peak_mpa: loads.peak / 1e6,
        flattened_radius_mm: flattened * 1000.0,
      }
    }

    flattened = next_flattened
    exit_c = next_exit_c
  }

  panic("the plain pass should settle")
}

// The draft at which the steel meets the rolls at the angle of friction.
pub fn largest_draft_mm(job: Job) -> F64 {
  job.mill.roll_diameter_mm * (1.0 - job.mill.friction.atan().cos())
}

// The time between two passes, if the plate doesn't wait.
pub fn usual_seconds(job: Job, thickness_mm: F64) -> F64 {
  volume = F64(job.slab.thickness_mm) * job.slab.width_mm * job.slab.length_mm / 1e9
  volume / (thickness_mm * job.slab.width_mm / 1e6) / job.mill.speed_m_per_s + job.mill.reversal_s
}

// The temperature at which a plate comes back for its next pass, from the heat balance of a meter.
pub fn cooled(job: Job, thickness_mm: F64, start_c: F64, wait_s: Int = 0) -> F64 {
  (thickness, width) = (thickness_mm / 1000.0, job.slab.width_mm / 1000.0)
  seconds = usual_seconds(job, thickness_mm) + F64(wait_s)
  joules_per_degree =
    thickness * width * job.steel.density_kg_per_m3 * job.steel.specific_heat_j_per_kg_k
  after_losing(start_c, joules_per_degree, seconds, celsius => {
    radiated = job.steel.emissivity * 5.670374e-8 * ((celsius + 273.15).powi(4) - (298.15).powi(4))
    2.0 * (width + thickness) * (radiated + 15.0 * (celsius - 25.0))
  })
}

// The temperature of a body that loses `watts` for a time, by the midpoint method.
fn after_losing(start_c: F64, joules_per_degree: F64, seconds: F64, watts: fn(F64) -> F64) -> F64 {
  degrees_per_watt = seconds / F64(time_steps) / joules_per_degree
  var celsius = start_c
  for _ in 0..time_steps {
    celsius -= degrees_per_watt * watts(celsius - degrees_per_watt * watts(celsius) / 2.0)
  }

  celsius
}

pub fn strain(entry: F64, exit: F64) -> F64 { (4.0 / 3.0).sqrt() * (entry.ln() - exit.ln()) }

// The strength at each of the table's strains, at one temperature.
fn flow_curve(job: Job, temperature_c: F64) -> List<F64> {
  rows = job.steel.strength.rows
  temperatures = rows.map(row => F64(row.temperature_c))
  List.filled_by(rows[0].mpa.size, column => {
    on_line(temperatures, rows.map(row => 1e6 * row.mpa[column]), temperature_c)
  })
}

// Joins the points with straight lines, and is level beyond the first and the last.
fn on_line(xs: [F64], ys: [F64], x: F64) -> F64 {
  if x <= xs[0] { return ys[0] }
  for at in 1..xs.size {
    if x <= xs[at] {
      return (ys[at - 1] * (xs[at] - x) + ys[at] * (x - xs[at - 1])) / (xs[at] - xs[at - 1])
    }
  }

  ys[ys.size - 1]
}

// The steel between rolls that are flattened to `radius`.
type Contact { entry: F64, exit: F64, radius: F64, temperature_c: F64 }

fn Contact.length(self) -> F64 { (@radius * (@entry - @exit)).sqrt() }
fn Contact.height(self, x: F64) -> F64 { @exit + x * x / @radius }

fn Contact.chilled(self, job: Job, entry_c: F64) -> F64 {
  kilograms_per_m2 = (@entry + @exit) / 2.0 * job.steel.density_kg_per_m3
  joules_per_degree = kilograms_per_m2 * job.steel.specific_heat_j_per_kg_k
  after_losing(entry_c, joules_per_degree, @length() / job.mill.speed_m_per_s, celsius => {
    2.0 * 1000.0 * job.mill.roll_heat_transfer_kw_per_m2_k * (celsius - job.mill.roll_temperature_c)
  })
}

// The area under the flow curve, as degrees.
fn Contact.heating(self, job: Job) -> F64 {
  strains = job.steel.strength.strains.map(listed => F64(listed))
  curve = flow_curve(job, @temperature_c)
  step = strain(@entry, @exit) / F64(slices)
  var work = 0.0
  for at in 0..slices {
    work += step * on_line(strains, curve, (F64(at) + 0.5) * step)
  }

  work / job.steel.density_kg_per_m3 / job.steel.specific_heat_j_per_kg_k
}

// What one roll bears, for a meter of width. `drag` is the friction that pulls the steel through,
// so the torque comes from the friction here, and from the pressure in the program.
type Loads { force: F64, drag: F64, peak: F64 }

// A place on the way in from one end of the contact, with the force and friction met so far.
type Front { x: F64, squeeze: F64 = 0.0, force: F64 = 0.0, friction: F64 = 0.0 }

// Two fronts move in from the ends, the less squeezed one first, and so meet at the neutral point.
fn Contact.loads(self, job: Job) -> Loads {
  strains = job.steel.strength.strains.map(listed => F64(listed))
  yields = flow_curve(job, @temperature_c).map(flow => (4.0 / 3.0).sqrt() * flow)
  var ahead = Front { x: 0.0 }, behind = Front { x: @length() }, peak = 0.0
  while behind.x - ahead.x > 1e-9 * @length() {
    // The steps shrink as the fronts close, so that neither overshoots the neutral point by much.
    size = min(@length() / F64(slices), (behind.x - ahead.x) / 8.0)
    is_ahead = ahead.squeeze < behind.squeeze
    step = if is_ahead { size } else { -size }
    edit front = if is_ahead { ahead } else { behind }

    // This is the midpoint method. The first round finds the squeeze halfway through the step.
    x = front.x + step / 2.0
    strength = on_line(strains, yields, strain(@entry, @height(x)))
    var pressure = 0.0, shear = 0.0, change = 0.0
    for _ in 0..2 {
      pressure = strength + (front.squeeze + change / 2.0) / @height(x)
      shear = min(job.mill.friction * pressure, strength / 2.0)
      change = pressure * (@height(front.x + step) - @height(front.x)) + 2.0 * shear * size
    }

    front.x += step
    front.squeeze += change
    front.force += pressure * size
    front.friction += shear * size
    peak = max(peak, pressure)
  }

  thickness_over_length = (@entry + @exit) / 2.0 / @length()
  tselikov = min(max(thickness_over_length, 1.0).pow(0.4), 2.570796)
  Loads {
    force: tselikov * (ahead.force + behind.force),
    drag: tselikov * (behind.friction - ahead.friction),
    peak: tselikov * peak,
  }
}
