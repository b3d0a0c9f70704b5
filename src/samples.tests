// Jobs that the tests share.

import random { Rng }
import ./job { Job, Millimeters, Thickness }
import ./pass { Pass, Stock }
import ./strength

pub const plate_json: [u8] = embed "../examples/plate.json"

// A 220 mm slab, to be rolled to 12 mm.
pub fn plate_job() -> Job {
  job.read(plate_json) catch e { panic("the example is invalid: {e}") }
}

// The example's text, with one piece of it replaced.
pub fn plate_json_with(piece: Str, replacement: Str) -> Text {
  text = plate_json.utf8_lossy()
  if text.count(piece) != 1 { panic("the example should have {piece} once") }
  text.replace(piece, replacement)
}

// A pass that's expected to settle.
pub fn solved(given: Job, entry_mm: Thickness, exit_mm: Thickness, entry_c: F64) -> Pass {
  pass.solve(given, Stock { thickness_mm: entry_mm, temperature_c: entry_c }, exit_mm)
    else panic("the pass should settle")
}

// The example, with other thicknesses.
pub fn order(slab_mm: Thickness, plate_mm: Thickness, step_mm: Thickness) -> Job {
  sample = plate_job()
  Job {
    ..sample,
    slab: job.Slab { ..sample.slab, thickness_mm: slab_mm },
    plate: job.Plate { ..sample.plate, thickness_mm: plate_mm },
    mill: job.Mill { ..sample.mill, gauge_step_mm: step_mm },
  }
}

// A job, with another side and temperature window.
pub fn finishing(given: Job, side: job.Side, finish_min_c: F64, finish_max_c: F64) -> Job {
  Job { ..given, plate: job.Plate { ..given.plate, side, finish_min_c, finish_max_c } }
}

// A job in which the plate may wait.
pub fn holding(given: Job, max_s: Int, side: job.Side? = none) -> Job {
  Job { ..given, hold: job.Hold { max_s, side } }
}

// A job with a hold, rolled in two stages.
pub fn controlling(
  held: Job,
  rough_min_c: F64,
  resume_max_c: F64,
  min_reduction_percent: Int,
) -> Job {
  hold = held.hold else panic("the job should have a hold")
  controlled = job.Controlled { rough_min_c, resume_max_c, min_reduction_percent }
  Job { ..held, hold: job.Hold { ..hold, controlled } }
}

// A job with a hold, whose timer counts in steps.
pub fn stepping(held: Job, step_s: Int) -> Job {
  hold = held.hold else panic("the job should have a hold")
  Job { ..held, hold: job.Hold { ..hold, step_s } }
}

// A narrow slab that can only be rolled from 100 mm to 80, 60 and 40.
pub fn three_passes(finish_min_c: F64, finish_max_c: F64) -> Job {
  var sample = finishing(order(100, 40, 20), :runout, finish_min_c, finish_max_c)
  sample.slab.width_mm = 1200.0
  sample
}

// The example, rolled to 20 mm with 60% of finishing.
pub fn tough_plate(max_s: Int, side: job.Side? = none) -> Job {
  sample = finishing(order(220, 20, 0.1), :runout, 800.0, 860.0)
  controlling(holding(sample, max_s, side), 1000.0, 900.0, 60)
}

// A small job that needs a wait of 29 s.
pub fn thin_slab(max_s: Int) -> Job {
  sample = on_mill(from_slab(order(46, 10, 2), 1600.0, 2800.0, 1200.0), 800.0, 60_000.0, 10.0)
  controlling(
    holding(finishing(sample, :furnace, 970.0, 1000.0), max_s, :furnace),
    1080.0,
    999.5,
    50,
  )
}

// A job with a slab of another width, length and temperature.
pub fn from_slab(given: Job, width_mm: F64, length_mm: F64, temperature_c: F64) -> Job {
  Job { ..given, slab: job.Slab { ..given.slab, width_mm, length_mm, temperature_c } }
}

// A job on another mill.
pub fn on_mill(given: Job, roll_diameter_mm: F64, max_force_kn: F64, reversal_s: F64) -> Job {
  Job { ..given, mill: job.Mill { ..given.mill, roll_diameter_mm, max_force_kn, reversal_s } }
}

pub fn between(edit rng: Rng, low: F64, high: F64) -> F64 { low + (high - low) * rng.float() }

// A thickness from `low_mm` to `high_mm`, as likely to be in one decade as another.
pub fn thickness_between(edit rng: Rng, low_mm: F64, high_mm: F64) -> Thickness {
  microns = 1000.0 * between(edit rng, low_mm.ln(), high_mm.ln()).exp()
  Millimeters.units(microns.to_int() else panic("the thickness should be a number"))
}

// A full-size job in which every setting is drawn. Its window takes any finish.
pub fn random_job(edit rng: Rng) -> Job {
  step = [10, 50, 100, 125, 254, 500, 1000][rng.below(7)]
  plate = thickness_between(edit rng, 6.0, 60.0).units
  width_mm = between(edit rng, 800.0, 4000.0)
  roll_diameter_mm = between(edit rng, 600.0, 1300.0)

  // The ratings go with the mill's size, so that any of the limits may govern.
  max_force_kn = width_mm * between(edit rng, 12.0, 30.0)
  Job {
    slab: job.Slab {
      thickness_mm: Millimeters.units(rng.between(120_000, 320_000)),
      width_mm,
      length_mm: between(edit rng, 1500.0, 5000.0),
      temperature_c: between(edit rng, 1050.0, 1250.0),
    },
    plate: job.Plate {
      thickness_mm: Millimeters.units(plate / step * step),
      side: job.Side.all[rng.below(2)],
      finish_min_c: 0.0,
      finish_max_c: 1600.0,
    },
    steel: job.Steel {
      strength: random_table(edit rng),
      density_kg_per_m3: between(edit rng, 7000.0, 8500.0),
      specific_heat_j_per_kg_k: between(edit rng, 500.0, 900.0),
      emissivity: between(edit rng, 0.4, 0.95),
    },
    mill: job.Mill {
      roll_diameter_mm,
      max_force_kn,
      max_torque_knm: max_force_kn * roll_diameter_mm * between(edit rng, 0.6e-4, 1.6e-4),
      stiffness_kn_per_mm: max_force_kn / between(edit rng, 3.0, 10.0),
      gauge_step_mm: Millimeters.units(step),
      friction: between(edit rng, 0.2, 0.5),
      speed_m_per_s: between(edit rng, 1.0, 6.0),
      reversal_s: between(edit rng, 2.0, 15.0),
      roll_modulus_gpa: between(edit rng, 140.0, 260.0),
      roll_temperature_c: between(edit rng, 20.0, 300.0),
      roll_heat_transfer_kw_per_m2_k: between(edit rng, 5.0, 50.0),
    },
  }
}

// A job of 8 to 20 gauge steps, on the example's steel. Its window takes any finish.
pub fn coarse_job(edit rng: Rng) -> Job {
  step = [1000, 2000, 2500, 4000][rng.below(4)]
  plate = rng.between(8000, 20_000).round_up(step)
  slab = plate + step * rng.between(8, 20)
  sample = order(Millimeters.units(slab), Millimeters.units(plate), Millimeters.units(step))
  sized =
    from_slab(sample, between(edit rng, 1200.0, 2400.0), between(edit rng, 2000.0, 6000.0), 1200.0)
  milled =
    on_mill(sized, 900.0, between(edit rng, 30_000.0, 60_000.0), between(edit rng, 4.0, 10.0))
  finishing(milled, :runout, 0.0, 1600.0)
}

// A steel that's stronger when cold, and that hardens with strain and then may soften.
fn random_table(edit rng: Rng) -> strength.Table {
  largest = between(edit rng, 0.3, 0.9)
  shares: List<F64> = [0.05 * F64(rng.below(2)), 0.15, 0.4, 0.7, 1.0]
  coldest_c = between(edit rng, 700.0, 850.0)
  mpa_at_1000 = between(edit rng, 120.0, 220.0)
  per_degree = between(edit rng, 0.002, 0.004)
  hardening = between(edit rng, 0.1, 0.3)
  softening = between(edit rng, 0.0, 0.6)
  strength.Table {
    strains: shares.map(share => share * largest),
    rows: [coldest_c, 900.0, 1020.0, 1100.0, 1250.0].map(temperature_c => strength.Row {
      temperature_c,
      mpa: shares.map(share => {
        strain = share * largest + 0.01
        mpa_at_1000 * strain.pow(hardening)
          * (per_degree * (1000.0 - temperature_c) - softening * strain).exp()
      }),
    }),
  }
}

// The same steel as a compression test records it: its stress starts from next to nothing, and
// reaches the table's first column at the strain `yielding`.
pub fn rising_from_zero(steel: strength.Table, yielding: F64) -> strength.Table {
  strength.Table {
    strains: [0.0, yielding] + steel.strains[1..],
    rows: steel.rows.map(row => strength.Row { ..row, mpa: [1.0] + row.mpa }),
  }
}
