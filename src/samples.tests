// Jobs that the tests share.

import random { Rng }
import ./job { Controlled, Job, Millimeters, Thickness }
import ./pass { Pass, Stock }
import ./strength

pub const plate_json: [u8] = embed "../examples/plate.json"

// A 220 mm slab, to be rolled to 12 mm.
pub fn plate_job() -> Job {
  job.read(plate_json) catch e { panic("the example is invalid: {e}") }
}

// The example's text, with one piece of it replaced.
pub fn plate_json_with(piece: Str, replacement: Str) -> Text {
  text = plate_json.utf8_lossy()
  if text.count(piece) != 1 { panic("the example should have {piece} once") }
  text.replace(piece, replacement)
}

// A pass that's expected to settle.
pub fn solved(given: Job, entry_mm: Thickness, exit_mm: Thickness, entry_c: F64) -> Pass {
  pass.solve(given, Stock { thickness_mm: entry_mm, temperature_c: entry_c }, exit_mm)
    else panic("the pass should settle")
}

// The example, or another `base`, with the settings that are named. The example is on a gauge of
// 0.1 mm, ends on the runout side and has no hold.
pub fn job_with(
  base: Job? = none,
  slab_mm: Thickness? = none,
  plate_mm: Thickness? = none,
  gauge_mm: Thickness? = none,
  side: job.Side? = none,
  window_c: (F64, F64)? = none,
  width_mm: F64? = none,
  length_mm: F64? = none,
  slab_c: F64? = none,
  roll_diameter_mm: F64? = none,
  max_force_kn: F64? = none,
  max_torque_knm: F64? = none,
  reversal_s: F64? = none,
  max_s: Int? = none,
  wait_side: job.Side? = none,
  step_s: Int? = none,
  controlled: Controlled? = none,
) -> Job {
  given = base else plate_job()
  Job { slab, plate, steel, mill, hold } = given
  (finish_min_c, finish_max_c) = window_c else (F64(plate.finish_min_c), F64(plate.finish_max_c))
  is_hold_named =
    max_s is not none or wait_side is not none or step_s is not none or controlled is not none
  Job {
    slab: job.Slab {
      thickness_mm: slab_mm else slab.thickness_mm,
      width_mm: width_mm else slab.width_mm,
      length_mm: length_mm else slab.length_mm,
      temperature_c: slab_c else slab.temperature_c,
    },
    plate: job.Plate {
      thickness_mm: plate_mm else plate.thickness_mm,
      side: side else plate.side,
      finish_min_c,
      finish_max_c,
    },
    steel,
    mill: job.Mill {
      ..mill,
      roll_diameter_mm: roll_diameter_mm else mill.roll_diameter_mm,
      max_force_kn: max_force_kn else mill.max_force_kn,
      max_torque_knm: max_torque_knm else mill.max_torque_knm,
      gauge_step_mm: gauge_mm else mill.gauge_step_mm,
      reversal_s: reversal_s else mill.reversal_s,
    },
    hold: if is_hold_named {
      job.Hold {
        max_s: max_s else hold?.max_s else panic("a hold should have a max_s"),
        step_s: step_s else hold?.step_s else 1,
        side: wait_side else hold?.side,
        controlled: controlled else hold?.controlled,
      }
    } else {
      hold
    },
  }
}

// A narrow slab that can only be rolled from 100 mm to 80, 60 and 40.
pub fn three_passes() -> Job {
  job_with(slab_mm: 100, plate_mm: 40, gauge_mm: 20, width_mm: 1200.0)
}

// The same slab in two stages, with half of its thickness left for finishing.
pub fn three_passes_in_stages() -> Job {
  job_with(three_passes(), window_c: (800.0, 950.0), max_s: 900, controlled: Controlled {
    rough_min_c: 1000.0,
    resume_max_c: 920.0,
    min_reduction_percent: 50,
  })
}

// The example, rolled to 20 mm with 60% of finishing.
pub fn tough_plate() -> Job {
  job_with(
    slab_mm: 220,
    plate_mm: 20,
    window_c: (800.0, 860.0),
    max_s: 900,
    controlled: Controlled { rough_min_c: 1000.0, resume_max_c: 900.0, min_reduction_percent: 60 },
  )
}

// A small job that needs a wait of 29 s.
pub fn thin_slab() -> Job {
  job_with(
    slab_mm: 46,
    plate_mm: 10,
    gauge_mm: 2,
    side: :furnace,
    window_c: (970.0, 1000.0),
    width_mm: 1600.0,
    slab_c: 1200.0,
    roll_diameter_mm: 800.0,
    max_force_kn: 60_000.0,
    reversal_s: 10.0,
    max_s: 29,
    wait_side: :furnace,
    controlled: Controlled { rough_min_c: 1080.0, resume_max_c: 999.5, min_reduction_percent: 50 },
  )
}

pub fn between(edit rng: Rng, low: F64, high: F64) -> F64 { low + (high - low) * rng.float() }

// A thickness from `low_mm` to `high_mm`, as likely to be in one decade as another.
pub fn thickness_between(edit rng: Rng, low_mm: F64, high_mm: F64) -> Thickness {
  microns = 1000.0 * between(edit rng, low_mm.ln(), high_mm.ln()).exp()
  Millimeters.units(microns.to_int() else panic("the thickness should be a number"))
}

// A full-size job in which every setting is drawn. Its window takes any finish.
pub fn random_job(edit rng: Rng) -> Job {
  step = [10, 50, 100, 125, 254, 500, 1000][rng.below(7)]
  plate = thickness_between(edit rng, 6.0, 60.0).units
  width_mm = between(edit rng, 800.0, 4000.0)
  roll_diameter_mm = between(edit rng, 600.0, 1300.0)

  // The ratings go with the mill's size, so that any of the limits may govern.
  max_force_kn = width_mm * between(edit rng, 12.0, 30.0)
  Job {
    slab: job.Slab {
      thickness_mm: Millimeters.units(rng.between(120_000, 320_000)),
      width_mm,
      length_mm: between(edit rng, 1500.0, 5000.0),
      temperature_c: between(edit rng, 1050.0, 1250.0),
    },
    plate: job.Plate {
      thickness_mm: Millimeters.units(plate / step * step),
      side: job.Side.all[rng.below(2)],
      finish_min_c: 0.0,
      finish_max_c: 1600.0,
    },
    steel: job.Steel {
      strength: random_table(edit rng),
      density_kg_per_m3: between(edit rng, 7000.0, 8500.0),
      specific_heat_j_per_kg_k: between(edit rng, 500.0, 900.0),
      emissivity: between(edit rng, 0.4, 0.95),
    },
    mill: job.Mill {
      roll_diameter_mm,
      max_force_kn,
      max_torque_knm: max_force_kn * roll_diameter_mm * between(edit rng, 0.6e-4, 1.6e-4),
      stiffness_kn_per_mm: max_force_kn / between(edit rng, 3.0, 10.0),
      gauge_step_mm: Millimeters.units(step),
      friction: between(edit rng, 0.2, 0.5),
      speed_m_per_s: between(edit rng, 1.0, 6.0),
      reversal_s: between(edit rng, 2.0, 15.0),
      roll_modulus_gpa: between(edit rng, 140.0, 260.0),
      roll_temperature_c: between(edit rng, 20.0, 300.0),
      roll_heat_transfer_kw_per_m2_k: between(edit rng, 5.0, 50.0),
    },
  }
}

// A job of 8 to 20 gauge steps, on the example's steel. Its window takes any finish.
pub fn coarse_job(edit rng: Rng) -> Job {
  step = [1000, 2000, 2500, 4000][rng.below(4)]
  plate = rng.between(8000, 20_000).round_up(step)
  slab = plate + step * rng.between(8, 20)
  job_with(
    slab_mm: Millimeters.units(slab),
    plate_mm: Millimeters.units(plate),
    gauge_mm: Millimeters.units(step),
    window_c: (0.0, 1600.0),
    width_mm: between(edit rng, 1200.0, 2400.0),
    length_mm: between(edit rng, 2000.0, 6000.0),
    slab_c: 1200.0,
    roll_diameter_mm: 900.0,
    max_force_kn: between(edit rng, 30_000.0, 60_000.0),
    reversal_s: between(edit rng, 4.0, 10.0),
  )
}

// A steel that's stronger when cold, and that hardens with strain and then may soften.
fn random_table(edit rng: Rng) -> strength.Table {
  largest = between(edit rng, 0.3, 0.9)
  shares: List<F64> = [0.05 * F64(rng.below(2)), 0.15, 0.4, 0.7, 1.0]
  coldest_c = between(edit rng, 700.0, 850.0)
  mpa_at_1000 = between(edit rng, 120.0, 220.0)
  per_degree = between(edit rng, 0.002, 0.004)
  hardening = between(edit rng, 0.1, 0.3)
  softening = between(edit rng, 0.0, 0.6)
  strength.Table {
    strains: shares.map(share => share * largest),
    rows: [coldest_c, 900.0, 1020.0, 1100.0, 1250.0].map(temperature_c => strength.Row {
      temperature_c,
      mpa: shares.map(share => {
        strain = share * largest + 0.01
        mpa_at_1000 * strain.pow(hardening)
          * (per_degree * (1000.0 - temperature_c) - softening * strain).exp()
      }),
    }),
  }
}

// The same steel as a compression test records it: its stress starts from next to nothing, and
// reaches the table's first column at the strain `yielding`.
pub fn rising_from_zero(steel: strength.Table, yielding: F64) -> strength.Table {
  strength.Table {
    strains: [0.0, yielding] + steel.strains[1..],
    rows: steel.rows.map(row => strength.Row { ..row, mpa: [1.0] + row.mpa }),
  }
}
