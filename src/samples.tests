// Jobs that the tests share.

import ./job { Job, Thickness }
import ./pass { Pass, Stock }

pub const plate_json: [u8] = embed "../examples/plate.json"

// A 220 mm slab, to be rolled to 12 mm.
pub fn plate_job() -> Job {
  job.read(plate_json) catch e { panic("the example is invalid: {e}") }
}

// The example's text, with one piece of it replaced.
pub fn plate_json_with(piece: Str, replacement: Str) -> Text {
  text = plate_json.utf8_lossy()
  if text.count(piece) != 1 { panic("the example should have {piece} once") }
  text.replace(piece, replacement)
}

// A pass that's expected to settle.
pub fn solved(given: Job, entry_mm: Thickness, exit_mm: Thickness, entry_c: F64) -> Pass {
  pass.solve(given, Stock { thickness_mm: entry_mm, temperature_c: entry_c }, exit_mm)
    else panic("the pass should settle")
}

// The example, with other thicknesses.
pub fn order(slab_mm: Thickness, plate_mm: Thickness, step_mm: Thickness) -> Job {
  sample = plate_job()
  Job {
    ..sample,
    slab: job.Slab { ..sample.slab, thickness_mm: slab_mm },
    plate: job.Plate { ..sample.plate, thickness_mm: plate_mm },
    mill: job.Mill { ..sample.mill, gauge_step_mm: step_mm },
  }
}

// A job, with another side and temperature window.
pub fn finishing(given: Job, side: job.Side, finish_min_c: F64, finish_max_c: F64) -> Job {
  Job { ..given, plate: job.Plate { ..given.plate, side, finish_min_c, finish_max_c } }
}
