// Jobs that the tests share.

import ./job { Job, Thickness }
import ./pass { Pass, Stock }

pub const plate_json: [u8] = embed "../examples/plate.json"

// A 220 mm slab, to be rolled to 12 mm.
pub fn plate_job() -> Job {
  job.read(plate_json) catch e { panic("the example is invalid: {e}") }
}

// The example's text, with one piece of it replaced.
pub fn plate_json_with(piece: Str, replacement: Str) -> Text {
  text = plate_json.utf8_lossy()
  if text.count(piece) != 1 { panic("the example should have {piece} once") }
  text.replace(piece, replacement)
}

// A pass that's expected to settle.
pub fn solved(given: Job, entry_mm: Thickness, exit_mm: Thickness, entry_c: F64) -> Pass {
  pass.solve(given, Stock { thickness_mm: entry_mm, temperature_c: entry_c }, exit_mm)
    else panic("the pass should settle")
}
