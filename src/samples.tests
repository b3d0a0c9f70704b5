// Jobs that the tests share.

import ./job { Job }

pub const plate_json: [u8] = embed "../examples/plate.json"

// A 220 mm slab, to be rolled to 12 mm.
pub fn plate_job() -> Job {
  job.read(plate_json) catch e { panic("the example is invalid: {e}") }
}

// The example's text, with one piece of it replaced.
pub fn plate_json_with(piece: Str, replacement: Str) -> Text {
  text = plate_json.utf8_lossy()
  if text.count(piece) != 1 { panic("the example should have {piece} once") }
  text.replace(piece, replacement)
}
