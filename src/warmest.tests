import ./helpers { words }
import ./samples { job_with, plate_job }

fn route(given: Job) -> Text { words(exits(given) else return "none") }

test route {
  job_with(slab_mm: 30, plate_mm: 25, gauge_mm: 1, window_c: (750.0, 1200.0)) => "25"
  job_with(slab_mm: 30, plate_mm: 25, gauge_mm: 1, side: :furnace, window_c: (750.0, 1200.0)) => "29 25"
  job_with(slab_mm: 30.2, plate_mm: 25, gauge_mm: 1, side: :furnace, window_c: (750.0, 1200.0)) => "30 25"
  job_with(slab_mm: 220, plate_mm: 7, gauge_mm: 1, side: :furnace, window_c: (750.0, 1200.0)) => "212 177 141 105 72 43 26 16 10 7"
  job_with(slab_mm: 30, plate_mm: 29, gauge_mm: 1, side: :furnace, window_c: (750.0, 1200.0)) => "none"
  job_with(slab_mm: 220, plate_mm: 55, gauge_mm: 55)                          => "none"
}

test "a fine gauge is left to the tilts" {
  expect exits(job_with(slab_mm: 112, plate_mm: 12)) is not none
  expect exits(job_with(slab_mm: 112.1, plate_mm: 12)) is none and exits(plate_job()) is none
}
