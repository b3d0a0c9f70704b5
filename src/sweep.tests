import ./helpers { words }
import ./samples { job_with, plate_job }

fn route(given: Job, max_passes: Int) -> Text { words(exits(given, max_passes) else return "none") }

test route {
  job_with(slab_mm: 30, plate_mm: 25, gauge_mm: 1, window_c: (750.0, 1200.0)), 5  => "25"
  job_with(slab_mm: 30, plate_mm: 25, gauge_mm: 1, side: :furnace, window_c: (750.0, 1200.0)), 5 => "29 25"
  job_with(slab_mm: 30, plate_mm: 25, gauge_mm: 1, side: :furnace, window_c: (750.0, 1200.0)), 1 => "none"
  job_with(slab_mm: 30, plate_mm: 25, gauge_mm: 1, window_c: (1080.0, 1110.0)), 5 => "29 28 25"
  job_with(slab_mm: 30, plate_mm: 25, gauge_mm: 1, window_c: (800.0, 900.0)), 5   => "none"
  job_with(slab_mm: 220, plate_mm: 55, gauge_mm: 55), 5                           => "none"
}

test "the ladder has every step of a short order, and a hundred of a long one" {
  expect words(ladder(job_with(slab_mm: 30, plate_mm: 25, gauge_mm: 1))) == "29 28 27 26 25"
  expect words(ladder(job_with(slab_mm: 30.2, plate_mm: 28, gauge_mm: 0.5))) == "30 29.5 29 28.5 28"
  rungs = ladder(plate_job())
  expect rungs.size == 100 and rungs.reversed().is_sorted() and rungs[99] == 12
}
