import ./samples { job_with, three_passes }

// Every pass may end at 80, 60 or 40 mm, in either stage.
fn open_grid(waits_s: [Int], ceiling: F64 = 1.0, may_stay: Bool = false) -> Grid {
  lane = Lane { roughing: [60, 80], starts: [60, 80], finishing: [40, 60] }
  Grid { lanes: List.filled(5, lane), waits_s, ceiling, max_miss_c: 20.0, bands: 24, may_stay }
}

fn walked(given: Job, grid: Grid) -> List<Route> {
  stages = given.stages() else panic("the job should have stages")
  var walk = Walk(given, stages, grid), cache = EstimateCache()
  grid.lanes.flat_map(_ => walk.advance(edit cache))
}

fn staged(finish_min_c: F64, side: job.Side? = none) -> Job {
  job_with(
    three_passes(),
    window_c: (finish_min_c, 950.0),
    max_s: 900,
    wait_side: side,
    controlled: Controlled { rough_min_c: 1000.0, resume_max_c: 920.0, min_reduction_percent: 30 },
  )
}

test "each start has its own best route, which waits only where it may" {
  grid = open_grid([0, 100, 220, 290, 400])
  found = walked(staged(900.0), grid)
  expect found.map(route => (route.roughing_passes, route.wait_s)) == [(1, 290), (2, 220)]
  expect found.all(route => route.exits == [80, 60, 40] and route.score.miss_c == 0.0)
  expect walked(staged(900.0, :furnace), grid) == found[1..]
}

test "a route that nearly suits says how far it misses, and one that's far off is dropped" {
  // This wait finishes at 930.1 °C, with 78% of the largest strain.
  [cold] = walked(staged(935.0, :runout), open_grid([290])) else panic("there should be one")
  expect cold.score.miss_c.is_near(4.9, 0.1)
  [hard] = walked(staged(900.0, :runout), open_grid([290], 0.77)) else panic("there should be one")
  expect hard.score.miss_c.is_near(2.1, 0.1)
  expect walked(staged(900.0, :runout), open_grid([200])).is_empty()
}

test "a light pass may stay at a thickness, unless the grid has the step above it" {
  var fine = staged(900.0, :furnace)
  fine.mill.gauge_step_mm = 0.1
  grid = open_grid([200], may_stay: true)
  expect walked(fine, grid).any(route => route.exits == [80, 60, 60, 60, 40])
  expect walked(staged(900.0, :furnace), grid).all(route => route.exits.count(mm => mm == 60) == 1)
}

test "thinning keeps the best of each band, and the coldest and the warmest that miss least" {
  (given, grid) = (staged(900.0), Grid { ..open_grid([]), bands: 2 })
  walk = Walk(given, given.stages() else panic("it has stages"), grid)

  // Each has a temperature, a miss and an effort.
  tips = [
    (900.0, 1.0, 0.0),
    (901.0, 0.0, 3.0),
    (902.0, 0.0, 1.0),
    (903.0, 0.0, 2.0),
    (907.0, 0.0, 2.0),
    (908.0, 0.0, 1.0),
    (909.0, 0.0, 3.0),
    (910.0, 1.0, 0.0),
  ].map(((temperature_c, miss_c, effort)) => {
    Tip { stock: Stock { thickness_mm: 60, temperature_c }, score: Score { miss_c, effort } }
  })

  expect walk.thinned(tips).map(tip => tip.stock.temperature_c) == [901.0, 902.0, 908.0, 909.0]
}
