import ./attempts { finish_c, miss_c }
import ./helpers { drawn_batches, drawn_cases }
import ./job
import ./limits
import ./refusals { cause_of }
import ./rivals
import ./samples { job_with, plate_job }
import ./search { Schedule, plan }

test "the side decides between an odd and an even number of passes" {
  expect plan(job_with(window_c: (750.0, 1100.0))).passes.size == 9
  expect plan(job_with(side: :furnace, window_c: (750.0, 1100.0))).passes.size == 8
  expect plan(job_with(slab_mm: 30, plate_mm: 28, window_c: (750.0, 1200.0))).passes.size == 1
  expect plan(
    job_with(slab_mm: 30, plate_mm: 28, side: :furnace, window_c: (750.0, 1200.0))
  ).passes.size == 2
}

test "the passes share the load evenly" {
  sample = job_with(slab_mm: 220, plate_mm: 12, gauge_mm: 0.01, window_c: (750.0, 1100.0))
  loads = plan(sample).passes.map(rolled => limits.peak_load(sample, rolled))
  expect loads.all(load => load.is_near(loads[0], 0.01) and load < 0.95)
}

// How much more of the sample mill's limits the last pass uses than the first.
fn load_rise(schedule: Schedule) -> F64 {
  loads = schedule.passes.map(rolled => limits.peak_load(plate_job(), rolled))
  loads[loads.size - 1] - loads[0]
}

test "a plate that would finish a little too hot is thinned sooner" {
  schedule = plan(job_with(window_c: (900.0, 1000.0)))
  expect schedule.passes.size == 9 and load_rise(schedule) < -0.05

  // It's tilted no more than it has to be.
  expect 998.0 <= schedule.finish_c() <= 1000.0
}

test "a plate that would finish a little too cold is thinned later" {
  schedule = plan(job_with(window_c: (1030.0, 1100.0)))
  expect schedule.passes.size == 9 and load_rise(schedule) > 0.05
  expect 1030.0 <= schedule.finish_c() <= 1032.0
}

test "a plate that would finish too hot gets more passes" {
  schedule = plan(job_with(slab_mm: 220, plate_mm: 40, window_c: (1000.0, 1050.0)))
  expect schedule.passes.size > 7 and 1000.0 <= schedule.finish_c() <= 1050.0
}

test "tilting gets past steel that even passes would cool below the table" {
  sample = job_with(slab_mm: 220, plate_mm: 6, window_c: (750.0, 900.0))
  expect balance(sample, 11, 0.0) is :blocked(_)
  expect plan(sample).passes.size == 11
}

test "a window that the tilt jumps over is reached by moving single steps" {
  sample = job_with(slab_mm: 220, plate_mm: 12, gauge_mm: 0.5, window_c: (1000.0, 1002.0))
  even = balance(sample, 9, 0.0)
  least = least_tilt(sample, even, balance(sample, 9, 1.0), 1.0, tilt => balance(sample, 9, tilt))
  expect miss_c(sample, least) > 0.0
  schedule = plan(sample)
  expect schedule.passes.size == 9 and 1000.0 <= schedule.finish_c() <= 1002.0
}

test "any pass of a long schedule may be moved" {
  set_time_limit(120s)
  var sample =
    job_with(slab_mm: 300, plate_mm: 10, gauge_mm: 0.5, side: :furnace, window_c: (885.0, 890.0))
  sample.slab = job.Slab { ..sample.slab, width_mm: 3500.0, temperature_c: 1250.0 }
  sample.mill = job.Mill {
    ..sample.mill,
    roll_diameter_mm: 900.0,
    max_force_kn: 25_000.0,
    max_torque_knm: 6000.0,
    stiffness_kn_per_mm: 10_000.0,
    speed_m_per_s: 5.0,
    reversal_s: 3.0,
  }

  expect plan(sample).passes.size == 28
}

test "a window that one number of passes straddles and misses is reached with more" {
  sample = job_with(slab_mm: 220, plate_mm: 12, gauge_mm: 1, window_c: (933.0, 936.0))
  (even, steepest) = (balance(sample, 9, 0.0), balance(sample, 9, 1.0))
  expect judge(sample, even) == :too_hot and judge(sample, steepest) == :too_cold
  expect plan(sample).passes.size == 11
}

// These were once refused, though each has a schedule.
test "on a coarse gauge, a plate that every tilt leaves too cold is rolled the warmest way" {
  (sample, count) = each(
    (
      job_with(slab_mm: 220, plate_mm: 7, gauge_mm: 1, side: :furnace, window_c: (850.0, 900.0)),
      10,
    ),
    (job_with(slab_mm: 220, plate_mm: 7, gauge_mm: 1, window_c: (850.0, 900.0)), 11),
    // Every tilt is blocked.
    (
      job_with(slab_mm: 200, plate_mm: 6, gauge_mm: 1, side: :furnace, window_c: (750.0, 900.0)),
      10,
    ),
    // The warmest way is too hot.
    (
      job_with(slab_mm: 220, plate_mm: 7, gauge_mm: 1, side: :furnace, window_c: (865.0, 872.0)),
      10,
    ),
  )
  expect nearest_by_tilting(sample) is some(tilted) and judge(sample, tilted) == :too_cold
  expect plan(sample).passes.size == count
}

test "on a coarse gauge, a window that needs several passes moved at once is reached" {
  set_time_limit(120s)
  (sample, count) = each(
    (
      job_with(slab_mm: 220, plate_mm: 7, gauge_mm: 1, side: :furnace, window_c: (830.0, 870.0)),
      10,
    ),
    (job_with(slab_mm: 220, plate_mm: 7, gauge_mm: 1, window_c: (830.0, 870.0)), 11),
    (
      job_with(slab_mm: 200, plate_mm: 6, gauge_mm: 1, side: :furnace, window_c: (750.0, 790.0)),
      10,
    ),
  )
  expect plan(sample).passes.size == count
}

test "skipping ahead stops at the last number of passes that's too few" {
  side = each(job.Side.all)
  sample = job_with(
    slab_mm: 110,
    plate_mm: 100,
    side: side,
    window_c: (900.0, each(960.0, 1040.0, 1100.0, 1130.0)),
  )
  count = counts.first(sample, passes => is_too_few(sample, passes))
  expect job.side_after(count) == side
  expect is_too_few(sample, count) and not is_too_few(sample, count + 2)
}

// This once ran for many minutes, through every number of passes up to one for each gauge step.
test "the search gives up on a window in which the plate is too hard to roll" {
  set_time_limit(120s)
  var sample = job_with(slab_mm: 298, plate_mm: 4, gauge_mm: 0.25, window_c: (896.0, 907.0))
  sample.slab.length_mm = 440.0
  sample.steel = job.Steel { ..sample.steel, emissivity: 0.38, specific_heat_j_per_kg_k: 3940.0 }
  sample.mill = job.Mill {
    ..sample.mill,
    max_force_kn: 86_000.0,
    max_torque_knm: 115_000.0,
    stiffness_kn_per_mm: 2180.0,
    roll_modulus_gpa: 48.0,
  }

  expect cause_of(sample) is :too_hot(nearest, _) and finish_c(nearest) > 907.0
}

// The tests below order a full-size plate that's known to be possible.

test "a full-size slab gets as few passes as rolling it as hard as possible" {
  set_time_limit(120s)
  cases = drawn_cases(seed: 2, count: 60, (edit rng, _) => {
    base = samples.random_job(edit rng)
    rivals.drawn(base, least_share: 1.0, edit rng)
      .map(route => route.known(base, below_c: 150.0, above_c: 150.0))
  })

  for known in cases {
    expect plan(known.given).passes.size <= known.route.passes.size
  }
}

test "a full-size slab reaches a 10 °C window in as few passes as a drawn schedule does" {
  set_time_limit(480s)
  cases = drawn_cases<rivals.Known>(seed: 3, count: 60, (edit rng, _) => {
    base = samples.random_job(edit rng)
    route = try rivals.drawn(base, least_share: samples.between(edit rng, 0.3, 1.0), edit rng)
    below_c = samples.between(edit rng, 0.0, 10.0)
    route.known(base, below_c, above_c: 10.0 - below_c)
  })

  for known in cases {
    expect plan(known.given).passes.size <= known.route.passes.size
  }
}

test "a full-size slab can finish within 5 °C of the warmest and coldest that a wider search finds" {
  set_time_limit(120s)
  is_warmest = each(true, false)
  cases = drawn_batches(seed: 4, count: 20, (edit rng, _) => {
    base = samples.random_job(edit rng)
    rivals.extremes(base, is_warmest).map(route => route.known(base, below_c: 5.0, above_c: 5.0))
  })

  for known in cases {
    expect plan(known.given).passes.size <= known.route.passes.size
  }
}
