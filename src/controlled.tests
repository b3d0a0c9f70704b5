import ./helpers { drawn_cases }
import ./hold { Wait }
import ./planned { checked_plan, hardest_percent, load_spread, passes_before }
import ./rivals
import ./samples { controlling, finishing, from_slab, holding, on_mill, order, tough_plate }

test "each stage has an even load, and roughing goes as thin as the reduction allows" {
  sample = tough_plate(900)
  schedule = checked_plan(sample)
  (passes, after) = (schedule.passes, passes_before(schedule.wait))
  expect passes.size == 9 and after == 5 and passes[after].entry_mm == 50
  expect load_spread(sample, passes[..after]) < 0.03 and load_spread(sample, passes[after..]) < 0.03
}

test "the stages meet on the side where the plate may wait" {
  side = each(job.Side.all)
  expect job.side_after(passes_before(checked_plan(tough_plate(900, side)).wait)) == side
}

test "thin plate that cools enough between passes needs no wait, on either side" {
  sample = finishing(order(220, 12, 0.1), :runout, 880.0, 1050.0)
  schedule = checked_plan(controlling(holding(sample, 900, each(job.Side.all)), 1030.0, 1025.0, 25))
  expect schedule.passes.size == 9
    and schedule.wait == Wait { place: :between_stages(8), seconds: 0 }
}

test "when the longest wait isn't enough, roughing is shifted, and then gets more passes" {
  (max_s, count) = each((190, 11), (150, 15))
  schedule = checked_plan(tough_plate(max_s))
  expect schedule.passes.size == count and schedule.wait.seconds >= max_s - 1
}

test "roughing stops short of the reduction's thickness if it would get too cold" {
  sample = finishing(order(220, 12, 0.1), :runout, 800.0, 1000.0)
  schedule = checked_plan(controlling(holding(sample, 900), 1120.0, 1000.0, 10))
  expect schedule.passes[passes_before(schedule.wait)].entry_mm > 20
}

test "finishing takes more than its reduction if that's what warms it into the window" {
  sample = controlling(
    holding(finishing(order(220, 60, 0.1), :runout, 903.0, 950.0), 900),
    1000.0,
    900.0,
    2,
  )
  schedule = checked_plan(sample)
  expect schedule.wait.place == :between_stages(6) and schedule.passes[6].entry_mm > 65
}

test "a full-size plate isn't refused for its wait if a shorter one serves" {
  set_time_limit(240s)
  held = holding(finishing(order(220, 25, 0.1), :runout, 850.0, 890.0), 120, :furnace)
  expect checked_plan(controlling(held, 900.0, 870.0, 30)).passes.size <= 17
}

test "a full-size plate isn't refused as too cold if other thicknesses are warm enough" {
  set_time_limit(240s)
  sample = on_mill(from_slab(order(120, 8, 0.1), 2000.0, 2800.0, 1200.0), 800.0, 60_000.0, 10.0)
  held = holding(finishing(sample, :furnace, 895.0, 950.0), 900, :runout)
  expect checked_plan(controlling(held, 970.0, 950.0, 50)).passes.size <= 10
}

test "a full-size plate takes no more passes than it does with more reduction, on either gauge" {
  set_time_limit(240s)
  var sample = on_mill(order(200, 15, each(0.5, 0.1)), 800.0, 60_000.0, 10.0)
  sample.mill.max_torque_knm = 6000.0
  held = holding(finishing(sample, :runout, 890.0, 950.0), 120)
  expect checked_plan(controlling(held, 940.0, 910.0, 66)).passes.size <= 11
}

test "a short wait serves if finishing starts from thicker plate" {
  set_time_limit(240s)
  thin = holding(finishing(order(220, 12, 0.5), :runout, 880.0, 910.0), 30, :furnace)
  expect checked_plan(controlling(thin, 1000.0, 950.0, 50)).passes.size <= 13
}

test "finishing doesn't start early if that takes roughing to the mill's limit" {
  set_time_limit(120s)
  held = holding(finishing(order(220, 15, 0.1), :runout, 860.0, 940.0), 900, :furnace)
  schedule = checked_plan(samples.stepping(controlling(held, 1090.0, 940.0, 30), 5))
  expect schedule.passes.size == 9
    and schedule.wait == Wait { place: :between_stages(8), seconds: 45 }
  expect schedule.passes[8].entry_mm == 21.5
}

test "the plate doesn't wait for an earlier start whose hardest pass is harder" {
  set_time_limit(120s)
  var sample = on_mill(from_slab(order(220, 8, 1), 2000.0, 2000.0, 1200.0), 1200.0, 60_000.0, 4.0)
  sample.mill.max_torque_knm = 3000.0
  held = holding(finishing(sample, :furnace, 970.0, 1000.0), 120, :furnace)
  schedule = checked_plan(samples.stepping(controlling(held, 1080.0, 1050.0, 30), 15))
  expect schedule.passes.size == 12
    and schedule.wait == Wait { place: :between_stages(11), seconds: 0 }
}

test "on any mill and steel, it needs no more passes than a drawn schedule in two stages" {
  set_time_limit(480s)
  cases = drawn_cases(seed: 7, count: 20, (edit rng, _) => {
    base = samples.random_job(edit rng)
    rivals.controlled(base, window_c: 30.0, edit rng)
  })

  for known in cases {
    expect checked_plan(known.given).passes.size <= known.route.passes.size
  }
}

// Each job has little to spare for some drawn schedule, but may ask for less reduction than that
// gives, and allow a longer wait.
test "a job that some schedule only just suits gets that one's passes and start, or better" {
  set_time_limit(480s)
  (is_small, count, spare_c) = each((true, 120, 1.0), (false, 18, 2.0))
  cases = drawn_cases(seed: 12, count, (edit rng, so_far) => {
    base = if is_small { samples.coarse_job(edit rng) } else { samples.random_job(edit rng) }
    rivals.dawdling(base, spare_c, edit rng, step_s: if so_far % 4 == 3 { 10 } else { 1 })
  })

  for known in cases {
    (given, schedule, rival) = (known.given, checked_plan(known.given), known.route)
    expect schedule.passes.size <= rival.passes.size
    expect schedule.passes.size < rival.passes.size
      or passes_before(schedule.wait) >= passes_before(rival.wait)
      or hardest_percent(given, schedule.passes) < hardest_percent(given, rival.passes)
  }
}
