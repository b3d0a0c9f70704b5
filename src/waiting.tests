import ./helpers { drawn_cases }
import ./planned { checked_plan, load_spread }
import ./rivals
import ./samples { finishing, holding, order, plate_job }
import ./search { Schedule, plan }

test "a wait takes the place of passes that only kill time, and the load stays even" {
  (side, after) = each((job.Side.furnace, 6), (job.Side.runout, 5))
  sample = holding(finishing(order(220, 40, 0.1), :runout, 830.0, 880.0), 900, side)
  schedule = checked_plan(sample)
  expect schedule.passes.size == 7 and schedule.wait.place == :after(after)
  expect load_spread(sample, schedule.passes) < 0.03
}

test "a wait is preferred to a shifted load" {
  sample = holding(finishing(plate_job(), :runout, 900.0, 1000.0), 900)
  schedule = checked_plan(sample)
  expect schedule.passes.size == 9
    and schedule.wait.place == :after(8)
    and schedule.wait.seconds > 0
  expect load_spread(sample, schedule.passes) < 0.05
}

test "a plate that isn't too hot gets the schedule that it would without a hold" {
  sample = finishing(plate_job(), :runout, each(880.0, 1030.0), 1050.0)
  expect plan(holding(sample, 900)) == Schedule { ..plan(sample), method: :with_hold }
}

// Only the sweep finds these.
test "a hold that's no use doesn't cost a pass or the schedule" {
  set_time_limit(120s)
  (sample, count) = each(
    (finishing(order(220, 7, 1), :furnace, 830.0, 870.0), 10),
    (finishing(order(200, 6, 1), :furnace, 750.0, 790.0), 10),
  )
  expect plan(holding(sample, 1)).passes.size == count
}

test "when the longest wait isn't enough, the load is shifted, and then passes are added" {
  (max_s, count) = each((200, 7), (150, 9), (60, 17))
  schedule = checked_plan(holding(finishing(order(220, 40, 0.1), :runout, 830.0, 880.0), max_s))
  expect schedule.passes.size == count and schedule.wait.seconds == max_s
}

test "a window just above the strength table is reached with a lighter last pass" {
  schedule = checked_plan(holding(finishing(order(220, 40, 0.1), :runout, 740.0, 752.0), 900))
  expect schedule.passes.size == 7 and schedule.passes[6].draft_mm() < 5.0
}

test "a window that one second jumps over is reached with a nearly even load" {
  low_c = each(900.0, 901.0, 902.0, 903.0)
  sample = holding(finishing(plate_job(), :runout, low_c, low_c + 0.5), 900)
  schedule = checked_plan(sample)
  expect schedule.passes.size == 9 and load_spread(sample, schedule.passes) < 0.15
}

test "on any mill and steel, it needs no more passes than a drawn schedule that waits" {
  set_time_limit(240s)
  cases = drawn_cases(seed: 6, count: 20, (edit rng, _) => {
    base = samples.random_job(edit rng)
    rivals.waiting(base, window_c: 10.0, edit rng)
  })

  for known in cases {
    expect checked_plan(known.given).passes.size <= known.route.passes.size
  }
}
