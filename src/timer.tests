import ./helpers { drawn_cases }
import ./hold { Wait }
import ./planned { checked_plan, load_spread }
import ./rivals
import ./samples { controlling, finishing, holding, order, stepping }
import ./search { plan }

test "a window that's wider than a step's cooling keeps its even load and its late wait" {
  step_s = each(2, 10, 30)
  sample = stepping(holding(finishing(order(220, 40, 0.1), :runout, 830.0, 880.0), 900), step_s)
  schedule = checked_plan(sample)
  expect schedule.passes.size == 7 and schedule.wait.place == :after(6)
  expect load_spread(sample, schedule.passes) < 0.03
}

// With an even load, one setting leaves each of these too hot, and the next too cold or too hard.
test "the thicknesses are planned afresh for a setting, before any passes are added" {
  (sample, step_s, count, seconds) = each(
    (finishing(order(220, 15, 0.1), :furnace, 940.0, 970.0), 30, 8, 30),
    (finishing(order(220, 12, 0.1), :runout, 800.0, 810.0), 30, 9, 60),
    (finishing(order(220, 8, 0.1), :runout, 860.0, 865.0), 10, 9, 10),
  )
  schedule = checked_plan(stepping(holding(sample, 900), step_s))
  expect schedule.passes.size == count
    and schedule.wait == Wait { place: :after(count - 1), seconds }
}

test "if no setting suits the latest place, the plate waits at the latest one that some does" {
  schedule = checked_plan(stepping(holding(samples.three_passes(940.0, 945.0), 900), 30))
  expect schedule.wait == Wait { place: :after(1), seconds: 270 }

  // That's never on a side that isn't allowed.
  expect plan(stepping(holding(samples.three_passes(940.0, 945.0), 900, :furnace), 30)) fails _
}

test "a timer that's no use doesn't cost a pass or the schedule" {
  sample = finishing(samples.plate_job(), :runout, 900.0, 1000.0)
  schedule = checked_plan(stepping(holding(sample, 59), 60))
  expect schedule.passes.size == plan(sample).passes.size and schedule.wait.seconds == 0
}

// This can also be rolled from 57.6 mm, with one more step.
test "finishing starts as thin as the timer's settings allow" {
  sample = finishing(order(220, 30, 0.1), :furnace, 850.0, 855.0)
  held = controlling(holding(sample, 900, :runout), 1010.0, 930.0, 30)
  schedule = checked_plan(stepping(held, 60))
  expect schedule.wait == Wait { place: :between_stages(5), seconds: 240 }
    and schedule.passes[5].entry_mm < 50
}

test "roughing is shifted to cool the plate, if that saves a step that would leave it too cold" {
  var sample = finishing(order(15, 7, 1), :furnace, 850.0, 890.0)
  sample.mill.max_force_kn = 53_000.0
  held = controlling(holding(sample, 49, :runout), 1025.0, 854.2, 7)
  schedule = checked_plan(stepping(held, 15))
  expect schedule.passes.size == 4
    and schedule.wait == Wait { place: :between_stages(3), seconds: 30 }
}

test "on any mill and steel, it needs no more passes than a drawn schedule that waits in steps" {
  set_time_limit(480s)
  is_controlled = each(false, true)
  cases = drawn_cases(seed: 9, count: 10, (edit rng, so_far) => {
    base = samples.random_job(edit rng)
    step_s = [10, 30, 60][so_far % 3]
    if is_controlled {
      rivals.controlled(base, window_c: 30.0, edit rng, step_s)
    } else {
      rivals.waiting(base, window_c: 10.0, edit rng, step_s)
    }
  })

  for known in cases {
    expect checked_plan(known.given).passes.size <= known.route.passes.size
  }
}
