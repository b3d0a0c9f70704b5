import ./planned { checked_plan, load_spread }
import ./samples { controlling, finishing, holding, order }

// The example, rolled to 20 mm with 60% of finishing.
fn tough_plate(max_s: Int, side: job.Side? = none) -> Job {
  sample = finishing(order(220, 20, 0.1), :runout, 800.0, 860.0)
  controlling(holding(sample, max_s, side), 1000.0, 900.0, 60)
}

test "each stage has an even load, and roughing goes as thin as the reduction allows" {
  sample = tough_plate(900)
  schedule = checked_plan(sample)
  (passes, after) = (schedule.passes, schedule.wait.after)
  expect passes.size == 9 and after == 5 and passes[after].entry_mm == 50
  expect load_spread(sample, passes[..after]) < 0.03 and load_spread(sample, passes[after..]) < 0.03
}

test "the stages meet on the side where the plate may wait" {
  side = each(job.Side.all)
  expect job.side_after(checked_plan(tough_plate(900, side)).wait.after) == side
}

test "thin plate that cools enough between passes needs no wait, on either side" {
  sample = finishing(order(220, 12, 0.1), :runout, 880.0, 1050.0)
  schedule = checked_plan(controlling(holding(sample, 900, each(job.Side.all)), 1030.0, 1025.0, 25))
  expect schedule.passes.size == 9 and schedule.wait == Wait { after: 8, seconds: 0 }
}
