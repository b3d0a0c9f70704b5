import ./limits
import ./samples { finishing, order, plate_job }

test "the side decides between an odd and an even number of passes" {
  expect plan(finishing(plate_job(), :runout, 750.0, 1100.0)).passes.size == 9
  expect plan(finishing(plate_job(), :furnace, 750.0, 1100.0)).passes.size == 8
  expect plan(finishing(order(30, 28, 0.1), :runout, 750.0, 1200.0)).passes.size == 1
  expect plan(finishing(order(30, 28, 0.1), :furnace, 750.0, 1200.0)).passes.size == 2
}

test "the passes share the load evenly" {
  sample = finishing(order(220, 12, 0.01), :runout, 750.0, 1100.0)
  loads = plan(sample).passes.map(rolled => limits.peak_load(sample, rolled))
  expect loads.all(load => load.is_near(loads[0], 0.01) and load < 0.95)
}

test "a plate that would finish a little too hot is thinned sooner" {
  schedule = plan(finishing(plate_job(), :runout, 900.0, 1000.0))
  expect schedule.passes.size == 9 and schedule.tilt > 0.0

  // It's tilted no more than it has to be.
  expect 998.0 <= schedule.finish_c() <= 1000.0
}

test "a plate that would finish a little too cold is thinned later" {
  schedule = plan(finishing(plate_job(), :runout, 1030.0, 1100.0))
  expect schedule.passes.size == 9 and schedule.tilt < 0.0
  expect 1030.0 <= schedule.finish_c() <= 1032.0
}

test "a plate that would finish too hot gets more passes" {
  schedule = plan(finishing(order(220, 40, 0.1), :runout, 1000.0, 1050.0))
  expect schedule.passes.size > 7 and 1000.0 <= schedule.finish_c() <= 1050.0
}

test "tilting gets past steel that even passes would cool below the table" {
  sample = finishing(order(220, 6, 0.1), :runout, 750.0, 900.0)
  expect balance(sample, 11, 0.0) is :blocked(_)
  expect plan(sample).passes.size == 11
}

fn refusal_of(given: Job) -> Refusal {
  _ = plan(given) catch refusal { return refusal }
  panic("the job should be refused")
}

test "a plate that would finish too cold is refused" {
  expect refusal_of(finishing(plate_job(), :runout, 1100.0, 1150.0)) is :outside_window(nearest)
    and nearest.passes.size == 9
    and nearest.finish_c() < 1100.0
}

test "a plate that's still too hot with a pass for each gauge step is refused" {
  expect refusal_of(finishing(order(100, 95, 1), :runout, 800.0, 900.0)) is :outside_window(nearest)
    and nearest.passes.size == 5
    and nearest.finish_c() > 900.0
}

test "a side that the gauge steps can't reach is refused" {
  expect refusal_of(finishing(order(30, 29, 1), :furnace, 750.0, 1200.0)) is :wrong_side

  // One pass is too heavy, and there's no room for three.
  expect refusal_of(finishing(order(210, 150, 30), :runout, 750.0, 1200.0)) is :wrong_side
}

test "a plate that can't be rolled at all is refused" {
  expect refusal_of(order(220, 55, 55)) is :blocked(Block { obstacle: :over(:force), .. })
  expect refusal_of(order(220, 3, 0.1)) is :blocked(_)
}
