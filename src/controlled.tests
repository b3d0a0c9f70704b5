import server/scenarios
import ./helpers { drawn_cases }
import ./hold { Wait }
import ./main { expect_output }
import ./planned { checked_plan, load_spread, passes_before }
import ./rivals
import ./samples { job_with, three_passes, three_passes_in_stages, tough_plate }

test "controlled rolling waits until every finishing pass is cool enough" with scenarios {
  expected = """
    100 mm to 40 mm in 3 passes, ending on the runout side.
    Finishes at 930.1 °C, inside the window of 800 to 950 °C.
    Waits 290 s after pass 1, at 80 mm on the runout side.
    Finishing starts with pass 2, and takes 50.0% off the thickness.
    Takes 305 s from the first pass to the last.

    Pass  To       Thickness    Gap  Force  Torque  Peak  Flat R      In     Out  Limit   Used
                          mm     mm     kN     kNm   MPa      mm      °C      °C             %
       1  runout        80.0  78.15  12969  1178.5   135     506  1150.0  1151.1  bite      47
       2  furnace       60.0  56.42  25094  2243.1   272     512   919.2   925.8  force     60
       3  runout        40.0  35.89  28757  2533.0   341     514   919.9   930.1  strain    78

    """
  expect_output(three_passes_in_stages(), expected)
}

test "controlled rolling waits longer if the window needs it" with scenarios {
  expected = """
    100 mm to 40 mm in 3 passes, ending on the runout side.
    Finishes at 869.9 °C, inside the window of 820 to 870 °C.
    Waits 307 s after pass 2, at 60 mm on the furnace side.
    Finishing starts with pass 3, and takes 33.3% off the thickness.
    Takes 322 s from the first pass to the last.

    Pass  To       Thickness    Gap  Force  Torque  Peak  Flat R      In     Out  Limit   Used
                          mm     mm     kN     kNm   MPa      mm      °C      °C             %
       1  runout        80.0  78.15  12969  1178.5   135     506  1150.0  1151.1  bite      47
       2  furnace       60.0  57.96  14257  1290.4   154     507  1143.1  1144.8  strain    55
       3  runout        40.0  35.17  33842  2969.4   401     516   856.9   869.9  force     81

    """
  sample = job_with(
    three_passes(),
    window_c: (820.0, 870.0),
    max_s: 900,
    wait_side: :furnace,
    controlled: Controlled { rough_min_c: 1000.0, resume_max_c: 920.0, min_reduction_percent: 30 },
  )
  expect_output(sample, expected)
}

test "each stage has an even load, and roughing goes as thin as the reduction allows" {
  sample = tough_plate()
  schedule = checked_plan(sample)
  (passes, after) = (schedule.passes, passes_before(schedule.wait))
  expect passes.size == 9 and after == 5 and passes[after].entry_mm == 50
  expect load_spread(sample, passes[..after]) < 0.03 and load_spread(sample, passes[after..]) < 0.03
}

test "the stages meet on the side where the plate may wait" {
  side = each(job.Side.all)
  sample = job_with(tough_plate(), wait_side: side)
  expect job.side_after(passes_before(checked_plan(sample).wait)) == side
}

test "thin plate that cools enough between passes needs no wait, on either side" {
  sample = job_with(
    slab_mm: 220,
    plate_mm: 12,
    window_c: (880.0, 1050.0),
    max_s: 900,
    wait_side: each(job.Side.all),
    controlled: Controlled { rough_min_c: 1030.0, resume_max_c: 1025.0, min_reduction_percent: 25 },
  )
  schedule = checked_plan(sample)
  expect schedule.passes.size == 9
    and schedule.wait == Wait { place: :between_stages(8), seconds: 0 }
}

test "when the longest wait isn't enough, roughing is shifted, and then gets more passes" {
  (max_s, count) = each((190, 11), (150, 15))
  schedule = checked_plan(job_with(tough_plate(), max_s: max_s))
  expect schedule.passes.size == count and schedule.wait.seconds >= max_s - 1
}

test "roughing stops short of the reduction's thickness if it would get too cold" {
  sample = job_with(
    slab_mm: 220,
    plate_mm: 12,
    window_c: (800.0, 1000.0),
    max_s: 900,
    controlled: Controlled { rough_min_c: 1120.0, resume_max_c: 1000.0, min_reduction_percent: 10 },
  )
  schedule = checked_plan(sample)
  expect schedule.passes[passes_before(schedule.wait)].entry_mm > 20
}

test "finishing takes more than its reduction if that's what warms it into the window" {
  sample = job_with(
    slab_mm: 220,
    plate_mm: 60,
    window_c: (903.0, 950.0),
    max_s: 900,
    controlled: Controlled { rough_min_c: 1000.0, resume_max_c: 900.0, min_reduction_percent: 2 },
  )
  schedule = checked_plan(sample)
  expect schedule.wait.place == :between_stages(6) and schedule.passes[6].entry_mm > 65
}

test "on any mill and steel, it needs no more passes than a drawn schedule in two stages" {
  set_time_limit(480s)
  cases = drawn_cases(seed: 7, count: 20, (edit rng, _) => {
    base = samples.random_job(edit rng)
    rivals.controlled(base, window_c: 30.0, edit rng)
  })

  for known in cases {
    expect checked_plan(known.given).passes.size <= known.route.passes.size
  }
}
