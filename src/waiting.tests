import server/scenarios
import ./helpers { drawn_cases }
import ./main { expect_output }
import ./planned { checked_plan, load_spread }
import ./rivals
import ./samples { job_with, three_passes }

test "the plate waits before its last pass, for all of max_s if it must" with scenarios {
  expected = """
    100 mm to 40 mm in 3 passes, ending on the runout side.
    Finishes at 949.6 °C, inside the window of 900 to 950 °C.
    Waits 187 s after pass 2, at 60 mm on the furnace side.
    Takes 202 s from the first pass to the last.

    Pass  To       Thickness    Gap  Force  Torque  Peak  Flat R      In     Out  Limit   Used
                          mm     mm     kN     kNm   MPa      mm      °C      °C             %
       1  runout        80.0  78.15  12969  1178.5   135     506  1150.0  1151.1  bite      47
       2  furnace       60.0  57.96  14257  1290.4   154     507  1143.1  1144.8  strain    55
       3  runout        40.0  36.09  27372  2414.3   324     513   940.2   949.6  strain    78

    """
  expect_output(job_with(three_passes(), window_c: (900.0, 950.0), max_s: 187), expected)
}

test "the plate waits a pass earlier to be on the side that's allowed" with scenarios {
  expected = """
    100 mm to 40 mm in 3 passes, ending on the runout side.
    Finishes at 949.5 °C, inside the window of 900 to 950 °C.
    Waits 254 s after pass 1, at 80 mm on the runout side.
    Takes 269 s from the first pass to the last.

    Pass  To       Thickness    Gap  Force  Torque  Peak  Flat R      In     Out  Limit   Used
                          mm     mm     kN     kNm   MPa      mm      °C      °C             %
       1  runout        80.0  78.15  12969  1178.5   135     506  1150.0  1151.1  bite      47
       2  furnace       60.0  56.59  23867  2135.5   259     512   940.2   946.3  force     57
       3  runout        40.0  36.09  27380  2415.1   325     513   940.0   949.5  strain    78

    """
  sample = job_with(three_passes(), window_c: (900.0, 950.0), max_s: 900, wait_side: :runout)
  expect_output(sample, expected)
}

test "a plate that's cool enough doesn't wait" with scenarios {
  expected = """
    100 mm to 40 mm in 3 passes, ending on the runout side.
    Finishes at 1137.0 °C, inside the window of 1000 to 1200 °C.
    No wait is needed.
    Takes 15 s from the first pass to the last.

    Pass  To       Thickness    Gap  Force  Torque  Peak  Flat R      In     Out  Limit   Used
                          mm     mm     kN     kNm   MPa      mm      °C      °C             %
       1  runout        80.0  78.15  12969  1178.5   135     506  1150.0  1151.1  bite      47
       2  furnace       60.0  57.96  14257  1290.4   154     507  1143.1  1144.8  strain    55
       3  runout        40.0  37.65  16471  1477.7   194     508  1133.8  1137.0  strain    78

    """
  sample = job_with(three_passes(), window_c: (1000.0, 1200.0), max_s: 900, step_s: each(1, 30))
  expect_output(sample, expected)
}

test "a wait takes the place of passes that only kill time, and the load stays even" {
  (side, after) = each((job.Side.furnace, 6), (job.Side.runout, 5))
  sample =
    job_with(slab_mm: 220, plate_mm: 40, window_c: (830.0, 880.0), max_s: 900, wait_side: side)
  schedule = checked_plan(sample)
  expect schedule.passes.size == 7 and schedule.wait.place == :after(after)
  expect load_spread(sample, schedule.passes) < 0.03
}

test "when the longest wait isn't enough, the load is shifted, and then passes are added" {
  (max_s, count) = each((200, 7), (150, 9), (60, 17))
  sample = job_with(slab_mm: 220, plate_mm: 40, window_c: (830.0, 880.0), max_s: max_s)
  schedule = checked_plan(sample)
  expect schedule.passes.size == count and schedule.wait.seconds == max_s
}

test "a window just above the strength table is reached with a lighter last pass" {
  sample = job_with(slab_mm: 220, plate_mm: 40, window_c: (740.0, 752.0), max_s: 900)
  schedule = checked_plan(sample)
  expect schedule.passes.size == 7 and schedule.passes[6].draft_mm() < 5.0
}

test "a window that one second jumps over is reached with a nearly even load" {
  low_c = each(900.0, 901.0, 902.0, 903.0)
  sample = job_with(window_c: (low_c, low_c + 0.5), max_s: 900)
  schedule = checked_plan(sample)
  expect schedule.passes.size == 9 and load_spread(sample, schedule.passes) < 0.15
}

test "on any mill and steel, it needs no more passes than a drawn schedule that waits" {
  set_time_limit(240s)
  cases = drawn_cases(seed: 6, count: 20, (edit rng, _) => {
    base = samples.random_job(edit rng)
    rivals.waiting(base, window_c: 10.0, edit rng)
  })

  for known in cases {
    expect checked_plan(known.given).passes.size <= known.route.passes.size
  }
}
