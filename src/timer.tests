import server/scenarios
import ./helpers { drawn_cases }
import ./hold { Wait }
import ./job { Controlled }
import ./main { expect_output }
import ./planned { checked_plan, load_spread }
import ./rivals
import ./samples { job_with, three_passes, three_passes_in_stages, tough_plate }
import ./search { plan }

test "the wait goes up to a whole number of the timer's steps" with scenarios {
  expected = """
    100 mm to 40 mm in 3 passes, ending on the runout side.
    Finishes at 947.3 °C, inside the window of 900 to 950 °C.
    Waits 190 s after pass 2, at 60 mm on the furnace side.
    Takes 205 s from the first pass to the last.

    Pass  To       Thickness    Gap  Force  Torque  Peak  Flat R      In     Out  Limit   Used
                          mm     mm     kN     kNm   MPa      mm      °C      °C             %
       1  runout        80.0  78.15  12969  1178.5   135     506  1150.0  1151.1  bite      47
       2  furnace       60.0  57.96  14257  1290.4   154     507  1143.1  1144.8  strain    55
       3  runout        40.0  36.07  27533  2428.2   326     513   937.8   947.3  strain    78

    """
  sample =
    job_with(three_passes(), window_c: (900.0, 950.0), max_s: each(190, 199, 900), step_s: 10)
  expect_output(sample, expected)
}

test "every pass after the wait is for the wait as it's set" with scenarios {
  expected = """
    100 mm to 40 mm in 3 passes, ending on the runout side.
    Finishes at 940.7 °C, inside the window of 900 to 950 °C.
    Waits 270 s after pass 1, at 80 mm on the runout side.
    Takes 285 s from the first pass to the last.

    Pass  To       Thickness    Gap  Force  Torque  Peak  Flat R      In     Out  Limit   Used
                          mm     mm     kN     kNm   MPa      mm      °C      °C             %
       1  runout        80.0  78.15  12969  1178.5   135     506  1150.0  1151.1  bite      47
       2  furnace       60.0  56.51  24422  2184.1   265     512   930.7   937.1  force     58
       3  runout        40.0  36.00  28003  2468.4   332     514   930.9   940.7  strain    78

    """
  sample =
    job_with(three_passes(), window_c: (900.0, 950.0), max_s: 900, wait_side: :runout, step_s: 30)
  expect_output(sample, expected)
}

test "the table is for the earlier wait, if no setting suits the latest place" with scenarios {
  expected = """
    100 mm to 40 mm in 3 passes, ending on the runout side.
    Finishes at 940.7 °C, inside the window of 940 to 945 °C.
    Waits 270 s after pass 1, at 80 mm on the runout side.
    Takes 285 s from the first pass to the last.

    Pass  To       Thickness    Gap  Force  Torque  Peak  Flat R      In     Out  Limit   Used
                          mm     mm     kN     kNm   MPa      mm      °C      °C             %
       1  runout        80.0  78.15  12969  1178.5   135     506  1150.0  1151.1  bite      47
       2  furnace       60.0  56.51  24422  2184.1   265     512   930.7   937.1  force     58
       3  runout        40.0  36.00  28003  2468.4   332     514   930.9   940.7  strain    78

    """
  sample = job_with(three_passes(), window_c: (940.0, 945.0), max_s: 900, step_s: 30)
  expect_output(sample, expected)
}

test "a wait that's a whole number of steps stays as it is" with scenarios {
  expected = """
    100 mm to 40 mm in 3 passes, ending on the runout side.
    Finishes at 930.1 °C, inside the window of 800 to 950 °C.
    Waits 290 s after pass 1, at 80 mm on the runout side.
    Finishing starts with pass 2, and takes 50.0% off the thickness.
    Takes 305 s from the first pass to the last.

    Pass  To       Thickness    Gap  Force  Torque  Peak  Flat R      In     Out  Limit   Used
                          mm     mm     kN     kNm   MPa      mm      °C      °C             %
       1  runout        80.0  78.15  12969  1178.5   135     506  1150.0  1151.1  bite      47
       2  furnace       60.0  56.42  25094  2243.1   272     512   919.2   925.8  force     60
       3  runout        40.0  35.89  28757  2533.0   341     514   919.9   930.1  strain    78

    """
  expect_output(job_with(three_passes_in_stages(), step_s: 10), expected)
}

test "controlled rolling uses the same timer" with scenarios {
  expected = """
    100 mm to 40 mm in 3 passes, ending on the runout side.
    Finishes at 925.0 °C, inside the window of 800 to 950 °C.
    Waits 300 s after pass 1, at 80 mm on the runout side.
    Finishing starts with pass 2, and takes 50.0% off the thickness.
    Takes 315 s from the first pass to the last.

    Pass  To       Thickness    Gap  Force  Torque  Peak  Flat R      In     Out  Limit   Used
                          mm     mm     kN     kNm   MPa      mm      °C      °C             %
       1  runout        80.0  78.15  12969  1178.5   135     506  1150.0  1151.1  bite      47
       2  furnace       60.0  56.37  25422  2271.8   276     512   913.6   920.4  force     61
       3  runout        40.0  35.84  29125  2564.5   345     514   914.6   925.0  strain    78

    """
  expect_output(job_with(three_passes_in_stages(), step_s: 60), expected)
}

test "a longer wait for the window is in steps too" with scenarios {
  expected = """
    100 mm to 40 mm in 3 passes, ending on the runout side.
    Finishes at 865.3 °C, inside the window of 820 to 870 °C.
    Waits 315 s after pass 2, at 60 mm on the furnace side.
    Finishing starts with pass 3, and takes 33.3% off the thickness.
    Takes 330 s from the first pass to the last.

    Pass  To       Thickness    Gap  Force  Torque  Peak  Flat R      In     Out  Limit   Used
                          mm     mm     kN     kNm   MPa      mm      °C      °C             %
       1  runout        80.0  78.15  12969  1178.5   135     506  1150.0  1151.1  bite      47
       2  furnace       60.0  57.96  14257  1290.4   154     507  1143.1  1144.8  strain    55
       3  runout        40.0  35.10  34273  3006.4   406     517   852.1   865.3  force     82

    """
  sample = job_with(
    three_passes(),
    window_c: (820.0, 870.0),
    max_s: 900,
    wait_side: :furnace,
    step_s: 15,
    controlled: Controlled { rough_min_c: 1000.0, resume_max_c: 920.0, min_reduction_percent: 30 },
  )
  expect_output(sample, expected)
}

test "a full-size plate in two stages waits for a whole number of steps" with scenarios {
  expected = """
    220 mm to 20 mm in 9 passes, ending on the runout side.
    Finishes at 841.8 °C, inside the window of 800 to 860 °C.
    Waits 240 s after pass 5, at 50 mm on the runout side.
    Finishing starts with pass 6, and takes 60.0% off the thickness.
    Takes 324 s from the first pass to the last.

    Pass  To       Thickness     Gap  Force  Torque  Peak  Flat R      In     Out  Limit   Used
                          mm      mm     kN     kNm   MPa      mm      °C      °C             %
       1  runout       185.6  180.45  36053  4312.2   136     505  1150.0  1151.2  torque    98
       2  furnace      150.2  145.11  35661  4323.8   134     505  1147.7  1149.4  torque    98
       3  runout       113.9  108.86  35257  4322.7   134     505  1145.0  1147.6  torque    98
       4  furnace       80.2   74.94  36850  4322.9   152     505  1141.5  1145.0  torque    98
       5  runout        50.0   44.43  38977  4316.5   182     506  1135.7  1140.6  torque    98
       6  furnace       40.6   35.10  38531  2357.3   307     520   868.8   873.2  force     92
       7  runout        32.4   26.87  38729  2202.9   340     523   862.3   867.2  force     92
       8  furnace       25.6   20.13  38314  1973.7   381     527   852.2   857.3  force     91
       9  runout        20.0   14.46  38763  1798.6   438     533   836.4   841.8  force     92

    """
  expect_output(job_with(tough_plate(), step_s: 60), expected)
}

test "a window that's wider than a step's cooling keeps its even load and its late wait" {
  step_s = each(2, 10, 30)
  sample =
    job_with(slab_mm: 220, plate_mm: 40, window_c: (830.0, 880.0), max_s: 900, step_s: step_s)
  schedule = checked_plan(sample)
  expect schedule.passes.size == 7 and schedule.wait.place == :after(6)
  expect load_spread(sample, schedule.passes) < 0.03
}

// With an even load, one setting leaves each of these too hot, and the next too cold or too hard.
test "the thicknesses are planned afresh for a setting, before any passes are added" {
  (sample, step_s, count, seconds) = each(
    (job_with(slab_mm: 220, plate_mm: 15, side: :furnace, window_c: (940.0, 970.0)), 30, 8, 30),
    (job_with(slab_mm: 220, plate_mm: 12, window_c: (800.0, 810.0)), 30, 9, 60),
    (job_with(slab_mm: 220, plate_mm: 8, window_c: (860.0, 865.0)), 10, 9, 10),
  )
  schedule = checked_plan(job_with(sample, max_s: 900, step_s: step_s))
  expect schedule.passes.size == count
    and schedule.wait == Wait { place: :after(count - 1), seconds }
}

test "if no setting suits the latest place, the plate waits at the latest one that some does" {
  sample = job_with(three_passes(), window_c: (940.0, 945.0), max_s: 900, step_s: 30)
  expect checked_plan(sample).wait == Wait { place: :after(1), seconds: 270 }

  // That's never on a side that isn't allowed.
  expect plan(job_with(sample, wait_side: :furnace)) fails _
}

// This can also be rolled from 57.6 mm, with one more step.
test "finishing starts as thin as the timer's settings allow" {
  sample = job_with(
    slab_mm: 220,
    plate_mm: 30,
    side: :furnace,
    window_c: (850.0, 855.0),
    max_s: 900,
    wait_side: :runout,
    step_s: 60,
    controlled: Controlled { rough_min_c: 1010.0, resume_max_c: 930.0, min_reduction_percent: 30 },
  )
  schedule = checked_plan(sample)
  expect schedule.wait == Wait { place: :between_stages(5), seconds: 240 }
    and schedule.passes[5].entry_mm < 50
}

test "roughing is shifted to cool the plate, if that saves a step that would leave it too cold" {
  sample = job_with(
    slab_mm: 15,
    plate_mm: 7,
    gauge_mm: 1,
    side: :furnace,
    window_c: (850.0, 890.0),
    max_force_kn: 53_000.0,
    max_s: 49,
    wait_side: :runout,
    step_s: 15,
    controlled: Controlled { rough_min_c: 1025.0, resume_max_c: 854.2, min_reduction_percent: 7 },
  )
  schedule = checked_plan(sample)
  expect schedule.passes.size == 4
    and schedule.wait == Wait { place: :between_stages(3), seconds: 30 }
}

test "on any mill and steel, it needs no more passes than a drawn schedule that waits in steps" {
  set_time_limit(480s)
  is_controlled = each(false, true)
  cases = drawn_cases(seed: 9, count: 10, (edit rng, so_far) => {
    base = samples.random_job(edit rng)
    step_s = [10, 30, 60][so_far % 3]
    if is_controlled {
      rivals.controlled(base, window_c: 30.0, edit rng, step_s)
    } else {
      rivals.waiting(base, window_c: 10.0, edit rng, step_s)
    }
  })

  for known in cases {
    expect checked_plan(known.given).passes.size <= known.route.passes.size
  }
}
