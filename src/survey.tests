// Jobs whose schedules need uneven loads, which spreading and shifting the load can't find.

import server/scenarios
import ./helpers { drawn_cases }
import ./main { expect_output }
import ./planned { checked_plan, hardest_percent, passes_before }
import ./rivals
import ./samples { job_with, thin_slab }

test "light roughing passes make up for a short wait" with scenarios {
  expected = """
    46 mm to 10 mm in 6 passes, ending on the furnace side.
    Finishes at 970.6 °C, inside the window of 970 to 1000 °C.
    Waits 29 s after pass 4, at 26 mm on the furnace side.
    Finishing starts with pass 5, and takes 61.5% off the thickness.
    Takes 89 s from the first pass to the last.

    Pass  To       Thickness    Gap  Force  Torque  Peak  Flat R      In     Out  Limit   Used
                          mm     mm     kN     kNm   MPa      mm      °C      °C             %
       1  runout        32.0  30.06  13613   919.5   158     406  1200.0  1200.9  strain    70
       2  furnace       30.0  29.45   3821   100.4    99     411  1167.7  1166.1  strain    12
       3  runout        28.0  27.41   4122   107.8   108     412  1133.5  1132.0  strain    13
       4  furnace       26.0  25.35   4541   118.1   121     413  1099.8  1098.3  strain    14
       5  runout        16.0  12.54  24200  1336.5   376     414   999.1  1006.7  strain    93
       6  furnace       10.0   6.59  23858  1007.7   498     423   963.6   970.6  strain    90

    """
  expect_output(thin_slab(), expected)
}

test "finishing starts from thicker plate, whose heavy pass warms it into the window"
    with scenarios {
  expected = """
    55 mm to 10 mm in 5 passes, ending on the runout side.
    Finishes at 1024.2 °C, inside the window of 1023.5 to 1040 °C.
    No wait is needed.
    Finishing starts with pass 5, and takes 33.3% off the thickness.
    Takes 60 s from the first pass to the last.

    Pass  To       Thickness    Gap  Force  Torque  Peak  Flat R      In     Out  Limit   Used
                          mm     mm     kN     kNm   MPa      mm      °C      °C             %
       1  runout        52.5  52.01   3419   114.0    90     513  1200.0  1198.7  force     11
       2  furnace       40.0  38.44  10900   779.9   155     508  1176.2  1176.3  strain    52
       3  runout        25.0  22.76  15654  1210.5   229     510  1147.3  1149.8  strain    90
       4  furnace       15.0  12.60  16797  1046.5   321     516  1101.9  1104.6  strain    98
       5  runout        10.0   7.70  16121   698.9   440     531  1022.6  1024.2  strain    78

    """
  sample = job_with(
    slab_mm: 55,
    plate_mm: 10,
    gauge_mm: 2.5,
    window_c: (1023.5, 1040.0),
    width_mm: 1200.0,
    length_mm: 6000.0,
    slab_c: 1200.0,
    max_force_kn: 30_000.0,
    reversal_s: 10.0,
    max_s: 900,
    wait_side: :runout,
    controlled: Controlled { rough_min_c: 1080.0, resume_max_c: 1050.0, min_reduction_percent: 20 },
  )
  expect_output(sample, expected)
}

test "finishing takes more than its reduction if that saves passes" with scenarios {
  expected = """
    40 mm to 10 mm in 6 passes, ending on the furnace side.
    Finishes at 920.7 °C, inside the window of 920.5 to 980 °C.
    Waits 60 s after pass 3, at 26 mm on the runout side.
    Finishing starts with pass 4, and takes 61.5% off the thickness.
    Takes 103 s from the first pass to the last.

    Pass  To       Thickness    Gap  Force  Torque  Peak  Flat R      In     Out  Limit   Used
                          mm     mm     kN     kNm   MPa      mm      °C      °C             %
       1  runout        32.0  29.36  18480  1055.4   165     511  1150.0  1149.4  strain    43
       2  furnace       28.0  26.26  12166   493.5   147     515  1129.2  1127.5  strain    26
       3  runout        26.0  24.90   7699   223.5   124     519  1105.1  1103.3  strain    14
       4  furnace       24.0  22.30  11919   341.2   193     529   949.6   948.7  force     20
       5  runout        16.0   9.63  44576  2444.5   463     527   932.2   939.4  strain    78
       6  furnace       10.0   2.93  49462  2306.5   623     540   912.2   920.7  strain    90

    """
  sample = job_with(
    slab_mm: 40,
    plate_mm: 10,
    gauge_mm: 2,
    side: :furnace,
    window_c: (920.5, 980.0),
    length_mm: 4000.0,
    max_force_kn: 60_000.0,
    max_s: 60,
    wait_side: :runout,
    controlled: Controlled { rough_min_c: 980.0, resume_max_c: 950.0, min_reduction_percent: 50 },
  )
  expect_output(sample, expected)
}

test "a later start wins if its hardest pass is as hard as an earlier one's" with scenarios {
  expected = """
    50 mm to 10 mm in 5 passes, ending on the runout side.
    Finishes at 969.7 °C, inside the window of 940 to 970 °C.
    Waits 14 s after pass 4, at 15 mm on the furnace side.
    Finishing starts with pass 5, and takes 33.3% off the thickness.
    Takes 66 s from the first pass to the last.

    Pass  To       Thickness    Gap  Force  Torque  Peak  Flat R      In     Out  Limit   Used
                          mm     mm     kN     kNm   MPa      mm      °C      °C             %
       1  runout        47.5  46.83   4691   139.3   104     411  1150.0  1149.0  strain    10
       2  furnace       40.0  38.58   9915   491.9   143     408  1128.8  1128.6  strain    33
       3  runout        25.0  22.21  19540  1350.1   233     408  1105.5  1110.1  strain    90
       4  furnace       15.0  12.08  20412  1136.0   320     412  1072.6  1077.5  strain    98
       5  runout        10.0   7.02  20857   807.2   469     424   964.7   969.7  strain    78

    """
  sample = job_with(
    slab_mm: 50,
    plate_mm: 10,
    gauge_mm: 2.5,
    window_c: (940.0, 970.0),
    width_mm: 1600.0,
    length_mm: 4000.0,
    roll_diameter_mm: 800.0,
    max_force_kn: 60_000.0,
    reversal_s: 10.0,
    max_s: 900,
    wait_side: :furnace,
    controlled: Controlled { rough_min_c: 1072.0, resume_max_c: 1000.0, min_reduction_percent: 30 },
  )
  expect_output(sample, expected)
}

test "a full-size plate isn't refused for its wait if a shorter one serves" {
  set_time_limit(240s)
  sample = job_with(
    slab_mm: 220,
    plate_mm: 25,
    window_c: (850.0, 890.0),
    max_s: 120,
    wait_side: :furnace,
    controlled: Controlled { rough_min_c: 900.0, resume_max_c: 870.0, min_reduction_percent: 30 },
  )
  expect checked_plan(sample).passes.size <= 17
}

test "a full-size plate isn't refused as too cold if other thicknesses are warm enough" {
  set_time_limit(240s)
  sample = job_with(
    slab_mm: 120,
    plate_mm: 8,
    side: :furnace,
    window_c: (895.0, 950.0),
    width_mm: 2000.0,
    slab_c: 1200.0,
    roll_diameter_mm: 800.0,
    max_force_kn: 60_000.0,
    reversal_s: 10.0,
    max_s: 900,
    wait_side: :runout,
    controlled: Controlled { rough_min_c: 970.0, resume_max_c: 950.0, min_reduction_percent: 50 },
  )
  expect checked_plan(sample).passes.size <= 10
}

test "a full-size plate takes no more passes than it does with more reduction, on either gauge" {
  set_time_limit(240s)
  sample = job_with(
    slab_mm: 200,
    plate_mm: 15,
    gauge_mm: each(0.5, 0.1),
    window_c: (890.0, 950.0),
    roll_diameter_mm: 800.0,
    max_force_kn: 60_000.0,
    max_torque_knm: 6000.0,
    reversal_s: 10.0,
    max_s: 120,
    controlled: Controlled { rough_min_c: 940.0, resume_max_c: 910.0, min_reduction_percent: 66 },
  )
  expect checked_plan(sample).passes.size <= 11
}

test "a short wait serves if finishing starts from thicker plate" {
  set_time_limit(240s)
  sample = job_with(
    slab_mm: 220,
    plate_mm: 12,
    gauge_mm: 0.5,
    window_c: (880.0, 910.0),
    max_s: 30,
    wait_side: :furnace,
    controlled: Controlled { rough_min_c: 1000.0, resume_max_c: 950.0, min_reduction_percent: 50 },
  )
  expect checked_plan(sample).passes.size <= 13
}

test "finishing doesn't start early if that takes roughing to the mill's limit" {
  set_time_limit(120s)
  sample = job_with(
    slab_mm: 220,
    plate_mm: 15,
    window_c: (860.0, 940.0),
    max_s: 900,
    wait_side: :furnace,
    step_s: 5,
    controlled: Controlled { rough_min_c: 1090.0, resume_max_c: 940.0, min_reduction_percent: 30 },
  )
  schedule = checked_plan(sample)
  expect schedule.passes.size == 9
    and schedule.wait == Wait { place: :between_stages(8), seconds: 45 }
  expect schedule.passes[8].entry_mm == 21.5
}

test "the plate doesn't wait for an earlier start whose hardest pass is harder" {
  set_time_limit(120s)
  sample = job_with(
    slab_mm: 220,
    plate_mm: 8,
    gauge_mm: 1,
    side: :furnace,
    window_c: (970.0, 1000.0),
    width_mm: 2000.0,
    length_mm: 2000.0,
    slab_c: 1200.0,
    roll_diameter_mm: 1200.0,
    max_force_kn: 60_000.0,
    max_torque_knm: 3000.0,
    reversal_s: 4.0,
    max_s: 120,
    wait_side: :furnace,
    step_s: 15,
    controlled: Controlled { rough_min_c: 1080.0, resume_max_c: 1050.0, min_reduction_percent: 30 },
  )
  schedule = checked_plan(sample)
  expect schedule.passes.size == 12
    and schedule.wait == Wait { place: :between_stages(11), seconds: 0 }
}

// Each job has little to spare for some drawn schedule, but may ask for less reduction than that
// gives, and allow a longer wait.
test "a job that some schedule only just suits gets that one's passes and start, or better" {
  set_time_limit(480s)
  (is_small, count, spare_c) = each((true, 120, 1.0), (false, 18, 2.0))
  cases = drawn_cases(seed: 12, count, (edit rng, so_far) => {
    base = if is_small { samples.coarse_job(edit rng) } else { samples.random_job(edit rng) }
    rivals.dawdling(base, spare_c, edit rng, step_s: if so_far % 4 == 3 { 10 } else { 1 })
  })

  for known in cases {
    (given, schedule, rival) = (known.given, checked_plan(known.given), known.route)
    expect schedule.passes.size <= rival.passes.size
    expect schedule.passes.size < rival.passes.size
      or passes_before(schedule.wait) >= passes_before(rival.wait)
      or hardest_percent(given, schedule.passes) < hardest_percent(given, rival.passes)
  }
}
