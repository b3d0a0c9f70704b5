import json
import server/scenarios { run_command }
import ./helpers { drawn_cases }
import ./main { expect_output, with_tool }
import ./printed
import ./rivals
import ./samples { job_with }

fn printed_for(given: Job) -> Text { schedule_text(given, search.plan(given)) }

test "thicknesses are shown to the gauge step, and gaps one place finer" {
  sample = job_with(slab_mm: 20.3, plate_mm: 19.125, gauge_mm: 0.125, window_c: (750.0, 1200.0))
  text = printed_for(sample)
  expect text.starts_with("20.3 mm to 19.125 mm in 1 pass, ending on the runout side.\n")
  [_, _, thickness, gap, ..] = text.lines()[6].words().list() else panic("a row is missing")
  expect thickness == "19.125" and gap.size == "17.0000".size
}

test "a tilted schedule says why" {
  expect printed_for(job_with(window_c: (900.0, 1000.0))).lines()[2]
    == "The load is shifted, as even passes would leave the plate too hot."
  expect printed_for(job_with(window_c: (1030.0, 1100.0))).lines()[2]
    == "The load is shifted, as even passes would leave the plate too cold."
}

test "a schedule doesn't blame the cold when even passes would finish too hot" {
  set_time_limit(120s)
  even = printed_for(job_with(slab_mm: 200, plate_mm: 7, gauge_mm: 1, window_c: (750.0, 1200.0)))
  expect even.contains("in 9 passes")
    and even.contains("Finishes at 884.")
    and even.contains("an even load")

  shifted = printed_for(job_with(slab_mm: 200, plate_mm: 7, gauge_mm: 1, window_c: (850.0, 860.0)))
  expect shifted.contains("in 9 passes") and shifted.lines()[2].ends_with("too hot.")
}

// Returns the table that's printed for a job that has a schedule.
fn expect_good_table(given: Job) -> Text {
  outcome = run_command("-", input: json.encode(given))
  expect outcome.exit_code == 0 and outcome.stderr == ""
  printed.expect_rules(given, outcome.stdout)
  outcome.stdout
}

test "on any mill and steel, the printed table keeps the rules" (seed: u32) with scenarios {
  set_time_limit(120s)
  cases = drawn_cases(seed, count: 1, (edit rng, _) => {
    base = samples.random_job(edit rng)
    rivals.drawn(base, least_share: 0.5, edit rng)
      .map(route => route.ordered(base, below_c: 30.0, above_c: 30.0))
  })

  with_tool(() => { _ = expect_good_table(cases[0]) })
}

test "the printed table keeps the rules when a pass uses all of a limit" with scenarios {
  var sample = job_with(slab_mm: 30, plate_mm: 24, gauge_mm: 0.001, window_c: (750.0, 1200.0))
  only = samples.solved(sample, entry_mm: 30, exit_mm: 24, entry_c: 1150.0)
  limit = each("force", "torque", "bite", "stretch", "strain")
  match limit {
    "force" => sample.mill.max_force_kn = only.force_kn
    "torque" => sample.mill.max_torque_knm = only.torque_knm
    "bite" => sample.mill.friction = 0.11005
    "stretch" => sample.mill.stiffness_kn_per_mm = only.force_kn / 23.999999
    else => sample.steel.strength.strains = [0.0, 0.05, 0.1, 0.2, only.strain()]
  }

  with_tool(() => {
    [.., "1", "runout", _, _, _, _, _, _, _, _, named, "100"] =
      expect_good_table(sample).words().list() else panic("one pass should use all of a limit")
    expect named == limit
  })
}

test "the printed table keeps the rules for one pass, for many, and on a coarse gauge"
    with scenarios {
  sample = each(
    job_with(slab_mm: 20.001, plate_mm: 20, window_c: (750.0, 1200.0)),
    job_with(slab_mm: 110, plate_mm: 100, side: :furnace, window_c: (900.0, 960.0)),
    job_with(slab_mm: 220, plate_mm: 7, gauge_mm: 1, side: :furnace, window_c: (850.0, 900.0)),
  )
  with_tool(() => { _ = expect_good_table(sample) })
}

test "a gauge step of three decimal places is printed in full" with scenarios {
  expected = """
    30.3 mm to 25.125 mm in 2 passes, ending on the furnace side.
    Finishes at 1124.9 °C, inside the window of 750 to 1200 °C.
    The passes aim for an even load.

    Pass  To       Thickness      Gap  Force  Torque  Peak  Flat R      In     Out  Limit  Used
                          mm       mm     kN     kNm   MPa      mm      °C      °C            %
       1  runout      27.500  26.2277   8906   303.4   125     515  1150.0  1148.0  force    21
       2  furnace     25.125  23.9020   8561   268.4   130     517  1126.9  1124.9  force    20

    """
  sample = job_with(
    slab_mm: 30.3,
    plate_mm: 25.125,
    gauge_mm: 0.125,
    side: :furnace,
    window_c: (750.0, 1200.0),
  )
  expect_output(sample, expected)
}

test "the load is moved forward for a plate that's too hot, and the table says so" with scenarios {
  expected = """
    220 mm to 12 mm in 9 passes, ending on the runout side.
    Finishes at 999.0 °C, inside the window of 900 to 1000 °C.
    The load is shifted, as even passes would leave the plate too hot.

    Pass  To       Thickness     Gap  Force  Torque  Peak  Flat R      In     Out  Limit   Used
                          mm      mm     kN     kNm   MPa      mm      °C      °C             %
       1  runout       186.2  181.09  35738  4238.9   135     505  1150.0  1151.2  torque    96
       2  furnace      152.6  147.62  34869  4117.3   135     505  1147.7  1149.2  torque    94
       3  runout       118.9  114.06  33913  4008.7   133     505  1144.9  1147.0  torque    91
       4  furnace       87.7   82.79  34394  3895.9   144     505  1141.3  1144.0  torque    89
       5  runout        60.0   54.91  35640  3779.2   168     506  1135.7  1139.3  torque    86
       6  furnace       38.9   33.91  34946  3218.1   202     508  1125.8  1129.6  strain    83
       7  runout        25.6   21.04  31918  2315.4   246     512  1105.4  1108.3  strain    81
       8  furnace       17.1   12.58  31605  1814.2   317     518  1065.6  1068.1  strain    78
       9  runout        12.0    7.51  31416  1380.1   410     530   996.9   999.0  force     75

    """
  expect_output(job_with(window_c: (900.0, 1000.0)), expected)
}

test "the warmest way on a coarse gauge is printed as a shifted load" with scenarios {
  expected = """
    220 mm to 7 mm in 10 passes, ending on the furnace side.
    Finishes at 872.1 °C, inside the window of 850 to 900 °C.
    The load is shifted, as even passes would leave the plate too cold.

    Pass  To       Thickness     Gap  Force  Torque  Peak  Flat R      In     Out  Limit   Used
                          mm      mm     kN     kNm   MPa      mm      °C      °C             %
       1  runout       212.0  209.51  17402  1049.2   122     511  1150.0  1149.7  force     41
       2  furnace      177.0  171.80  36431  4390.8   137     505  1146.7  1148.1  torque   100
       3  runout       141.0  135.87  35884  4387.4   134     505  1144.4  1146.4  torque   100
       4  furnace      105.0   99.86  36000  4389.0   139     505  1141.7  1144.5  torque   100
       5  runout        72.0   66.63  37611  4362.2   160     506  1137.9  1141.7  torque    99
       6  furnace       43.0   37.29  39997  4329.5   196     507  1131.1  1136.7  strain    99
       7  runout        26.0   20.86  36005  2954.1   248     510  1115.3  1119.6  strain    97
       8  furnace       16.0   10.97  35191  2187.4   333     517  1076.7  1080.3  strain    93
       9  runout        10.0    4.42  39086  1845.1   494     531   998.9  1003.2  force     93
      10  furnace        7.0    1.07  41523  1349.7   722     567   867.3   872.1  force     99

    """
  sample =
    job_with(slab_mm: 220, plate_mm: 7, gauge_mm: 1, side: :furnace, window_c: (850.0, 900.0))
  expect_output(sample, expected)
}
