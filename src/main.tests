// These tests run the real main on a simulated machine.
import json
import server/scenarios { CommandResult, run_command }
import ./helpers { drawn_cases }
import ./printed
import ./rivals
import ./samples {
  controlling, finishing, from_slab, holding, on_mill, order, plate_json, plate_json_with, stepping,
  thin_slab, three_passes,
}

pub fn with_tool(scene: fn()) {
  files: [(Str, [u8])] = [("plate.json", plate_json)]
  scenarios.run(main, autostart: false, files: files, scene)
}

test "the example is planned, from a file or from standard input" with scenarios {
  expected = """
    220 mm to 12 mm in 9 passes, ending on the runout side.
    Finishes at 1020.4 °C, inside the window of 880 to 1050 °C.
    The passes aim for an even load.

    Pass  To       Thickness     Gap  Force  Torque  Peak  Flat R      In     Out  Limit   Used
                          mm      mm     kN     kNm   MPa      mm      °C      °C             %
       1  runout       190.1  185.30  33629  3761.1   134     505  1150.0  1150.8  torque    85
       2  furnace      159.6  154.82  33473  3764.9   135     505  1147.5  1148.6  torque    86
       3  runout       128.3  123.57  33116  3772.7   134     505  1144.5  1146.2  torque    86
       4  furnace       97.4   92.63  33369  3769.1   139     505  1141.0  1143.4  torque    86
       5  runout        68.9   63.90  35010  3770.1   159     506  1136.1  1139.3  torque    86
       6  furnace       44.9   39.76  35962  3539.0   191     507  1128.1  1132.1  force     86
       7  runout        28.8   23.96  33865  2709.0   234     510  1112.3  1115.8  strain    85
       8  furnace       18.5   13.74  33331  2110.6   304     516  1079.4  1082.5  strain    85
       9  runout        12.0    6.90  35705  1769.0   425     527  1017.0  1020.4  force     85

    """
  with_tool(() => {
    expect run_command("plate.json") == CommandResult { stdout: expected }
    expect run_command("-", input: plate_json) == CommandResult { stdout: expected }
  })
}

// Returns the table that's printed for a job that has a schedule.
fn expect_good_table(given: job.Job) -> Text {
  outcome = run_command("-", input: json.encode(given))
  expect outcome.exit_code == 0 and outcome.stderr == ""
  printed.expect_rules(given, outcome.stdout)
  outcome.stdout
}

test "on any mill and steel, the printed table keeps the rules" (seed: u32) with scenarios {
  set_time_limit(120s)
  cases = drawn_cases(seed, count: 1, (edit rng, _) => {
    base = samples.random_job(edit rng)
    rivals.drawn(base, least_share: 0.5, edit rng)
      .map(route => route.ordered(base, below_c: 30.0, above_c: 30.0))
  })

  with_tool(() => { _ = expect_good_table(cases[0]) })
}

test "the printed table keeps the rules when a pass uses all of a limit" with scenarios {
  var sample = finishing(order(30, 24, 0.001), :runout, 750.0, 1200.0)
  only = samples.solved(sample, 30, 24, 1150.0)
  limit = each("force", "torque", "bite", "stretch", "strain")
  match limit {
    "force" => sample.mill.max_force_kn = only.force_kn
    "torque" => sample.mill.max_torque_knm = only.torque_knm
    "bite" => sample.mill.friction = 0.11005
    "stretch" => sample.mill.stiffness_kn_per_mm = only.force_kn / 23.999999
    else => sample.steel.strength.strains = [0.0, 0.05, 0.1, 0.2, only.strain()]
  }

  with_tool(() => {
    [.., "1", "runout", _, _, _, _, _, _, _, _, named, "100"] =
      expect_good_table(sample).words().list() else panic("one pass should use all of a limit")
    expect named == limit
  })
}

test "the printed table keeps the rules for one pass, for many, and on a coarse gauge"
    with scenarios {
  sample = each(
    finishing(order(20.001, 20, 0.1), :runout, 750.0, 1200.0),
    finishing(order(110, 100, 0.1), :furnace, 900.0, 960.0),
    finishing(order(220, 7, 1), :furnace, 850.0, 900.0),
  )
  with_tool(() => { _ = expect_good_table(sample) })
}

test "a job with no schedule exits with 1, and prints no passes" with scenarios {
  with_tool(() => {
    expect run_command("-", input: plate_json_with(": 42000", ": 500")) == CommandResult {
      exit_code: 1,
      stderr: "passes: no schedule found: at 220 mm and 1150.0 °C, even one gauge step exceeds the force limit\n",
    }
  })
}

test "a job that can't be read exits with 2" with scenarios {
  with_tool(() => {
    expect run_command("none.json")
      == CommandResult { exit_code: 2, stderr: "passes: \"none.json\": no such file or folder\n" }
    expect run_command("-", input: plate_json_with(": 12,", ": 12.05,")) == CommandResult {
      exit_code: 2,
      stderr: "passes: the plate's thickness must be a whole number of gauge steps\n",
    }

    expect run_command("").exit_code == 2
    expect run_command("--help").stdout.starts_with("usage: passes JOB")
  })
}

pub fn expect_output(given: job.Job, stdout: Str) {
  with_tool(() => {
    expect run_command("-", input: json.encode(given)) == CommandResult { stdout }
  })
}

test "the plate waits before its last pass, for all of max_s if it must" with scenarios {
  expected = """
    100 mm to 40 mm in 3 passes, ending on the runout side.
    Finishes at 949.6 °C, inside the window of 900 to 950 °C.
    Waits 187 s after pass 2, at 60 mm on the furnace side.
    Takes 202 s from the first pass to the last.

    Pass  To       Thickness    Gap  Force  Torque  Peak  Flat R      In     Out  Limit   Used
                          mm     mm     kN     kNm   MPa      mm      °C      °C             %
       1  runout        80.0  78.15  12969  1178.5   135     506  1150.0  1151.1  bite      47
       2  furnace       60.0  57.96  14257  1290.4   154     507  1143.1  1144.8  strain    55
       3  runout        40.0  36.09  27372  2414.3   324     513   940.2   949.6  strain    78

    """
  expect_output(holding(three_passes(900.0, 950.0), 187), expected)
}

test "the plate waits a pass earlier to be on the side that's allowed" with scenarios {
  expected = """
    100 mm to 40 mm in 3 passes, ending on the runout side.
    Finishes at 949.5 °C, inside the window of 900 to 950 °C.
    Waits 254 s after pass 1, at 80 mm on the runout side.
    Takes 269 s from the first pass to the last.

    Pass  To       Thickness    Gap  Force  Torque  Peak  Flat R      In     Out  Limit   Used
                          mm     mm     kN     kNm   MPa      mm      °C      °C             %
       1  runout        80.0  78.15  12969  1178.5   135     506  1150.0  1151.1  bite      47
       2  furnace       60.0  56.59  23867  2135.5   259     512   940.2   946.3  force     57
       3  runout        40.0  36.09  27380  2415.1   325     513   940.0   949.5  strain    78

    """
  expect_output(holding(three_passes(900.0, 950.0), 900, :runout), expected)
}

test "a plate that's cool enough doesn't wait" with scenarios {
  expected = """
    100 mm to 40 mm in 3 passes, ending on the runout side.
    Finishes at 1137.0 °C, inside the window of 1000 to 1200 °C.
    No wait is needed.
    Takes 15 s from the first pass to the last.

    Pass  To       Thickness    Gap  Force  Torque  Peak  Flat R      In     Out  Limit   Used
                          mm     mm     kN     kNm   MPa      mm      °C      °C             %
       1  runout        80.0  78.15  12969  1178.5   135     506  1150.0  1151.1  bite      47
       2  furnace       60.0  57.96  14257  1290.4   154     507  1143.1  1144.8  strain    55
       3  runout        40.0  37.65  16471  1477.7   194     508  1133.8  1137.0  strain    78

    """
  expect_output(stepping(holding(three_passes(1000.0, 1200.0), 900), each(1, 30)), expected)
}

test "controlled rolling waits until every finishing pass is cool enough" with scenarios {
  expected = """
    100 mm to 40 mm in 3 passes, ending on the runout side.
    Finishes at 930.1 °C, inside the window of 800 to 950 °C.
    Waits 290 s after pass 1, at 80 mm on the runout side.
    Finishing starts with pass 2, and takes 50.0% off the thickness.
    Takes 305 s from the first pass to the last.

    Pass  To       Thickness    Gap  Force  Torque  Peak  Flat R      In     Out  Limit   Used
                          mm     mm     kN     kNm   MPa      mm      °C      °C             %
       1  runout        80.0  78.15  12969  1178.5   135     506  1150.0  1151.1  bite      47
       2  furnace       60.0  56.42  25094  2243.1   272     512   919.2   925.8  force     60
       3  runout        40.0  35.89  28757  2533.0   341     514   919.9   930.1  strain    78

    """
  expect_output(controlling(holding(three_passes(800.0, 950.0), 900), 1000.0, 920.0, 50), expected)
}

test "controlled rolling waits longer if the window needs it" with scenarios {
  expected = """
    100 mm to 40 mm in 3 passes, ending on the runout side.
    Finishes at 869.9 °C, inside the window of 820 to 870 °C.
    Waits 307 s after pass 2, at 60 mm on the furnace side.
    Finishing starts with pass 3, and takes 33.3% off the thickness.
    Takes 322 s from the first pass to the last.

    Pass  To       Thickness    Gap  Force  Torque  Peak  Flat R      In     Out  Limit   Used
                          mm     mm     kN     kNm   MPa      mm      °C      °C             %
       1  runout        80.0  78.15  12969  1178.5   135     506  1150.0  1151.1  bite      47
       2  furnace       60.0  57.96  14257  1290.4   154     507  1143.1  1144.8  strain    55
       3  runout        40.0  35.17  33842  2969.4   401     516   856.9   869.9  force     81

    """
  expect_output(
    controlling(holding(three_passes(820.0, 870.0), 900, :furnace), 1000.0, 920.0, 30),
    expected,
  )
}

test "temperatures that leave no gap between the stages exit with 2" with scenarios {
  given = json.encode(controlling(holding(three_passes(800.0, 950.0), 900), 1000.0, 920.0, 50))
  with_tool(() => {
    expect run_command("-", input: given.replace(`"rough_min_c":1000`, `"rough_min_c":920`))
      == CommandResult {
        exit_code: 2,
        stderr: "passes: \"hold.controlled\": needs rough_min_c to be above resume_max_c\n",
      }
  })
}

test "the wait goes up to a whole number of the timer's steps" with scenarios {
  expected = """
    100 mm to 40 mm in 3 passes, ending on the runout side.
    Finishes at 947.3 °C, inside the window of 900 to 950 °C.
    Waits 190 s after pass 2, at 60 mm on the furnace side.
    Takes 205 s from the first pass to the last.

    Pass  To       Thickness    Gap  Force  Torque  Peak  Flat R      In     Out  Limit   Used
                          mm     mm     kN     kNm   MPa      mm      °C      °C             %
       1  runout        80.0  78.15  12969  1178.5   135     506  1150.0  1151.1  bite      47
       2  furnace       60.0  57.96  14257  1290.4   154     507  1143.1  1144.8  strain    55
       3  runout        40.0  36.07  27533  2428.2   326     513   937.8   947.3  strain    78

    """
  expect_output(stepping(holding(three_passes(900.0, 950.0), each(190, 199, 900)), 10), expected)
}

test "every pass after the wait is for the wait as it's set" with scenarios {
  expected = """
    100 mm to 40 mm in 3 passes, ending on the runout side.
    Finishes at 940.7 °C, inside the window of 900 to 950 °C.
    Waits 270 s after pass 1, at 80 mm on the runout side.
    Takes 285 s from the first pass to the last.

    Pass  To       Thickness    Gap  Force  Torque  Peak  Flat R      In     Out  Limit   Used
                          mm     mm     kN     kNm   MPa      mm      °C      °C             %
       1  runout        80.0  78.15  12969  1178.5   135     506  1150.0  1151.1  bite      47
       2  furnace       60.0  56.51  24422  2184.1   265     512   930.7   937.1  force     58
       3  runout        40.0  36.00  28003  2468.4   332     514   930.9   940.7  strain    78

    """
  expect_output(stepping(holding(three_passes(900.0, 950.0), 900, :runout), 30), expected)
}

test "a wait that's a whole number of steps stays as it is" with scenarios {
  expected = """
    100 mm to 40 mm in 3 passes, ending on the runout side.
    Finishes at 930.1 °C, inside the window of 800 to 950 °C.
    Waits 290 s after pass 1, at 80 mm on the runout side.
    Finishing starts with pass 2, and takes 50.0% off the thickness.
    Takes 305 s from the first pass to the last.

    Pass  To       Thickness    Gap  Force  Torque  Peak  Flat R      In     Out  Limit   Used
                          mm     mm     kN     kNm   MPa      mm      °C      °C             %
       1  runout        80.0  78.15  12969  1178.5   135     506  1150.0  1151.1  bite      47
       2  furnace       60.0  56.42  25094  2243.1   272     512   919.2   925.8  force     60
       3  runout        40.0  35.89  28757  2533.0   341     514   919.9   930.1  strain    78

    """
  sample = controlling(holding(three_passes(800.0, 950.0), 900), 1000.0, 920.0, 50)
  expect_output(stepping(sample, 10), expected)
}

test "controlled rolling uses the same timer" with scenarios {
  expected = """
    100 mm to 40 mm in 3 passes, ending on the runout side.
    Finishes at 925.0 °C, inside the window of 800 to 950 °C.
    Waits 300 s after pass 1, at 80 mm on the runout side.
    Finishing starts with pass 2, and takes 50.0% off the thickness.
    Takes 315 s from the first pass to the last.

    Pass  To       Thickness    Gap  Force  Torque  Peak  Flat R      In     Out  Limit   Used
                          mm     mm     kN     kNm   MPa      mm      °C      °C             %
       1  runout        80.0  78.15  12969  1178.5   135     506  1150.0  1151.1  bite      47
       2  furnace       60.0  56.37  25422  2271.8   276     512   913.6   920.4  force     61
       3  runout        40.0  35.84  29125  2564.5   345     514   914.6   925.0  strain    78

    """
  sample = controlling(holding(three_passes(800.0, 950.0), 900), 1000.0, 920.0, 50)
  expect_output(stepping(sample, 60), expected)
}

test "a longer wait for the window is in steps too" with scenarios {
  expected = """
    100 mm to 40 mm in 3 passes, ending on the runout side.
    Finishes at 865.3 °C, inside the window of 820 to 870 °C.
    Waits 315 s after pass 2, at 60 mm on the furnace side.
    Finishing starts with pass 3, and takes 33.3% off the thickness.
    Takes 330 s from the first pass to the last.

    Pass  To       Thickness    Gap  Force  Torque  Peak  Flat R      In     Out  Limit   Used
                          mm     mm     kN     kNm   MPa      mm      °C      °C             %
       1  runout        80.0  78.15  12969  1178.5   135     506  1150.0  1151.1  bite      47
       2  furnace       60.0  57.96  14257  1290.4   154     507  1143.1  1144.8  strain    55
       3  runout        40.0  35.10  34273  3006.4   406     517   852.1   865.3  force     82

    """
  sample = controlling(holding(three_passes(820.0, 870.0), 900, :furnace), 1000.0, 920.0, 30)
  expect_output(stepping(sample, 15), expected)
}

test "a step that no timer has exits with 2" with scenarios {
  hold = "\"hold\": \{\"max_s\": 900, \"step_s\": {each(0, 61)}}, \"mill\":"
  with_tool(() => {
    expect run_command("-", input: plate_json_with(`"mill":`, hold))
      == CommandResult { exit_code: 2, stderr: "passes: \"hold.step_s\": must be 1 to 60\n" }
  })
}

test "a job that leaves out step_s is the same job as with a step of 1" {
  without = job.read(plate_json_with(`"mill":`, `"hold": {"max_s": 900}, "mill":`))
  expect without == stepping(without, 1)
}

test "light roughing passes make up for a short wait" with scenarios {
  expected = """
    46 mm to 10 mm in 6 passes, ending on the furnace side.
    Finishes at 970.6 °C, inside the window of 970 to 1000 °C.
    Waits 29 s after pass 4, at 26 mm on the furnace side.
    Finishing starts with pass 5, and takes 61.5% off the thickness.
    Takes 89 s from the first pass to the last.

    Pass  To       Thickness    Gap  Force  Torque  Peak  Flat R      In     Out  Limit   Used
                          mm     mm     kN     kNm   MPa      mm      °C      °C             %
       1  runout        32.0  30.06  13613   919.5   158     406  1200.0  1200.9  strain    70
       2  furnace       30.0  29.45   3821   100.4    99     411  1167.7  1166.1  strain    12
       3  runout        28.0  27.41   4122   107.8   108     412  1133.5  1132.0  strain    13
       4  furnace       26.0  25.35   4541   118.1   121     413  1099.8  1098.3  strain    14
       5  runout        16.0  12.54  24200  1336.5   376     414   999.1  1006.7  strain    93
       6  furnace       10.0   6.59  23858  1007.7   498     423   963.6   970.6  strain    90

    """
  expect_output(thin_slab(29), expected)
}

test "finishing starts from thicker plate, whose heavy pass warms it into the window"
    with scenarios {
  expected = """
    55 mm to 10 mm in 5 passes, ending on the runout side.
    Finishes at 1024.2 °C, inside the window of 1023.5 to 1040 °C.
    No wait is needed.
    Finishing starts with pass 5, and takes 33.3% off the thickness.
    Takes 60 s from the first pass to the last.

    Pass  To       Thickness    Gap  Force  Torque  Peak  Flat R      In     Out  Limit   Used
                          mm     mm     kN     kNm   MPa      mm      °C      °C             %
       1  runout        52.5  52.01   3419   114.0    90     513  1200.0  1198.7  force     11
       2  furnace       40.0  38.44  10900   779.9   155     508  1176.2  1176.3  strain    52
       3  runout        25.0  22.76  15654  1210.5   229     510  1147.3  1149.8  strain    90
       4  furnace       15.0  12.60  16797  1046.5   321     516  1101.9  1104.6  strain    98
       5  runout        10.0   7.70  16121   698.9   440     531  1022.6  1024.2  strain    78

    """
  sample = on_mill(from_slab(order(55, 10, 2.5), 1200.0, 6000.0, 1200.0), 1000.0, 30_000.0, 10.0)
  held = holding(finishing(sample, :runout, 1023.5, 1040.0), 900, :runout)
  expect_output(controlling(held, 1080.0, 1050.0, 20), expected)
}

test "finishing takes more than its reduction if that saves passes" with scenarios {
  expected = """
    40 mm to 10 mm in 6 passes, ending on the furnace side.
    Finishes at 920.7 °C, inside the window of 920.5 to 980 °C.
    Waits 60 s after pass 3, at 26 mm on the runout side.
    Finishing starts with pass 4, and takes 61.5% off the thickness.
    Takes 103 s from the first pass to the last.

    Pass  To       Thickness    Gap  Force  Torque  Peak  Flat R      In     Out  Limit   Used
                          mm     mm     kN     kNm   MPa      mm      °C      °C             %
       1  runout        32.0  29.36  18480  1055.4   165     511  1150.0  1149.4  strain    43
       2  furnace       28.0  26.26  12166   493.5   147     515  1129.2  1127.5  strain    26
       3  runout        26.0  24.90   7699   223.5   124     519  1105.1  1103.3  strain    14
       4  furnace       24.0  22.30  11919   341.2   193     529   949.6   948.7  force     20
       5  runout        16.0   9.63  44576  2444.5   463     527   932.2   939.4  strain    78
       6  furnace       10.0   2.93  49462  2306.5   623     540   912.2   920.7  strain    90

    """
  sample = on_mill(from_slab(order(40, 10, 2), 2400.0, 4000.0, 1150.0), 1000.0, 60_000.0, 6.0)
  held = holding(finishing(sample, :furnace, 920.5, 980.0), 60, :runout)
  expect_output(controlling(held, 980.0, 950.0, 50), expected)
}

test "a later start wins if its hardest pass is as hard as an earlier one's" with scenarios {
  expected = """
    50 mm to 10 mm in 5 passes, ending on the runout side.
    Finishes at 969.7 °C, inside the window of 940 to 970 °C.
    Waits 14 s after pass 4, at 15 mm on the furnace side.
    Finishing starts with pass 5, and takes 33.3% off the thickness.
    Takes 66 s from the first pass to the last.

    Pass  To       Thickness    Gap  Force  Torque  Peak  Flat R      In     Out  Limit   Used
                          mm     mm     kN     kNm   MPa      mm      °C      °C             %
       1  runout        47.5  46.83   4691   139.3   104     411  1150.0  1149.0  strain    10
       2  furnace       40.0  38.58   9915   491.9   143     408  1128.8  1128.6  strain    33
       3  runout        25.0  22.21  19540  1350.1   233     408  1105.5  1110.1  strain    90
       4  furnace       15.0  12.08  20412  1136.0   320     412  1072.6  1077.5  strain    98
       5  runout        10.0   7.02  20857   807.2   469     424   964.7   969.7  strain    78

    """
  sample = on_mill(from_slab(order(50, 10, 2.5), 1600.0, 4000.0, 1150.0), 800.0, 60_000.0, 10.0)
  held = holding(finishing(sample, :runout, 940.0, 970.0), 900, :furnace)
  expect_output(controlling(held, 1072.0, 1000.0, 30), expected)
}

test "the load is moved forward for a plate that's too hot, and the table says so" with scenarios {
  expected = """
    220 mm to 12 mm in 9 passes, ending on the runout side.
    Finishes at 999.0 °C, inside the window of 900 to 1000 °C.
    The load is shifted, as even passes would leave the plate too hot.

    Pass  To       Thickness     Gap  Force  Torque  Peak  Flat R      In     Out  Limit   Used
                          mm      mm     kN     kNm   MPa      mm      °C      °C             %
       1  runout       186.2  181.09  35738  4238.9   135     505  1150.0  1151.2  torque    96
       2  furnace      152.6  147.62  34869  4117.3   135     505  1147.7  1149.2  torque    94
       3  runout       118.9  114.06  33913  4008.7   133     505  1144.9  1147.0  torque    91
       4  furnace       87.7   82.79  34394  3895.9   144     505  1141.3  1144.0  torque    89
       5  runout        60.0   54.91  35640  3779.2   168     506  1135.7  1139.3  torque    86
       6  furnace       38.9   33.91  34946  3218.1   202     508  1125.8  1129.6  strain    83
       7  runout        25.6   21.04  31918  2315.4   246     512  1105.4  1108.3  strain    81
       8  furnace       17.1   12.58  31605  1814.2   317     518  1065.6  1068.1  strain    78
       9  runout        12.0    7.51  31416  1380.1   410     530   996.9   999.0  force     75

    """
  expect_output(finishing(samples.plate_job(), :runout, 900.0, 1000.0), expected)
}

test "the warmest way on a coarse gauge is printed as a shifted load" with scenarios {
  expected = """
    220 mm to 7 mm in 10 passes, ending on the furnace side.
    Finishes at 872.1 °C, inside the window of 850 to 900 °C.
    The load is shifted, as even passes would leave the plate too cold.

    Pass  To       Thickness     Gap  Force  Torque  Peak  Flat R      In     Out  Limit   Used
                          mm      mm     kN     kNm   MPa      mm      °C      °C             %
       1  runout       212.0  209.51  17402  1049.2   122     511  1150.0  1149.7  force     41
       2  furnace      177.0  171.80  36431  4390.8   137     505  1146.7  1148.1  torque   100
       3  runout       141.0  135.87  35884  4387.4   134     505  1144.4  1146.4  torque   100
       4  furnace      105.0   99.86  36000  4389.0   139     505  1141.7  1144.5  torque   100
       5  runout        72.0   66.63  37611  4362.2   160     506  1137.9  1141.7  torque    99
       6  furnace       43.0   37.29  39997  4329.5   196     507  1131.1  1136.7  strain    99
       7  runout        26.0   20.86  36005  2954.1   248     510  1115.3  1119.6  strain    97
       8  furnace       16.0   10.97  35191  2187.4   333     517  1076.7  1080.3  strain    93
       9  runout        10.0    4.42  39086  1845.1   494     531   998.9  1003.2  force     93
      10  furnace        7.0    1.07  41523  1349.7   722     567   867.3   872.1  force     99

    """
  expect_output(finishing(order(220, 7, 1), :furnace, 850.0, 900.0), expected)
}

test "a gauge step of three decimal places is printed in full" with scenarios {
  expected = """
    30.3 mm to 25.125 mm in 2 passes, ending on the furnace side.
    Finishes at 1124.9 °C, inside the window of 750 to 1200 °C.
    The passes aim for an even load.

    Pass  To       Thickness      Gap  Force  Torque  Peak  Flat R      In     Out  Limit  Used
                          mm       mm     kN     kNm   MPa      mm      °C      °C            %
       1  runout      27.500  26.2277   8906   303.4   125     515  1150.0  1148.0  force    21
       2  furnace     25.125  23.9020   8561   268.4   130     517  1126.9  1124.9  force    20

    """
  expect_output(finishing(order(30.3, 25.125, 0.125), :furnace, 750.0, 1200.0), expected)
}

test "the table is for the earlier wait, if no setting suits the latest place" with scenarios {
  expected = """
    100 mm to 40 mm in 3 passes, ending on the runout side.
    Finishes at 940.7 °C, inside the window of 940 to 945 °C.
    Waits 270 s after pass 1, at 80 mm on the runout side.
    Takes 285 s from the first pass to the last.

    Pass  To       Thickness    Gap  Force  Torque  Peak  Flat R      In     Out  Limit   Used
                          mm     mm     kN     kNm   MPa      mm      °C      °C             %
       1  runout        80.0  78.15  12969  1178.5   135     506  1150.0  1151.1  bite      47
       2  furnace       60.0  56.51  24422  2184.1   265     512   930.7   937.1  force     58
       3  runout        40.0  36.00  28003  2468.4   332     514   930.9   940.7  strain    78

    """
  expect_output(stepping(holding(three_passes(940.0, 945.0), 900), 30), expected)
}

test "a full-size plate in two stages waits for a whole number of steps" with scenarios {
  expected = """
    220 mm to 20 mm in 9 passes, ending on the runout side.
    Finishes at 841.8 °C, inside the window of 800 to 860 °C.
    Waits 240 s after pass 5, at 50 mm on the runout side.
    Finishing starts with pass 6, and takes 60.0% off the thickness.
    Takes 324 s from the first pass to the last.

    Pass  To       Thickness     Gap  Force  Torque  Peak  Flat R      In     Out  Limit   Used
                          mm      mm     kN     kNm   MPa      mm      °C      °C             %
       1  runout       185.6  180.45  36053  4312.2   136     505  1150.0  1151.2  torque    98
       2  furnace      150.2  145.11  35661  4323.8   134     505  1147.7  1149.4  torque    98
       3  runout       113.9  108.86  35257  4322.7   134     505  1145.0  1147.6  torque    98
       4  furnace       80.2   74.94  36850  4322.9   152     505  1141.5  1145.0  torque    98
       5  runout        50.0   44.43  38977  4316.5   182     506  1135.7  1140.6  torque    98
       6  furnace       40.6   35.10  38531  2357.3   307     520   868.8   873.2  force     92
       7  runout        32.4   26.87  38729  2202.9   340     523   862.3   867.2  force     92
       8  furnace       25.6   20.13  38314  1973.7   381     527   852.2   857.3  force     91
       9  runout        20.0   14.46  38763  1798.6   438     533   836.4   841.8  force     92

    """
  held = holding(finishing(order(220, 20, 0.1), :runout, 800.0, 860.0), 900)
  expect_output(stepping(controlling(held, 1000.0, 900.0, 60), 60), expected)
}

test "a misspelled setting exits with 2" with scenarios {
  with_tool(() => {
    expect run_command("-", input: plate_json_with(": 42000", `: 42000, "fricton": 0.2`))
      == CommandResult {
        exit_code: 2,
        stderr: "passes: \"mill\": line 6: fricton isn't allowed here. Did you mean friction?\n",
      }
  })
}
