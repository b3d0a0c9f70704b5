// The command itself: its input, its output and its exit codes. These tests run the real main on a
// simulated machine, and so do the others that use `with_tool`.

import json
import server/scenarios { CommandResult, run_command }
import ./samples { plate_json, plate_json_with, three_passes_in_stages }

pub fn with_tool(scene: fn()) {
  files: [(Str, [u8])] = [("plate.json", plate_json)]
  scenarios.run(main, autostart: false, files: files, scene)
}

pub fn expect_output(given: job.Job, stdout: Str) {
  with_tool(() => {
    expect run_command("-", input: json.encode(given)) == CommandResult { stdout }
  })
}

test "the example is planned, from a file or from standard input" with scenarios {
  expected = """
    220 mm to 12 mm in 9 passes, ending on the runout side.
    Finishes at 1020.4 °C, inside the window of 880 to 1050 °C.
    The passes aim for an even load.

    Pass  To       Thickness     Gap  Force  Torque  Peak  Flat R      In     Out  Limit   Used
                          mm      mm     kN     kNm   MPa      mm      °C      °C             %
       1  runout       190.1  185.30  33629  3761.1   134     505  1150.0  1150.8  torque    85
       2  furnace      159.6  154.82  33473  3764.9   135     505  1147.5  1148.6  torque    86
       3  runout       128.3  123.57  33116  3772.7   134     505  1144.5  1146.2  torque    86
       4  furnace       97.4   92.63  33369  3769.1   139     505  1141.0  1143.4  torque    86
       5  runout        68.9   63.90  35010  3770.1   159     506  1136.1  1139.3  torque    86
       6  furnace       44.9   39.76  35962  3539.0   191     507  1128.1  1132.1  force     86
       7  runout        28.8   23.96  33865  2709.0   234     510  1112.3  1115.8  strain    85
       8  furnace       18.5   13.74  33331  2110.6   304     516  1079.4  1082.5  strain    85
       9  runout        12.0    6.90  35705  1769.0   425     527  1017.0  1020.4  force     85

    """
  with_tool(() => {
    expect run_command("plate.json") == CommandResult { stdout: expected }
    expect run_command("-", input: plate_json) == CommandResult { stdout: expected }
  })
}

test "a job with no schedule exits with 1, and prints no passes" with scenarios {
  with_tool(() => {
    expect run_command("-", input: plate_json_with(": 42000", ": 500")) == CommandResult {
      exit_code: 1,
      stderr: "passes: no schedule found: at 220 mm and 1150.0 °C, even one gauge step exceeds the force limit\n",
    }
  })
}

test "a job that can't be read exits with 2" with scenarios {
  with_tool(() => {
    expect run_command("none.json")
      == CommandResult { exit_code: 2, stderr: "passes: \"none.json\": no such file or folder\n" }
    expect run_command("-", input: plate_json_with(": 12,", ": 12.05,")) == CommandResult {
      exit_code: 2,
      stderr: "passes: the plate's thickness must be a whole number of gauge steps\n",
    }

    expect run_command("").exit_code == 2
    expect run_command("--help").stdout.starts_with("usage: passes JOB")
  })
}

test "temperatures that leave no gap between the stages exit with 2" with scenarios {
  given = json.encode(three_passes_in_stages())
  with_tool(() => {
    expect run_command("-", input: given.replace(`"rough_min_c":1000`, `"rough_min_c":920`))
      == CommandResult {
        exit_code: 2,
        stderr: "passes: \"hold.controlled\": needs rough_min_c to be above resume_max_c\n",
      }
  })
}

test "a step that no timer has exits with 2" with scenarios {
  hold = "\"hold\": \{\"max_s\": 900, \"step_s\": {each(0, 61)}}, \"mill\":"
  with_tool(() => {
    expect run_command("-", input: plate_json_with(`"mill":`, hold))
      == CommandResult { exit_code: 2, stderr: "passes: \"hold.step_s\": must be 1 to 60\n" }
  })
}

test "a misspelled setting exits with 2" with scenarios {
  with_tool(() => {
    expect run_command("-", input: plate_json_with(": 42000", `: 42000, "fricton": 0.2`))
      == CommandResult {
        exit_code: 2,
        stderr: "passes: \"mill\": line 6: fricton isn't allowed here. Did you mean friction?\n",
      }
  })
}
