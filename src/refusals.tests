// Why jobs are refused, and in what words.

import json
import random
import server/scenarios { CommandResult, run_command }
import ./gauge
import ./job { Millimeters }
import ./limits
import ./main { expect_output, with_tool }
import ./planned { expect_true_passes }
import ./report
import ./rivals
import ./samples { job_with, thin_slab, three_passes, three_passes_in_stages, tough_plate }

fn refusal_of(given: Job) -> Refusal? {
  _ = search.plan(given) catch miss { return explain(given, miss) }
  none
}

pub fn cause_of(given: Job) -> Cause {
  refusal_of(given)?.cause else panic("the job should be refused")
}

fn reason(given: Job) -> Text {
  refusal = refusal_of(given) else return "planned"
  report.refusal_text(given, refusal).strip_prefix("no schedule found: ")
    else panic("a refusal should say that it is one")
}

// Runs the command, which should print only the reason.
fn expect_refusal(given: Job, words: Str) {
  with_tool(() => {
    expect run_command("-", input: json.encode(given))
      == CommandResult { exit_code: 1, stderr: "passes: no schedule found: {words}\n" }
  })
}

// Checks a cause against the job that search.tests drew, which has no hold.
pub fn expect_true_reason(given: Job, cause: Cause) {
  step_mm = given.mill.gauge_step_mm
  match cause {
    :too_hot(nearest, limit) => {
      expect_true_passes(given, nearest)
      expect finish_c(nearest) > given.plate.finish_max_c and limit == :no_hold
    }
    :too_cold(nearest, _) => {
      expect_true_passes(given, nearest)
      expect finish_c(nearest) < given.plate.finish_min_c
    }
    :blocked(block) => {
      exit_mm =
        Millimeters.units((block.stock.thickness_mm.units - 1) / step_mm.units * step_mm.units)
      lightest = pass.solve(given, block.stock, exit_mm)
      match block.obstacle {
        :unsettled => { expect lightest is none }
        :over(limit) => {
          expect lightest is some(next) and limits.load(given, next, limit) > 1.0
        }

        // No pass on this mill chills the steel by 50 °C.
        :colder_than_table => { expect block.stock.temperature_c < 750.0 + 50.0 }
        :colder_than_roughing(_) => panic("the job has no hold")
      }
    }
    :too_thin(_) | :finishing_below_table(_) | :too_hot_to_finish(..) =>
      panic("the job has no hold")
    :window_below_table => { expect given.plate.finish_max_c <= 750.0 }
    :wrong_side => {
      expect given.slab.thickness_mm - given.plate.thickness_mm <= step_mm
      expect given.plate.side == :furnace
    }
  }
}

// Jobs with no hold

test reason {
  job_with(slab_mm: 100, plate_mm: 95, gauge_mm: 5, window_c: (800.0, 900.0)) => "the nearest, in 1 pass, finishes at 1149.3 °C, above the window of 800 to 900 °C"
  job_with(slab_mm: 100, plate_mm: 95, gauge_mm: 5, window_c: (1200.0, 1250.5)) => "the nearest, in 1 pass, finishes at 1149.3 °C, below the window of 1200 to 1250.5 °C"
  job_with(slab_mm: 100, plate_mm: 95, gauge_mm: 5, side: :furnace, window_c: (800.0, 1200.0)) => "the furnace side takes an even number of passes, and gauge steps of 5 mm are too coarse for that"
  job_with(slab_mm: 100, plate_mm: 95, gauge_mm: 5, window_c: (700.0, 750.0)) => "the strength table stops at 750 °C, and needs a colder row for the window of 700 to 750 °C"
  job_with(slab_mm: 0.02, plate_mm: 0.01, gauge_mm: 0.01)                     => "at 0.02 mm and 1150.0 °C, the force and the rolls' flattening don't settle, even for one gauge step"
  job_with(slab_mm: 220, plate_mm: 3)                                         => "at 7 mm and 718.2 °C, the next pass is colder than the strength table's 750 °C"
}

test "a plate that would finish too cold is refused" {
  expect cause_of(job_with(window_c: (1100.0, 1150.0))) is :too_cold(nearest, _)
    and nearest.size == 9
    and finish_c(nearest) < 1100.0
}

test "a plate that's still too hot with a pass for each gauge step is refused" {
  sample = job_with(slab_mm: 100, plate_mm: 95, gauge_mm: 1, window_c: (800.0, 900.0))
  expect cause_of(sample) is :too_hot(nearest, _)
    and nearest.size == 5
    and finish_c(nearest) > 900.0
}

test "a window below the strength table is refused, and one that reaches into it is planned" {
  expect cause_of(job_with(window_c: (700.0, each(740.0, 750.0)))) is :window_below_table
  expect search.plan(job_with(window_c: (700.0, 755.0))).finish_c() >= 750.0
}

test "a side that the gauge steps can't reach is refused" {
  expect cause_of(
    job_with(slab_mm: 30, plate_mm: 29, gauge_mm: 1, side: :furnace, window_c: (750.0, 1200.0))
  ) is :wrong_side

  // One pass is too heavy, and there's no room for three.
  expect cause_of(job_with(slab_mm: 210, plate_mm: 150, gauge_mm: 30, window_c: (750.0, 1200.0)))
    is :wrong_side
}

test "a plate that can't be rolled at all is refused" {
  expect cause_of(job_with(slab_mm: 220, plate_mm: 55, gauge_mm: 55))
    is :blocked(Block { obstacle: :over(:force), .. })
  expect cause_of(job_with(slab_mm: 220, plate_mm: 3)) is :blocked(_)
}

// Jobs that may wait

test "a plate that the longest wait leaves too hot is refused" with scenarios {
  expect_refusal(
    job_with(three_passes(), window_c: (900.0, 950.0), max_s: 186),
    "the nearest, in 3 passes, finishes at 950.4 °C, above the window of 900 to 950 °C, "
      + "even after waiting for the max_s of 186 s",
  )
  expect_refusal(
    job_with(slab_mm: 100, plate_mm: 95, gauge_mm: 5, window_c: (800.0, 900.0), max_s: 900),
    "the nearest, in 1 pass, finishes at 1149.3 °C, above the window of 800 to 900 °C, "
      + "and has nowhere to wait for the max_s of 900 s",
  )
}

// Controlled rolling

test "controlled rolling is refused if the slab is too thin, or the wait too short" with scenarios {
  expect_refusal(
    job_with(three_passes_in_stages(), controlled: Controlled {
      rough_min_c: 1000.0,
      resume_max_c: 920.0,
      min_reduction_percent: 51,
    }),
    "the slab is too thin for roughing and then the min_reduction_percent of 51",
  )
  expect_refusal(
    job_with(three_passes_in_stages(), wait_side: :furnace),
    "the slab is too thin for roughing and then the min_reduction_percent of 50",
  )

  // The first finishing pass is cool enough, but it heats the plate.
  expect_refusal(
    job_with(three_passes_in_stages(), max_s: 289),
    "at 60 mm and 920.5 °C, the longest wait that max_s and side allow leaves the plate above the resume_max_c of 920 °C",
  )
  expect_refusal(
    job_with(three_passes_in_stages(), max_s: 100),
    "at 80 mm and 1048.9 °C, the longest wait that max_s and side allow leaves the plate above the resume_max_c of 920 °C",
  )
}

test "roughing that gets too cold before the plate may wait is refused" with scenarios {
  sample = job_with(
    three_passes(),
    window_c: (800.0, 1000.0),
    max_s: 900,
    wait_side: :furnace,
    controlled: Controlled { rough_min_c: 1145.0, resume_max_c: 920.0, min_reduction_percent: 30 },
  )
  expect_refusal(
    sample,
    "at 80 mm and 1143.1 °C, the next roughing pass is colder than the rough_min_c of 1145 °C",
  )
}

test "controlled rolling is refused if resume_max_c is too cold for the table or the window" {
  sample = job_with(three_passes(), window_c: (800.0, 1000.0), max_s: 900, controlled: Controlled {
    rough_min_c: 1000.0,
    resume_max_c: 920.0,
    min_reduction_percent: 30,
  })

  expect reason(sample) == "planned"
  too_cold = job_with(sample, window_c: (700.0, 1000.0), controlled: Controlled {
    rough_min_c: 1000.0,
    resume_max_c: 750.0,
    min_reduction_percent: 30,
  })

  expect reason(too_cold)
    == "the strength table stops at 750 °C, and needs a colder row for the resume_max_c of 750 °C"
  expect reason(job_with(sample, window_c: (960.0, 1000.0)))
    == "the nearest, in 3 passes, finishes at 930.1 °C, below the window of 960 to 1000 °C, "
      + "and finish_min_c is above the resume_max_c of 920 °C"
}

test "light roughing passes can't make up for every short wait" with scenarios {
  expect_refusal(
    job_with(thin_slab(), max_s: 25),
    "at 38 mm and 1057.0 °C, the longest wait that max_s and side allow leaves the plate above the resume_max_c of 999.5 °C",
  )
}

test "a wait that's too short is named, though more roughing passes cool the plate" {
  set_time_limit(240s)
  expect reason(job_with(tough_plate(), max_s: 50)).contains("max_s")

  // Here they cool it too much, or are too cold themselves.
  thin = job_with(
    slab_mm: 220,
    plate_mm: 12,
    gauge_mm: 0.5,
    window_c: (880.0, 910.0),
    max_s: 10,
    wait_side: :furnace,
    controlled: Controlled { rough_min_c: 1000.0, resume_max_c: 950.0, min_reduction_percent: 50 },
  )
  expect reason(thin).contains("max_s")
  thick = job_with(
    slab_mm: 220,
    plate_mm: 60,
    gauge_mm: 0.5,
    side: :furnace,
    window_c: (830.0, 890.0),
    max_s: 30,
    controlled: Controlled { rough_min_c: 1050.0, resume_max_c: 1000.0, min_reduction_percent: 70 },
  )
  expect reason(thick).contains("max_s")
}

// The timer

test "the wait is never rounded up past max_s" with scenarios {
  sample = job_with(three_passes(), window_c: (900.0, 950.0))
  expect_refusal(
    job_with(sample, max_s: 189, step_s: 10),
    "the nearest, in 3 passes, finishes at 955.0 °C, above the window of 900 to 950 °C, "
      + "even after waiting 180 s, as another step_s would go over the max_s of 189 s",
  )
  expect_refusal(
    job_with(sample, max_s: 29, step_s: 30),
    "the nearest, in 3 passes, finishes at 1137.0 °C, above the window of 900 to 950 °C, "
      + "and the max_s of 29 s is less than the step_s of 30 s",
  )
}

test "controlled rolling names max_s if too few steps fit in it" with scenarios {
  (max_s, stock) = each((299, "80 mm and 948.8 °C"), (59, "80 mm and 1143.1 °C"))
  expect_refusal(
    job_with(three_passes_in_stages(), max_s: max_s, step_s: 60),
    "at {stock}, the longest wait that max_s, step_s and side allow leaves the plate above the resume_max_c of 920 °C",
  )
}

test "a window that lies between two of the timer's settings is refused" with scenarios {
  expect_refusal(
    job_with(three_passes(), window_c: (945.0, 950.0), max_s: 900, step_s: 30),
    "the nearest, in 3 passes, finishes at 932.6 °C, below the window of 945 to 950 °C, "
      + "after waiting 210 s with a step_s of 30 s",
  )
}

test "a plate that's too cold on any timer is refused for its resume_max_c" with scenarios {
  (finish_min_c, resume_max_c, finish_c) = each((960.0, 920.0, "930.1"), (950.0, 900.0, "910.0"))
  held = job_with(three_passes(), window_c: (finish_min_c, 1000.0), max_s: 900)
  expect_refusal(
    job_with(held, step_s: 10, controlled: Controlled {
      rough_min_c: 1000.0,
      resume_max_c,
      min_reduction_percent: 50,
    }),
    "the nearest, in 3 passes, finishes at {finish_c} °C, below the window of {finish_min_c} to 1000 °C, "
      + "and finish_min_c is above the resume_max_c of {resume_max_c} °C",
  )
}

test "a refusal names step_s if the rounded wait is what overloads the mill" with scenarios {
  expected = """
    100 mm to 40 mm in 3 passes, ending on the runout side.
    Finishes at 949.6 °C, inside the window of 900 to 950 °C.
    Waits 187 s after pass 2, at 60 mm on the furnace side.
    Takes 202 s from the first pass to the last.

    Pass  To       Thickness    Gap  Force  Torque  Peak  Flat R      In     Out  Limit   Used
                          mm     mm     kN     kNm   MPa      mm      °C      °C             %
       1  runout        80.0  78.15  12969  1178.5   135     506  1150.0  1151.1  bite      47
       2  furnace       60.0  57.96  14257  1290.4   154     507  1143.1  1144.8  strain    55
       3  runout        40.0  36.09  27372  2414.3   324     513   940.2   949.6  force    100

    """
  held = job_with(three_passes(), window_c: (900.0, 950.0), max_force_kn: 27_450.0, max_s: 900)
  expect_output(job_with(held, step_s: 1), expected)
  expect_refusal(
    job_with(held, step_s: 10),
    "at 60 mm and 937.8 °C, even one gauge step exceeds the force limit, though a step_s of 1 gives a schedule",
  )
}

test "a full-size plate whose window is above resume_max_c is told so, and not of its timer" {
  set_time_limit(480s)
  sample = job_with(
    slab_mm: 220,
    plate_mm: 20,
    window_c: (950.0, 1000.0),
    max_s: 900,
    step_s: 10,
    controlled: Controlled { rough_min_c: 1000.0, resume_max_c: 900.0, min_reduction_percent: 60 },
  )
  expect reason(sample)
    == "the nearest, in 11 passes, finishes at 877.5 °C, below the window of 950 to 1000 °C, "
      + "and finish_min_c is above the resume_max_c of 900 °C"
}

// A small job that a drawn wait only just suits. Its window may then be moved up, or its mill held
// to the force that the drawn passes take.
fn touchy_job(edit rng: random.Rng) -> Job {
  loop {
    base = samples.coarse_job(edit rng)
    if gauge.step_count(base) > 10 { continue }

    is_controlled = rng.below(2) == 0
    drawn = if is_controlled {
      rivals.dawdling(base, 5.0, edit rng)
    } else {
      rivals.waiting(base, 5.0, edit rng)
    }

    known = drawn else continue
    (given, up_c) = (known.given, [0.0, 0.0, 40.0][rng.below(3)])
    var moved =
      job_with(given, window_c: (given.plate.finish_min_c + up_c, given.plate.finish_max_c + up_c))
    if rng.below(2) == 0
        and known.route.passes.max_by(rolled => rolled.force_kn) is some(heaviest) {
      moved.mill.max_force_kn = heaviest.force_kn
    }

    return moved
  }
}

test "a refusal names step_s when that's the trouble, and a cold finish names its own cause" {
  set_time_limit(480s)
  var rng = random.new(14), timed = 0, cold = 0
  for _ in 0..100 {
    given = touchy_job(edit rng)
    text = reason(job_with(given, step_s: [10, 30, 60][rng.below(3)]))
    if text == "planned" { continue }

    is_too_cold = text.contains("below the window")
    if reason(job_with(given, step_s: 1)) == "planned" {
      expect text.contains("step_s")
      timed += 1
    } else if is_too_cold {
      expect not text.contains("step_s")
      cold += 1
    }

    if is_too_cold and given.stages() is some(stages) {
      expect text.contains("resume_max_c") == (given.plate.finish_min_c > stages.resume_max_c)
    }
  }

  expect timed >= 10 and cold >= 5
}
