import random
import ./gauge
import ./rivals
import ./samples { finishing, order, plate_job, stepping }

fn outcome(given: Job) -> Text {
  schedule = search.plan(given) catch miss {
    return refusal_text(given, refusals.explain(given, miss))
  }

  schedule_text(given, schedule)
}

test "thicknesses are shown to the gauge step, and gaps one place finer" {
  text = outcome(finishing(order(20.3, 19.125, 0.125), :runout, 750.0, 1200.0))
  expect text.starts_with("20.3 mm to 19.125 mm in 1 pass, ending on the runout side.\n")
  [_, _, thickness, gap, ..] = text.lines()[6].words().list() else panic("a row is missing")
  expect thickness == "19.125" and gap.size == "17.0000".size
}

test "a tilted schedule says why" {
  expect outcome(finishing(plate_job(), :runout, 900.0, 1000.0)).lines()[2]
    == "The load is shifted, as even passes would leave the plate too hot."
  expect outcome(finishing(plate_job(), :runout, 1030.0, 1100.0)).lines()[2]
    == "The load is shifted, as even passes would leave the plate too cold."
}

test "a schedule doesn't blame the cold when even passes would finish too hot" {
  set_time_limit(120s)
  even = outcome(finishing(order(200, 7, 1), :runout, 750.0, 1200.0))
  expect even.contains("in 9 passes")
    and even.contains("Finishes at 884.")
    and even.contains("an even load")

  shifted = outcome(finishing(order(200, 7, 1), :runout, 850.0, 860.0))
  expect shifted.contains("in 9 passes") and shifted.lines()[2].ends_with("too hot.")
}

test outcome {
  finishing(order(100, 95, 5), :runout, 800.0, 900.0)   => "no schedule found: the nearest, in 1 pass, finishes at 1149.3 °C, above the window of 800 to 900 °C"
  finishing(order(100, 95, 5), :runout, 1200.0, 1250.5) => "no schedule found: the nearest, in 1 pass, finishes at 1149.3 °C, below the window of 1200 to 1250.5 °C"
  finishing(order(100, 95, 5), :furnace, 800.0, 1200.0) => "no schedule found: the furnace side takes an even number of passes, and gauge steps of 5 mm are too coarse for that"
  finishing(order(100, 95, 5), :runout, 700.0, 750.0)   => "no schedule found: the strength table stops at 750 °C, and needs a colder row for the window of 700 to 750 °C"
  order(0.02, 0.01, 0.01)                               => "no schedule found: at 0.02 mm and 1150.0 °C, the force and the rolls' flattening don't settle, even for one gauge step"
  order(220, 3, 0.1)                                    => "no schedule found: at 7 mm and 718.2 °C, the next pass is colder than the strength table's 750 °C"
}

// A small job that a drawn wait only just suits. Its window may then be moved up, or its mill held
// to the force that the drawn passes take.
fn touchy_job(edit rng: random.Rng) -> Job {
  loop {
    base = samples.coarse_job(edit rng)
    if gauge.step_count(base) > 10 { continue }

    is_controlled = rng.below(2) == 0
    drawn = if is_controlled {
      rivals.dawdling(base, 5.0, edit rng)
    } else {
      rivals.waiting(base, 5.0, edit rng)
    }

    known = drawn else continue
    (given, up_c) = (known.given, [0.0, 0.0, 40.0][rng.below(3)])
    var moved = finishing(
      given,
      given.plate.side,
      given.plate.finish_min_c + up_c,
      given.plate.finish_max_c + up_c,
    )
    if rng.below(2) == 0
        and known.route.passes.max_by(rolled => rolled.force_kn) is some(heaviest) {
      moved.mill.max_force_kn = heaviest.force_kn
    }

    return moved
  }
}

test "a refusal names step_s when that's the trouble, and a cold finish names its own cause" {
  set_time_limit(480s)
  var rng = random.new(14), timed = 0, cold = 0
  for _ in 0..100 {
    given = touchy_job(edit rng)
    text = outcome(stepping(given, [10, 30, 60][rng.below(3)]))
    if not text.starts_with("no schedule") { continue }

    is_too_cold = text.contains("below the window")
    if not outcome(stepping(given, 1)).starts_with("no schedule") {
      expect text.contains("step_s")
      timed += 1
    } else if is_too_cold {
      expect not text.contains("step_s")
      cold += 1
    }

    if is_too_cold and given.stages() is some(stages) {
      expect text.contains("resume_max_c") == (given.plate.finish_min_c > stages.resume_max_c)
    }
  }

  expect timed >= 10 and cold >= 5
}
