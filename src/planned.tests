// Checks on the passes and the wait that the search has planned.

import ./helpers { exits_of, replayed }
import ./hold { Wait }
import ./job { Job }
import ./limits
import ./pass { Pass }
import ./printed
import ./report
import ./search { Schedule }

// How far apart the loads of the lightest and the heaviest of some passes are.
pub fn load_spread(given: Job, passes: [Pass]) -> F64 {
  loads = passes.map(rolled => limits.peak_load(given, rolled)).sorted_by(load => load)
  loads[loads.size - 1] - loads[0]
}

// The largest figure in the table's last column.
pub fn hardest_percent(given: Job, passes: [Pass]) -> Int {
  passes
      .map(rolled => (100.0 * limits.peak_load(given, rolled)).round().to_int_clamped(0, 100))
      .max()
    else panic("there should be a pass")
}

// How many passes come before a wait that has a place.
pub fn passes_before(wait: Wait) -> Int {
  wait.place.passes_before() else panic("the wait should have a place")
}

// The passes reach the order, and are what their thicknesses give.
pub fn expect_true_passes(given: Job, passes: [Pass]) {
  expect job.side_after(passes.size) == given.plate.side
  expect passes[passes.size - 1].exit_mm == given.plate.thickness_mm
  expect replayed(given, exits_of(passes)) is some(again) and again == passes
  for planned in passes {
    expect planned.force_kn > 0.0 and planned.torque_knm > 0.0 and planned.gap_mm() >= 0.0
    expect planned.flattened_radius_mm > 500.0 and limits.peak_load(given, planned) <= 1.0
  }
}

// Plans a job that has a schedule. The wait has to serve, and one step less must not.
pub fn checked_plan(given: Job) -> Schedule {
  schedule = search.plan(given)
  expect with_wait(given, schedule, schedule.wait.seconds) == schedule.passes
  shorter_s = schedule.wait.seconds - (given.hold?.step_s else 1)
  expect schedule.wait.seconds == 0 or with_wait(given, schedule, shorter_s) is none
  printed.expect_rules(given, report.schedule_text(given, schedule))
  schedule
}

// A schedule's passes with a wait of another length, if they keep every rule.
fn with_wait(given: Job, schedule: Schedule, wait_s: Int) -> List<Pass>? {
  passes =
    try replayed(given, exits_of(schedule.passes), schedule.wait.place.passes_before(), wait_s)
  if given.stages() is some(stages)
      and passes[passes_before(schedule.wait)..].any(
        rolled => rolled.entry_c > stages.resume_max_c
      ) {
    return none
  }

  finish_c = passes[passes.size - 1].exit_c
  if given.plate.finish_min_c <= finish_c <= given.plate.finish_max_c { passes } else { none }
}
