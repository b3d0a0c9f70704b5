// Checks on the schedule of a job with a hold.

import ./hold { Wait }
import ./job { Job }
import ./limits
import ./pass { Pass }
import ./printed
import ./report
import ./search { Schedule }

// How far apart the loads of the lightest and the heaviest of some passes are.
pub fn load_spread(given: Job, passes: [Pass]) -> F64 {
  loads = passes.map(rolled => limits.peak_load(given, rolled)).sorted_by(load => load)
  loads[loads.size - 1] - loads[0]
}

// The largest figure in the table's last column.
pub fn hardest_percent(given: Job, passes: [Pass]) -> Int {
  passes
      .map(rolled => (100.0 * limits.peak_load(given, rolled)).round().to_int_clamped(0, 100))
      .max()
    else panic("there should be a pass")
}

// How many passes come before a wait that has a place.
pub fn passes_before(wait: Wait) -> Int {
  wait.place.passes_before() else panic("the wait should have a place")
}

// Plans a job that has a schedule. The wait has to serve, and one step less must not.
pub fn checked_plan(given: Job) -> Schedule {
  schedule = search.plan(given)
  expect replayed(given, schedule, schedule.wait.seconds) == schedule.passes
  shorter_s = schedule.wait.seconds - (given.hold?.step_s else 1)
  expect schedule.wait.seconds == 0 or replayed(given, schedule, shorter_s) is none
  printed.expect_rules(given, report.schedule_text(given, schedule))
  schedule
}

// Rolls a schedule's thicknesses again with another wait, and gives the passes if they keep every
// rule.
fn replayed(given: Job, schedule: Schedule, seconds: Int) -> List<Pass>? {
  var passes = List<Pass>(), stock = pass.slab_stock(given)
  for planned in schedule.passes {
    next = try limits.allowed_pass(given, stock, planned.exit_mm)
    is_finishing = schedule.wait.place is :between_stages(roughing) and passes.size >= roughing
    if is_finishing and given.stages() is some(stages) and next.entry_c > stages.resume_max_c {
      return none
    }

    passes.push(next)
    stock = next.next_stock(given, Wait { ..schedule.wait, seconds }.seconds_after(passes.size))
  }

  finish_c = passes[passes.size - 1].exit_c
  if given.plate.finish_min_c <= finish_c <= given.plate.finish_max_c { passes } else { none }
}
