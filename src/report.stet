// Puts a schedule, or the reason that there's none, into words.

import unicode
import ./attempts { Obstacle, Verdict, finish_c }
import ./hold
import ./job { Job, Thickness }
import ./limits
import ./pass { Pass, Stock }
import ./refusals { Cause, Chill, Refusal, WaitLimit }
import ./search { Schedule }

table Column | heading: Str | unit: Str | align: unicode.Align {
  number     | "Pass"       | ""        | :right
  side       | "To"         | ""        | :left
  thickness  | "Thickness"  | "mm"      | :right
  gap        | "Gap"        | "mm"      | :right
  force      | "Force"      | "kN"      | :right
  torque     | "Torque"     | "kNm"     | :right
  pressure   | "Peak"       | "MPa"     | :right
  radius     | "Flat R"     | "mm"      | :right
  entry      | "In"         | "°C"      | :right
  exit       | "Out"        | "°C"      | :right
  limit      | "Limit"      | ""        | :left
  load       | "Used"       | "%"       | :right
}

fn cell(given: Job, number: Int, pass: Pass, column: Column) -> Text {
  match column {
    :number => "{number}"
    :side => job.side_after(number).name
    :thickness => F64(pass.exit_mm).to_fixed(gauge_places(given))
    :gap => pass.gap_mm().to_fixed(gauge_places(given) + 1)
    :force => pass.force_kn.to_fixed(0)
    :torque => pass.torque_knm.to_fixed(1)
    :pressure => pass.peak_mpa.to_fixed(0)
    :radius => pass.flattened_radius_mm.to_fixed(0)
    :entry => pass.entry_c.to_fixed(1)
    :exit => pass.exit_c.to_fixed(1)
    :limit => limits.governing(given, pass).name
    :load => (100.0 * limits.peak_load(given, pass)).to_fixed(0)
  }
}

// The decimal places that show every gauge step exactly.
fn gauge_places(job: Job) -> Int {
  microns = job.mill.gauge_step_mm.units
  if microns % 100 == 0 { 1 } else if microns % 10 == 0 { 2 } else { 3 }
}

pub fn schedule_text(job: Job, schedule: Schedule) -> Text {
  var rows: List<List<Text>> = [
    Column.all.map(column => Text(column.heading)),
    Column.all.map(column => Text(column.unit)),
  ]
  for index, pass in schedule.passes {
    rows.push(Column.all.map(column => cell(job, index + 1, pass, column)))
  }

  sizes = "{millimeters(job.slab.thickness_mm)} to {millimeters(job.plate.thickness_mm)}"
  method = match schedule.method {
    :without_hold(if_even) => Text(load_text(if_even))
    :with_hold => hold_text(job, schedule)
  }

  "{sizes} in {pass_count(schedule.passes)}, ending on the {job.plate.side.name} side.\n"
    + "Finishes at {degrees(schedule.finish_c())}, inside the window of {window(job)}.\n"
    + "{method}\n\n"
    + unicode.format_table(rows, Column.all.map(column => column.align))
}

table load_text(if_even: Verdict) -> Str {
  :inside    => "The passes aim for an even load."
  :too_hot   => "The load is shifted, as even passes would leave the plate too hot."
  :too_cold  => "The load is shifted, as even passes would leave the plate too cold."
  :too_thick => "The load is shifted, as even passes would leave the plate too thick."
}

fn hold_text(job: Job, schedule: Schedule) -> Text {
  var lines: List<Text> = [wait_text(schedule)]
  if schedule.wait.place is :between_stages(roughing_passes) {
    lines.push(finishing_text(job, schedule, roughing_passes))
  }

  total_s = hold.total_s(job, schedule.passes, schedule.wait)
  lines.push("Takes {total_s.round().to_fixed(0)} s from the first pass to the last.")
  lines.join("\n")
}

fn finishing_text(job: Job, schedule: Schedule, roughing_passes: Int) -> Text {
  start_mm = schedule.passes[roughing_passes].entry_mm
  percent = 100.0 * F64((start_mm - job.plate.thickness_mm).units) / F64(start_mm.units)
  "Finishing starts with pass {roughing_passes + 1}, and takes {percent.to_fixed(1)}% off the thickness."
}

fn wait_text(schedule: Schedule) -> Text {
  wait = schedule.wait
  if wait.seconds > 0 and wait.place.passes_before() is some(after) {
    thickness = millimeters(schedule.passes[after - 1].exit_mm)
    "Waits {wait.seconds} s after pass {after}, at {thickness} on the {job.side_after(after).name} side."
  } else {
    "No wait is needed."
  }
}

pub fn refusal_text(job: Job, refusal: Refusal) -> Text {
  claim if refusal.is_timer_to_blame { result.contains("step_s") }

  text = "no schedule found: {cause_text(job, refusal.cause)}"
  if refusal.is_timer_to_blame and not names_timer(job, refusal.cause) {
    "{text}, though a step_s of 1 gives a schedule"
  } else {
    text
  }
}

// Whether a cause's own words speak of `step_s`.
fn names_timer(job: Job, cause: Cause) -> Bool {
  match cause {
    :too_hot(_, limit) => limit is :below_one_step(_) | :last_step_within(..)
    :too_cold(_, chill) => chill.rounded_wait_s is not none
    :too_hot_to_finish(..) => job.step_s() > 1
    :blocked(_) | :wrong_side | :window_below_table | :finishing_below_table(_) | :too_thin(_) =>
      false
  }
}

fn cause_text(job: Job, cause: Cause) -> Text {
  match cause {
    :too_hot(nearest, limit) =>
      "{nearest_text(nearest)}, above the window of {window(job)}{wait_limit_text(job, limit)}"
    :too_cold(nearest, chill) =>
      "{nearest_text(nearest)}, below the window of {window(job)}{chill_text(job, chill)}"
    :blocked(block) => "{stock_text(block.stock)}, {obstacle_text(job, block.obstacle)}"
    :wrong_side => side_text(job)
    :window_below_table => table_text(job, "the window of {window(job)}")
    :finishing_below_table(resume_max_c) => table_text(job, "the resume_max_c of {resume_max_c} °C")
    :too_hot_to_finish(stock, resume_max_c) =>
      "{stock_text(stock)}, {short_wait_text(job, resume_max_c)}"
    :too_thin(percent) =>
      "the slab is too thin for roughing and then the min_reduction_percent of {percent}"
  }
}

fn nearest_text(passes: [Pass]) -> Text {
  "the nearest, in {pass_count(passes)}, finishes at {degrees(finish_c(passes))}"
}

fn wait_limit_text(job: Job, limit: WaitLimit) -> Text {
  match limit {
    :no_hold => ""
    :below_one_step(max_s) =>
      ", and the max_s of {max_s} s is less than the step_s of {job.step_s()} s"
    :no_place(max_s) => ", and has nowhere to wait for the max_s of {max_s} s"
    :all_of(max_s) => ", even after waiting for the max_s of {max_s} s"
    :last_step_within(max_s, waited_s) =>
      ", even after waiting {waited_s} s, as another step_s would go over the max_s of {max_s} s"
  }
}

fn chill_text(job: Job, chill: Chill) -> Text {
  var text = ""
  if chill.rounded_wait_s is some(seconds) {
    text.add(", after waiting {seconds} s with a step_s of {job.step_s()} s")
  }

  if chill.resume_max_c is some(resume_max_c) {
    text.add(", and finish_min_c is above the resume_max_c of {resume_max_c} °C")
  }

  text
}

fn stock_text(stock: Stock) -> Text {
  "at {millimeters(stock.thickness_mm)} and {degrees(stock.temperature_c)}"
}

fn obstacle_text(job: Job, obstacle: Obstacle) -> Text {
  match obstacle {
    :over(limit) => "even one gauge step exceeds {limit.description}"
    :unsettled => "the force and the rolls' flattening don't settle, even for one gauge step"
    :colder_than_table =>
      "the next pass is colder than the strength table's {job.steel.strength.coldest_c()} °C"
    :colder_than_roughing(rough_min_c) =>
      "the next roughing pass is colder than the rough_min_c of {rough_min_c} °C"
  }
}

fn short_wait_text(job: Job, resume_max_c: F64) -> Text {
  outcome = "leaves the plate above the resume_max_c of {resume_max_c} °C"
  if job.step_s() == 1 {
    return "the longest wait that max_s and side allow {outcome}"
  }

  "the longest wait that max_s, step_s and side allow {outcome}"
}

fn table_text(job: Job, colder: Str) -> Text {
  "the strength table stops at {job.steel.strength.coldest_c()} °C, and needs a colder row for {colder}"
}

fn side_text(job: Job) -> Text {
  parity = if job.plate.side == :runout { "odd" } else { "even" }
  "the {job.plate.side.name} side takes an {parity} number of passes, "
    + "and gauge steps of {millimeters(job.mill.gauge_step_mm)} are too coarse for that"
}

fn pass_count(passes: [Pass]) -> Text { passes.size.with_noun("pass", "passes") }

fn millimeters(thickness_mm: Thickness) -> Text {
  "{thickness_mm.text().without_trailing_zeros()} mm"
}

fn degrees(celsius: F64) -> Text { "{celsius.to_fixed(1)} °C" }
fn window(job: Job) -> Text { "{job.plate.finish_min_c} to {job.plate.finish_max_c} °C" }
