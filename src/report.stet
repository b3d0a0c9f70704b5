// Puts a schedule, or the reason that there's none, into words.

import unicode
import ./attempts { Block, Verdict }
import ./hold
import ./job { Controlled, Job, Thickness }
import ./limits
import ./pass { Pass }
import ./search { Refusal, Schedule }

table Column | heading: Str | unit: Str | align: unicode.Align {
  number     | "Pass"       | ""        | :right
  side       | "To"         | ""        | :left
  thickness  | "Thickness"  | "mm"      | :right
  gap        | "Gap"        | "mm"      | :right
  force      | "Force"      | "kN"      | :right
  torque     | "Torque"     | "kNm"     | :right
  pressure   | "Peak"       | "MPa"     | :right
  radius     | "Flat R"     | "mm"      | :right
  entry      | "In"         | "°C"      | :right
  exit       | "Out"        | "°C"      | :right
  limit      | "Limit"      | ""        | :left
  load       | "Used"       | "%"       | :right
}

fn cell(given: Job, number: Int, pass: Pass, column: Column) -> Text {
  match column {
    :number => "{number}"
    :side => job.side_after(number).name
    :thickness => F64(pass.exit_mm).to_fixed(gauge_places(given))
    :gap => pass.gap_mm().to_fixed(gauge_places(given) + 1)
    :force => pass.force_kn.to_fixed(0)
    :torque => pass.torque_knm.to_fixed(1)
    :pressure => pass.peak_mpa.to_fixed(0)
    :radius => pass.flattened_radius_mm.to_fixed(0)
    :entry => pass.entry_c.to_fixed(1)
    :exit => pass.exit_c.to_fixed(1)
    :limit => limits.governing(given, pass).name
    :load => (100.0 * limits.peak_load(given, pass)).to_fixed(0)
  }
}

// The decimal places that show every gauge step exactly.
fn gauge_places(job: Job) -> Int {
  microns = job.mill.gauge_step_mm.units
  if microns % 100 == 0 { 1 } else if microns % 10 == 0 { 2 } else { 3 }
}

pub fn schedule_text(job: Job, schedule: Schedule) -> Text {
  var rows: List<List<Text>> = [
    Column.all.map(column => Text(column.heading)),
    Column.all.map(column => Text(column.unit)),
  ]
  for index, pass in schedule.passes {
    rows.push(Column.all.map(column => cell(job, index + 1, pass, column)))
  }

  sizes = "{millimeters(job.slab.thickness_mm)} to {millimeters(job.plate.thickness_mm)}"
  method = if schedule.if_even is some(if_even) {
    Text(load_text(if_even))
  } else {
    hold_text(job, schedule)
  }

  "{sizes} in {pass_count(schedule)}, ending on the {job.plate.side.name} side.\n"
    + "Finishes at {degrees(schedule.finish_c())}, inside the window of {window(job)}.\n"
    + "{method}\n\n"
    + unicode.format_table(rows, Column.all.map(column => column.align))
}

table load_text(if_even: Verdict) -> Str {
  :inside    => "The passes aim for an even load."
  :too_hot   => "The load is shifted, as even passes would leave the plate too hot."
  :too_cold  => "The load is shifted, as even passes would leave the plate too cold."
  :too_thick => "The load is shifted, as even passes would leave the plate too thick."
}

fn hold_text(job: Job, schedule: Schedule) -> Text {
  var lines: List<Text> = [wait_text(schedule)]
  if job.stages() is not none { lines.push(finishing_text(job, schedule)) }

  total_s = hold.total_s(job, schedule.passes, schedule.wait)
  lines.push("Takes {total_s.round().to_fixed(0)} s from the first pass to the last.")
  lines.join("\n")
}

fn finishing_text(job: Job, schedule: Schedule) -> Text {
  start_mm = schedule.passes[schedule.wait.after].entry_mm
  percent = 100.0 * F64((start_mm - job.plate.thickness_mm).units) / F64(start_mm.units)
  "Finishing starts with pass {schedule.wait.after + 1}, and takes {percent.to_fixed(1)}% off the thickness."
}

fn wait_text(schedule: Schedule) -> Text {
  wait = schedule.wait
  if wait.seconds == 0 { return "No wait is needed." }
  thickness = millimeters(schedule.passes[wait.after - 1].exit_mm)
  side = job.side_after(wait.after).name
  "Waits {wait.seconds} s after pass {wait.after}, at {thickness} on the {side} side."
}

pub fn refusal_text(job: Job, refusal: Refusal) -> Text {
  claim if search.is_timer_to_blame(job) { result.contains("step_s") }

  blames_timer = search.is_timer_to_blame(job)
  reason = match refusal {
    :outside_window(nearest) => window_text(job, nearest, blames_timer)
    :blocked(block) => block_text(job, block)
    :wrong_side => side_text(job)
    :too_thin => {
      percent = stages_of(job).min_reduction_percent
      "the slab is too thin for roughing and then the min_reduction_percent of {percent}"
    }
    :below_table => table_text(job, "the window of {window(job)}")
    :resumes_below_table => table_text(job, "the resume_max_c of {stages_of(job).resume_max_c} °C")
  }

  text = "no schedule found: {reason}"
  if blames_timer and not text.contains("step_s") {
    "{text}, though a step_s of 1 gives a schedule"
  } else {
    text
  }
}

fn table_text(job: Job, colder: Str) -> Text {
  "the strength table stops at {job.steel.strength.coldest_c()} °C, and needs a colder row for {colder}"
}

fn window_text(job: Job, nearest: Schedule, blames_timer: Bool) -> Text {
  finish = "the nearest, in {pass_count(nearest)}, finishes at {degrees(nearest.finish_c())}"
  if nearest.finish_c() > job.plate.finish_max_c {
    "{finish}, above the window of {window(job)}{longest_wait_text(job, nearest)}"
  } else {
    timer = if blames_timer { rounded_wait_text(job, nearest) } else { "" }
    "{finish}, below the window of {window(job)}{timer}{resume_text(job)}"
  }
}

// Why a plate that's too hot didn't wait for longer.
fn longest_wait_text(job: Job, nearest: Schedule) -> Text {
  max_s = job.hold?.max_s else return ""
  (waited_s, step_s) = (nearest.wait.seconds, job.step_s())
  if max_s < step_s {
    return ", and the max_s of {max_s} s is less than the step_s of {step_s} s"
  }

  if waited_s == 0 {
    return ", and has nowhere to wait for the max_s of {max_s} s"
  }

  if max_s % step_s == 0 { return ", even after waiting for the max_s of {max_s} s" }
  ", even after waiting {waited_s} s, as another step_s would go over the max_s of {max_s} s"
}

// A plate that's too cold may be so because its wait was rounded up.
fn rounded_wait_text(job: Job, nearest: Schedule) -> Text {
  if nearest.wait.seconds == 0 { return "" }
  ", after waiting {nearest.wait.seconds} s with a step_s of {job.step_s()} s"
}

// Only the heat of the last pass can bring the plate to a window above `resume_max_c`.
fn resume_text(job: Job) -> Text {
  stages = job.stages() else return ""
  if job.plate.finish_min_c <= stages.resume_max_c { return "" }
  ", and finish_min_c is above the resume_max_c of {stages.resume_max_c} °C"
}

fn block_text(job: Job, block: Block) -> Text {
  trouble = match block.obstacle {
    :over(limit) => "even one gauge step exceeds {limit.description}"
    :unsettled => "the force and the rolls' flattening don't settle, even for one gauge step"
    :colder_than_table => {
      "the next pass is colder than the strength table's {job.steel.strength.coldest_c()} °C"
    }
    :colder_than_roughing =>
      "the next roughing pass is colder than the rough_min_c of {stages_of(job).rough_min_c} °C"
    :hotter_than_finishing => {
      settings = if job.step_s() == 1 { "max_s and side" } else { "max_s, step_s and side" }
      "the longest wait that {settings} allow leaves the plate above the resume_max_c of {stages_of(job).resume_max_c} °C"
    }
  }

  "at {millimeters(block.stock.thickness_mm)} and {degrees(block.stock.temperature_c)}, {trouble}"
}

fn stages_of(job: Job) -> Controlled {
  job.stages() else panic("only controlled rolling is refused for this")
}

fn side_text(job: Job) -> Text {
  parity = if job.plate.side == :runout { "odd" } else { "even" }
  "the {job.plate.side.name} side takes an {parity} number of passes, "
    + "and gauge steps of {millimeters(job.mill.gauge_step_mm)} are too coarse for that"
}

fn pass_count(schedule: Schedule) -> Text { schedule.passes.size.with_noun("pass", "passes") }

fn millimeters(thickness_mm: Thickness) -> Text {
  "{thickness_mm.text().without_trailing_zeros()} mm"
}

fn degrees(celsius: F64) -> Text { "{celsius.to_fixed(1)} °C" }
fn window(job: Job) -> Text { "{job.plate.finish_min_c} to {job.plate.finish_max_c} °C" }
