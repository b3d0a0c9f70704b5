// Checks the rules in NOTES.md against the text that's printed, as someone at the mill could. It
// has only the job and the plain model to go by.

import ./job { Controlled, Hold, Job, Millimeters }
import ./plain

// A line of the table, with the thickness that the line before it left.
type Row {
  number: Text,
  side: Text,
  entry_mm: Millimeters,
  exit_mm: Millimeters,
  gap: Figure,
  force: Figure,
  torque: Figure,
  peak: Figure,
  radius: Figure,
  entry: Figure,
  exit: Figure,
  limit: Text,
  used: Figure,
}

// A printed number, and the most that rounding may have moved it.
type Figure { value: F64, rounding: F64 }

fn figure(word: Str, places: Int) -> Figure {
  expect (word.cut('.').1 else "").size == places
  Figure {
    value: word.to_float() else panic("{word} should be a number"),
    rounding: 0.500001 / (10.0).powi(places),
  }
}

fn Figure.is_near(self, expected: F64, tolerance: F64) -> Bool {
  @value.is_near(expected, tolerance + @rounding)
}

fn Figure.is_at_most(self, limit: F64) -> Bool { @value - @rounding <= limit }
fn Figure.is_at_least(self, limit: F64) -> Bool { @value + @rounding >= limit }

fn read_row(line: Str, entry_mm: Millimeters) -> Row {
  [number, side, thickness, gap, force, torque, peak, radius, entry, exit, limit, used] =
    line.words().list() else panic("a row should have 12 columns")
  Row {
    number,
    side,
    entry_mm,
    exit_mm: Millimeters.read(thickness) else panic("{thickness} should be a thickness"),
    gap: figure(gap, (thickness.cut('.').1 else "").size + 1),
    force: figure(force, 0),
    torque: figure(torque, 1),
    peak: figure(peak, 0),
    radius: figure(radius, 0),
    entry: figure(entry, 1),
    exit: figure(exit, 1),
    limit,
    used: figure(used, 0),
  }
}

pub fn expect_rules(job: Job, text: Str) {
  (heading, some(table_text)) =
    text.cut_text("\n\n") else panic("a blank line should follow the heading")
  (summary, lines) = (heading.lines(), table_text.lines())
  (wait_after, wait_s) = if job.hold is none { (0, 0) } else { read_wait(summary[2]) }
  expect lines[0].words().list().join(" ")
    == "Pass To Thickness Gap Force Torque Peak Flat R In Out Limit Used"
  expect lines[1].words().list().join(" ") == "mm mm kN kNm MPa mm °C °C %"

  var thickness_mm: Millimeters = job.slab.thickness_mm, arrival_c = F64(job.slab.temperature_c)
  var rows = List<Row>()
  for index, line in lines[2..] {
    row = read_row(line, thickness_mm)
    expect row.number == "{index + 1}" and row.side == ["runout", "furnace"][index % 2]
    expect row.exit_mm < row.entry_mm and row.exit_mm.units % job.mill.gauge_step_mm.units == 0
    expect row.entry.is_near(arrival_c, if index == 0 { 0.0 } else { 0.25 })
    row.expect_limits(job)
    row.expect_plain_pass(job)
    thickness_mm = row.exit_mm
    arrival_c = plain.cooled(
      job,
      F64(row.exit_mm),
      row.exit.value,
      if index + 1 == wait_after { wait_s } else { 0 },
    )
    rows.push(row)
  }

  last = rows.last() else panic("there should be a pass")
  expect last.exit_mm == job.plate.thickness_mm and last.side == job.plate.side.name
  expect last.exit.is_at_least(job.plate.finish_min_c)
    and last.exit.is_at_most(job.plate.finish_max_c)
  expect_summary(job, last, summary[0], summary[1])
  if job.hold is some(hold) {
    expect_hold(job, hold, rows, summary[2..])
  } else {
    expect summary.size == 3
  }
}

// The pass after which the plate waits, and for how many seconds.
fn read_wait(line: Str) -> (Int, Int) {
  if line == "No wait is needed." { return (0, 0) }
  [_, seconds, _, _, _, after, ..] = line.words().list() else panic("{line} should give the wait")
  (
    after.trim_suffix(",").to_int() else panic("{after} should be a pass"),
    seconds.to_int() else panic("{seconds} should be whole seconds"),
  )
}

fn expect_hold(job: Job, hold: Hold, rows: [Row], lines: [Str]) {
  (after, seconds) = read_wait(lines[0])
  if lines[0] != "No wait is needed." {
    expect 1 <= seconds <= hold.max_s and 1 <= after < rows.size
    expect seconds % hold.step_s == 0
    row = rows[after - 1]
    expect lines[0]
      == "Waits {seconds} s after pass {after}, at {F64(row.exit_mm)} mm on the {row.side} side."
    expect hold.side is none or hold.side?.name == row.side

    // It's between the stages, or else there's no later place for it. A timer's steps may rule out
    // the later ones, which exhaustive.tests checks.
    if hold.controlled is not none {
      expect lines[1].starts_with("Finishing starts with pass {after + 1},")
    } else if hold.step_s == 1 {
      expect rows.size - after <= if hold.side is none { 1 } else { 2 }
    }
  }

  expect lines.size == if hold.controlled is none { 2 } else { 3 }
  if hold.controlled is some(stages) { expect_stages(stages, rows, lines[1]) }

  total_s =
    rows[..rows.size - 1].sum(row => plain.usual_seconds(job, F64(row.exit_mm))) + F64(seconds)
  total =
    lines[lines.size - 1].trim_prefix("Takes ").trim_suffix(" s from the first pass to the last.")
  expect figure(total, 0).is_near(total_s, 0.0)
}

fn expect_summary(job: Job, last: Row, order_line: Str, finish_line: Str) {
  noun = if last.number == "1" { "pass" } else { "passes" }
  sizes = "{F64(job.slab.thickness_mm)} mm to {F64(last.exit_mm)} mm"
  expect order_line == "{sizes} in {last.number} {noun}, ending on the {last.side} side."

  window = "{job.plate.finish_min_c} to {job.plate.finish_max_c} °C"
  expect finish_line
    == "Finishes at {last.exit.value.to_fixed(1)} °C, inside the window of {window}."
}

fn expect_stages(stages: Controlled, rows: [Row], line: Str) {
  [
    "Finishing",
    "starts",
    "with",
    "pass",
    number,
    "and",
    "takes",
    percent,
    "off",
    "the",
    "thickness.",
  ] = line.words().list() else panic("{line} should say where finishing starts")
  first = rows.find_where(row => "{row.number}," == number) else panic("{number} should be a pass")
  expect first >= 1 and rows[..first].all(row => row.entry.is_at_least(stages.rough_min_c))
  expect rows[first..].all(row => row.entry.is_at_most(stages.resume_max_c))

  (start_mm, end_mm) = (rows[first].entry_mm, rows[rows.size - 1].exit_mm)
  expect end_mm * 100 <= start_mm * (100 - stages.min_reduction_percent)
  expect percent.ends_with("%")
  expect figure(percent.trim_suffix("%"), 1)
    .is_near(100.0 - 100.0 * F64(end_mm) / F64(start_mm), 0.0)
}

fn Row.expect_limits(self, job: Job) {
  (entry_mm, exit_mm) = (F64(@entry_mm), F64(@exit_mm))
  strains = job.steel.strength.strains
  bite_load = (entry_mm - exit_mm) / plain.largest_draft_mm(job)
  strain_load = plain.strain(entry_mm, exit_mm) / strains[strains.size - 1]
  coldest_c = job.steel.strength.rows[0].temperature_c
  expect @force.is_at_most(job.mill.max_force_kn) and @torque.is_at_most(job.mill.max_torque_knm)
  expect bite_load <= 1.0 + 1e-9 and strain_load <= 1.0 + 1e-9
  expect @entry.is_at_least(coldest_c) and @exit.is_at_least(coldest_c)

  // The printed gap, stretched by the printed force, gives the printed thickness.
  stiffness = job.mill.stiffness_kn_per_mm
  expect @gap.value >= 0.0
  expect @gap.is_near(exit_mm - @force.value / stiffness, @force.rounding / stiffness)

  // The limit that's named is the one that the pass comes closest to.
  loads = [
    ("force", @force.value / job.mill.max_force_kn),
    ("torque", @torque.value / job.mill.max_torque_knm),
    ("bite", bite_load),
    ("stretch", @force.value / stiffness / exit_mm),
    ("strain", strain_load),
  ]
  (_, named) = loads.first_where(((name, _)) => name == @limit) else panic("{@limit} is no limit")
  expect loads.all(((_, load)) => load <= named + 0.001)
  expect @used.is_near(100.0 * named, 0.1) and @used.value <= 100.0
}

// The tolerances are those of pass.tests, and the exit's allows for the rounding of the entry.
fn Row.expect_plain_pass(self, job: Job) {
  expected = plain.roll(job, F64(@entry_mm), F64(@exit_mm), @entry.value)
  flattening_mm = expected.flattened_radius_mm - job.mill.roll_diameter_mm / 2.0
  expect @force.is_near(expected.force_kn, 0.005 * expected.force_kn)
  expect @torque.is_near(expected.torque_knm, 0.005 * expected.torque_knm)
  expect @radius.is_near(expected.flattened_radius_mm, 0.005 * flattening_mm)
  expect @peak.is_near(expected.peak_mpa, 0.005 * expected.peak_mpa)
  expect @exit.is_near(expected.exit_c, 0.05 + @entry.rounding)
}
