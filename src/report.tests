import ./samples { finishing, order, plate_job, stepping }

fn printed_for(given: Job) -> Text { schedule_text(given, search.plan(given)) }

test "thicknesses are shown to the gauge step, and gaps one place finer" {
  text = printed_for(finishing(order(20.3, 19.125, 0.125), :runout, 750.0, 1200.0))
  expect text.starts_with("20.3 mm to 19.125 mm in 1 pass, ending on the runout side.\n")
  [_, _, thickness, gap, ..] = text.lines()[6].words().list() else panic("a row is missing")
  expect thickness == "19.125" and gap.size == "17.0000".size
}

test "a tilted schedule says why" {
  expect printed_for(finishing(plate_job(), :runout, 900.0, 1000.0)).lines()[2]
    == "The load is shifted, as even passes would leave the plate too hot."
  expect printed_for(finishing(plate_job(), :runout, 1030.0, 1100.0)).lines()[2]
    == "The load is shifted, as even passes would leave the plate too cold."
}

test "a schedule doesn't blame the cold when even passes would finish too hot" {
  set_time_limit(120s)
  even = printed_for(finishing(order(200, 7, 1), :runout, 750.0, 1200.0))
  expect even.contains("in 9 passes")
    and even.contains("Finishes at 884.")
    and even.contains("an even load")

  shifted = printed_for(finishing(order(200, 7, 1), :runout, 850.0, 860.0))
  expect shifted.contains("in 9 passes") and shifted.lines()[2].ends_with("too hot.")
}
