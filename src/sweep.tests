import ./helpers { words }
import ./samples { finishing, order, plate_job }

fn route(given: Job, max_passes: Int) -> Text { words(exits(given, max_passes) else return "none") }

test route {
  finishing(order(30, 25, 1), :runout, 750.0, 1200.0), 5  => "25"
  finishing(order(30, 25, 1), :furnace, 750.0, 1200.0), 5 => "29 25"
  finishing(order(30, 25, 1), :furnace, 750.0, 1200.0), 1 => "none"
  finishing(order(30, 25, 1), :runout, 1080.0, 1110.0), 5 => "29 28 25"
  finishing(order(30, 25, 1), :runout, 800.0, 900.0), 5   => "none"
  order(220, 55, 55), 5                                   => "none"
}

test "the ladder has every step of a short order, and a hundred of a long one" {
  expect words(ladder(order(30, 25, 1))) == "29 28 27 26 25"
  expect words(ladder(order(30.2, 28, 0.5))) == "30 29.5 29 28.5 28"
  rungs = ladder(plate_job())
  expect rungs.size == 100 and rungs.reversed().is_sorted() and rungs[99] == 12
}
