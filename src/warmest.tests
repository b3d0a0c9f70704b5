import ./helpers { words }
import ./samples { finishing, order, plate_job }

fn route(given: Job) -> Text { words(exits(given) else return "none") }

test route {
  finishing(order(30, 25, 1), :runout, 750.0, 1200.0)    => "25"
  finishing(order(30, 25, 1), :furnace, 750.0, 1200.0)   => "29 25"
  finishing(order(30.2, 25, 1), :furnace, 750.0, 1200.0) => "30 25"
  finishing(order(220, 7, 1), :furnace, 750.0, 1200.0)   => "212 177 141 105 72 43 26 16 10 7"
  finishing(order(30, 29, 1), :furnace, 750.0, 1200.0)   => "none"
  order(220, 55, 55)                                     => "none"
}

test "a fine gauge is left to the tilts" {
  expect exits(order(112, 12, 0.1)) is not none
  expect exits(order(112.1, 12, 0.1)) is none and exits(plate_job()) is none
}
