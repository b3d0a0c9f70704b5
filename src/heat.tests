import ./samples

test "a plate takes longer to reverse as it gets longer" {
  // At a tenth of the slab's thickness it's 28 m long, and runs at 2.5 m/s.
  expect seconds_between_passes(samples.plate_job(), 22.0).is_near(6.0 + 11.2, 1e-9)
}

// The heat balance of a meter of the sample's plate, in many small steps.
fn cooled_slowly(thickness_mm: F64, start_c: F64, seconds: F64) -> F64 {
  thickness_m = thickness_mm / 1000.0
  kilograms = 7600.0 * 2.4 * thickness_m
  var kelvin = start_c + 273.15
  for _ in 0..100_000 {
    flux = 0.8 * 5.670374e-8 * (kelvin.powi(4) - (298.15).powi(4)) + 15.0 * (kelvin - 298.15)
    kelvin -= flux * 2.0 * (2.4 + thickness_m) * seconds / 100_000.0 / (kilograms * 650.0)
  }

  kelvin - 273.15
}

test "cooling in air matches a plain heat balance" {
  (thickness, start, seconds) = each((200.0, 1200.0, 8.0), (20.0, 1000.0, 20.0), (6.0, 950.0, 45.0))
  expect after_air(samples.plate_job(), thickness, start, seconds)
    .is_near(cooled_slowly(thickness, start, seconds), 0.01)
}

test "foil that waits for a day is as cold as the air, and no colder" {
  expect after_air(samples.plate_job(), 0.001, 1200.0, 86_400.0) == 25.0
}

test "the rolls chill the steel, and their work heats it" {
  // 49.4 MJ/m³ is 10 °C.
  expect after_bite(samples.plate_job(), 20.0, 0.0, 1060.0, 49.4).is_near(1070.0, 1e-9)

  // Two faces lose 15 MW/m² for 20 ms from 20 mm, which is 6.07 °C, less a little as they cool.
  expect after_bite(samples.plate_job(), 20.0, 50.0, 1060.0, 0.0).is_near(1060.0 - 6.055, 0.001)
}
