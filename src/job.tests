import ./samples { job_with }

test "a job is read, with defaults for what it leaves out" {
  sample = samples.plate_job()
  expect sample.slab.thickness_mm == 220 and sample.plate.thickness_mm == 12
  expect sample.plate.side == :runout
  expect sample.mill.gauge_step_mm == 0.1 and sample.mill.roll_radius_mm() == 500.0
  expect sample.mill.friction == 0.3 and sample.steel.emissivity == 0.8
  expect sample.mill.speed_m_per_s == 2.5 and sample.mill.reversal_s == 6.0
  expect sample.mill.roll_modulus_gpa == 200.0 and sample.mill.roll_temperature_c == 60.0
  expect sample.mill.roll_heat_transfer_kw_per_m2_k == 15.0
  expect sample.steel.density_kg_per_m3 == 7600.0 and sample.steel.specific_heat_j_per_kg_k == 650.0
}

test side_after {
  0  => :furnace
  1  => :runout
  2  => :furnace
  13 => :runout
}

fn problem_with(piece: Str, replacement: Str) -> Text {
  _ = read(samples.plate_json_with(piece, replacement)) catch e { return "{e}" }
  "accepted"
}

test problem_with {
  ": 220,", ": 220.037,"               => "accepted"
  ": 220,", ": 220.0375,"              => `"slab.thickness_mm": must have at most 3 digits after the point`
  ": 220,", ": 12,"                    => "the plate must be thinner than the slab"
  ": 12,", ": 12.05,"                  => "the plate's thickness must be a whole number of gauge steps"
  ": 12,", ": 0,"                      => `"plate.thickness_mm": must be 0.001 to 2000`
  ": 0.1\n", ": 0\n"                   => `"mill.gauge_step_mm": must be 0.001 to 2000`
  ": 1150", ": 1300"                   => "the strength table must cover the slab's temperature"
  ": 1150", ": 700"                    => "the strength table must cover the slab's temperature"
  ": 880", ": 1050"                    => `"plate": needs finish_min_c to be below finish_max_c`
  "runout", "left"                     => `"plate.side": must be furnace or runout`
  ": 2400", ": 2.4"                    => `"slab.width_mm": must be 10 to 1000000`
  ": 42000", ": 1e999"                 => `"mill.max_force_kn": is out of range`
  ": 42000", `: "NaN"`                 => `"mill.max_force_kn": must be a finite number`
  ": 42000", `: 42000, "fricton": 0.2` => `"mill": line 6: fricton isn't allowed here. Did you mean friction?`
  `"max_force_kn": 42000,`, ""         => `"mill.max_force_kn": is needed`
}

fn problem_with_hold(hold: Str) -> Text { problem_with(`"mill":`, `"hold": ` + hold + `, "mill":`) }

test problem_with_hold {
  `{"max_s": 1}`                       => "accepted"
  `{"max_s": 3600, "side": "furnace"}` => "accepted"
  `{"max_s": 0}`                       => `"hold.max_s": must be 1 to 3600`
  `{"max_s": 3601}`                    => `"hold.max_s": must be 1 to 3600`
  `{"max_s": 1.5}`                     => `"hold.max_s": must be a whole number`
  `{"side": "runout"}`                 => `"hold.max_s": is needed`
  `{"max_s": 60, "side": "left"}`      => `"hold.side": must be furnace or runout`
  `{"max_s": 60, "side": null}`        => `"hold.side": is null`
  `{"max_s": 60, "sid": "runout"}`     => `"hold": line 4: sid isn't allowed here. Did you mean side?`
  `{"max_s": 60, "step_s": 1}`         => "accepted"
  `{"max_s": 1, "step_s": 60}`         => "accepted"
  `{"max_s": 60, "step_s": 0}`         => `"hold.step_s": must be 1 to 60`
  `{"max_s": 900, "step_s": 61}`       => `"hold.step_s": must be 1 to 60`
  `{"max_s": 60, "step_s": 2.5}`       => `"hold.step_s": must be a whole number`
  `{"max_s": 60, "step_s": null}`      => `"hold.step_s": is null`
  `null`                               => `"hold": is null`
}

fn problem_with_stages(rough: Str, resume: Str, percent: Str) -> Text {
  fields =
    "\"rough_min_c\": {rough}, \"resume_max_c\": {resume}, \"min_reduction_percent\": {percent}"
  problem_with_hold(`{"max_s": 900, "controlled": {` + fields + "}}")
}

test problem_with_stages {
  "1150", "1149.9", "1" => "accepted"
  "1000", "900", "99"   => "accepted"
  "1150.1", "900", "50" => "rough_min_c must be no higher than the slab's temperature"
  "900", "900", "50"    => `"hold.controlled": needs rough_min_c to be above resume_max_c`
  "1000", "-1", "50"    => `"hold.controlled.resume_max_c": must be 0 to 1600`
  "1000", "900", "0"    => `"hold.controlled.min_reduction_percent": must be 1 to 99`
  "1000", "900", "100"  => `"hold.controlled.min_reduction_percent": must be 1 to 99`
  "1000", "900", "50.5" => `"hold.controlled.min_reduction_percent": must be a whole number`
}

test "a job that leaves out step_s is the same job as with a step of 1" {
  without = read(samples.plate_json_with(`"mill":`, `"hold": {"max_s": 900}, "mill":`))
  expect without == job_with(without, step_s: 1)
}
