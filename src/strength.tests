fn small_table() -> Table {
  Table {
    strains: [0.1, 0.3, 0.7],
    rows: [
      Row { temperature_c: 800.0, mpa: [160.0, 200.0, 220.0] },
      Row { temperature_c: 1000.0, mpa: [100.0, 120.0, 110.0] },
      Row { temperature_c: 1100.0, mpa: [70.0, 80.0, 75.0] },
    ],
  }
}

test "the table's own points come back exactly" {
  strength = small_table()
  for row in strength.rows {
    for column, strain in strength.strains {
      expect strength.mpa_at(row.temperature_c, strain) == row.mpa[column]
    }
  }
}

expect small_table().strongest_mpa() == 220.0

test "strength is interpolated by temperature and by strain" {
  expect small_table().mpa_at(850.0, 0.1).is_near(145.0, 1e-9)
  expect small_table().mpa_at(1000.0, 0.6).is_near(112.5, 1e-9)
  expect small_table().mpa_at(1050.0, 0.2).is_near(92.5, 1e-9)
}

test "beyond an edge, the strength is the edge's" {
  expect small_table().mpa_at(1200.0, 0.3) == 80.0
  expect small_table().mpa_at(800.0, 0.0) == 160.0
  expect small_table().mpa_at(700.0, 0.9) == 220.0
}

fn problem_with(strains: Str, second_row: Str) -> Text {
  text = `{"strains": `
    + strains
    + `, "rows": [{"temperature_c": 800, "mpa": [9, 9]}`
    + second_row
    + "]}"
  _ = json.decode_strict<Table>(text) catch e { return "{e.reason}" }
  "accepted"
}

test problem_with {
  "[0, 0.5]", `, {"temperature_c": 900, "mpa": [8, 8]}` => "accepted"
  "[]", `, {"temperature_c": 900, "mpa": [8, 8]}`       => "needs a strain above 0"
  "[0.5, 0.5]", `, {"temperature_c": 900, "mpa": [8, 8]}` => "needs rising strains"
  "[0, 0.5]", ""                                        => "needs at least two rows"
  "[0, 0.5]", `, {"temperature_c": 800, "mpa": [8, 8]}` => "needs its rows in order of rising temperature"
  "[0, 0.5]", `, {"temperature_c": 900, "mpa": [8]}`    => "needs a strength for each strain in every row"
  "[0, 0.5]", `, {"temperature_c": 900, "mpa": [8, 0]}` => "must be 1 to 10000"
}
