// The steel's strength by temperature and strain, read from the metallurgist's table.

import json { Json }

pub type Celsius = F64 where 0.0 <= it <= 1600.0, "must be 0 to 1600"
type Strain = F64 where 0.0 <= it <= 5.0, "must be 0 to 5"
type Megapascals = F64 where 1.0 <= it <= 10_000.0, "must be 1 to 10000"

// The flow stress in simple compression at one temperature, for each of the table's strains.
pub data Row { temperature_c: Celsius, mpa: List<Megapascals> }

pub data Table { strains: List<Strain>, rows: List<Row> }
  where strains.size >= 1 and strains[strains.size - 1] > 0.0, "needs a strain above 0",
    every i in 1..strains.size { strains[i - 1] < strains[i] }, "needs rising strains",
    rows.size >= 2, "needs at least two rows",
    every i in 1..rows.size { rows[i - 1].temperature_c < rows[i].temperature_c },
    "needs its rows in order of rising temperature",
    every row in rows { row.mpa.size == strains.size },
    "needs a strength for each strain in every row"

pub Table is Json

pub fn Table.coldest_c(self) -> F64 { @rows[0].temperature_c }
pub fn Table.hottest_c(self) -> F64 { @rows[@rows.size - 1].temperature_c }
pub fn Table.largest_strain(self) -> F64 { @strains[@strains.size - 1] }

pub fn Table.strongest_mpa(self) -> F64 {
  var most = 0.0
  for row in @rows {
    for mpa in row.mpa { most = max(most, mpa) }
  }

  most
}

// Interpolates the flow stress linearly. Beyond an edge of the table it gives the value at that
// edge. That errs on the strong side for hotter steel and smaller strains. It would err on the weak
// side for colder steel and larger strains, so no schedule may go there.
pub fn Table.mpa_at(self, temperature_c: F64, strain: F64) -> F64 {
  row = locate(@rows, temperature_c, row => row.temperature_c)
  column = locate(@strains, strain, entry => entry)
  row.blend(at => column.blend(across => @rows[at].mpa[across]))
}

// A position on one of the table's axes, `fraction` of the way from one entry to the next.
type Position { below: Int, above: Int, fraction: F64 }

fn Position.blend(self, value_at: fn(Int) -> F64) -> F64 {
  low = value_at(@below)
  low + @fraction * (value_at(@above) - low)
}

fn locate<T>(axis: [T], value: F64, key: fn(T) -> F64) -> Position {
  above = axis.partition_point(entry => key(entry) <= value)
  below = above - 1
  if above == 0 { return Position { below: above, above, fraction: 0.0 } }
  if above == axis.size { return Position { below, above: below, fraction: 0.0 } }

  fraction = (value - key(axis[below])) / (key(axis[above]) - key(axis[below]))
  Position { below, above, fraction }
}
