// The records and helpers that the tests of tables share.

import privacy { Dataset, Epsilon, Grouping, Table }
import ./survey { Hours }

pub type Region = north | south | east

pub data Resident {
  region: Region,
  smoker: Bool?,
  age: Int where 0 <= it <= 120,
  hours: Hours?,
  name: Text,
}

pub data Row<R> { region: R, smoker: Bool?, age: Int, hours: Int?, name: Text = "" }

// Returns five raw rows, which hold their regions as these values.
pub fn five_rows<R: Copy + Owned>(north: R, south: R) -> List<Row<R>> {
  [
    Row { region: north, smoker: true, age: 17, hours: 10 },
    Row { region: north, smoker: false, age: 18, hours: 40 },
    Row { region: north, smoker: none, age: 64, hours: none },
    Row { region: south, smoker: true, age: 65, hours: 400 },
    Row { region: south, smoker: false, age: 1984, hours: 20 },
  ]
}

pub fn five_people(budget: Epsilon = 10_000_000) -> Dataset<Resident> {
  Dataset<Resident>.from_raw(five_rows(Region.north, Region.south), budget)
}

pub fn nobody() -> Dataset<Resident> { Dataset<Resident>.from_raw(List<Row<Region>>(), 10_000_000) }

pub fn by(field: Str, cuts: [F64] = []) -> Grouping { Grouping { field, cuts } }

pub fn shown(answer: Table) -> List<F64?> { answer.cells.map(cell => cell.value) }

// The same, for a table that withholds nothing.
pub fn values(answer: Table) -> List<F64> {
  shown(answer).map(value => value else panic("the cell isn't withheld"))
}
