// Keeps each person's value of each field that a table can use. No other module can see them, and
// this one only gives them out as tallies, which are sealed too.

import ./bounds { Bounds }
import ./grouping { Layout }
import ./tally { Tally }

sealed Hidden

// Each field's list has the people in the same order. Even its length is a secret.
pub type Columns { by_field: Hidden<Map<Text, List<F64?>>> }

pub fn Columns.new(take by_field: Map<Text, List<F64?>>) -> Columns {
  Columns { by_field: Hidden(by_field) }
}

fn Columns.values(self, field: Str) -> [F64?] {
  reveal @by_field.get(field) else panic("a field that can be queried has a column")
}

// Returns each person's cell.
fn Columns.cells(self, layout: Layout) -> List<Int> {
  first = @values(layout.first.field)
  second = if layout.second is some(axis) { @values(axis.field) } else { first }
  List.filled_by(first.size, person => {
    layout.cell_of(first[person], second[person]) else panic("a value has its field's type")
  })
}

// Returns a head count for each cell.
pub fn Columns.count_by(self, layout: Layout) -> List<Tally> {
  var counts = List.filled(layout.cell_count(), Size(0))
  for cell in @cells(layout) { counts[cell] += 1 }
  counts.map(count => Tally.of_people(count))
}

// Returns a tally of the field for each cell, which leaves out its blanks.
pub fn Columns.sum_by(self, layout: Layout, field: Str, bounds: Bounds) -> List<Tally> {
  values = @values(field)
  var by_cell = List.filled(layout.cell_count(), List<F64>())
  for person, cell in @cells(layout) {
    if values[person] is some(value) { by_cell[cell].push(value) }
  }

  by_cell.map(found => Tally.new(bounds, found))
}
