// Keeps each person's value of each field that a table can use. No other module can see them, and
// this one only gives them out as tallies, which are sealed too.

import ./bounds { Bounds }
import ./grouping { Layout }
import ./tally { Tally }

sealed Hidden

// Each field's list has the people in the same order. Even its length is a secret.
pub type Columns { by_field: Hidden<Map<Text, List<F64?>>> }

pub fn Columns.new(take by_field: Map<Text, List<F64?>>) -> Columns {
  claim every field, values in old by_field { identical(result.column(field), values) }

  Columns { by_field: Hidden(by_field) }
}

// Reveal the values only through this, since privacy.stet has a claim about who may call it.
fn Columns.unseal(self) -> read Map<Text, List<F64?>> { reveal @by_field }

// Returns a head count for each cell.
pub fn Columns.count_by(self, layout: Layout) -> List<Tally> {
  claim layout.has_cell_count(result.size) and are_counts_of(result, @placed(layout))

  var counts = List.filled(layout.cell_count(), Size(0))
  for cell in @cells(layout) { counts[cell] += 1 }
  counts.map(count => Tally.of_people(count))
}

// Returns a tally of the field for each cell, which leaves out its blanks.
pub fn Columns.sum_by(self, layout: Layout, field: Str, bounds: Bounds) -> List<Tally> {
  claim layout.has_cell_count(result.size)
  claim are_sums_of(result, bounds, @placed_values(layout, field))

  values = @values(field)
  var by_cell = List.filled(layout.cell_count(), List<F64>())
  for person, cell in @cells(layout) {
    invariant every at, found in by_cell {
      identical(found, values_in(at, @placed_values(layout, field)[..person]))
    }

    if values[person] is some(value) { by_cell[cell].push(value) }
  }

  by_cell.map(found => Tally.new(bounds, found))
}

// Returns each person's cell.
fn Columns.cells(self, layout: Layout) -> List<Int> {
  claim result.size == @placed(layout).size
  claim every person, cell in result { @placed(layout)[person] == cell }

  (first, last) = (@values(layout.first.field), @values(layout.last_field()))
  List.filled_by(first.size, person => {
    layout.cell_of(first[person], last[person]) else panic("a value has its field's type")
  })
}

fn Columns.values(self, field: Str) -> [F64?] {
  claim identical(result, @column(field))

  @unseal().get(field) else panic("a field that can be queried has a column")
}

// The rest of this file is only for claims, which can name the values though code can't.

pub spec fn Columns.column(self, field: Str) -> [F64?] { @unseal().get(field) else [] }

// Returns each person's cell.
pub spec fn Columns.placed(self, layout: Layout) -> [Int?] {
  (first, last) = (@column(layout.first.field), @column(layout.last_field()))
  range_list(0, first.size).map(at => layout.cell_for(first[at], last.get(at) else none))
}

// Returns each person's cell, and their value of the field.
pub spec fn Columns.placed_values(self, layout: Layout, field: Str) -> [(Int?, F64?)] {
  cells = @placed(layout)
  range_list(0, cells.size).map(at => (cells[at], @column(field).get(at) else none))
}

pub spec fn are_counts_of(tallies: [Tally], people: [Int?]) -> Bool {
  every at, tally in tallies { tally.exact_count() == people.count(cell => cell == at) }
}

pub spec fn are_sums_of(tallies: [Tally], bounds: Bounds, people: [(Int?, F64?)]) -> Bool {
  every at, tally in tallies {
    tally.bounds == bounds and tally.is_total_of(values_in(at, people))
  }
}

spec fn values_in(at: Int, people: [(Int?, F64?)]) -> [F64] {
  people.filter_map(((cell, value)) => if cell == at { value } else { none })
}

pub proof fn one_person_is_in_one_sum(
  more: Tally,
  less: Tally,
  cell: Int,
  people: [(Int?, F64?)],
  at: Size,
) {
  require at < people.size, more.bounds == less.bounds
  require more.is_total_of(values_in(cell, people))
  require less.is_total_of(values_in(cell, people.without(at)))

  spec counted = more.exact_count() - less.exact_count()
  spec added = more.exact_sum() - less.exact_sum()

  claim if people[at].0 == cell {
    0 <= counted <= 1 and added.abs() <= more.bounds.sensitivity()
  } else {
    counted == 0 and added == 0
  }
}
