// Releases a count, sum or mean for each group of people. A person is in only one cell, so every
// cell can have the whole cost, which is charged once.

part of privacy

pub type Grouping = grouping.Grouping
pub type Group = grouping.Group

// It depends only on the groupings and the record's type, so it says nothing about the records.
pub type GroupingError = grouping.GroupingError

// A table's statistic, and the field that it's of.
pub type Query = count | sum(Text) | mean(Text)

// What a plain release would show for just the people in these groups.
pub data Cell {
  // One for each of the table's groupings.
  groups: List<Group>,
  value: F64,
  cost: Epsilon,
  // What the value was worked out from. A count has no sum, and a sum has no count.
  sum: Measurement?,
  count: Measurement?,
}

// All of it is safe to publish.
pub data Table { query: Query, groupings: List<Grouping>, cost: Epsilon, cells: List<Cell> }

Query is Shown {
  fn text(self) -> Text {
    if @summed() is some((statistic, field)) { "{statistic} of {field}" } else { "count" }
  }
}

Table is Shown {
  fn text(self) -> Text {
    lines = @cells.map(cell => {
      groups = List.filled_by(cell.groups.size, at => "{@groupings[at].field} {cell.groups[at]}")
      "{@query} for {groups.join(", ")}: {cell.value}"
    })

    lines.join("\n")
  }
}

// Returns the plain query that each cell answers, or none for a count.
fn Query.summed(self) -> (Statistic, Str)? {
  match self {
    :count => none
    :sum(field) => (:sum, field)
    :mean(field) => (:mean, field)
  }
}

// Releases a cell for each group of one grouping, or for each pair of groups of two.
pub fn Dataset.tabulate(edit self, query: Query, by: [Grouping], cost: Epsilon) -> Table
    fails QueryError | GroupingError uses Random {
  least = if query.summed() is some((statistic, _)) {
    statistic.least_cost
  } else {
    least_count_cost
  }

  reservation = reserve(edit @budget, cost, least)
  cells = answer_cells(@tallies, @keys, @columns, query, by, reservation) catch error {
    @budget.cancel(take reservation)
    fail error
  }

  @budget.commit(take reservation)
  answered = Table { query, groupings: by, cost, cells }
  @ledger.push(:table(answered))
  answered
}

// This takes a reservation, so that it can't run until its cost has been set aside.
fn answer_cells(
  tallies: Map<Text, Tally>,
  keys: Map<Text, Key>,
  columns: Columns,
  query: Query,
  by: [Grouping],
  reservation: Reservation,
) -> List<Cell> fails QueryError | GroupingError {
  if query.summed() is some((_, field)) and not tallies.has(field) {
    fail QueryError.unknown_field(field)
  }

  layout = Layout.new(keys, by)
  totals = if query.summed() is some((_, field)) {
    columns.sum_by(layout, field, tallies[field].bounds)
  } else {
    columns.count_by(layout)
  }

  var cells = List<Cell>()
  for at, tally in totals {
    cells.push(measure_cell(tally, query, layout.groups_of(at), reservation.cost))
  }

  cells
}

fn measure_cell(tally: Tally, query: Query, take groups: List<Group>, cost: Cost) -> Cell {
  if query.summed() is some((statistic, field)) {
    Release { value, sum, count, .. } = measure(tally, statistic, field, cost)
    Cell { groups, value, cost, sum, count }
  } else {
    count = measure_count(tally, cost)
    Cell { groups, value: count.value, cost, sum: none, count }
  }
}
