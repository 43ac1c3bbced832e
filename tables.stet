// Releases a count, sum or mean for each group of people. A person is in only one cell, so every
// cell can have the whole cost, which is charged once.

part of privacy

pub type Grouping = grouping.Grouping
pub type Group = grouping.Group

// It depends only on the groupings and the record's type, so it says nothing about the records.
pub type GroupingError = grouping.GroupingError

// A table's statistic, and the field that it's of.
pub type Query = count | sum(Text) | mean(Text)

// What a plain release would show for just the people in these groups.
pub data Cell {
  // One for each of the table's groupings.
  groups: List<Group>,
  value: F64,
  cost: Epsilon,
  // What the value was worked out from. A count has no sum, and a sum has no count.
  sum: Measurement?,
  count: Measurement?,
}

// All of it is safe to publish.
pub data Table { query: Query, groupings: List<Grouping>, cost: Epsilon, cells: List<Cell> }

Query is Shown {
  fn text(self) -> Text {
    if @summed() is some((statistic, field)) { "{statistic} of {field}" } else { "count" }
  }
}

Table is Shown {
  fn text(self) -> Text {
    lines = @cells.map(cell => {
      groups = List.filled_by(cell.groups.size, at => "{@groupings[at].field} {cell.groups[at]}")
      "{@query} for {groups.join(", ")}: {cell.value}"
    })

    lines.join("\n")
  }
}

// Returns the plain query that each cell answers, or none for a count.
fn Query.summed(self) -> (Statistic, Str)? {
  match self {
    :count => none
    :sum(field) => (:sum, field)
    :mean(field) => (:mean, field)
  }
}

// Releases a cell for each group of one grouping, or for each pair of groups of two.
pub fn Dataset.tabulate(edit self, query: Query, by: [Grouping], cost: Epsilon) -> Table
    fails QueryError | GroupingError uses Random {
  least = if query.summed() is some((statistic, _)) {
    statistic.least_cost
  } else {
    least_count_cost
  }

  reservation = reserve(edit @budget, cost, least)
  cells = answer_cells(@tallies, @keys, @columns, query, by, reservation) catch error {
    @budget.cancel(take reservation)
    fail error
  }

  @budget.commit(take reservation)
  answered = Table { query, groupings: by, cost, cells }
  @ledger.push(:table(answered))
  answered
}

// This takes a reservation, so that it can't run until its cost has been set aside.
fn answer_cells(
  tallies: Map<Text, Tally>,
  keys: Map<Text, Key>,
  columns: Columns,
  query: Query,
  by: [Grouping],
  reservation: Reservation,
) -> List<Cell> fails QueryError | GroupingError {
  if query.summed() is some((_, field)) and not tallies.has(field) {
    fail QueryError.unknown_field(field)
  }

  layout = Layout.new(keys, by)
  totals = tally_cells(tallies, columns, query, layout)
  var cells = List<Cell>()
  for at, tally in totals {
    cells.push(measure_cell(tally, query, layout.groups_of(at), reservation.cost))
  }

  cells
}

fn tally_cells(
  tallies: Map<Text, Tally>,
  columns: Columns,
  query: Query,
  layout: Layout,
) -> List<Tally> {
  claim are_totals_for(result, tallies, columns, query, layout)

  if query.summed() is some((_, field)) {
    columns.sum_by(layout, field, tallies[field].bounds)
  } else {
    columns.count_by(layout)
  }
}

fn measure_cell(tally: Tally, query: Query, take groups: List<Group>, cost: Cost) -> Cell {
  if query.summed() is some((statistic, field)) {
    Release { value, sum, count, .. } = measure(tally, statistic, field, cost)
    Cell { groups, value, cost, sum, count }
  } else {
    count = measure_count(tally, cost)
    Cell { groups, value: count.value, cost, sum: none, count }
  }
}

// The rest of this file is only for claims.

spec fn are_totals_for(
  totals: [Tally],
  tallies: Map<Text, Tally>,
  columns: Columns,
  query: Query,
  layout: Layout,
) -> Bool {
  layout.has_cell_count(totals.size) and match query {
    :count => are_counts_of(totals, columns.placed(layout))
    :sum(field) | :mean(field) => tallies.get(field) is some(whole)
      and are_sums_of(totals, whole.bounds, columns.placed_values(layout, field))
  }
}

spec fn cell_for<Row: Record>(row: Row, layout: Layout) -> Int? {
  layout.cell_for(row.number(layout.first.field), row.number(layout.last_field()))
}

// The people whom `are_totals_for` adds up are the rows that were loaded, each in its own cell.
internal proof fn each_row_is_placed_by_its_own_values<R: Record, Row: Record>(
  survey: Dataset<R>,
  rows: [Row],
  by: [Grouping],
  layout: Layout,
  field: Str,
) {
  require survey.holds(rows), layout.is_for(by, survey.keys)

  claim identical(survey.columns.placed(layout), rows.map(row => cell_for(row, layout)))
  claim if survey.tallies.has(field) {
    identical(
      survey.columns.placed_values(layout, field),
      rows.map(row => (cell_for(row, layout), row.number(field))),
    )
  }
}

// Every cell can only have the whole cost if this holds: whatever is in someone's row, and wherever
// it comes, leaving it out changes no cell but theirs, and that by no more than the sensitivity.
internal proof fn one_row_changes_one_cell<R: Record, Row: Record>(
  present: Dataset<R>,
  absent: Dataset<R>,
  everyone: [Row],
  others: [Row],
  at: Size,
  query: Query,
  by: [Grouping],
  layout: Layout,
  more: [Tally],
  less: [Tally],
) {
  require at < everyone.size, identical(others, everyone.without(at))
  require present.holds(everyone), absent.holds(others), layout.is_for(by, present.keys)
  require are_totals_for(more, present.tallies, present.columns, query, layout)
  require are_totals_for(less, absent.tallies, absent.columns, query, layout)

  spec theirs = cell_for(everyone[at], layout)

  claim more.size == less.size and every cell in 0..more.size {
    differ_by(more[cell], less[cell], query, if theirs == cell { 1 } else { 0 })
  }

  match query {
    :count => {
      each_row_is_placed_by_its_own_values(present, everyone, by, layout, "")
      each_row_is_placed_by_its_own_values(absent, others, by, layout, "")
      people = present.columns.placed(layout)
      prove identical(absent.columns.placed(layout), people.without(at))
      prove people[at] == theirs
    }
    :sum(field) | :mean(field) => {
      each_row_is_placed_by_its_own_values(present, everyone, by, layout, field)
      each_row_is_placed_by_its_own_values(absent, others, by, layout, field)
      people = present.columns.placed_values(layout, field)
      prove identical(absent.columns.placed_values(layout, field), people.without(at))
      prove people[at].0 == theirs
      prove absent.tallies.get(field)?.bounds == present.tallies.get(field)?.bounds
      prove every cell in 0..more.size {
        differ_by(more[cell], less[cell], query, if theirs == cell { 1 } else { 0 })
      } by {
        columns.one_person_is_in_one_sum(more[cell], less[cell], cell, people, at)
      }
    }
  }
}

// Returns true if the figures that a query draws on differ by at most this many people's worth.
spec fn differ_by(more: Tally, less: Tally, query: Query, people: Int) -> Bool {
  0 <= more.exact_count() - less.exact_count() <= people
    and if query is not :count {
      more.bounds == less.bounds
        and (more.exact_sum() - less.exact_sum()).abs() <= people * more.bounds.sensitivity()
    }
}
