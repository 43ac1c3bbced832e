// Releases a count, sum or mean for each group of people. A person is in only one cell, so every
// cell can have the whole cost, which is charged once.

part of privacy

pub type Grouping = grouping.Grouping
pub type Group = grouping.Group

// It depends only on the groupings and the record's type, so it says nothing about the records.
pub type GroupingError = grouping.GroupingError

// It's a type of its own so that a table with no minimum can't fail with it.
pub data MinimumTooSmall { minimum: Int }

// A table's statistic, and the field that it's of.
pub type Query = count | sum(Text) | mean(Text)

// What a plain release would show for just the people in these groups.
pub data Cell {
  // One for each of the table's groupings.
  groups: List<Group>,
  // It's none if the cell is withheld, and then so are the sum and the count.
  value: F64?,
  cost: Epsilon,
  // What the value was worked out from. A count has no sum, and a sum only has a count if the table
  // has a minimum.
  sum: Measurement?,
  count: Measurement?,
}

// All of it is safe to publish.
pub data Table {
  query: Query,
  groupings: List<Grouping>,
  cost: Epsilon,
  minimum: Int? = none,
  cells: List<Cell>,
}

MinimumTooSmall is Shown {
  fn text(self) -> Text {
    "a table's minimum has to be at least 1, but this one is {@minimum}"
  }
}

Query is Shown {
  fn text(self) -> Text {
    match self {
      :count => "count"
      :sum(field) => "sum of {field}"
      :mean(field) => "mean of {field}"
    }
  }
}

Table is Shown {
  fn text(self) -> Text {
    lines = @cells.map(cell => {
      groups = List.filled_by(cell.groups.size, at => "{@groupings[at].field} {cell.groups[at]}")
      shown = if cell.value is some(value) { "{value}" } else { "(withheld)" }
      "{@query} for {groups.join(", ")}: {shown}"
    })

    lines.join("\n")
  }
}

fn Query.summed_field(self) -> Str? {
  match self {
    :count => none
    :sum(field) | :mean(field) => field
  }
}

// Says how each cell is measured. A sum needs a count if there's a minimum to compare that with.
fn Query.method(self, minimum: Int?) -> Method {
  match self {
    :count => :count
    :sum(_) => if minimum is none { :sum } else { :sum_with_count }
    :mean(_) => :mean
  }
}

// Releases a cell for each group of one grouping, or for each pair of groups of two.
pub fn Dataset.tabulate(edit self, query: Query, by: [Grouping], cost: Epsilon) -> Table
    fails QueryError | GroupingError uses Random {
  spec figures = if query is :mean(_) { 2 } else { 1 }

  claim if fails { identical(self, old self) and noise.laplace never called }
  claim if succeeds {
    @spent() == old @spent() + cost and identical(@ledger, old @ledger + [Entry.table(result)])
  }

  claim if succeeds {
    result.query == query and identical(result.groupings, by) and result.cost == cost
  }

  claim if succeeds {
    result.minimum is none and every cell in result.cells { cell.value is not none }
  }

  // A refusal depends only on the query, the budget and the record's type.
  claim if cost.units < figures {
    fails QueryError(:cost_too_small(least)) and least.units == figures
  } else if cost > (old self).remaining() {
    fails QueryError(:over_budget(asked, left)) and asked == cost and left == (old self).remaining()
  } else if query is :sum(field) | :mean(field) and not (old @tallies).has(field) {
    fails QueryError(:unknown_field(name)) and name == field
  } else if not are_valid(by, old @keys) {
    fails GroupingError(problem) and Layout.new(old @keys, by) fails problem
  } else {
    succeeds
  }

  // The answer is passed on untouched, so the claims below about its cells hold here too.
  claim if succeeds {
    last Dataset.tabulate_with_minimum(_, _, _, _, _) returned answered
      and identical(result, answered)
  }

  @tabulate_with_minimum(query, by, cost, none) catch MinimumTooSmall(_) {
    panic("there's no minimum to refuse")
  }
}

// Does the work of `tabulate`, and withholds each cell whose noisy count is below the minimum, if
// there is one. A table of sums then splits its cost as a mean does, to pay for those counts.
pub fn Dataset.tabulate_with_minimum(
  edit self,
  query: Query,
  by: [Grouping],
  cost: Epsilon,
  minimum: Int?,
) -> Table fails QueryError | GroupingError | MinimumTooSmall uses Random {
  spec figures = if query is :mean(_) or query is :sum(_) and minimum is not none { 2 } else { 1 }

  claim if fails { identical(self, old self) }
  claim if fails { noise.laplace never called }
  claim if succeeds {
    @spent() == old @spent() + cost and identical(@ledger, old @ledger + [Entry.table(result)])
  }

  claim if succeeds {
    result.query == query
      and identical(result.groupings, by)
      and result.cost == cost
      and result.minimum == minimum
  }

  // It's refused as `tabulate` is, and only after that for its minimum.
  claim if cost.units < figures {
    fails QueryError(:cost_too_small(least)) and least.units == figures
  } else if cost > (old self).remaining() {
    fails QueryError(:over_budget(asked, left)) and asked == cost and left == (old self).remaining()
  } else if query is :sum(field) | :mean(field) and not (old @tallies).has(field) {
    fails QueryError(:unknown_field(name)) and name == field
  } else if not are_valid(by, old @keys) {
    fails GroupingError(problem) and Layout.new(old @keys, by) fails problem
  } else if minimum is some(people) and people <= 0 {
    fails MinimumTooSmall(refusal) and refusal.minimum == people
  } else {
    succeeds
  }

  // Readers get no figure from a withheld cell, and no value beside a count that's too small.
  claim if succeeds {
    every cell in result.cells { cell.is_fit_to_publish(minimum) }
  }

  // The cells are laid out for these groupings, and totaled from this dataset.
  claim before tally_cells(tallies, values, asked, layout) {
    identical(tallies, old @tallies)
      and identical(values, old @columns)
      and asked == query
      and layout.is_for(by, old @keys)
  }

  // Each cell is measured once, from its own tally and at the whole cost, and nothing else is.
  claim never uses noise.laplace except [measure_cell]
  claim before measure_cell(tally, asked, _, paid, fewest) {
    last tally_cells(_, _, _, _) returned totals
      and identical(some(tally), totals.get(measure_cell.calls.size))
      and asked == query
      and paid == cost
      and fewest == minimum
  }

  claim if succeeds {
    tally_cells.calls.size == 1 and every tally_cells(_, _, _, layout) returned totals {
      result.cells.size == totals.size and are_measured(result.cells, layout, minimum)
    }
  }

  reservation = reserve(edit @budget, cost, query.method(minimum).least_cost)
  cells = answer_cells(@tallies, @keys, @columns, query, by, minimum, reservation) catch error {
    @budget.cancel(take reservation)
    fail error
  }

  @budget.commit(take reservation)
  answered = Table { query, groupings: by, cost, minimum, cells }
  @ledger.push(:table(answered))
  answered
}

// This takes a reservation, so that it can't run until its cost has been set aside.
fn answer_cells(
  tallies: Map<Text, Tally>,
  keys: Map<Text, Key>,
  columns: Columns,
  query: Query,
  by: [Grouping],
  minimum: Int?,
  reservation: Reservation,
) -> List<Cell> fails QueryError | GroupingError | MinimumTooSmall {
  proved require reservation.cost >= query.method(minimum).least_cost

  if query.summed_field() is some(field) and not tallies.has(field) {
    fail QueryError.unknown_field(field)
  }

  layout = Layout.new(keys, by)
  if minimum is some(people) and people < 1 { fail MinimumTooSmall { minimum: people } }

  totals = tally_cells(tallies, columns, query, layout)
  var cells = List<Cell>()
  for at, tally in totals {
    invariant cells.size == at and are_measured(cells, layout, minimum)
    invariant every cell in cells { cell.is_fit_to_publish(minimum) }

    cell = measure_cell(tally, query, layout.groups_of(at), reservation.cost, minimum)
    cells.push(withhold_if_small(cell, minimum))
  }

  cells
}

fn tally_cells(
  tallies: Map<Text, Tally>,
  columns: Columns,
  query: Query,
  layout: Layout,
) -> List<Tally> {
  claim are_totals_for(result, tallies, columns, query, layout)

  if query.summed_field() is some(field) {
    columns.sum_by(layout, field, tallies[field].bounds)
  } else {
    columns.count_by(layout)
  }
}

fn measure_cell(
  tally: Tally,
  query: Query,
  take groups: List<Group>,
  cost: Cost,
  minimum: Int?,
) -> Cell {
  proved require cost >= query.method(minimum).least_cost
  claim identical(result.groups, old groups) and result.cost == cost

  // It draws each figure once, from this tally, and those together use the cost.
  claim before Tally.noisy_sum(source, _) { identical(source, tally) }
  claim before Tally.noisy_count(source, _) { identical(source, tally) }
  claim Tally.noisy_sum.calls.size == if query is :count { 0 } else { 1 }
  claim Tally.noisy_count.calls.size == if query is :sum(_) and minimum is none { 0 } else { 1 }
  claim result.answers(query, minimum)

  claim every Tally.noisy_sum(_, paid) returned steps {
    result.sum is some(sum) and sum.shows_sum(steps, tally.bounds, paid)
  }

  claim every Tally.noisy_sum(_, _) returned steps {
    if query is :mean(_) {
      result.value is some(value)
        and result.count is some(count)
        and is_mean_of(value, steps, count.value, tally.bounds)
    }
  }

  claim every Tally.noisy_count(_, paid) returned people {
    result.count is some(count) and count.shows_count(people, paid)
  }

  Figures { value, sum, count } = measure(tally, query.method(minimum), cost)
  Cell { groups, value, cost, sum, count }
}

// This goes by the noisy count, which has been paid for. The exact one would say for certain
// whether a group has reached the minimum, and so whether one more person is in it.
fn withhold_if_small(take cell: Cell, minimum: Int?) -> Cell {
  people = minimum else return cell
  count = cell.count else panic("with a minimum, every cell is counted")
  if count.value < F64(people) {
    Cell { ..cell, value: none, sum: none, count: none }
  } else {
    cell
  }
}

// The rest of this file is only for claims.

// Returns true if the cell divides its cost as a plain release does, and a count's or a sum's value
// is its figure. With a minimum, a sum divides its cost as a mean does.
spec fn Cell.answers(self, query: Query, minimum: Int?) -> Bool {
  value = @value else return false
  match query {
    :count => @sum is none
      and @count is some(count)
      and count.cost == @cost
      and identical(value, count.value)
    :sum(_) => @sum is some(sum)
      and identical(value, sum.value)
      and if minimum is none {
        @count is none and sum.cost == @cost
      } else {
        share_cost(sum, @count, @cost)
      }
    :mean(_) => @sum is some(sum) and share_cost(sum, @count, @cost)
  }
}

spec fn Cell.is_fit_to_publish(self, minimum: Int?) -> Bool {
  if @value is none {
    minimum is not none and @sum is none and @count is none
  } else if minimum is some(people) {
    @count is some(count) and not count.value < F64(people)
  }
}

// Returns true if this is the cell that was measured, less its figures if its noisy count was below
// the minimum. Nothing else about the records comes into it.
spec fn Cell.is_published_from(self, measured: Cell, minimum: Int?) -> Bool {
  if minimum is some(people) and measured.count is some(count) and count.value < F64(people) {
    @value is none and identical(@groups, measured.groups) and @cost == measured.cost
  } else {
    identical(self, measured)
  }
}

// Returns true if the calls of `measure_cell` gave just these cells, apart from what's withheld,
// and they're in the layout's order.
spec fn are_measured(cells: [Cell], layout: Layout, minimum: Int?) -> Bool {
  cells.size == measure_cell.calls.size and every at, cell in cells {
    measure_cell.calls[at].result is some(measured)
      and cell.is_published_from(measured, minimum)
      and layout.is_cell(at, cell.groups)
  }
}

spec fn are_totals_for(
  totals: [Tally],
  tallies: Map<Text, Tally>,
  columns: Columns,
  query: Query,
  layout: Layout,
) -> Bool {
  layout.has_cell_count(totals.size) and match query {
    :count => are_counts_of(totals, columns.placed(layout))
    :sum(field) | :mean(field) => tallies.get(field) is some(whole)
      and are_sums_of(totals, whole.bounds, columns.placed_values(layout, field))
  }
}

spec fn cell_for<Row: Record>(row: Row, layout: Layout) -> Int? {
  layout.cell_for(row.number(layout.first.field), row.number(layout.last_field()))
}

// The people whom `are_totals_for` adds up are the rows that were loaded, each in its own cell.
internal proof fn each_row_is_placed_by_its_own_values<R: Record, Row: Record>(
  survey: Dataset<R>,
  rows: [Row],
  by: [Grouping],
  layout: Layout,
  field: Str,
) {
  require survey.holds(rows), layout.is_for(by, survey.keys)

  claim identical(survey.columns.placed(layout), rows.map(row => cell_for(row, layout)))
  claim if survey.tallies.has(field) {
    identical(
      survey.columns.placed_values(layout, field),
      rows.map(row => (cell_for(row, layout), row.number(field))),
    )
  }
}

// Every cell can only have the whole cost if this holds: whatever is in someone's row, and wherever
// it comes, leaving it out changes no cell but theirs, and that by no more than the sensitivity.
internal proof fn one_row_changes_one_cell<R: Record, Row: Record>(
  present: Dataset<R>,
  absent: Dataset<R>,
  everyone: [Row],
  others: [Row],
  at: Size,
  query: Query,
  by: [Grouping],
  layout: Layout,
  more: [Tally],
  less: [Tally],
) {
  require at < everyone.size, identical(others, everyone.without(at))
  require present.holds(everyone), absent.holds(others), layout.is_for(by, present.keys)
  require are_totals_for(more, present.tallies, present.columns, query, layout)
  require are_totals_for(less, absent.tallies, absent.columns, query, layout)

  spec theirs = cell_for(everyone[at], layout)

  claim more.size == less.size and every cell in 0..more.size {
    differ_by(more[cell], less[cell], query, if theirs == cell { 1 } else { 0 })
  }

  match query {
    :count => {
      each_row_is_placed_by_its_own_values(present, everyone, by, layout, "")
      each_row_is_placed_by_its_own_values(absent, others, by, layout, "")
      people = present.columns.placed(layout)
      prove identical(absent.columns.placed(layout), people.without(at))
      prove people[at] == theirs
    }
    :sum(field) | :mean(field) => {
      each_row_is_placed_by_its_own_values(present, everyone, by, layout, field)
      each_row_is_placed_by_its_own_values(absent, others, by, layout, field)
      people = present.columns.placed_values(layout, field)
      prove identical(absent.columns.placed_values(layout, field), people.without(at))
      prove people[at].0 == theirs
      prove absent.tallies.get(field)?.bounds == present.tallies.get(field)?.bounds
      prove every cell in 0..more.size {
        differ_by(more[cell], less[cell], query, if theirs == cell { 1 } else { 0 })
      } by {
        columns.one_person_is_in_one_sum(more[cell], less[cell], cell, people, at)
      }
    }
  }
}

// Returns true if the figures that a query draws on differ by at most this many people's worth.
spec fn differ_by(more: Tally, less: Tally, query: Query, people: Int) -> Bool {
  0 <= more.exact_count() - less.exact_count() <= people
    and if query is not :count {
      more.bounds == less.bounds
        and (more.exact_sum() - less.exact_sum()).abs() <= people * more.bounds.sensitivity()
    }
}

// A table's cells and refusals go by these alone, and they're the same whatever was loaded.
pub proof fn the_rows_decide_no_cell_or_refusal<R: Record, Row: Record>(
  one: Dataset<R>,
  other: Dataset<R>,
  rows: [Row],
  other_rows: [Row],
  field: Str,
) {
  require one.holds(rows), other.holds(other_rows)

  claim identical(one.keys, other.keys) and one.tallies.has(field) == other.tallies.has(field)
}
