// Reads rows into a dataset, which seals each numeric field's totals and the values that tables
// need.

part of privacy

pub type LoadError = negative_budget | not_a_number(index: Int, field: Text)

LoadError is Shown {
  fn text(self) -> Text {
    match self {
      :negative_budget => "the budget is negative"
      :not_a_number(index, field) => "{field} isn't a number in the row at index {index}"
    }
  }
}

// Loads one record for each person. The build stops if a numeric field of R lacks a bound.
pub fn Dataset.new(records: [R], budget: Epsilon) -> Dataset<R> fails LoadError {
  claim succeeds == can_load<R, R>(records, budget)
  claim if succeeds { result.holds(records) and result.is_unspent(budget) }

  Dataset<R>.from_raw(records, budget)
}

// Loads rows whose values may be outside R's bounds, and clamps them. The build also stops unless
// Row has a numeric field with the name of each of R's.
pub fn Dataset.from_raw<R: Record, Row: Record>(rows: [Row], budget: Epsilon) -> Dataset<R>
    fails LoadError {
  claim succeeds == can_load<R, Row>(rows, budget)
  claim if succeeds { result.holds(rows) and result.is_unspent(budget) }

  unspent = Budget.new(budget) else fail :negative_budget
  var tallies = Map<Text, Tally>(), by_field = choice_columns(rows, keys_of<R, Row>)
  for done, field in fields_of<R, Row> {
    invariant are_tallies_of(tallies, fields_of<R, Row>[..done], rows)
    invariant are_columns_of(by_field, rows) and every name, _ in tallies { by_field.has(name) }
    invariant has_each_choice(by_field, keys_of<R, Row>)

    values = column(rows, field.name)

    // A NaN has no nearer bound, so clamping it would be a guess.
    if values.find_where(value => value?.is_nan() else false) is some(index) {
      fail :not_a_number(index, field.name)
    }

    answers = values.filter_map(value => value)
    prove identical(answers, rows.filter_map(row => row.number(field.name)))
    tallies[field.name] = Tally.new(field.bounds, answers)
    by_field[field.name] = values
  }

  prove every name, key in keys_of<R, Row> {
    if key.kind is :number(_) { tallies.has(name) }
  }

  Dataset {
    tallies,
    everyone: Tally.of_people(rows.size),
    keys: keys_of<R, Row>,
    columns: Columns.new(by_field),
    budget: unspent,
    ledger: [],
  }
}

fn choice_columns<Row: Record>(rows: [Row], keys: Map<Text, Key>) -> Map<Text, List<F64?>> {
  claim are_columns_of(result, rows) and has_each_choice(result, keys)

  var by_field = Map<Text, List<F64?>>()
  for name, key in keys {
    if key.kind is :choice(_) { by_field[name] = column(rows, name) }
  }

  by_field
}

// Returns a field's value in each row.
fn column<Row: Record>(rows: [Row], field: Str) -> List<F64?> {
  claim identical(result, rows.map(row => row.number(field)))

  // Looking the name up in each row would take time in the square of the number of fields.
  position = Row.position_of(field)
  rows.map(row => row.number_at(try position))
}

// The rest of this file is only for claims.

spec fn can_load<R: Record, Row: Record>(rows: [Row], budget: Epsilon) -> Bool {
  budget >= 0 and every field in fields_of<R, Row> { not has_nan(rows, field.name) }
}

spec fn has_nan<Row: Record>(rows: [Row], field: Str) -> Bool {
  any row in rows { row.number(field) is some(value) and value.is_nan() }
}

spec fn Dataset.is_unspent(self, budget: Epsilon) -> Bool {
  @total() == budget and @spent() == 0 and @ledger.is_empty()
}

// Returns true if there's a tally under each of R's numeric field names and no others, which has
// that field's bounds and counts each row's value of it once, and the head count is of the rows. It
// also has a column of the rows' values for each field that a table can sum or group by.
spec fn Dataset.holds<R: Record, Row: Record>(self, rows: [Row]) -> Bool {
  are_tallies_of(@tallies, fields_of<R, Row>, rows)
    and @everyone.exact_count() == rows.size
    and identical(@keys, keys_of<R, Row>)
    and (every name, _ in @tallies { is_column_of(@columns.column(name), rows, name) })
    and every name, key in @keys {
      key.kind is :not_in_rows or is_column_of(@columns.column(name), rows, name)
    }
}

spec fn has_each_choice(by_field: Map<Text, List<F64?>>, keys: Map<Text, Key>) -> Bool {
  every name, key in keys {
    if key.kind is :choice(_) { by_field.has(name) }
  }
}

spec fn are_columns_of<Row: Record>(by_field: Map<Text, List<F64?>>, rows: [Row]) -> Bool {
  every name, values in by_field { is_column_of(values, rows, name) }
}

spec fn is_column_of<Row: Record>(values: [F64?], rows: [Row], field: Str) -> Bool {
  identical(values, rows.map(row => row.number(field)))
}

spec fn are_tallies_of<Row: Record>(
  tallies: Map<Text, Tally>,
  fields: [Field],
  rows: [Row],
) -> Bool {
  (every field in fields { tallies.has(field.name) }) and every name, tally in tallies {
    fields.last_where(field => field.name == name)?.bounds == tally.bounds
      and tally.is_total_of(rows.filter_map(row => row.number(name)))
  }
}

// The noise only hides a person if this holds: whatever is in their row, and wherever it comes,
// leaving it out moves no sum by more than its sensitivity, and no count by more than one. Nor does
// it change which fields there are or their bounds, which a refusal or a release would show.
pub proof fn one_row_has_a_limited_effect<R: Record, Row: Record>(
  present: Dataset<R>,
  absent: Dataset<R>,
  everyone: [Row],
  others: [Row],
  at: Size,
  field: Str,
) {
  require at < everyone.size, identical(others, everyone.without(at))
  require present.holds(everyone), absent.holds(others)

  spec answers = if everyone[at].number(field) is none { 0 } else { 1 }

  claim present.everyone.exact_count() - absent.everyone.exact_count() == 1
  claim present.tallies.has(field) == absent.tallies.has(field)
  claim if present.tallies.get(field) is some(more) and absent.tallies.get(field) is some(less) {
    more.bounds == less.bounds
      and (more.exact_sum() - less.exact_sum()).abs() <= more.bounds.sensitivity()
      and more.exact_count() - less.exact_count() == answers
  }
}
