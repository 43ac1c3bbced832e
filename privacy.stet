// Releases noisy counts, sums and means of survey records, and tables of them, within a privacy
// budget.
//
//     data Response { age: Int where 0 <= it <= 120 }
//
//     var survey = privacy.Dataset<Response>.new(responses, budget: 1.0)
//     Console.print("{survey.sum("age", cost: 0.25).value}")

pub module

part tables

import ./core/bounds { Bounds }
import ./core/budget { Budget, Cost, Reservation }
import ./core/columns { Columns, are_counts_of, are_sums_of }
import ./core/grouping { Layout, are_valid }
import ./core/noise
import ./core/schema { Field, Key, fields_of, keys_of }
import ./core/tally { Tally }

// Nothing that an importer can call reads an exact figure, except to add noise to it.
claim never uses tally.unseal except [Tally.noisy_sum, Tally.noisy_count]

// Nor does it read anyone's values, except to add them to sealed tallies.
claim never uses Columns.unseal except [Columns.count_by, Columns.sum_by]

// A noisy figure only comes from a query that's charged for it.
claim never uses Tally.noisy_sum except [Dataset.release, Dataset.tabulate_with_minimum]

claim never uses Tally.noisy_count except [
  Dataset.release,
  Dataset.count,
  Dataset.tabulate_with_minimum,
]

// An amount of privacy budget, in whole millionths. A smaller cost buys a noisier figure.
pub type Epsilon = budget.Epsilon

// Any `data` record is one. A record with private fields, or with a number to leave out, needs a
// line such as `pub Response is privacy.Record { may read; skip id }`.
pub trait Record = schema.Record

// A sum or a count with noise in it. The noise has a scale of sensitivity / cost.
pub data Measurement { value: F64, sensitivity: F64, cost: Epsilon }

// Each noisy figure costs at least a millionth, and a mean needs two of them.
pub table Statistic | least_cost: Epsilon {
  sum               | 0.000001
  mean              | 0.000002
}

const least_count_cost: Epsilon = 0.000001

// A plain sum or mean. All of it is safe to publish.
pub data Release {
  statistic: Statistic,
  field: Text,
  value: F64,
  cost: Epsilon,
  // What the value was worked out from. Only a mean has a count.
  sum: Measurement,
  count: Measurement?,
}

Release is Shown {
  fn text(self) -> Text { "{@statistic} of {@field}: {@value} (cost {@cost})" }
}

// The ledger has one of these for each query that was answered.
pub type Entry = release(Release) | count(Measurement) | table(Table)

pub fn Entry.cost(self) -> Epsilon {
  match self {
    :release(release) => release.cost
    :count(count) => count.cost
    :table(answered) => answered.cost
  }
}

Entry is Shown {
  fn text(self) -> Text {
    match self {
      :release(release) => "{release}"
      :count(count) => "count: {count.value} (cost {count.cost})"
      :table(answered) => {
        minimum = if answered.minimum is some(people) { ", minimum {people}" } else { "" }
        "table of {answered.query} (cost {answered.cost}{minimum})\n{answered}"
      }
    }
  }
}

pub type LoadError = negative_budget | not_a_number(index: Int, field: Text)

// None of these depends on the records, so a refusal says nothing about them.
pub type QueryError =
  | cost_too_small(least: Epsilon)
  | over_budget(cost: Epsilon, remaining: Epsilon)
  | unknown_field(Text)

LoadError is Shown {
  fn text(self) -> Text {
    match self {
      :negative_budget => "the budget is negative"
      :not_a_number(index, field) => "{field} isn't a number in the row at index {index}"
    }
  }
}

QueryError is Shown {
  fn text(self) -> Text {
    match self {
      :cost_too_small(least) => "the query has to cost at least {least}"
      :over_budget(cost, remaining) => "the query costs {cost}, but only {remaining} remains"
      :unknown_field(name) => "there's no numeric field named {name}"
    }
  }
}

// The sealed totals and values of some records of type R, and the budget for releasing them. It's
// unique so that the budget can't be copied.
pub unique type Dataset<R: Record> {
  tallies: Map<Text, Tally>,
  everyone: Tally,
  keys: Map<Text, Key>,
  columns: Columns,
  budget: Budget,
  pub readonly ledger: List<Entry>,
}
  claim 0 <= @budget.spent <= @budget.total and @budget.reserved == 0
  claim @budget.spent.units == @ledger.sum(entry => entry.cost().units)

  // Nothing raises the budget, changes the totals or rewrites the ledger.
  claim every method {
    @total() == old @total()
      and identical(@tallies, old @tallies)
      and identical(@everyone, old @everyone)
      and identical(@keys, old @keys)
      and identical(@columns, old @columns)
      and (old @ledger).is_prefix_of(@ledger)
  }

// Loads one record for each person. The build stops if a numeric field of R lacks a bound.
pub fn Dataset.new(records: [R], budget: Epsilon) -> Dataset<R> fails LoadError {
  claim succeeds == can_load<R, R>(records, budget)
  claim if succeeds { result.holds(records) and result.is_unspent(budget) }

  Dataset<R>.from_raw(records, budget)
}

// Loads rows whose values may be outside R's bounds, and clamps them. The build also stops unless
// Row has a numeric field with the name of each of R's.
pub fn Dataset.from_raw<R: Record, Row: Record>(rows: [Row], budget: Epsilon) -> Dataset<R>
    fails LoadError {
  claim succeeds == can_load<R, Row>(rows, budget)
  claim if succeeds { result.holds(rows) and result.is_unspent(budget) }

  unspent = Budget.new(budget) else fail :negative_budget
  var tallies = Map<Text, Tally>(), by_field = choice_columns(rows, keys_of<R, Row>)
  for done, field in fields_of<R, Row> {
    invariant are_tallies_of(tallies, fields_of<R, Row>[..done], rows)
    invariant are_columns_of(by_field, rows) and every name, _ in tallies { by_field.has(name) }
    invariant has_each_choice(by_field, keys_of<R, Row>)

    values = column(rows, field.name)

    // A NaN has no nearer bound, so clamping it would be a guess.
    if values.find_where(value => value?.is_nan() else false) is some(index) {
      fail :not_a_number(index, field.name)
    }

    answers = values.filter_map(value => value)
    prove identical(answers, rows.filter_map(row => row.number(field.name)))
    tallies[field.name] = Tally.new(field.bounds, answers)
    by_field[field.name] = values
  }

  prove every name, key in keys_of<R, Row> {
    if key.kind is :number(_, _) { tallies.has(name) }
  }

  Dataset {
    tallies,
    everyone: Tally.of_people(rows.size),
    keys: keys_of<R, Row>,
    columns: Columns.new(by_field),
    budget: unspent,
    ledger: [],
  }
}

fn choice_columns<Row: Record>(rows: [Row], keys: Map<Text, Key>) -> Map<Text, List<F64?>> {
  claim are_columns_of(result, rows) and has_each_choice(result, keys)

  var by_field = Map<Text, List<F64?>>()
  for name, key in keys {
    if key.kind is :choice(_) { by_field[name] = column(rows, name) }
  }

  by_field
}

// Returns a field's value in each row.
fn column<Row: Record>(rows: [Row], field: Str) -> List<F64?> {
  claim identical(result, rows.map(row => row.number(field)))

  // Looking the name up in each row would take time in the square of the number of fields.
  position = Row.position_of(field)
  rows.map(row => row.number_at(try position))
}

pub fn Dataset.total(self) -> Epsilon { @budget.total }

pub fn Dataset.spent(self) -> Epsilon {
  claim result.units == @ledger.sum(entry => entry.cost().units)

  @budget.spent
}

pub fn Dataset.remaining(self) -> Epsilon {
  claim result == @total() - @spent()

  @budget.remaining()
}

// Releases the field's sum, with noise whose scale is its sensitivity divided by the cost.
pub fn Dataset.sum(edit self, field: Str, cost: Epsilon) -> Release fails QueryError uses Random {
  claim if succeeds { @spent() == old @spent() + cost } else { identical(self, old self) }
  claim succeeds == (old self).can_answer(:sum, field, cost)
  claim if succeeds {
    result.answers(:sum, field, cost) and identical(@ledger, old @ledger + [Entry.release(result)])
  }

  @release(:sum, field, cost)
}

// Releases a noisy sum divided by a noisy count, which get half of the cost each.
pub fn Dataset.mean(edit self, field: Str, cost: Epsilon) -> Release fails QueryError uses Random {
  claim if succeeds { @spent() == old @spent() + cost } else { identical(self, old self) }
  claim succeeds == (old self).can_answer(:mean, field, cost)
  claim if succeeds {
    result.answers(:mean, field, cost) and identical(@ledger, old @ledger + [Entry.release(result)])
  }

  @release(:mean, field, cost)
}

// Does the work of `sum` and `mean`, for a caller that chooses between them at run time.
pub fn Dataset.release(edit self, statistic: Statistic, field: Str, cost: Epsilon) -> Release
    fails QueryError uses Random {
  claim succeeds == (old self).can_answer(statistic, field, cost)
  claim if fails { identical(self, old self) and noise.laplace never called }
  claim if succeeds {
    result.answers(statistic, field, cost) and @spent() == old @spent() + cost
  }

  claim if succeeds { identical(@ledger, old @ledger + [Entry.release(result)]) }

  // A refusal repeats only the query and the budget.
  claim if cost < statistic.least_cost {
    fails :cost_too_small(least) and least == statistic.least_cost
  } else if cost > (old self).remaining() {
    fails :over_budget(asked, left) and asked == cost and left == (old self).remaining()
  } else if not (old @tallies).has(field) {
    fails :unknown_field(name) and name == field
  }

  // The figures come from the field that was asked for.
  claim before Tally.noisy_sum(tally, _) { identical((old @tallies).get(field), some(tally)) }
  claim before Tally.noisy_count(tally, _) { identical((old @tallies).get(field), some(tally)) }

  // The figures together use exactly the budget that's charged.
  claim if succeeds {
    Tally.noisy_sum.calls.size == 1
      and Tally.noisy_count.calls.size == if statistic is :mean { 1 } else { 0 }
  }

  claim every Tally.noisy_sum(_, sum_cost) returned _ {
    match statistic {
      :sum => sum_cost == cost
      :mean => every Tally.noisy_count(_, count_cost) returned _ { sum_cost + count_cost == cost }
    }
  }

  // A release shows the figures that were drawn, and its value is worked out from those alone.
  claim if succeeds {
    every Tally.noisy_sum(tally, paid) returned steps {
      result.sum.shows_sum(steps, tally.bounds, paid)
        and result.has_right_value(steps, tally.bounds)
    }
  }

  claim if succeeds {
    every Tally.noisy_count(_, paid) returned people {
      result.count is some(count) and count.shows_count(people, paid)
    }
  }

  reservation = reserve(edit @budget, cost, statistic.least_cost)
  release = answer(@tallies, statistic, field, reservation) catch error {
    @budget.cancel(take reservation)
    fail error
  }

  @budget.commit(take reservation)
  @ledger.push(:release(release))
  release
}

// Releases the number of records, with noise whose scale is 1 divided by the cost.
pub fn Dataset.count(edit self, cost: Epsilon) -> Measurement fails QueryError uses Random {
  claim if cost.units < 1 {
    fails :cost_too_small(least) and least.units == 1
  } else if cost > (old self).remaining() {
    fails :over_budget(asked, left) and asked == cost and left == (old self).remaining()
  } else {
    succeeds
  }

  claim if fails { identical(self, old self) and noise.laplace never called }
  claim if succeeds {
    @spent() == old @spent() + cost and identical(@ledger, old @ledger + [Entry.count(result)])
  }

  // It shows the one figure that was drawn, which counts everyone and uses the whole cost.
  claim before Tally.noisy_count(tally, paid) { identical(tally, old @everyone) and paid == cost }
  claim if succeeds {
    Tally.noisy_count.calls.size == 1
      and every Tally.noisy_count(_, _) returned people { result.shows_count(people, cost) }
  }

  reservation = reserve(edit @budget, cost, least_count_cost)
  count = measure_count(@everyone, reservation.cost)
  @budget.commit(take reservation)
  @ledger.push(:count(count))
  count
}

// Sets a query's cost aside, or makes one of the two refusals that come before any other.
fn reserve(edit funds: Budget, cost: Epsilon, least: Cost) -> Reservation fails QueryError {
  if cost < least { fail :cost_too_small(least) }
  funds.reserve(cost) else fail :over_budget(cost, funds.remaining())
}

// This takes a reservation, so that it can't run until its cost has been set aside.
fn answer(
  tallies: Map<Text, Tally>,
  statistic: Statistic,
  field: Str,
  reservation: Reservation,
) -> Release fails QueryError {
  proved require reservation.cost >= statistic.least_cost

  tally = tallies.get(field) else fail :unknown_field(field)
  measure(tally, statistic, field, reservation.cost)
}

fn measure(tally: Tally, statistic: Statistic, field: Str, cost: Cost) -> Release {
  match statistic {
    :sum => {
      (sum, _) = measure_sum(tally, cost)
      Release { statistic, field, value: sum.value, cost, sum, count: none }
    }
    :mean => {
      (sum, steps, count) = measure_sum_and_count(tally, cost)
      value = mean_of(steps, count.value, tally.bounds)
      Release { statistic, field, value, cost, sum, count }
    }
  }
}

// Noise can take a count to zero or below, and a mean out of bounds. Refusing to answer then would
// reveal something at no cost, so the mean is made sensible, using only the noisy figures.
fn mean_of(steps: i128, count: F64, bounds: Bounds) -> F64 {
  // Whatever the noise was, it's a value that the field could have.
  spec lowest = bounds.grid.to_number(F64(bounds.low))
  spec highest = bounds.grid.to_number(F64(bounds.high))

  claim if lowest <= highest { not result < lowest and not result > highest }
  claim is_mean_of(result, steps, count, bounds)

  low = bounds.grid.to_number(F64(bounds.low))
  high = bounds.grid.to_number(F64(bounds.high))
  (sum, people) = (bounds.grid.to_number(F64(steps)), max(count, 1.0))

  // A sum that's too large to show still fits in steps.
  mean = if sum.is_finite() { sum / people } else { bounds.grid.to_number(F64(steps) / people) }
  mean.clamp(low, high)
}

// Returns the noisy sum, the same in steps, and the noisy count.
fn measure_sum_and_count(tally: Tally, cost: Cost) -> (Measurement, i128, Measurement) {
  count = measure_count(tally, Cost.units(cost.units / 2))
  (sum, steps) = measure_sum(tally, cost - count.cost)
  (sum, steps, count)
}

fn measure_count(tally: Tally, cost: Cost) -> Measurement {
  Measurement { value: F64(tally.noisy_count(cost)), sensitivity: 1.0, cost }
}

// Returns the noisy sum, and the same in steps.
fn measure_sum(tally: Tally, cost: Cost) -> (Measurement, i128) {
  steps = tally.noisy_sum(cost)
  value = tally.bounds.grid.to_number(F64(steps))
  (Measurement { value, sensitivity: tally.bounds.shown_sensitivity(), cost }, steps)
}

// The rest of this file is only for claims.

spec fn can_load<R: Record, Row: Record>(rows: [Row], budget: Epsilon) -> Bool {
  budget >= 0 and every field in fields_of<R, Row> { not has_nan(rows, field.name) }
}

spec fn has_nan<Row: Record>(rows: [Row], field: Str) -> Bool {
  any row in rows { row.number(field) is some(value) and value.is_nan() }
}

spec fn Dataset.is_unspent(self, budget: Epsilon) -> Bool {
  @total() == budget and @spent() == 0 and @ledger.is_empty()
}

// Returns true if there's a tally under each of R's numeric field names and no others, which has
// that field's bounds and counts each row's value of it once, and the head count is of the rows. It
// also has a column of the rows' values for each field that a table can sum or group by.
spec fn Dataset.holds<R: Record, Row: Record>(self, rows: [Row]) -> Bool {
  are_tallies_of(@tallies, fields_of<R, Row>, rows)
    and @everyone.exact_count() == rows.size
    and identical(@keys, keys_of<R, Row>)
    and (every name, _ in @tallies { is_column_of(@columns.column(name), rows, name) })
    and every name, key in @keys {
      key.kind is :not_in_rows or is_column_of(@columns.column(name), rows, name)
    }
}

spec fn has_each_choice(by_field: Map<Text, List<F64?>>, keys: Map<Text, Key>) -> Bool {
  every name, key in keys {
    if key.kind is :choice(_) { by_field.has(name) }
  }
}

spec fn are_columns_of<Row: Record>(by_field: Map<Text, List<F64?>>, rows: [Row]) -> Bool {
  every name, values in by_field { is_column_of(values, rows, name) }
}

spec fn is_column_of<Row: Record>(values: [F64?], rows: [Row], field: Str) -> Bool {
  identical(values, rows.map(row => row.number(field)))
}

spec fn are_tallies_of<Row: Record>(
  tallies: Map<Text, Tally>,
  fields: [Field],
  rows: [Row],
) -> Bool {
  (every field in fields { tallies.has(field.name) }) and every name, tally in tallies {
    fields.last_where(field => field.name == name)?.bounds == tally.bounds
      and tally.is_total_of(rows.filter_map(row => row.number(name)))
  }
}

spec fn Dataset.can_answer(self, statistic: Statistic, field: Str, cost: Epsilon) -> Bool {
  figures = if statistic is :mean { 2 } else { 1 }
  @tallies.has(field) and figures <= cost.units <= @total().units - @spent().units
}

// Returns true if the release names this query, and divides its cost as it should.
spec fn Release.answers(self, statistic: Statistic, field: Str, cost: Epsilon) -> Bool {
  @statistic == statistic and @field == field and @cost == cost and match statistic {
    :sum => @count is none and @sum.cost == cost
    :mean => @count is some(count)
      and @sum.cost + count.cost == cost
      and 0 <= @sum.cost.units - count.cost.units <= 1
  }
}

spec fn Measurement.shows_sum(self, steps: i128, bounds: Bounds, cost: Epsilon) -> Bool {
  identical(@value, bounds.grid.to_number(F64(steps)))
    and identical(@sensitivity, bounds.shown_sensitivity())
    and @cost == cost
}

spec fn Measurement.shows_count(self, people: i128, cost: Epsilon) -> Bool {
  identical(@value, F64(people)) and @sensitivity == 1.0 and @cost == cost
}

spec fn Release.has_right_value(self, steps: i128, bounds: Bounds) -> Bool {
  count = @count else return identical(@value, @sum.value)
  is_mean_of(@value, steps, count.value, bounds)
}

// The prover can't follow how steps become numbers, so it's only tested that the bounds stay in
// order and that the quotient is a number.
spec fn is_mean_of(value: F64, steps: i128, count: F64, bounds: Bounds) -> Bool {
  opaque

  low = bounds.grid.to_number(F64(bounds.low))
  high = bounds.grid.to_number(F64(bounds.high))
  sum = bounds.grid.to_number(F64(steps))
  people = if count < 1.0 { 1.0 } else { count }
  quotient = if sum.is_finite() { sum / people } else { bounds.grid.to_number(F64(steps) / people) }
  if low <= high and not quotient.is_nan() {
    value == if quotient < low { low } else if quotient > high { high } else { quotient }
  }
}

// The noise only hides a person if this holds: whatever is in their row, and wherever it comes,
// leaving it out moves no sum by more than its sensitivity, and no count by more than one. Nor does
// it change which fields there are or their bounds, which a refusal or a release would show.
pub proof fn one_row_has_a_limited_effect<R: Record, Row: Record>(
  present: Dataset<R>,
  absent: Dataset<R>,
  everyone: [Row],
  others: [Row],
  at: Size,
  field: Str,
) {
  require at < everyone.size, identical(others, everyone.without(at))
  require present.holds(everyone), absent.holds(others)

  claim present.everyone.exact_count() - absent.everyone.exact_count() == 1
  claim present.tallies.has(field) == absent.tallies.has(field)
  claim if present.tallies.get(field) is some(more) and absent.tallies.get(field) is some(less) {
    more.bounds == less.bounds
      and (more.exact_sum() - less.exact_sum()).abs() <= more.bounds.sensitivity()
      and 0 <= more.exact_count() - less.exact_count() <= 1
  }
}
