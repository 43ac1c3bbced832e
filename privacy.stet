// Releases noisy sums and means of survey records, within a privacy budget.
//
//     data Response { age: Int where 0 <= it <= 120 }
//
//     var survey = privacy.Dataset<Response>.new(responses, budget: 1.0)
//     Console.print("{survey.sum("age", cost: 0.25).value}")

pub module

import ./core/budget { Budget, Cost, Reservation }
import ./core/noise
import ./core/schema { fields_of }
import ./core/tally { Tally }

// An amount of privacy budget, in whole millionths. A smaller cost buys a noisier figure.
pub type Epsilon = budget.Epsilon

// Any `data` record is one. A record with private fields, or with a number to leave out, needs a
// line such as `pub Response is privacy.Record { may read; skip id }`.
pub trait Record = schema.Record

// A sum or a count with noise in it. The noise has a scale of sensitivity / cost.
pub data Measurement { value: F64, sensitivity: F64, cost: Epsilon }

// The answer to a query, which is also its entry in the ledger. All of it is safe to publish.
pub data Release { field: Text, value: F64, cost: Epsilon, sum: Measurement }

pub type LoadError = negative_budget

// None of these depends on the records, so a refusal says nothing about them.
pub type QueryError =
  | cost_too_small(least: Epsilon)
  | over_budget(cost: Epsilon, remaining: Epsilon)
  | unknown_field(Text)

LoadError is Shown {
  fn text(self) -> Text {
    match self {
      :negative_budget => "the budget is negative"
    }
  }
}

QueryError is Shown {
  fn text(self) -> Text {
    match self {
      :cost_too_small(least) => "the query has to cost at least {least}"
      :over_budget(cost, remaining) => "the query costs {cost}, but only {remaining} remains"
      :unknown_field(name) => "there's no numeric field named {name}"
    }
  }
}

// The sealed totals of some records of type R, and the budget for releasing them. It keeps no
// records, and it's unique so that the budget can't be copied.
pub unique type Dataset<R: Record> {
  tallies: Map<Text, Tally>,
  budget: Budget,
  pub readonly ledger: List<Release>,
}
  claim 0 <= @budget.spent <= @budget.total and @budget.reserved == 0
  claim @budget.spent.units == @ledger.sum(release => release.cost.units)

// Loads one record for each person. The build stops if a numeric field of R lacks a bound.
pub fn Dataset.new(rows: [R], budget: Epsilon) -> Dataset<R> fails LoadError {
  claim if succeeds {
    result.total() == budget and result.spent() == 0 and result.ledger.is_empty()
  }

  var tallies = Map<Text, Tally>()
  for field in fields_of<R> {
    tallies[field.name] = Tally.new(field.bounds, rows.filter_map(row => row.number(field.name)))
  }

  Dataset { tallies, budget: Budget.new(budget) else fail :negative_budget, ledger: [] }
}

pub fn Dataset.total(self) -> Epsilon { @budget.total }
pub fn Dataset.spent(self) -> Epsilon { @budget.spent }

pub fn Dataset.remaining(self) -> Epsilon {
  claim result == @total() - @spent()

  @budget.remaining()
}

// Releases the field's sum, with noise whose scale is its sensitivity divided by the cost.
pub fn Dataset.sum(edit self, field: Str, cost: Epsilon) -> Release fails QueryError uses Random {
  claim succeeds == (0 < cost <= (old self).remaining() and (old @tallies).has(field))
  claim @total() == old @total() and identical(@tallies, old @tallies)
  claim if succeeds {
    result.cost == cost
      and @spent() == old @spent() + cost
      and identical(@ledger, old @ledger + [result])
  } else {
    identical(self, old self) and noise.laplace never called
  }

  price = Cost.of(cost) else fail :cost_too_small(0.000001)
  reservation = @budget.reserve(price) else fail :over_budget(cost, @budget.remaining())
  release = answer(@tallies, field, reservation) catch error {
    @budget.cancel(take reservation)
    fail error
  }

  @budget.commit(take reservation)
  @ledger.push(release)
  release
}

// This takes a reservation and not a cost, so that it can't run unless the budget has been set
// aside.
fn answer(tallies: Map<Text, Tally>, field: Str, reservation: Reservation) -> Release
    fails QueryError {
  tally = tallies.get(field) else fail :unknown_field(field)
  sum = measure_sum(tally, reservation.cost)
  Release { field, value: sum.value, cost: reservation.cost, sum }
}

fn measure_sum(tally: Tally, cost: Cost) -> Measurement {
  grid = tally.bounds.grid
  Measurement {
    value: grid.to_number(F64(tally.noisy_sum(cost))),
    sensitivity: grid.to_number(F64(tally.bounds.sensitivity())),
    cost,
  }
}
