// Releases noisy counts, sums and means of survey records, and tables of them, within a privacy
// budget.
//
//     data Response { age: Int where 0 <= it <= 120 }
//
//     var survey = privacy.Dataset<Response>.new(responses, budget: 1.0)
//     Console.print("{survey.sum("age", cost: 0.25).value}")

pub module

part loading, queries, tables, measuring

import ./core/bounds { Bounds }
import ./core/budget { Budget, Cost, Reservation }
import ./core/columns { Columns, are_counts_of, are_sums_of }
import ./core/grouping { Layout, are_valid }
import ./core/noise
import ./core/schema { Field, Key, fields_of, keys_of }
import ./core/tally { Tally }

// Nothing that an importer can call reads an exact figure, except to add noise to it.
claim never uses tally.unseal except [Tally.noisy_sum, Tally.noisy_count]

// Nor does it read anyone's values, except to add them to sealed tallies.
claim never uses Columns.unseal except [Columns.count_by, Columns.sum_by]

// A noisy figure only comes from a query that's charged for it.
claim never uses Tally.noisy_sum except [Dataset.release, Dataset.tabulate_with_minimum]

claim never uses Tally.noisy_count except [
  Dataset.release,
  Dataset.count,
  Dataset.tabulate_with_minimum,
]

// An amount of privacy budget, in whole millionths. A smaller cost buys a noisier figure.
pub type Epsilon = budget.Epsilon

// Any `data` record is one. A record with private fields, or with a number to leave out, needs a
// line such as `pub Response is privacy.Record { may read; skip id }`.
pub trait Record = schema.Record

// The ledger has one of these for each query that was answered.
pub type Entry = release(Release) | count(Measurement) | table(Table)

pub fn Entry.cost(self) -> Epsilon {
  match self {
    :release(release) => release.cost
    :count(count) => count.cost
    :table(answered) => answered.cost
  }
}

Entry is Shown {
  fn text(self) -> Text {
    match self {
      :release(release) => "{release}"
      :count(count) => "count: {count.value} (cost {count.cost})"
      :table(answered) => {
        minimum = if answered.minimum is some(people) { ", minimum {people}" } else { "" }
        "table of {answered.query} (cost {answered.cost}{minimum})\n{answered}"
      }
    }
  }
}

// The sealed totals and values of some records of type R, and the budget for releasing them. It's
// unique so that the budget can't be copied.
pub unique type Dataset<R: Record> {
  tallies: Map<Text, Tally>,
  everyone: Tally,
  keys: Map<Text, Key>,
  columns: Columns,
  budget: Budget,
  pub readonly ledger: List<Entry>,
}
  claim 0 <= @budget.spent <= @budget.total and @budget.reserved == 0
  claim @budget.spent.units == @ledger.sum(entry => entry.cost().units)

  // Nothing raises the budget, changes the totals or rewrites the ledger.
  claim every method {
    @total() == old @total()
      and identical(@tallies, old @tallies)
      and identical(@everyone, old @everyone)
      and identical(@keys, old @keys)
      and identical(@columns, old @columns)
      and (old @ledger).is_prefix_of(@ledger)
  }

pub fn Dataset.total(self) -> Epsilon { @budget.total }

pub fn Dataset.spent(self) -> Epsilon {
  claim result.units == @ledger.sum(entry => entry.cost().units)

  @budget.spent
}

pub fn Dataset.remaining(self) -> Epsilon {
  claim result == @total() - @spent()

  @budget.remaining()
}
