# privacy

A Stet package that releases noisy counts, sums and means of survey records, alone or in tables. It
reads each field's bounds from the record's type, adds Laplace noise scaled to them, and refuses any
query that would overspend the privacy budget.

Add it to your program with `stet add DIR health/privacy`, where DIR is this folder, and write
`may use Random` below its entry in package.stet.

```stet
import health/privacy { Dataset }

data Response { age: Int where 0 <= it <= 120, hours: F64 where 0 <= it <= 80 }

fn main() {
  responses = List.filled(5000, Response { age: 41, hours: 37.5 })  // One for each person.
  var survey = Dataset<Response>.new(responses, budget: 1.0)

  Console.print("mean age: {survey.mean("age", cost: 0.5).value.to_fixed(1)}")
  Console.print("total hours: {survey.sum("hours", cost: 0.25).value.to_fixed(0)}")

  _ = survey.sum("age", cost: 0.5) catch refusal {
    Console.print("{refusal}")  // the query costs 0.500000, but only 0.250000 remains
  }

  for entry in survey.ledger { Console.print("{entry}") }
}
```

demo/main.stet is a longer example, with outliers and blank answers. Build it with
`stet build demo/main.stet -o tmp/demo`.

| Call | What it does |
|-|-|
| `Dataset<R>.new(records, budget)` | Totals the records, seals the values that tables need, and sets the budget (epsilon) |
| `Dataset<R>.from_raw(rows, budget)` | The same, for rows of another type with R's numeric field names. Their values are clamped into R's bounds |
| `sum(field, cost)` | Releases a sum, with noise of scale sensitivity / cost |
| `mean(field, cost)` | Releases a noisy sum over a noisy count, each at half the cost |
| `release(statistic, field, cost)` | Either of those, chosen at run time |
| `count(cost)` | Releases the number of records, with noise of scale 1 / cost |
| `tabulate(query, by, cost)` | Releases a table of `:count`, `:sum(field)` or `:mean(field)`, by one grouping or two |
| `tabulate_with_minimum(query, by, cost, minimum)` | The same, with its small cells withheld |
| `ledger` | Lists each answer in order, as a `:release`, a `:count` or a `:table`. Each has a `cost()` |
| `total()`, `spent()`, `remaining()` | Show the budget |

A query fails with `:over_budget`, `:cost_too_small` or `:unknown_field`, and loading fails with
`:negative_budget` or `:not_a_number`.

## Tables
A person is in only one of a table's cells, so each cell gets the whole cost, which is charged once.

```stet
import health/privacy { Dataset, Grouping }

type Region = north | south
data Worker { region: Region, age: Int where 0 <= it <= 120, hours: Int where 0 <= it <= 80 }

fn main() {
  workers = List.filled_by(5000, n => Worker { region: Region.all[n % 2], age: n % 99, hours: 38 })
  var survey = Dataset<Worker>.new(workers, budget: 1.0)

  by = [Grouping { field: "region" }, Grouping { field: "age", cuts: [18.0, 65.0] }]
  Console.print("{survey.tabulate(:mean("hours"), by, cost: 0.5)}")
}
```

```
mean of hours for region north, age under 18: 36.60217391304348
mean of hours for region north, age 18 to under 65: 37.71895973154363
mean of hours for region north, age 65 and over: 38.4840613931523
mean of hours for region south, age under 18: 38.75541125541125
mean of hours for region south, age 18 to under 65: 37.635214827295705
mean of hours for region south, age 65 and over: 37.798122065727696
```

A table has its `query`, `groupings`, `cost`, `minimum` and `cells`. There's a cell for every group
or pair, even an empty one. It has its `groups`, and the `value`, `cost`, `sum` and `count` that a
plain release would show for just those people. The `value` is none only if the cell is withheld.

| A field to group by | Its groups |
|-|-|
| A Bool, or a variant whose cases hold nothing | A `:choice(name)` for each case, in declared order, with false first |
| A number, with cuts that are finite and strictly rising | A `:band(from, below)` on each side of each cut. A value that equals a cut belongs above it |
| Either of those, if it's optional in the rows that were loaded | The same, and then `:blank` |

Nobody is counted in a band that the bounds rule out. With `0 <= it < 29.1` and a cut at 29.1, even
a raw 35 is under the cut. A value that's written the same as a cut is above it, if the field's type
and bounds allow that number, and it has at most 15 significant digits (6 if the field is declared
or loaded as an `F32`). Past that, a value or a bound that's beside a cut may count on either side.

With `from_raw`, a choice can only group if the rows have a field of the same name and type, apart
from any `?` or `where`. After the three refusals above, a table fails with a `GroupingError` that
says what's wrong with a grouping. For tables, a dataset keeps about 9 bytes for each value of each
field that can group.

### Withholding small cells
Give a table a minimum to withhold each cell whose count of people is below it. In a sum or mean,
someone whose summed value is blank doesn't count. Nobody in the survey above is over 98:

```stet
ages = [Grouping { field: "age", cuts: [65.0, 100.0] }]
Console.print("{survey.tabulate_with_minimum(:mean("hours"), ages, cost: 0.5, minimum: 10)}")
```

```
mean of hours for age under 65: 37.98970321017565
mean of hours for age 65 to under 100: 38.83402985074627
mean of hours for age 100 and over: (withheld)
```

A withheld cell keeps its place, `groups` and `cost`, but its `value`, `sum` and `count` are none,
in the ledger too. The table is charged once, however many cells are withheld. After every other
refusal, a minimum below 1 fails with `MinimumTooSmall`.

**The count that's compared is the noisy one,** since the exact one would give people away. So a
small group is sometimes shown, and a larger one withheld. In the table above, a cell of nobody is
shown 5% of the time, one of 9 people 44%, one of 10 people 56% and one of 20 people 96%. To show
small groups less often, raise the minimum or the cost. Here, each 10 that's added to the minimum
makes an empty cell about 12 times less likely to be shown.

**With a minimum, a table of sums splits its cost as a mean does,** to pay for those counts. Its
sums then have twice the noise, each cell that's shown has its count too, and the table has to cost
at least two millionths.

## Declaring a record
A numeric field is an integer, a float or a Decimal, or an optional of one. Write its bounds in a
`where` on the field, its type or the record. If either bound is missing, your program doesn't
build, and the error names the field. A choice needs no bounds, and other fields are ignored.

A *limit* compares a numeric field, by `<`, `<=`, `>` or `>=`, with something that names no field.
Each limit is obeyed, or else it's refused: the build stops, and the error names the field, quotes
the condition and says how to write it.

| A condition | Such as | Is |
|-|-|-|
| Only compares one field with numbers, or with constants that are set to numbers | `0 <= it < 120`, `it >= 0 and it <= 120`, or `it <= cap` with `const cap: Usd = 500` | obeyed |
| Is one of several like that, with commas between them | `age <= 17, hours <= 20` | obeyed |
| Has a limit that Stet doesn't work out for the package | `it <= Usd(500)`, `const cap = Usd(500)`, `const cap = full_time`, a function's result, or `-cap` for a Decimal | refused |
| Joins a limit to another condition, or has two on one side that aren't both whole numbers | `age <= 17 and hours <= 20`, `it <= 17 and it != 9`, `0 <= hours <= age` | refused |
| Is a limit on a type that narrows the record | `type Child = Person where it.age <= 17` | refused |
| Can't be read, and may be a limit | `it.abs() <= 5`, `it % 5 == 0`, `it <= 10 or it == 999`, `fits(age, hours)`, an `if` or a `match` | refused |
| Compares fields with each other | `hours <= age`, `paid + unpaid <= 168` | ignored |
| Only rules out one value | `age != 99`, `hours is not none`, `not it.is_nan()` | ignored |
| Has an `or` with a part that doesn't limit the field | `not smokes or age <= 50` | ignored |
| Is on the raw rows, or on a field that's left out or isn't numeric | `name.size <= 9` | ignored |

A condition that's ignored changes neither the clamping nor the noise. If one that's refused isn't
meant as a limit, move it to the raw rows' type. Don't write a limit as a `claim`, which the package
usually can't see.

If a record or a raw row has private fields, or is loaded from another module and has a choice whose
variant is private, write `pub Response is privacy.Record { may read }` in its own module. To leave
out a field such as an id, write `pub Response is privacy.Record { may read; skip id }`.

## What you have to see to
- Give it one record for each person.
- Keep one Dataset for the records. The budget isn't saved, so if you load them again, pass what
  remained as the new budget.
- Don't provide your own `Random` outside tests, since noise that can be predicted hides nothing.
- Publish releases and not how long they took, which depends on the noise, and for a table on the
  records.

## What's proved
The privacy guarantee as a whole isn't proved, since it's only tested that the noise has the Laplace
distribution. The rules below are proved for any record type, unless they name one. They don't rule
out a panic, or a call that never ends.

Sums and noise are kept in whole *steps*, such as hundredths for a `Decimal(2)`, and the proofs are
about those. Turning a value into steps, and steps into the figure that you see, is only tested.

**The budget**
- Spending never exceeds the total, and always equals the sum of the costs in the ledger. No method
  changes the total, or an entry that's already in the ledger.
- A query is answered exactly when its cost is within what remains and at least a millionth (two for
  a mean, or for sums with a minimum), any field to sum is known, any groupings are valid, and any
  minimum is at least 1. It then spends that cost once, and is one more entry in the ledger.
- A query that's refused changes nothing and draws no noise. The refusal depends only on what was
  asked for, what remains and the types of the record and the rows.

**From rows to totals**
- Loading succeeds unless the budget is negative or a field's value is NaN.
- Each value that isn't blank goes into its field's sum and count exactly once, rounded to a step
  and clamped into the bounds that were read for the field. The sensitivity is never below the
  largest magnitude within those bounds.
- So adding or removing one row changes each sum by at most its sensitivity, and each count by at
  most one. It changes no field's bounds.
- A field is read as its own value, to the precision of an F64. This is proved for one record, which
  has a field of each numeric type, a Bool and a variant (core/every_kind.stet). For other records
  it's only tested.
- A field only gets bounds if the ranges that were found in its `where` have a lower and an upper
  end. An integer's or a Decimal's bounds then hold just the values that all those ranges allow,
  with a named constant taken to about 16 digits.
- If a field's bounds are written as numbers, and not as named constants, its sensitivity is no
  larger than a clamped value can be. Telling a number from a constant is only tested.
- Among Decimals, the two rules just above are proved only for `Decimal(2)`.

**From totals to a release**
- Each noisy sum or count is the exact one plus one new draw of noise, which is asked for with that
  sensitivity (1 for a count). The costs of a plain query's draws add up to what it's charged.
- A release names the statistic and the field that were asked for, and shows each figure that was
  drawn with its sensitivity and cost.
- A mean is the noisy sum over the noisy count, or over 1 if that's more, clamped into the bounds. A
  sum that's too large for an F64 is divided while it's still in steps. This assumes that the bounds
  are still in order as F64s and that the quotient isn't NaN, which are only tested.
- The noise has no cap, and its sign is one toss of a fair coin. Once its size is drawn, it's only
  drawn again if it's zero.

**Tables**
- Given the groups of each field's type, a table has a cell for every group or pair, in order. Which
  cells it has doesn't depend on the rows.
- A cell's exact figures take in just the rows that are placed in it, each once.
- A row is placed by its own values, in a cell that names its case, its band or its blank. The band
  goes by the value after it's clamped and rounded, and that part is only tested. If the field is
  declared or loaded as an `F32`, a value just under a cut may count above it, as 40 does for a cut
  at 40.000001.
- Adding or removing one row changes only that row's cell, by at most the sensitivity in its sum and
  one in its count.
- Each figure of each cell gets one new draw of noise, and a cell's draws together use the table's
  cost. Its value is worked out as in a plain release. With a minimum, a sum's cost is split as a
  mean's is.
- A cell is withheld exactly when its table has a minimum and its *noisy* count is below that, so a
  group that's really smaller may still be shown.
- A withheld cell has no value, sum or count, and any other cell shows the figures that were drawn
  for it. The ledger's entry has the same minimum and cells as the answer. Printing them is only
  tested.

## What the compiler checks
- The exact figures are sealed in core/tally.stet. The function that unseals them is reached only to
  add noise, in a query that's charged.
- People's values are sealed in core/columns.stet, and are unsealed only to be added to sealed
  figures. test/sealed.sh fails if either module offers anything new.
- A Dataset can't be copied or printed, and the package never provides a `Random` of its own.

## What's only tested
Besides the shape of the noise, and converting to and from steps:
- Finding a type's numeric fields and the ranges in their `where`, reading the numbers in those, and
  stopping the build for a field that lacks a bound. Also that valid bounds are accepted.
- That each limit is obeyed or refused, and which other conditions are ignored.
- Finding a type's choices and their cases, whether a field is optional, and whether a raw field has
  a choice's type.
- Clamping and rounding a value before it's banded, so that one which equals a cut is above it, and
  comparing a cut with the bounds, so that nobody is in a band that they rule out.
- Working out a float's bounds from its ranges.
- That the sensitivity of a float or a Decimal covers a constant whose digits aren't its exact value,
  and is little more than it needs to be. NOTES.md says how clamping treats such a constant.
- That the sensitivity which a release shows is never under the bound, once it's an F64. A bound of
  up to 15 digits counts as the F64 that prints as it.
- That a value too large for an Int goes to the *nearer* bound.
- That loading takes time in proportion to the number of values, and that a table of 1,000 cells
  over a million records takes under a second (about 0.1 s).
- How often a cell of a given size is withheld.
- Which row and field a `:not_a_number` names, which problem a `GroupingError` names, and the text
  of a release, a table or a refusal.

Overflow in the noise is checked at run time.
