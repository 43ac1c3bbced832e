# privacy

This Stet package lets you publish counts, sums and means of survey records without giving away the
people in them. You declare bounds for each numeric field, such as ages from 0 to 120. The package
clamps each value into its bounds, works out how much one person can change a sum (its
*sensitivity*), and adds enough random Laplace noise to hide that. The exact figures never leave it.

Each answer still reveals a little. The *budget* is the most that you'll let all of the answers
reveal together, and is the epsilon of differential privacy. Each query has a *cost*, which you
choose and which comes out of the budget. The noise has a scale of sensitivity / cost, so half the
cost buys an answer with twice the noise. A query that costs more than remains is refused.

## Getting started
Run `stet add DIR health/privacy` in your program's folder, where DIR is this folder, and write
`  may use Random` below the entry that it adds to package.stet. Save this as src/main.stet, and run
it with `stet run src/main.stet`.

```stet
import health/privacy { Dataset }

data Response { age: Int where 0 <= it <= 120, hours: F64 where 0 <= it <= 80 }

fn main() {
  responses = List.filled(5000, Response { age: 41, hours: 37.5 })  // One for each person.
  var survey = Dataset<Response>.new(responses, budget: 1.0)

  Console.print("mean age: {survey.mean("age", cost: 0.5).value.to_fixed(1)}")
  Console.print("total hours: {survey.sum("hours", cost: 0.25).value.to_fixed(0)}")

  _ = survey.sum("age", cost: 0.5) catch refusal { Console.print("{refusal}") }
}
```

```
mean age: 41.1
total hours: 187212
the query costs 0.500000, but only 0.250000 remains
```

The noise is new each time, so the figures on this page vary from run to run. For a longer example,
with outliers and blank answers, run `stet run demo/main.stet` in this folder.

| Call | What it does |
|-|-|
| `Dataset<R>.new(records, budget)` | Loads the records, and sets the budget |
| `Dataset<R>.from_raw(rows, budget)` | Loads rows of another type that has R's field names, and clamps their values into R's bounds |
| `count(cost)` | Releases the number of records |
| `sum(field, cost)` | Releases a field's sum |
| `mean(field, cost)` | Releases a noisy sum over a noisy count, each at half the cost |
| `release(statistic, field, cost)` | Releases a sum or a mean, chosen at run time |
| `tabulate(query, by, cost)` | Releases a table of `:count`, `:sum(field)` or `:mean(field)` |
| `tabulate_with_minimum(query, by, cost, minimum)` | Releases a table with its small cells withheld |
| `ledger` | Lists each answer in order, with its `cost()` |
| `total()`, `spent()`, `remaining()` | Show the budget |

A query fails with `:over_budget`, `:cost_too_small` or `:unknown_field`, and a table also with a
`GroupingError` or `MinimumTooSmall`. Loading fails with `:negative_budget` or `:not_a_number`. Run
`stet doc health/privacy` to see every type, and read NOTES.md for the finer rules.

## Tables
A table groups people by one field or two, and has a cell for every group or pair, even an empty
one. A Bool or a variant whose cases hold nothing has a group for each case. A number is split into
bands at the cuts that you give, and a value that equals a cut belongs above it. If the field is
optional, its blanks are a group too. A person is in only one cell, so every cell gets the whole
cost, which is charged once.

Give a table a minimum to withhold each cell whose count of people is below it.

```stet
import health/privacy { Dataset, Grouping }

type Region = north | south
data Worker { region: Region, age: Int where 0 <= it <= 120, hours: Int where 0 <= it <= 80 }

fn main() {
  workers = List.filled_by(5000, n => Worker { region: Region.all[n % 2], age: n % 99, hours: 38 })
  var survey = Dataset<Worker>.new(workers, budget: 1.0)

  by = [Grouping { field: "region" }, Grouping { field: "age", cuts: [65.0] }]
  Console.print("{survey.tabulate(:count, by, cost: 0.5)}")

  ages = [Grouping { field: "age", cuts: [65.0, 100.0] }]  // Nobody is over 98.
  Console.print("{survey.tabulate_with_minimum(:mean("hours"), ages, cost: 0.5, minimum: 10)}")
}
```

```
count for region north, age under 65: 1649
count for region north, age 65 and over: 853
count for region south, age under 65: 1650
count for region south, age 65 and over: 848
mean of hours for age under 65: 37.98970321017565
mean of hours for age 65 to under 100: 38.83402985074627
mean of hours for age 100 and over: (withheld)
```

**The count that's compared is the noisy one,** since the exact one would give people away. So a
small group is sometimes shown, and a larger one withheld. In the second table, a cell of nobody is
shown 5% of the time, one of 9 people 44%, one of 10 people 56% and one of 20 people 96%. To show
small groups less often, raise the minimum or the cost.

**With a minimum, a table of sums splits its cost as a mean does,** to pay for those counts. Its
sums then have twice the noise.

## Declaring a record
A numeric field is an integer, a float or a Decimal, or an optional of one. Write its bounds in a
`where` on the field, its type or the record. If either bound is missing, your program doesn't
build. A field that isn't numeric needs no bounds.

A *limit* compares a numeric field, by `<`, `<=`, `>` or `>=`, with something that names no field.
Each limit is obeyed, or else it's refused: the build stops, and the error says how to write it.

| A condition | Such as | Is |
|-|-|-|
| Only compares one field with numbers, or with constants that are set to numbers | `0 <= it < 120`, `it >= 0 and it <= 120`, or `it <= cap` with `const cap: Usd = 500` | obeyed |
| Is one of several like that, with commas between them | `age <= 17, hours <= 20` | obeyed |
| Has a limit that Stet doesn't work out for the package | `it <= Usd(500)`, `const cap = Usd(500)`, `const cap = full_time`, a function's result, or `-cap` for a Decimal | refused |
| Joins a limit to another condition, or has two on one side that aren't both whole numbers | `age <= 17 and hours <= 20`, `it <= 17 and it != 9`, `0 <= hours <= age` | refused |
| Is a limit on a type that narrows the record | `type Child = Person where it.age <= 17` | refused |
| Can't be read, and may be a limit | `it.abs() <= 5`, `it % 5 == 0`, `it <= 10 or it == 999`, `fits(age, hours)`, an `if` or a `match` | refused |
| Compares fields with each other | `hours <= age`, `paid + unpaid <= 168` | ignored |
| Only rules out one value | `age != 99`, `hours is not none`, `not it.is_nan()` | ignored |
| Has an `or` with a part that doesn't limit the field | `not smokes or age <= 50` | ignored |
| Is on the raw rows, or on a field that's left out or isn't numeric | `name.size <= 9` | ignored |

A condition that's ignored changes neither the clamping nor the noise. If one that's refused isn't
meant as a limit, move it to the raw rows' type. **Don't write a limit as a `claim`,** which the
package usually can't see.

To leave out a field such as an id, write `pub Response is privacy.Record { may read; skip id }` in
the record's own module. A record or a raw row also needs that line, with or without a `skip`, if it
has private fields, or is loaded from another module and has a field whose variant is private.

## What you have to see to
- Give the package one record for each person. It can't tell if someone has several.
- Keep one Dataset for the records. The budget isn't saved, so if you load them again, pass what
  remained as the new budget.
- Don't provide your own `Random` outside tests, since noise that can be predicted hides nothing.
- Publish the answers and not how long they took, which depends on the noise, and for a table on the
  records.

## What's proved
The privacy guarantee as a whole isn't proved, since the shape of the noise is only tested. These
rules are proved, though they don't rule out a panic or a call that never ends. They're about whole
*steps*, such as hundredths for a `Decimal(2)`, in which sums and noise are kept.

- Spending never exceeds the budget, and always equals the costs in the ledger.
- A query is answered exactly when it's valid and the budget covers its cost, which is then spent
  once. Otherwise it changes nothing and draws no noise, and its refusal doesn't depend on the
  records.
- Loading succeeds unless the budget is negative or a field's value is NaN.
- Each value that isn't blank is clamped into the bounds that were read for its field, and added
  once. So adding or removing one person changes a sum by at most its sensitivity, and a count by at
  most one. In a table, it changes only that person's cell.
- An integer's or a `Decimal(2)`'s bounds allow just what the ranges that were read for it do.
- A field's sensitivity is never below the largest magnitude within its bounds. If those are all
  written as numbers, it's no larger either. The exception is a condition that writes its field as
  `@x` or `self.x`, which is taken to name a constant, and so may get a little more. Among Decimals,
  that it's no larger is proved only for `Decimal(2)`.
- Each sum or count gets one new draw of noise, for its sensitivity and its share of the cost. The
  noise has no cap, and its sign is one toss of a fair coin.
- A mean is the noisy sum over the noisy count (or over 1, if that's more), clamped into the bounds.
- A table has a cell for every group or pair, whatever the records hold. A cell is withheld exactly
  when its noisy count is below the minimum, and then it holds no figure, in the ledger either.

The compiler also checks that exact figures are unsealed only to add noise in a query that's
charged, that people's values are unsealed only to be totaled, and that a Dataset can't be copied or
printed. Overflow in the noise is checked at run time.

## What's only tested
- The noise has the Laplace distribution, and cells are withheld as often as this page says.
- A type's fields, choices and ranges are read correctly, a number is told from a constant, and each
  condition is obeyed, refused or ignored as the table above says.
- A row's values are read from the right fields. This is proved only for one record, which has a
  field of each kind.
- A float's bounds follow from its ranges, and a sensitivity covers a constant whose digits aren't
  exact.
- Values are turned into steps, and steps into the figures and sensitivities that you see, without
  losing more than rounding does. The proof of a mean assumes that this keeps its bounds in order
  and gives no NaN.
- A value is clamped and rounded into the right band, and nobody is counted in a band that the
  bounds rule out.
- Answers and refusals print as they should, and name the right row, field and problem.
- Loading takes time in proportion to the number of values, and a table of 1,000 cells over a
  million records takes under a second.
