# privacy

A Stet package that releases noisy sums and means of survey records. It reads each field's bounds
from the record's type, adds Laplace noise scaled to them, and refuses any query that would
overspend the privacy budget.

Add it to your program with `stet add DIR health/privacy`, where DIR is this folder, and write
`may use Random` below its entry in package.stet.

```stet
import health/privacy { Dataset }

data Response { age: Int where 0 <= it <= 120, hours: F64 where 0 <= it <= 80 }

fn main() {
  responses = List.filled(5000, Response { age: 41, hours: 37.5 })  // One for each person.
  var survey = Dataset<Response>.new(responses, budget: 1.0)

  Console.print("mean age: {survey.mean("age", cost: 0.5).value.to_fixed(1)}")
  Console.print("total hours: {survey.sum("hours", cost: 0.25).value.to_fixed(0)}")

  _ = survey.sum("age", cost: 0.5) catch refusal {
    Console.print("{refusal}")  // the query costs 0.500000, but only 0.250000 remains
  }

  for release in survey.ledger {
    Console.print("{release.statistic} of {release.field} spent {release.cost}")
  }
}
```

demo/main.stet is a longer example, with outliers and blank answers. Build it with
`stet build demo/main.stet -o tmp/demo`.

| Call | What it does |
|-|-|
| `Dataset<R>.new(records, budget)` | Totals the records, and sets the budget (epsilon) |
| `Dataset<R>.from_raw(rows, budget)` | The same, for rows of another type with R's numeric field names. Their values are clamped into R's bounds |
| `sum(field, cost)` | Releases a sum, with noise of scale sensitivity / cost |
| `mean(field, cost)` | Releases a noisy sum over a noisy count, each at half the cost |
| `release(statistic, field, cost)` | Either of those, chosen at run time |
| `ledger` | Lists each release, with its value, cost and sensitivity |
| `total()`, `spent()`, `remaining()` | Show the budget |

A query fails with `:over_budget`, `:cost_too_small` or `:unknown_field`, and loading fails with
`:negative_budget` or `:not_a_number`.

## Declaring a record
A numeric field is an integer, a float or a Decimal, or an optional of one. Write its bounds as
plain comparisons with constants, in a `where` on the field, its type or the record. If either bound
is missing, your program doesn't build, and the error names the field. Other fields are ignored. To
leave out a number such as an id, or to use a record with private fields, write
`pub Response is privacy.Record { may read; skip id }`.

## What you have to see to
- Give it one record for each person.
- Keep one Dataset for the records. The budget isn't saved, so if you load them again, pass what
  remained as the new budget.
- Don't provide your own `Random` outside tests, since noise that can be predicted hides nothing.
- Publish releases and not how long they took, which depends on the noise.

## What's proved
- Spending never exceeds the total, and always equals the sum of the costs in the ledger.
- A query is answered exactly when its field is known, and its cost is within what remains and at
  least a millionth (two for a mean). It then spends that cost and is added to the ledger.
- A query that's refused changes nothing and draws no noise.
- Every value that's added lies within the bounds that were read for its field, and the sensitivity
  is their largest magnitude. So one value more or less moves a sum by at most the sensitivity.
- Each noisy sum or count is the exact one plus one new draw of noise, which is asked for with that
  sensitivity (1 for a count). The costs of a query's draws add up to what it's charged.

The compiler keeps the exact figures sealed in core/tally.stet, and won't let a Dataset be copied or
printed.

## What's only tested
- Reading the bounds from a type, and refusing a field that lacks one.
- Taking one value from each row, and clamping it to the *nearest* allowed value.
- That the noise has the Laplace distribution, and so the privacy guarantee as a whole.
- Turning the noisy figures into the numbers in a release, which includes a mean's division.

Overflow in the noise is checked at run time.
