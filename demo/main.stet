// Publishes figures from a made-up survey of 5,000 people, until the budget runs out.

import privacy { Dataset, Release, Statistic }
import random

// What the analyst declares.
data Response { age: Int where 0 <= it <= 120, weekly_hours: F64 where 0 <= it <= 80 }

// What was typed in. People who don't work left their hours blank.
data Form { age: Int, weekly_hours: F64? }

fn made_up_forms() -> List<Form> {
  var rng = random.new(1)
  var forms = List.filled_by(4999, _ => {
    age = rng.between(18, 90)
    Form { age, weekly_hours: if age < 67 { 36.0 + 8.0 * rng.normal() } else { none } }
  })

  forms.push(Form { age: 1984, weekly_hours: 400.0 })  // This counts as 120 years and 80 hours.
  forms
}

fn describe(release: Release) -> Text {
  "{release.statistic} of {release.field}: {release.value.to_fixed(1)}"
}

fn main() {
  var survey = Dataset<Response>.from_raw(made_up_forms(), budget: 1.0)

  queries = [
    (Statistic.mean, "age"),
    (Statistic.mean, "weekly_hours"),
    (Statistic.sum, "weekly_hours"),
    (Statistic.sum, "age"),
  ]

  for (statistic, field) in queries {
    release = survey.release(statistic, field, cost: 0.3) catch refusal {
      Console.print("{statistic} of {field}: refused, as {refusal}")
      continue
    }

    Console.print(describe(release))
  }

  Console.print("\nLedger")
  for entry in survey.ledger {
    match entry {
      :release(release) => Console.print("  {release.cost}  {describe(release)}")
      :count(count) => Console.print("  {count.cost}  count: {count.value}")
      :table(answered) => Console.print("  {answered.cost}  table of {answered.query}")
    }
  }

  Console.print("  {survey.spent()}  spent of {survey.total()}")
}
