import clock { FakeRandom }
import privacy { Dataset, Epsilon, LoadError, QueryError }
import ./survey { Response, lavish, million, releases, three_people }

with Random = FakeRandom { seed: 7 }

test "a sum is centered on the exact sum" {
  var survey = three_people(lavish * 3)
  expect survey.sum("age", lavish).value == 195.0
  expect (survey.sum("hours", lavish).value - 117.75).abs() < 1e-5
  expect survey.sum("savings", lavish).value == -80.51
}

test "a sum's sensitivity and noise come from the field's bounds" {
  (field, exact, sensitivity) =
    each(("age", 195.0, 120.0), ("hours", 117.75, 80.0), ("savings", -80.51, 5000.0))
  var survey = three_people(5000)
  for _ in 0..10_000 { expect survey.sum(field, 0.5).sum.sensitivity == sensitivity }

  // Laplace noise is as far from zero, on average, as its scale.
  distance = releases(survey).sum(release => (release.value - exact).abs()) / 10_000.0
  expect 0.96 < distance / (sensitivity / 0.5) < 1.04
}

test "a sum of no records has noise too" {
  var survey = Dataset<Response>.new(List<Response>(), 1)
  expect survey.sum("hours", 1).value != 0.0
}

test "the ledger shows what each release spent" {
  var survey = three_people(1)
  ages = survey.sum("age", 0.25)
  hours = survey.sum("hours", 0.000001)

  expect releases(survey) == [ages, hours]
  expect ages.field == "age" and ages.cost == 0.25 and hours.cost == 0.000001
  expect survey.total() == 1 and survey.spent() == 0.250001 and survey.remaining() == 0.749999
}

test "the last millionth can be spent, and no more" {
  var survey = three_people(1)
  _ = survey.sum("age", 0.6)
  expect survey.sum("age", 0.400001) fails :over_budget(0.400001, 0.4)
  expect survey.sum("age", 0.4) succeeds
  expect survey.sum("age", 0.000001) fails :over_budget(0.000001, 0)
}

test "a refused query spends nothing, and draws no noise" {
  var survey = three_people(1)
  expect survey.sum("age", each(Epsilon(0), -1)) fails :cost_too_small(0.000001)
  expect survey.sum("age", Epsilon.units(Int.max_value())) fails :over_budget(_, 1)
  expect survey.sum("height", 1) fails :unknown_field("height")
  expect survey.sum("name", 1) fails :unknown_field("name")

  expect survey.remaining() == 1 and survey.ledger.is_empty()
  expect Random.below never called
}

test "a budget may be zero, but not negative" {
  expect three_people(0).remaining() == 0
  expect three_people(-0.000001) fails :negative_budget
}

test "a release prints as a line of the ledger" {
  var survey = three_people(lavish)
  expect "{survey.sum("age", lavish)}" == "sum of age: 195 (cost 1000000000.000000)"
}

test "each refusal says what was wrong" {
  expect "{QueryError.cost_too_small(0.000002)}" == "the query has to cost at least 0.000002"
  expect "{QueryError.unknown_field("height")}" == "there's no numeric field named height"
  expect "{LoadError.negative_budget}" == "the budget is negative"
  expect "{LoadError.not_a_number(3, "hours")}" == "hours isn't a number in the row at index 3"
}

type Tenths = Decimal(1)
type Finest = Decimal(18)

data Long {
  above: Int where 0 <= it <= 9_007_199_254_740_993,
  below: Int where -9_007_199_254_740_993 <= it <= 0,
  short: Tenths where 0 <= it <= 0.3,
  fine: Finest where 0 <= it <= 4.614779553,
  open: Finest where 0 <= it < 0.3,
}

test "a sum never shows a sensitivity that's under its bound" {
  (field, shown) = each(
    ("above", 9_007_199_254_740_994.0),
    ("below", 9_007_199_254_740_994.0),
    ("short", 0.3),
    ("fine", 4.614779553),
    ("open", 0.3),
  )

  var survey = Dataset<Long>.new(List<Long>(), 10_000_000)
  expect survey.sum(field, million).sum.sensitivity == shown
}
