import clock { FakeRandom }
import privacy { Dataset, Epsilon, Grouping, Measurement, Release }
import ./survey { Response, lavish, million, releases, three_people }

with Random = FakeRandom { seed: 7 }

fn count_in(release: Release) -> Measurement { release.count else panic("a mean has a count") }

test "a mean is centered on the exact mean" {
  var survey = three_people(lavish * 2)
  expect survey.mean("age", lavish).value == 65.0
  expect (survey.mean("hours", lavish).value - 39.25).abs() < 1e-5
}

test "someone who didn't answer isn't counted" {
  var survey = three_people(lavish)
  release = survey.mean("savings", lavish)
  expect count_in(release).value == 2.0 and release.value == -40.255
}

test "a mean is its noisy sum over its noisy count" {
  responses = List.filled(1000, Response { age: 40, hours: 20.0 })
  var survey = Dataset<Response>.new(responses, 1)
  release = survey.mean("age", 0.02)
  expect release.sum.value != 40_000.0 and count_in(release).value != 1000.0
  expect release.value == release.sum.value / count_in(release).value
}

test "the cost is split in half, and an odd millionth goes to the sum" {
  var survey = three_people(1)
  release = survey.mean("age", 0.500001)
  expect release.sum.cost == 0.250001 and count_in(release).cost == 0.25
  expect release.statistic == :mean and release.cost == 0.500001
  expect survey.spent() == 0.500001 and releases(survey) == [release]
}

test "the sum and the count each get the noise that half of the cost buys" {
  var survey = three_people(1000)
  for _ in 0..10_000 { _ = survey.mean("age", 0.1) }

  sum_distance = releases(survey).sum(release => (release.sum.value - 195.0).abs()) / 10_000.0
  count_distance = releases(survey).sum(release => (count_in(release).value - 3.0).abs()) / 10_000.0
  expect 0.96 < sum_distance / (120.0 / 0.05) < 1.04
  expect 0.96 < count_distance / (1.0 / 0.05) < 1.04
}

test "a mean of no records is still answered, and within the bounds" {
  var survey = Dataset<Response>.new(List<Response>(), 1000)
  for _ in 0..1000 { expect -5000.0 <= survey.mean("savings", 1).value <= 1000.0 }
  expect releases(survey).any(release => count_in(release).value == 0.0)
  expect releases(survey).any(release => count_in(release).value < 0.0)
}

test "however wild the noise, a mean is worked out from the figures that it shows" {
  (field, low, high) = each(("age", 0.0, 120.0), ("hours", 0.0, 80.0), ("savings", -5000.0, 1000.0))
  var survey = three_people(1000)
  for _ in 0..1000 {
    release = survey.mean(field, 1)
    count = count_in(release).value
    quotient = if count >= 1.0 { release.sum.value / count } else { release.sum.value }
    expect release.value == min(max(quotient, low), high)
  }

  // The noise took the mean past both bounds, and left a count below 1 with a sum between them.
  expect releases(survey).any(release => release.value == low)
  expect releases(survey).any(release => release.value == high)
  expect releases(survey)
    .any(release => count_in(release).value < 1.0 and low < release.value < high)
}

test "a mean's release names its field, and the sensitivity of each figure" {
  (field, sensitivity) = each(("age", 120.0), ("hours", 80.0), ("savings", 5000.0))
  var survey = three_people(1)
  release = survey.mean(field, 1)
  expect release.field == field and releases(survey) == [release]
  expect release.sum.sensitivity == sensitivity and count_in(release).sensitivity == 1.0
}

test "a mean that's refused spends neither half" {
  var survey = three_people(1)
  expect survey.mean("age", 1.5) fails :over_budget(1.5, 1)
  expect survey.mean("age", 0.000001) fails :cost_too_small(0.000002)
  expect survey.mean("height", 1) fails :unknown_field("height")

  expect survey.remaining() == 1 and survey.ledger.is_empty()
  expect Random.below never called
  expect survey.mean("age", 0.000002) succeeds
}

data Extremes {
  huge: F64 where 1e307 <= it <= 1.7e308,
  tiny: F64 where -1e-320 <= it <= -5e-324,
  fixed: Int where 7 <= it <= 7,
  zero: F64 where 0 <= it <= 0,
}

test "a mean stays within even the most extreme bounds" (people: u8) {
  record = Extremes { huge: 1.7e308, tiny: -1e-320, fixed: 7, zero: 0.0 }
  var survey = Dataset<Extremes>.new(List.filled(people, record), 10)
  for cost in [Epsilon(0.000002), 1] {
    expect 1e307 <= survey.mean("huge", cost).value <= 1.7e308
    expect -1e-320 <= survey.mean("tiny", cost).value <= -5e-324
    expect survey.mean("fixed", cost).value == 7.0
    expect survey.mean("zero", cost).value == 0.0
  }
}

data Huge { x: F64 where 0 <= it <= 1e308, is_counted: Bool = true }

test "a mean is right even if its sum is too large to show" {
  var survey = Dataset<Huge>.new([1e308, 1e308, 0.0, 0.0].map(x => Huge { x }), 10_000_000)
  expect 0.99 < survey.mean("x", million).value / 5e307 < 1.01

  cells = survey.tabulate(:mean("x"), [Grouping { field: "is_counted" }], million).cells
  expect cells[1].value is some(mean) and 0.99 < mean / 5e307 < 1.01
}

data Scaled {
  huge: F64 where -1.7e308 <= it <= 1.7e308,
  ordinary: F64 where -1.7 <= it <= 1.7,
  tiny: F64 where -1.7e-308 <= it <= 1.7e-308,
  is_counted: Bool = true,
}

type Percent = Int where -100 <= it <= 100

test "a mean is the values' own, whatever their size and sign" (
  first: Percent,
  rest: List<Percent>,
) {
  (field, bound) = each(("huge", 1.7e308), ("ordinary", 1.7), ("tiny", 1.7e-308))
  shares = (rest + [first]).map(percent => F64(percent) / 100.0)
  rows = shares.map(share => {
    Scaled { huge: share * 1.7e308, ordinary: share * 1.7, tiny: share * 1.7e-308 }
  })

  var survey = Dataset<Scaled>.new(rows, lavish * 3)
  by = [Grouping { field: "is_counted" }]
  means = [
    some(survey.mean(field, lavish).value),
    survey.tabulate(:mean(field), by, lavish).cells[1].value,
    survey.tabulate_with_minimum(:mean(field), by, lavish, 1).cells[1].value,
  ]

  for found in means {
    expect found is some(mean) and (mean / bound - shares.sum() / F64(shares.size)).abs() < 1e-6
  }
}
