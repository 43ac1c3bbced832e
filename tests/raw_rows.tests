import clock { FakeRandom }
import privacy { Dataset }
import ./residents { Resident, by, five_rows, values }
import ./survey { Person, Region, Response, lavish, million, three_smokers }

with Random = FakeRandom { seed: 7 }

// Its fields are in another order than Response's, and have other types.
data RawRow { id: Int = 0, savings: Int = 0, hours: F64 = 0.0, age: F64? = none }

test "values outside the bounds are clamped" {
  rows = [
    RawRow { age: 999.0, hours: F64.infinity(), savings: Int.min_value() },
    RawRow { age: -1.0, hours: -1e300, savings: 1001 },
    RawRow { age: 29.6, hours: 0.5, savings: 7 },
  ]

  var survey = Dataset<Response>.from_raw(rows, lavish * 3)
  expect survey.sum("age", lavish).value == 120.0 + 0.0 + 30.0
  expect (survey.sum("hours", lavish).value - 80.5).abs() < 1e-5
  expect survey.sum("savings", lavish).value == -5000.0 + 1000.0 + 7.0
}

test "a field that only the raw rows have can't be queried" {
  var survey = Dataset<Response>.from_raw([RawRow { id: 17 }], 1)
  expect survey.sum("id", 1) fails :unknown_field("id")
}

test "a NaN is refused when it's loaded" {
  rows = [RawRow {}, RawRow { hours: F64.nan() }]
  expect Dataset<Response>.from_raw(rows, 1) fails :not_a_number(1, "hours")
}

// Person declares age before hours, and has no weight.
data Measured { hours: F64 = 1.0, age: F64 = 1.0, weight: F64 = 1.0 }

test "a NaN is refused after a negative budget, and by the order of the record's fields" {
  rows = [Measured { hours: F64.nan() }, Measured { age: F64.nan() }]
  expect Dataset<Person>.from_raw(rows, 10_000_000) fails error
    and "{error}" == "age isn't a number in the row at index 1"
  expect Dataset<Person>.from_raw(rows, -1) fails error and "{error}" == "the budget is negative"
}

test "a NaN in a field that only the raw rows have is ignored" {
  expect Dataset<Person>.from_raw([Measured { weight: F64.nan() }], 10_000_000) succeeds
}

type Smoker = Person where it.smokes

test "a type that narrows a record loads that record's rows, and keeps all of its groups" {
  var survey = Dataset<Smoker>.from_raw(three_smokers, 10_000_000)
  expect "{survey.mean("hours", million)}" == "mean of hours: 20 (cost 1000000.000000)"

  ages = survey.tabulate(:sum("age"), [by("smokes")], million)
  expect ages.cells.map(cell => cell.value) == [0.0, 120.0]
}

test "raw rows that hold a choice as text still load" {
  var survey = Dataset<Resident>.from_raw(five_rows(Text("north"), Text("south")), 10_000_000)
  expect survey.sum("hours", million).value == 150.0
  expect values(survey.tabulate(:count, [by("smoker")], million)) == [2.0, 2.0, 1.0]
  expect survey.tabulate(:count, [by("region")], million) fails :not_in_rows("region")
}

test "another module's choice isn't the same type, even with the same name and cases" {
  var survey = Dataset<Resident>.from_raw(five_rows(Region.north, Region.south), 1)
  expect survey.tabulate(:count, [by("region")], 1) fails :not_in_rows("region")
}

test "a raw field that can't be read as its choice isn't read at all" {
  expect Dataset<Resident>.from_raw(five_rows(F64.nan(), 1.0), 1) succeeds
}

// Counts how often a sum of ages comes out above a threshold.
fn times_above(rows: [RawRow], threshold: F64) -> F64 {
  var survey = Dataset<Response>.from_raw(rows, 20_000), times = 0.0
  for _ in 0..20_000 {
    if survey.sum("age", 1).value > threshold { times += 1.0 }
  }

  times
}

test "even a wild outlier only makes an answer e times as likely, at a cost of one" {
  others = [RawRow { age: 30.0 }, RawRow { age: 50.0 }].list()
  everyone = others + [RawRow { age: 1e9 }]

  // This is the best test that an attacker has, so it should come close to e, which is 2.718.
  expect 2.55 < times_above(everyone, 200.0) / times_above(others, 200.0) < 2.9
}

data Saver { age: Int where 0 <= it <= 120, savings: Int where -5000 <= it <= 1000 }
data Answer { age: i16?, savings: i16 }

fn expect_plain_totals(rows: [Answer]) {
  ages = rows.filter_map(row => row.age).map(age => Int(age).clamp(0, 120))
  savings = rows.map(row => Int(row.savings).clamp(-5000, 1000))

  var survey = Dataset<Saver>.from_raw(rows, lavish * 2)
  for (field, values) in [("age", ages), ("savings", savings)] {
    release = survey.mean(field, lavish)
    expect release.sum.value == F64(values.sum()) and release.count?.value == F64(values.size)
  }
}

test "each field's totals are those of a plain list" (rows: List<Answer>) {
  expect_plain_totals(rows)
}

test "each row of a long survey counts exactly once" {
  expect_plain_totals(List.filled_by(70_000, index => Answer {
    age: if index % 7 == 0 { none } else { i16(index % 150) },
    savings: i16(index % 8000 - 6000),
  }))
}
