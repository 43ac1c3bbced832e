// Follows a limit from a record's type to a sum. A refusal would stop the build, so the tests of
// those ask for the record's fields at run time.

import clock { FakeRandom }
import privacy { Dataset, Record }
import type_parts { Refused }
import ./survey { Usd, million }

with Random = FakeRandom { seed: 7 }

// Expects a refusal that names the field and quotes the condition, and goes on to give advice.
fn expect_refused<R: Record>(field: Str, condition: Str) {
  expect R.fields() fails Refused { message, .. }
    and message.starts_with("{field} may be limited by `{condition}`, which can't be read. ")
}

// Returns the sum of one raw row's field, and its sensitivity.
fn summed<R: Record, Row: Record>(take row: Row, field: Str) -> (F64, F64) {
  var survey = Dataset<R>.from_raw([row], 10_000_000)
  sum = survey.sum(field, million).sum
  (sum.value.round(), sum.sensitivity)
}

type Pay = Usd where 0 <= it <= 100_000
const cap = Usd(500)
const typed_cap: Usd = 500

data ByConstant { pay: Pay where it <= cap }
data ByConversion { pay: Pay where it <= Usd(500) }
data OnlyByConstant { pay: Usd where 0 <= it <= cap }
data ByTypedConstant { pay: Pay where it <= typed_cap }
data RawPay { pay: Usd }

test "a limit by a converted number is refused, and one by a typed constant is obeyed" {
  expect_refused<ByConstant>("ByConstant.pay", "it <= cap")
  expect_refused<ByConversion>("ByConversion.pay", "it <= Usd(500)")
  expect_refused<OnlyByConstant>("OnlyByConstant.pay", "0 <= it <= cap")
  expect summed<ByTypedConstant, RawPay>(RawPay { pay: 90_000 }, "pay") == (500.0, 500.0)
}

fn five_days() -> Int { 5 * 8 }

const full_time: F64 = 40.0
const renamed = full_time
const worked_out = five_days()
const most: Usd = 40

type FloatHours = F64 where 0 <= it <= 168
type WholeHours = Int where 0 <= it <= 168
type Change = Usd where -1000 <= it <= 1000

data Renamed { hours: FloatHours where it <= renamed }
data WorkedOut { hours: WholeHours where it <= worked_out }
data Mirrored { change: Change where -most <= it <= most }

test "a limit by a constant that's worked out is refused" {
  expect_refused<Renamed>("Renamed.hours", "it <= renamed")
  expect_refused<WorkedOut>("WorkedOut.hours", "it <= worked_out")
  expect_refused<Mirrored>("Mirrored.change", "-most <= it <= most")
}

type Age = Int where 0 <= it <= 120
type Hours = Int where 0 <= it <= 80

data Person { age: Age, hours: Hours }
type Child = Person where it.age <= 17
data NotNine { age: Age where 0 <= it <= 17 and it != 9, hours: Hours }
data Joined { age: Age, hours: Hours } where age <= 17 and hours <= 20
data Listed { age: Age, hours: Hours } where age <= 17, hours <= 20

fn age_and_hours<R: Record>() -> List<(F64, F64)> {
  ["age", "hours"].map(field => summed<R, Person>(Person { age: 100, hours: 70 }, field))
}

test "a limit that narrows a record, or is joined to another condition, is refused" {
  expect_refused<Child>("Person.age", "it.age <= 17")
  expect_refused<NotNine>("NotNine.age", "0 <= it <= 17 and it != 9")
  expect_refused<Joined>("Joined.age", "age <= 17 and hours <= 20")
}

test "limits with commas between them are obeyed" {
  expect age_and_hours<Listed>() == [(17.0, 17.0), (20.0, 20.0)]
}

data Compared { age: Age, hours: Hours } where hours <= age
data Not99 { age: Age, hours: Hours } where age != 99
type Narrowed = Person where it.hours <= it.age, it.age != 99

test "comparing two fields, or ruling out one value, is ignored" {
  expect age_and_hours<Compared>() == [(100.0, 120.0), (70.0, 80.0)]
  expect age_and_hours<Not99>() == [(100.0, 120.0), (70.0, 80.0)]
  expect age_and_hours<Narrowed>() == [(100.0, 120.0), (70.0, 80.0)]
}

data Uncapped { pay: Pay }
data CappedRow { pay: Usd where it <= cap }

test "a condition on the raw rows is ignored" {
  expect summed<Uncapped, CappedRow>(CappedRow { pay: 400 }, "pay") == (400.0, 100_000.0)
  expect summed<Person, Child>(Person { age: 9, hours: 0 }, "age") == (9.0, 120.0)
}

type SmallPay = Usd where 0 <= it <= 100

data Loose { pay: SmallPay where it <= Usd(500) }
data LooseFirst { pay: SmallPay where it <= Usd(500), visits: Int where it >= 0 }
data UnboundedFirst { visits: Int where it >= 0, pay: SmallPay where it <= Usd(500) }

test "a limit that can't be read is refused even if another bound is tighter" {
  expect_refused<Loose>("Loose.pay", "it <= Usd(500)")
}

fn refusal<R: Record>() -> Text {
  _ = R.fields() catch refused { return refused.message }
  "accepted"
}

test "a refusal names the first field that has a problem, of whichever kind" {
  expect_refused<LooseFirst>("LooseFirst.pay", "it <= Usd(500)")
  expect refusal<UnboundedFirst>().starts_with("UnboundedFirst.visits has no upper bound. ")
}

const highest = 99.9

data ByNumber { x: F64 } where 0 <= x <= 99.9
data ByName { x: F64 } where 0 <= x <= highest
data WithAt { x: F64 } where 0 <= @x <= 99.9
data WithSelf { x: F64 } where 0 <= @x <= 99.9
data RawX { x: F64 = 0.0 }

fn sensitivity<R: Record>() -> F64 { summed<R, RawX>(RawX {}, "x").1 }

test "a constant raises a float's sensitivity, and `@x` and `self.x` are taken to name one" {
  expect sensitivity<ByNumber>() == 99.9
  expect sensitivity<ByName>() == 99.9000015258789
  expect sensitivity<WithAt>() == 99.9000015258789
  expect sensitivity<WithSelf>() == 99.9000015258789
}
