// Follows a field of each numeric type from its declaration to a release.

import clock { FakeRandom }
import privacy { Dataset, Record }
import ./survey { Usd, lavish }

with Random = FakeRandom { seed: 7 }

type Points = distinct Int where -9 <= it <= 5
type Grade = u8 where 1 <= it <= 6
type Fine = Decimal(9)

data Numbers {
  int: Int where -900 <= it <= 800,
  i8: i8 where -128 <= it <= 127,
  i16: i16 where -32_768 <= it <= 32_767,
  i32: i32 where -100_000 <= it <= 200_000,
  i128: i128 where -70_000 <= it <= 50,
  u8: u8 where 0 <= it <= 255,
  u16: u16 where 0 <= it <= 65_535,
  u32: u32 where 0 <= it <= 100_000,
  u64: u64 where 0 <= it <= 300_000,
  f32: F32 where -2.5 <= it <= 1,
  f64: F64 where -1 <= it <= 0.75,
  usd: Usd where -0.5 <= it <= 99.99,
  fine: Fine where 0 <= it <= 0.000_000_500,
  points: Points,
  grade: Grade?,
  boxed: Box<Grade>,
  frozen: Frozen<Grade>,
}

fn one_person() -> Numbers {
  Numbers {
    int: -899,
    i8: -128,
    i16: -32_767,
    i32: 199_999,
    i128: -69_999,
    u8: 255,
    u16: 65_534,
    u32: 99_999,
    u64: 299_999,
    f32: -1.25,
    f64: 0.625,
    usd: 19.99,
    fine: 0.000_000_123,
    points: Points(-7),
    grade: 2,
    boxed: Box.of(Grade(3)),
    frozen: Frozen.of(Grade(4)),
  }
}

test "each type of number is released with its own value and sensitivity" {
  (field, value, sensitivity) = each(
    ("int", -899.0, 900.0),
    ("i8", -128.0, 128.0),
    ("i16", -32_767.0, 32_768.0),
    ("i32", 199_999.0, 200_000.0),
    ("i128", -69_999.0, 70_000.0),
    ("u8", 255.0, 255.0),
    ("u16", 65_534.0, 65_535.0),
    ("u32", 99_999.0, 100_000.0),
    ("u64", 299_999.0, 300_000.0),
    ("f32", -1.25, 2.5),
    ("f64", 0.625, 1.0),
    ("usd", 19.99, 99.99),
    ("fine", 1.23e-7, 5e-7),
    ("points", -7.0, 9.0),
    ("grade", 2.0, 6.0),
    ("boxed", 3.0, 6.0),
    ("frozen", 4.0, 6.0),
  )

  var survey = Dataset<Numbers>.new([one_person()], lavish)
  release = survey.mean(field, lavish)
  expect release.sum.sensitivity == sensitivity and release.count?.value == 1.0

  // A float's steps are so small that some noise is left.
  expect (release.sum.value - value).abs() <= if field is "f32" | "f64" { 1e-7 } else { 0.0 }
}

data Shift { length: Duration where 0s <= it <= 24h }

test "a Duration isn't a numeric field" {
  var survey = Dataset<Shift>.new([Shift { length: 8h }], 1)
  expect survey.sum("length", 1) fails :unknown_field("length")
}

data Age { age: Int where 18 <= it <= 120 }
data Raw<T> { age: T }

fn clamped<Row: Record>(take row: Row) -> F64 {
  var survey = Dataset<Age>.from_raw([row], lavish)
  survey.sum("age", lavish).value
}

test "a raw value that's too large for an Int is still clamped to the nearer bound" {
  expect clamped(Raw<u64> { age: u64.max_value() }) == 120.0
  expect clamped(Raw<i128> { age: i128(1) << 64 }) == 120.0
  expect clamped(Raw<i128> { age: -(i128(1) << 64) + 50 }) == 18.0
  expect clamped(Raw<F32> { age: -F32.infinity() }) == 18.0
}

test "a NaN is refused in a float of either size" {
  expect clamped(Raw<F32> { age: F32.nan() }) fails :not_a_number(0, "age")
  expect clamped(Raw<F64?> { age: F64.nan() }) fails :not_a_number(0, "age")
}
