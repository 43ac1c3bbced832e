// tests/bands.tests follows values to their bands through a dataset's tables.

import random
import ./ranges { End }
import ./schema { keys_of }
import ./value { Value }

test "a cut goes to the first step at or above its digits" {
  expect first_step_from(19.99, 2) == 1999 and first_step_from(19.991, 2) == 2000
  expect first_step_from(-19.99, 2) == -1999 and first_step_from(-19.999, 2) == -1999
  expect first_step_from(4.614779553, 18) == 4_614_779_553_000_000_000
  expect first_step_from(1_234_567_890_123_450_000.0, 0) == 1_234_567_890_123_450_000
  expect first_step_from(F64(1 << 62), 0) == 1 << 62
}

test "the smallest cut goes to the first step, and the largest is past any bound" {
  places = each(u8(0), 18)
  expect first_step_from(5e-324, places) == 1
  expect first_step_from(each(-5e-324, -0.0, 0.0), places) == 0
  expect first_step_from(F64.max_value(), places) > Int.max_value()
  expect first_step_from(-F64.max_value(), places) < Int.min_value()
}

data One<T> { x: T }

// Returns the position of a raw value's band.
fn band<Declared: Value + Owned, Raw: Value + Owned>(value: Raw, cuts: [F64]) -> Int? {
  :number(scale) = keys_of<One<Declared>, One<Raw>>["x"].kind else panic("it's a type of number")
  Bands.new(scale, cuts).position_of(try value.number())
}

type Age = Int where 0 <= it <= 120
type Hours = F64 where 0 <= it <= 80
type Usd = Decimal(2)
type Price = Usd where -1000 <= it <= 1000

test "a value is banded after it's clamped and rounded" {
  expect band<Age, F64>(each(1984.0, F64.infinity()), [120.0, 121.0]) == 1
  expect band<Age, F64>(-5.0, [-1.0, 0.0, 1.0]) == 2
  expect band<Age, F64>(17.6, [18.0]) == 1 and band<Age, F64>(17.4, [17.4]) == 0
  expect band<Hours, F64>(each(400.0, F64.infinity()), [80.0, 80.0.nextafter(81.0)]) == 1
  expect band<Hours, F64>(-400.0, [-1.0, 0.0, 1e-300]) == 2
}

test "a cut between two steps isn't rounded" {
  expect band<Age, Int>(17, [17.0, 17.1, 17.9]) == 1
  expect band<Price, Usd>(19.99, [19.989, 19.99, 19.991]) == 2
  expect band<Hours, F64>(20.0, [20.0, 20.0.nextafter(21.0)]) == 1
}

type Hundredths = Int where -8000 <= it <= 2490

// The upper bound is the nearer to zero, so it isn't a whole number of steps.
type Chill = F64 where -80 <= it <= 24.9
type SingleChill = F32 where -80 <= it <= 24.9

test "a value that equals a cut belongs above it, in any type" (hundredths: Hundredths) {
  cut = F64.from_decimal(hundredths, -2)
  cuts = [cut - 0.001, cut, cut + 0.001]
  expect band<Price, Usd>(Usd.units(hundredths), cuts) == 2
  expect band<Chill, F64>(cut, cuts) == 2 and band<Chill, F32>(F32(cut), cuts) == 2
  expect band<SingleChill, F64>(cut, cuts) == 2 and band<SingleChill, F32>(F32(cut), cuts) == 2
}

test "a float that's clamped to a bound is above a cut at that bound" {
  expect band<Chill, F64>(each(24.9, 400.0), [24.9, 24.900001]) == 1
  expect band<SingleChill, F64>(each(24.9, 400.0), [24.9, 24.90001]) == 1
}

// A number as someone would write it, which is a whole number of a type's last places.
data Written { units: Int, places: Int }

fn Written.number(self) -> F64 { F64.from_decimal(@units, -@places) }

// Draws a number with up to this many significant digits, of any size that a Decimal can hold.
fn draw(edit rng: random.Rng, most_digits: Int, places: Int) -> Written {
  digits = 1 + rng.below(most_digits)
  size = rng.below(Int(10).pow(digits)) * Int(10).pow(rng.below(19 - digits))
  Written { units: if rng.below(4) == 0 { -size } else { size }, places }
}

data Bound { at: Written, is_open: Bool = false }

fn Bound.words(self) -> Text { "{@at.units}e-{@at.places}" }

// The type that a field's values are loaded from.
type Loaded = as_f64 | as_f32

// Returns the scale of a field of this type, if its bounds allow any value.
fn scale_of<T: Value>(low: Bound, high: Bound, loaded: Loaded) -> Scale? {
  (low_words, high_words) = (low.words(), high.words())
  range = Range {
    low: End { words: low_words, whole: none, is_open: low.is_open },
    high: End { words: high_words, whole: none, is_open: high.is_open },
  }

  bounds = try (T.bounds([range]) catch :no_values { none })
  top = top_of(bounds, [range], T.form())
  Scale { bounds, top, is_f32: loaded is :as_f32 or T.form().is_f32 }
}

fn Loaded.raw(self, value: F64) -> F64 {
  if self is :as_f32 { F64(F32(value)) } else { value }
}

fn expect_within_bounds<T: Value>(seed: u64, places: Int) {
  var rng = random.new(seed)
  for _ in 0..200 {
    (a, b) = (draw(edit rng, 15, places), draw(edit rng, 15, places))
    if a == b { continue }

    low = Bound { at: if a.units < b.units { a } else { b }, is_open: rng.below(2) == 0 }
    high = Bound { at: if a.units < b.units { b } else { a }, is_open: rng.below(2) == 0 }
    loaded = Loaded.all[rng.below(2)]
    scale = scale_of<T>(low, high, loaded) else continue

    // The bounds allow nothing under the first cut, and nothing from the second one up.
    (least, limit) = (low.at.number(), high.at.number())
    most = if T.form().is_f32 { max(limit, F32(limit)) } else { limit }
    past = if high.is_open { limit } else { most.nextafter(1e99) }

    bands = Bands.new(scale, [least, past])
    for value in [-F64.infinity(), least, limit, past, F64.infinity()] {
      expect bands.position_of(loaded.raw(value)) == 1
    }
  }
}

type Whole = Decimal(0)
type Millionths = Decimal(6)
type Finest = Decimal(18)

test "nobody is counted in a band that a float's bounds rule out" (seed: u64) {
  places = each(1, 9, 18)
  expect_within_bounds<F64>(seed, places)
  expect_within_bounds<F32>(seed, places)
}

test "nobody is counted in a band that a Decimal's or a whole number's bounds rule out" (
  seed: u64,
) {
  expect_within_bounds<Whole>(seed, 0)
  expect_within_bounds<Usd>(seed, 2)
  expect_within_bounds<Millionths>(seed, 6)
  expect_within_bounds<Finest>(seed, 18)
}

// `read` gives the raw value that's written as a number.
fn expect_banded_as_written<T: Value>(
  seed: u64,
  places: Int,
  loaded: Loaded,
  read: fn(Written) -> F64,
) {
  digits = if loaded is :as_f32 or T.form().is_f32 { 6 } else { 15 }
  var rng = random.new(seed)
  for _ in 0..200 {
    value = draw(edit rng, digits, places)

    // The cuts are at the value and at the nearest numbers with as many digits.
    gap = Int(10).pow(max("{value.units.abs()}".size - digits, 0))
    under = Written { units: value.units - gap, places }
    over = Written { units: value.units + gap, places }
    cuts = [under.number(), value.number(), over.number()]

    for (low, high) in [(under, over), (value, over), (under, value), (value, value)] {
      scale =
        scale_of<T>(Bound { at: low }, Bound { at: high }, loaded) else panic("they're closed")
      expect Bands.new(scale, cuts).position_of(loaded.raw(read(value))) == 2
    }
  }
}

fn expect_decimal_banded_as_written<D: Decimal + Value>(seed: u64) {
  expect_banded_as_written<D>(seed, D.places, :as_f64, value => F64(D.units(value.units)))
  expect_banded_as_written<D>(seed, D.places, :as_f64, Written.number)
  expect_banded_as_written<D>(seed, D.places, :as_f32, Written.number)
}

test "a Decimal of up to 15 digits, or 6 from an F32, is banded as it's written" (seed: u64) {
  expect_decimal_banded_as_written<Whole>(seed)
  expect_decimal_banded_as_written<Usd>(seed)
  expect_decimal_banded_as_written<Millionths>(seed)
  expect_decimal_banded_as_written<Finest>(seed)
}

test "a float of up to 15 digits, or 6 with an F32, is banded as it's written" (seed: u64) {
  (places, loaded) = (each(1, 9, 18), each(Loaded.all))
  expect_banded_as_written<F64>(seed, places, loaded, Written.number)
  expect_banded_as_written<F32>(seed, places, loaded, Written.number)
  expect_banded_as_written<F64>(seed, 18, :as_f64, value => F64(Finest.units(value.units)))
}
