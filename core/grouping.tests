import random
import ./bands { Scale, top_of }
import ./ranges { End, Range }
import ./schema { keys_of }
import ./value { Value }

type Region = north | south | blank

data Person {
  name: Text,
  region: Region?,
  smokes: Bool,
  age: Int where 0 <= it <= 120,
  hours: F64 where 0 <= it <= 80,
}

fn by(field: Str, cuts: [F64] = []) -> Grouping { Grouping { field, cuts } }

fn layout_of(groupings: [Grouping]) -> Layout { Layout.new(keys_of<Person, Person>, groupings) }

fn labels(groupings: [Grouping]) -> List<Text> {
  layout = layout_of(groupings)
  List.filled_by(layout.cell_count(), cell => {
    layout.groups_of(cell).map(group => "{group}").join(", ")
  })
}

test "a choice's groups are its cases, and then blanks, which no case is taken for" {
  expect labels([by("smokes")]) == ["false", "true"]
  expect labels([by("region")]) == ["north", "south", "blank", "(blank)"]
}

test "cuts make bands, even outside the bounds" {
  expect labels([by("age", [18.0, 65.0])]) == ["under 18", "18 to under 65", "65 and over"]
  expect labels([by("age", [-0.5])]) == ["under -0.5", "-0.5 and over"]
}

test "the first grouping changes slowest" {
  expect labels([by("smokes"), by("age", [18.0, 65.0])]) == [
    "false, under 18",
    "false, 18 to under 65",
    "false, 65 and over",
    "true, under 18",
    "true, 18 to under 65",
    "true, 65 and over",
  ]
}

fn refusal(groupings: [Grouping]) -> Text {
  _ = layout_of(groupings) catch problem { return "{problem}" }
  "accepted"
}

test "a bad grouping is refused, whether it's first or second" {
  not_finite = each(F64.nan(), F64.infinity(), -F64.infinity())
  (bad, message) = each(
    (by("name"), "there's no numeric, true-or-false or choice field named name"),
    (by("height", [1.0]), "there's no numeric, true-or-false or choice field named height"),
    (by("region", [1.0]), "region isn't numeric, so it can't have cuts"),
    (by("age"), "age is numeric, so it needs at least one cut"),
    (by("age", [not_finite]), "the cuts for age have to be finite"),
    (by("age", [1.0, not_finite, 3.0]), "the cuts for age have to be finite"),
    (by("age", [65.0, 18.0]), "the cuts for age have to be strictly rising"),
    (by("age", [1.0, 18.0, 18.0]), "the cuts for age have to be strictly rising"),
    (by("age", [-0.0, 0.0]), "the cuts for age have to be strictly rising"),
  )

  expect refusal([bad]) == message
  expect refusal([bad, by("smokes")]) == message and refusal([by("smokes"), bad]) == message
}

test "a table has one grouping, or two on different fields" {
  expect refusal([]) == "a table needs one or two groupings, but this has 0"
  expect layout_of([by("region"), by("smokes"), by("age", [18.0])]) fails :not_one_or_two(3)
  expect refusal([by("region"), by("region")]) == "both groupings are by region"
  expect layout_of([by("age", [18.0]), by("age", [65.0])]) fails :repeated("age")
}

data Typed { region: Text, age: Int, hours: F64 }

test "a choice that the raw rows don't have is refused" {
  expect Layout.new(keys_of<Person, Typed>, [by("region")]) fails :not_in_rows("region")
  expect "{GroupingError.not_in_rows("region")}"
    == "the raw rows have no field named region with the record's type"
}

test "a pair of values goes to the cell that names its groups" {
  (region, region_label) = each((some(0.0), "north"), (some(2.0), "blank"), (none, "(blank)"))
  (age, age_label) = each((17.0, "under 18"), (18.0, "18 to under 65"), (65.0, "65 and over"))
  groupings = [by("region"), by("age", [18.0, 65.0])]
  cell = layout_of(groupings).cell_of(region, age) else panic("it has a cell")
  expect labels(groupings)[cell] == "{region_label}, {age_label}"
}

data One<T> { x: T }

// Returns the position of a raw value's band.
fn band<Declared: Value + Owned, Raw: Value + Owned>(value: Raw, cuts: [F64]) -> Int? {
  Layout.new(keys_of<One<Declared>, One<Raw>>, [by("x", cuts)]).cell_of(value.number(), none)
}

type Age = Int where 0 <= it <= 120
type Hours = F64 where 0 <= it <= 80
type Usd = Decimal(2)
type Price = Usd where -1000 <= it <= 1000

test "a value is banded after it's clamped and rounded" {
  expect band<Age, F64>(each(1984.0, F64.infinity()), [120.0, 121.0]) == 1
  expect band<Age, F64>(-5.0, [-1.0, 0.0, 1.0]) == 2
  expect band<Age, F64>(17.6, [18.0]) == 1 and band<Age, F64>(17.4, [17.4]) == 0
  expect band<Hours, F64>(each(400.0, F64.infinity()), [80.0, 80.0.nextafter(81.0)]) == 1
  expect band<Hours, F64>(-400.0, [-1.0, 0.0, 1e-300]) == 2
}

test "a cut between two steps isn't rounded" {
  expect band<Age, Int>(17, [17.0, 17.1, 17.9]) == 1
  expect band<Price, Usd>(19.99, [19.989, 19.99, 19.991]) == 2
  expect band<Hours, F64>(20.0, [20.0, 20.0.nextafter(21.0)]) == 1
}

type Hundredths = Int where -8000 <= it <= 2490

// The upper bound is the nearer to zero, so it isn't a whole number of steps.
type Chill = F64 where -80 <= it <= 24.9
type SingleChill = F32 where -80 <= it <= 24.9

test "a value that equals a cut belongs above it, in any type" (hundredths: Hundredths) {
  cut = F64.from_decimal(hundredths, -2)
  cuts = [cut - 0.001, cut, cut + 0.001]
  expect band<Price, Usd>(Usd.units(hundredths), cuts) == 2
  expect band<Chill, F64>(cut, cuts) == 2 and band<Chill, F32>(F32(cut), cuts) == 2
  expect band<SingleChill, F64>(cut, cuts) == 2 and band<SingleChill, F32>(F32(cut), cuts) == 2
}

test "a float that's clamped to a bound is above a cut at that bound" {
  expect band<Chill, F64>(each(24.9, 400.0), [24.9, 24.900001]) == 1
  expect band<SingleChill, F64>(each(24.9, 400.0), [24.9, 24.90001]) == 1
}

// A number as someone would write it, which is a whole number of a type's last places.
data Written { units: Int, places: Int }

fn Written.number(self) -> F64 { F64.from_decimal(@units, -@places) }

// Draws a number with up to this many significant digits, of any size that a Decimal can hold.
fn draw(edit rng: random.Rng, most_digits: Int, places: Int) -> Written {
  digits = 1 + rng.below(most_digits)
  size = rng.below(Int(10).pow(digits)) * Int(10).pow(rng.below(19 - digits))
  Written { units: if rng.below(4) == 0 { -size } else { size }, places }
}

// Returns the position of a value's band, in a field with these bounds, if they allow any value.
fn band_within<T: Value>(
  low: (Written, Bool),
  high: (Written, Bool),
  is_raw_f32: Bool,
  value: F64,
  cuts: [F64],
) -> Int? {
  (low_words, high_words) = ("{low.0.units}e-{low.0.places}", "{high.0.units}e-{high.0.places}")
  range = Range {
    low: End { words: low_words, whole: none, is_open: low.1 },
    high: End { words: high_words, whole: none, is_open: high.1 },
  }

  bounds = try (T.bounds([range]) catch :no_values { none })
  top = top_of(bounds, [range], T.form())
  scale = Scale { bounds, top, is_f32: is_raw_f32 or T.form().is_f32 }
  key = Key { kind: :number(scale), has_blanks: false }
  raw = if is_raw_f32 { F64(F32(value)) } else { value }
  Layout.new(Map.of_pairs([("x", key)]), [by("x", cuts)]).cell_of(raw, none)
}

fn expect_within_bounds<T: Value>(seed: u64, places: Int) {
  var rng = random.new(seed)
  for _ in 0..200 {
    (a, b) = (draw(edit rng, 15, places), draw(edit rng, 15, places))
    (low, high) = if a.units < b.units { (a, b) } else { (b, a) }
    if a == b { continue }

    // The bounds allow nothing under the first cut, and nothing from the second one up.
    (is_low_open, is_high_open, is_raw_f32) =
      (rng.below(2) == 0, rng.below(2) == 0, rng.below(2) == 0)
    most = if T.form().is_f32 { max(high.number(), F32(high.number())) } else { high.number() }
    cuts = [low.number(), if is_high_open { high.number() } else { most.nextafter(1e99) }]

    for value in [-F64.infinity(), low.number(), high.number(), cuts[1], F64.infinity()] {
      found = band_within<T>((low, is_low_open), (high, is_high_open), is_raw_f32, value, cuts)
      expect (found else 1) == 1
    }
  }
}

type Whole = Decimal(0)
type Millionths = Decimal(6)
type Finest = Decimal(18)

test "nobody is counted in a band that a float's bounds rule out" (seed: u64) {
  places = each(1, 9, 18)
  expect_within_bounds<F64>(seed, places)
  expect_within_bounds<F32>(seed, places)
}

test "nor in one that a Decimal's or a whole number's do" (seed: u64) {
  expect_within_bounds<Whole>(seed, 0)
  expect_within_bounds<Usd>(seed, 2)
  expect_within_bounds<Millionths>(seed, 6)
  expect_within_bounds<Finest>(seed, 18)
}

// `read` gives the raw value that's written as a number, which has up to this many digits.
fn expect_banded_as_written<T: Value>(
  seed: u64,
  places: Int,
  digits: Int,
  is_raw_f32: Bool,
  read: fn(Written) -> F64,
) {
  var rng = random.new(seed)
  for _ in 0..200 {
    value = draw(edit rng, digits, places)

    // The cuts are at the value and at the nearest numbers with as many digits.
    gap = Int(10).pow(max("{value.units.abs()}".size - digits, 0))
    near = [-gap, 0, gap].map(by => Written { units: value.units + by, places })
    cuts = near.map(Written.number)

    for (low, high) in [(near[0], near[2]), (value, near[2]), (near[0], value), (value, value)] {
      expect band_within<T>((low, false), (high, false), is_raw_f32, read(value), cuts) == 2
    }
  }
}

fn expect_decimal_banded_as_written<D: Decimal + Value>(seed: u64) {
  expect_banded_as_written<D>(seed, D.places, 15, false, value => F64(D.units(value.units)))
  expect_banded_as_written<D>(seed, D.places, 15, false, Written.number)
  expect_banded_as_written<D>(seed, D.places, 6, true, Written.number)
}

test "a Decimal of up to 15 digits, or 6 from an F32, is banded as it's written" (seed: u64) {
  expect_decimal_banded_as_written<Whole>(seed)
  expect_decimal_banded_as_written<Usd>(seed)
  expect_decimal_banded_as_written<Millionths>(seed)
  expect_decimal_banded_as_written<Finest>(seed)
}

test "and so is a float" (seed: u64) {
  (places, is_raw_f32) = (each(1, 9, 18), each(false, true))
  expect_banded_as_written<F64>(
    seed,
    places,
    if is_raw_f32 { 6 } else { 15 },
    is_raw_f32,
    Written.number,
  )
  expect_banded_as_written<F32>(seed, places, 6, is_raw_f32, Written.number)
  expect_banded_as_written<F64>(seed, 18, 15, false, value => F64(Finest.units(value.units)))
}
