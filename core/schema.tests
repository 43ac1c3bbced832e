// Describes each numeric field as "name low..high".
fn described<R: Record>() -> List<Text> {
  fields_of<R, R>.map(field => {
    Bounds { low, high, grid, .. } = field.bounds
    "{field.name} {grid.to_number(F64(low))}..{grid.to_number(F64(high))}"
  })
}

fn refusal<R: Record>() -> Text {
  _ = R.fields() catch refused { return refused.message.cut_text(". ").0 }
  "accepted"
}

fn unread(field: Str, condition: Str) -> Text {
  "{field} may be limited by `{condition}`, which can't be read"
}

const oldest = 120

type Age = Int where 0 <= it <= oldest
type Adult = Age where it >= 18
type Usd = Decimal(2)
type Score = distinct Int where -5 < it, it < 0x10
type Region = north | south

data Styles {
  named: Age,
  narrowed: Adult,
  inline: u8 where 1 <= it <= 9,
  distinct: Score,
  optional: Age?,
  outer: Int,
  split: Int where it >= -3,
} where 0 <= outer <= 80, split <= 4, outer <= named

test "bounds are found wherever they're declared" {
  expect described<Styles>() == [
    "named 0..120", "narrowed 18..120", "inline 1..9", "distinct -4..15", "optional 0..120",
    "outer 0..80", "split -3..4",
  ]
}

data Fractions {
  pay: Usd where -1_000.50 <= it < 1e3,
  hours: F64 where 0 <= it <= 80.5,
  below_one: F64 where -1 <= it < 1,
  outer: F64,
  single: F32 where -0.1 <= it <= 0,
  large: F32 where 0 <= it <= 16_777_216,
} where -2 < outer < 2

test "decimals and floats keep their fractions" {
  expect described<Fractions>() == [
    "pay -1000.5..999.99",
    "hours 0..80.5",
    "below_one -1..0.9999999999999998",
    "outer -1.9999999999999998..1.9999999999999998",
    "single -0.10000000149011612..0",
    "large 0..16777216",
  ]
}

data Mixed { name: Text where it.size <= 9, region: Region, smokes: Bool, note: Text?, age: Age }

test "fields that aren't numeric need no bounds" { expect described<Mixed>() == ["age 0..120"] }

type WithId { id: Int, age: Age }

WithId is Record {
  may read
  skip id
}

test "a skipped field needs no bounds" { expect described<WithId>() == ["age 0..120"] }

data One<T> { age: Age, x: T }

type AtLeastZero = Int where it >= 0
type AtMostTen = F64 where it <= 10
type Small = Int where it.abs() <= 5
type OrUnknown = Int where 0 <= it <= 10 or it == 999
type Negated = Int where -10 <= -it <= 5
type Huge = u64 where 0 <= it <= 18_000_000_000_000_000_000

data Relative { limit: Age, used: Int } where 0 <= used, used <= limit

test "a field that lacks a bound is refused by name" {
  expect refusal<One<AtLeastZero>>() == "One.x has no upper bound"
  expect refusal<One<AtMostTen>>() == "One.x has no lower bound"
  expect refusal<One<Huge>>() == "One.x has a bound that's too large"
}

test "a condition that isn't a plain range isn't a bound" {
  expect refusal<One<Small>>() == unread("One.x", "it.abs() <= 5")
  expect refusal<One<OrUnknown>>() == unread("One.x", "0 <= it <= 10 or it == 999")
  expect refusal<One<Negated>>() == unread("One.x", "-10 <= -it <= 5")
  expect refusal<Relative>() == "Relative.used has no upper bound"
}

data Household { smokes: Bool, age: Age, child: One<Age>, pets: List<Text> }
  where not smokes or age <= 50, child.age <= 17, pets.size <= 3

test "a limit that's conditional, or is on something else, doesn't lower the sensitivity" {
  expect described<Household>() == ["age 0..120"]
}

type Child = Household where it.age <= 17

type Smoker = Household where it.smokes, it.child.age <= 1, it.pets.size <= 2

test "a limit that narrows the whole record is refused, and another condition there isn't" {
  expect refusal<Child>() == unread("Household.age", "it.age <= 17")
  expect described<Smoker>() == ["age 0..120"]
  expect keys<Smoker, Smoker>() == keys<Household, Household>()
}

type Resident = distinct Household
type Young = Resident where it.value.age <= 17

test "a type that only holds a record isn't one" {
  expect refusal<Young>() == "Resident only holds a record"
}

fn few() -> Int { 3 }

type Unqueried {
  id: Int where it <= few(),
  name: Text where it.size <= few(),
  shift: Duration where it <= 1h * few(),
  age: Age,
} where id <= few() and name.size <= few(), age <= id

Unqueried is Record {
  may read
  skip id
}

type Early = Unqueried where it.id <= 1

test "a limit on a field that's skipped or isn't numeric is ignored" {
  expect described<Unqueried>() == ["age 0..120"] and described<Early>() == ["age 0..120"]
}

test "no type of number gets by without bounds" {
  refusals = [
    refusal<One<Int>>(),
    refusal<One<i8>>(),
    refusal<One<i16>>(),
    refusal<One<i32>>(),
    refusal<One<i128>>(),
    refusal<One<u8>>(),
    refusal<One<u16>>(),
    refusal<One<u32>>(),
    refusal<One<u64>>(),
    refusal<One<F32>>(),
    refusal<One<F64>>(),
    refusal<One<Usd>>(),
    refusal<One<Int?>>(),
  ]

  expect refusals.all(message => message == "One.x has no bounds")
}

data Visits { visits: Size }

test "a count that's only declared as a Size is refused" {
  expect refusal<Visits>() == "Visits.visits has no upper bound"
}

// Returns true if a field of this type is refused for want of a bound, however the record holds it.
fn lacks_a_bound<T: Value + Owned>() -> Bool {
  refusals = [
    refusal<One<T>>(),
    refusal<One<T?>>(),
    refusal<One<Box<T>>>(),
    refusal<One<Frozen<T>>>(),
  ]

  refusals.all(message => message.starts_with("One.x has no ") and message.contains("bound"))
}

type Count = Size where it >= 1

test "what a type of number can hold is never taken for its bounds" {
  // These are all the integers and floats in the language and its prelude.
  expect lacks_a_bound<Int>() and lacks_a_bound<i128>()
  expect lacks_a_bound<i8>() and lacks_a_bound<i16>() and lacks_a_bound<i32>()
  expect lacks_a_bound<u8>() and lacks_a_bound<u16>() and lacks_a_bound<u32>()
  expect lacks_a_bound<u64>() and lacks_a_bound<Ascii>() and lacks_a_bound<WideInt>()
  expect lacks_a_bound<F32>() and lacks_a_bound<F64>() and lacks_a_bound<Usd>()
  expect lacks_a_bound<SafeInt>()
  expect lacks_a_bound<Size>() and lacks_a_bound<Count>()
}

data Counts { visits: Size where it <= 50, rooms: Count where it <= 9, change: SafeInt }
  where -3 <= change <= 3

test "the prelude's numbers take the bounds that they're given" {
  expect described<Counts>() == ["visits 0..50", "rooms 1..9", "change -3..3"]
}

test "a tuple is refused" {
  expect refusal<(Age, Age)>() == "A tuple has no field names to query by."
}

data RawAge { age: F64? }
data WrittenAge { age: Text }
data MisspelledAge { aeg: Int }

test "a raw row needs a number for each numeric field" {
  expect shared_fields<Mixed, RawAge>() == fields_of<Mixed, Mixed>
  expect shared_fields<Mixed, WrittenAge>() fails Refused {
    message: "WrittenAge has no numeric field named age.",
    ..,
  }

  expect shared_fields<Mixed, MisspelledAge>() fails Refused { .. }
}

const tenth: F32 = 0.1
const seven_tenths: F64 = 0.7
const odd: F64 = 16_777_217
const fortune: Usd = 99_999_999_999_999.99

data ByConstants {
  double: F64 where 0 <= it <= tenth,
  single: F32 where 0 <= it < seven_tenths,
  large: F32 where 0 <= it < odd,
  wealth: Usd where 0 <= it <= fortune,
}

fn Bounds.covers(self, number: F64) -> Bool { number.abs() <= @grid.to_number(F64(@sensitivity())) }

// The type accepts each of these.
const largest = ByConstants { double: tenth, single: 0.7, large: 16_777_216, wealth: fortune }
const by_constants = fields_of<ByConstants, ByConstants>.map(field => field.bounds)

expect by_constants[0].covers(largest.double)
expect by_constants[1].covers(largest.single)
expect by_constants[2].covers(largest.large)
expect by_constants[3].sensitivity() >= largest.wealth.units

const most = 99.9
const income = 99_999_999

data Precise {
  written: F64 where -1.5e-3 <= it <= 99.9,
  outer: F64,
  whole: F64 where 0 <= it <= income,
  narrowed: F64 where -1 <= it <= 0.5,
  below: Usd where 0 <= it < most,
  named: F64 where 0 <= it <= most,
} where outer >= 0 and outer <= 99.9, narrowed <= most

test "the sensitivity is only raised for a constant that may allow more than its digits do" {
  sensitivities = fields_of<Precise, Precise>.map(field => {
    field.bounds.grid.to_number(F64(field.bounds.sensitivity()))
  })

  expect sensitivities == [99.9, 99.9, 99_999_999.0, 1.0, 99.89, F64(F32(99.9))]
  expect described<Precise>().last() == "named 0..99.9"
}

// Describes each field that can group, with a ? if it has blanks.
fn keys<R: Record, Row: Record>() -> List<Text> {
  keys_of<R, Row>.map((name, key) => {
    kind = match key.kind {
      :number(scale) => if scale.is_f32 { "F32" } else { "number" }
      :choice(cases) => cases.join("|")
      :not_in_rows => "not in rows"
    }

    "{name} {kind}{if key.has_blanks { "?" } else { "" }}"
  })
}

table Plan | seats: Int {
  team     | 10
  free     | 1
}

type Job = unemployed | employed(hours: Int)
type Tree = leaf | branch(List<Tree>, Map<Text, Job>)

data Choices {
  name: Text,
  smokes: Bool,
  region: Region?,
  plan: Plan,
  age: Age?,
  job: Job,
  tree: Tree,
  visited: List<Region>,
  shift: Duration,
}

test "numbers, Bools and choices whose cases hold nothing can group" {
  expect keys<Choices, Choices>()
    == ["smokes false|true", "region north|south?", "plan team|free", "age number?"]
}

type Tagged { region: Region, is_test: Bool, id: Int }

Tagged is Record {
  may read
  skip is_test, id
}

data Untagged { region: Region, is_test: Bool }

test "a skipped field can't group, whichever type skips it" {
  expect keys<Tagged, Tagged>() == ["region north|south"]
  expect keys<Tagged, Untagged>() == ["region north|south"]
  expect keys<Untagged, Tagged>() == ["region north|south", "is_test not in rows"]
}

fn key_of<Declared: Value + Owned, Raw: Value + Owned>() -> Text {
  keys<One<Declared>, One<Raw>>()[1]
}

type Northern = Region where it == :north
type Home = distinct Region
type Pole = north | south

test "a choice is only read from a raw field of its own type" {
  expect key_of<Home, Home>() == "x north|south"
  expect key_of<Northern, Region>() == "x north|south"

  expect key_of<Region, Pole>() == "x not in rows"
  expect key_of<Region, Home>() == "x not in rows"
  expect key_of<Region, Text>() == "x not in rows"
  expect key_of<Bool, Int>() == "x not in rows"
  expect keys<One<Region>, RawAge>() == ["age number?", "x not in rows"]
}

test "the raw rows' type says whether there are blanks" {
  expect key_of<Bool, Bool?>() == "x false|true?"
  expect key_of<Bool?, Bool>() == "x false|true"
  expect key_of<Age, F64?>() == "x number?"
  expect key_of<Age?, F32>() == "x F32"
}

test "a raw choice isn't a number" {
  expect shared_fields<One<Age>, One<Bool>>() fails Refused { .. }
  expect shared_fields<One<Age>, One<Region>>() fails Refused { .. }
}
