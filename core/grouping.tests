import ./schema { keys_of }

type Region = north | south | blank

data Person {
  name: Text,
  region: Region?,
  smokes: Bool,
  age: Int where 0 <= it <= 120,
  hours: F64 where 0 <= it <= 80,
}

fn by(field: Str, cuts: [F64] = []) -> Grouping { Grouping { field, cuts } }

fn layout_of(groupings: [Grouping]) -> Layout { Layout.new(keys_of<Person, Person>, groupings) }

fn labels(groupings: [Grouping]) -> List<Text> {
  layout = layout_of(groupings)
  List.filled_by(layout.cell_count(), cell => {
    layout.groups_of(cell).map(group => "{group}").join(", ")
  })
}

test "a choice's groups are its cases, and then blanks, which no case is taken for" {
  expect labels([by("smokes")]) == ["false", "true"]
  expect labels([by("region")]) == ["north", "south", "blank", "(blank)"]
}

test "cuts make bands, even outside the bounds" {
  expect labels([by("age", [18.0, 65.0])]) == ["under 18", "18 to under 65", "65 and over"]
  expect labels([by("age", [-0.5])]) == ["under -0.5", "-0.5 and over"]
}

test "the first grouping changes slowest" {
  expect labels([by("smokes"), by("age", [18.0, 65.0])]) == [
    "false, under 18",
    "false, 18 to under 65",
    "false, 65 and over",
    "true, under 18",
    "true, 18 to under 65",
    "true, 65 and over",
  ]
}

fn refusal(groupings: [Grouping]) -> Text {
  _ = layout_of(groupings) catch problem { return "{problem}" }
  "accepted"
}

test "a bad grouping is refused, whether it's first or second" {
  not_finite = each(F64.nan(), F64.infinity(), -F64.infinity())
  (bad, message) = each(
    (by("name"), "there's no numeric, true-or-false or choice field named name"),
    (by("height", [1.0]), "there's no numeric, true-or-false or choice field named height"),
    (by("region", [1.0]), "region isn't numeric, so it can't have cuts"),
    (by("age"), "age is numeric, so it needs at least one cut"),
    (by("age", [not_finite]), "the cuts for age have to be finite"),
    (by("age", [1.0, not_finite, 3.0]), "the cuts for age have to be finite"),
    (by("age", [65.0, 18.0]), "the cuts for age have to be strictly rising"),
    (by("age", [1.0, 18.0, 18.0]), "the cuts for age have to be strictly rising"),
    (by("age", [-0.0, 0.0]), "the cuts for age have to be strictly rising"),
  )

  expect refusal([bad]) == message
  expect refusal([bad, by("smokes")]) == message and refusal([by("smokes"), bad]) == message
}

test "a table has one grouping, or two on different fields" {
  expect refusal([]) == "a table needs one or two groupings, but this has 0"
  expect layout_of([by("region"), by("smokes"), by("age", [18.0])]) fails :not_one_or_two(3)
  expect refusal([by("region"), by("region")]) == "both groupings are by region"
  expect layout_of([by("age", [18.0]), by("age", [65.0])]) fails :repeated("age")
}

data Typed { region: Text, age: Int, hours: F64 }

test "a choice that the raw rows don't have is refused" {
  expect Layout.new(keys_of<Person, Typed>, [by("region")]) fails :not_in_rows("region")
  expect "{GroupingError.not_in_rows("region")}"
    == "the raw rows have no field named region with the record's type"
}

test "a pair of values goes to the cell that names its groups" {
  (region, region_label) = each((some(0.0), "north"), (some(2.0), "blank"), (none, "(blank)"))
  (age, age_label) = each((17.0, "under 18"), (18.0, "18 to under 65"), (65.0, "65 and over"))
  groupings = [by("region"), by("age", [18.0, 65.0])]
  cell = layout_of(groupings).cell_of(region, age) else panic("it has a cell")
  expect labels(groupings)[cell] == "{region_label}, {age_label}"
}
