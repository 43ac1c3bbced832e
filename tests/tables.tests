// The cases that the owner gave for counts and tables.

import clock { FakeRandom }
import privacy {
  Cell, Dataset, Entry, Epsilon, Grouping, GroupingError, Measurement, MinimumTooSmall, Query,
  Table,
}
import ./survey as elsewhere

with Random = FakeRandom { seed: 7 }

type Region = north | south | east
type Hours = Int where 0 <= it <= 80

data Person {
  region: Region,
  smoker: Bool?,
  age: Int where 0 <= it <= 120,
  hours: Hours?,
  name: Text,
}

data Row<R> { region: R, smoker: Bool?, age: Int, hours: Int?, name: Text = "" }

fn rows<R: Copy + Owned>(north: R, south: R) -> List<Row<R>> {
  [
    Row { region: north, smoker: true, age: 17, hours: 10 },
    Row { region: north, smoker: false, age: 18, hours: 40 },
    Row { region: north, smoker: none, age: 64, hours: none },
    Row { region: south, smoker: true, age: 65, hours: 400 },
    Row { region: south, smoker: false, age: 1984, hours: 20 },
  ]
}

// At this cost, the noise is zero.
const million: Epsilon = 1_000_000

fn five_people(budget: Epsilon = 10_000_000) -> Dataset<Person> {
  Dataset<Person>.from_raw(rows(Region.north, Region.south), budget)
}

fn nobody(budget: Epsilon = 10_000_000) -> Dataset<Person> {
  Dataset<Person>.from_raw(List<Row<Region>>(), budget)
}

fn by(field: Str, cuts: [F64] = []) -> Grouping { Grouping { field, cuts } }

fn values(answer: Table) -> List<F64> { answer.cells.map(value_of) }

fn value_of(cell: Cell) -> F64 { cell.value else panic("the cell isn't withheld") }

test "a count and two tables of counts are charged once each" {
  var survey = five_people()
  count = survey.count(million)
  by_region = survey.tabulate(:count, [by("region")], million)
  by_both = survey.tabulate(:count, [by("region"), by("smoker")], million)

  expect count.value == 5.0 and values(by_region) == [3.0, 2.0, 0.0]
  expect values(by_both) == [1.0, 1.0, 1.0, 1.0, 1.0, 0.0, 0.0, 0.0, 0.0]
  expect by_both.cells[0].groups == [:choice("north"), :choice("false")]
  expect by_both.cells[5].groups == [:choice("south"), :blank]
  expect by_both.cells[0].count == Measurement { value: 1.0, sensitivity: 1.0, cost: million }
  expect by_both.cells[0].sum is none

  expect survey.spent() == 3_000_000
  expect survey.ledger == [:count(count), :table(by_region), :table(by_both)]
}

test "each cell of a sum has the whole cost" {
  var survey = five_people()
  sums = survey.tabulate(:sum("hours"), [by("region")], million)
  expect values(sums) == [50.0, 100.0, 0.0]
  expect sums.query == :sum("hours") and sums.groupings == [by("region")] and sums.cost == million
  for cell in sums.cells {
    expect cell.sum == Measurement { value: value_of(cell), sensitivity: 80.0, cost: million }
    expect cell.cost == million and cell.count is none
  }
}

test "each cell of a mean splits the whole cost, and leaves out blanks" {
  var survey = five_people()
  means = survey.tabulate(:mean("hours"), [by("region")], million)
  expect values(means) == [25.0, 50.0, 0.0]
  expect means.cells.filter_map(cell => cell.count?.value) == [2.0, 2.0, 0.0]
  expect means.cells.all(cell => cell.sum?.cost == 500_000 and cell.count?.cost == 500_000)
}

test "numbers are grouped in bands" {
  var survey = five_people()
  expect values(survey.tabulate(:count, [by("age", [18.0, 65.0])], million)) == [1.0, 2.0, 2.0]
  expect values(survey.tabulate(:count, [by("age", [121.0])], million)) == [5.0, 0.0]
  expect values(survey.tabulate(:count, [by("hours", [40.0])], million)) == [2.0, 2.0, 1.0]
  expect values(survey.tabulate(:mean("age"), [by("age", [65.0]), by("region")], million))
    == [33.0, 0.0, 0.0, 0.0, 92.5, 0.0]
}

test "a table shares the budget with plain queries" {
  var survey = five_people(1)
  (hours, groupings) = (Query.mean("hours"), [by("region"), by("smoker")])
  first = survey.tabulate(hours, groupings, 0.6)
  expect survey.remaining() == 0.4
  expect survey.tabulate(hours, groupings, 0.6) fails :over_budget(0.6, 0.4)
  expect survey.tabulate(hours, groupings, 0.000001) fails :cost_too_small(0.000002)

  second = survey.tabulate(hours, groupings, 0.000003)
  expect second.cells.all(cell => cell.sum?.cost == 0.000002 and cell.count?.cost == 0.000001)

  sum = survey.sum("hours", 0.399997)
  expect survey.remaining() == 0
  expect survey.ledger == [:table(first), :table(second), :release(sum)]
}

test "a bad grouping spends nothing, and is refused in the same way with no rows" {
  var survey = if each(true, false) { five_people() } else { nobody() }
  expect survey.tabulate(:count, [by("name")], 1) fails :cannot_group("name")
  expect survey.tabulate(:count, [by("height")], 1) fails :cannot_group("height")
  expect survey.tabulate(:count, [by("age")], 1) fails :no_cuts("age")
  expect survey.tabulate(:count, [by("age", [65.0, 18.0])], 1) fails :cuts_not_rising("age")
  expect survey.tabulate(:count, [by("age", [18.0, 18.0])], 1) fails :cuts_not_rising("age")
  expect survey.tabulate(:count, [by("age", [F64.nan()])], 1) fails :cut_not_finite("age")
  expect survey.tabulate(:count, [by("region", [1.0])], 1) fails :cuts_on_a_choice("region")
  expect survey.tabulate(:count, [by("region"), by("region")], 1) fails :repeated("region")
  expect survey.tabulate(
    :count,
    [by("region"), by("smoker"), by("age", [18.0])],
    1,
  ) fails :not_one_or_two(3)

  expect survey.spent() == 0 and survey.remaining() == 10_000_000 and survey.ledger.is_empty()
  expect Random.below never called
}

test "the cost, the budget and the summed field are refused before a grouping" {
  var survey = five_people(0)
  expect survey.tabulate(:count, [by("name")], 0) fails :cost_too_small(0.000001)
  expect survey.tabulate(:mean("height"), [by("name")], 0.000001) fails :cost_too_small(0.000002)
  expect survey.tabulate(:sum("height"), [by("name")], 1) fails :over_budget(1, 0)

  survey = five_people(1)
  field = each("height", "region", "smoker")
  expect survey.tabulate(:sum(field), [by("name")], 1) fails :unknown_field(field)
  expect survey.remaining() == 1
}

test "raw rows that hold a choice as text still load" {
  var survey = Dataset<Person>.from_raw(rows(Text("north"), Text("south")), 10_000_000)
  expect survey.sum("hours", million).value == 150.0
  expect values(survey.tabulate(:count, [by("smoker")], million)) == [2.0, 2.0, 1.0]
  expect survey.tabulate(:count, [by("region")], million) fails :not_in_rows("region")
}

test "another module's choice isn't the same type, even with the same name and cases" {
  var survey = Dataset<Person>.from_raw(rows(elsewhere.Region.north, elsewhere.Region.south), 1)
  expect survey.tabulate(:count, [by("region")], 1) fails :not_in_rows("region")
}

test "a raw field that can't be read as its choice isn't read at all" {
  expect Dataset<Person>.from_raw(rows(F64.nan(), 1.0), 1) succeeds
}

test "each empty cell gets noise of its own" {
  var survey = nobody()
  counts = List.filled_by(20_000, _ => values(survey.tabulate(:count, [by("region")], 1)))
  expect counts.all(cells => cells.size == 3)
  for region in 0..3 {
    expect 0.82 < counts.sum(cells => cells[region].abs()) / 20_000.0 < 0.88
  }

  expect 0.265 < F64(counts.count(cells => cells[0] == cells[1])) / 20_000.0 < 0.295
}

test "a table prints a line for each cell" {
  var survey = five_people()
  expect "{survey.tabulate(:mean("age"), [by("age", [65.0]), by("smoker")], million)}" == """
    mean of age for age under 65, smoker false: 18
    mean of age for age under 65, smoker true: 17
    mean of age for age under 65, smoker (blank): 64
    mean of age for age 65 and over, smoker false: 120
    mean of age for age 65 and over, smoker true: 65
    mean of age for age 65 and over, smoker (blank): 0
    """
}

test "a cell with no value prints as withheld, and a zero doesn't" {
  var survey = five_people()
  var counts = survey.tabulate(:count, [by("region")], million)
  counts.cells[1] = Cell { ..counts.cells[1], value: none, count: none }
  expect "{counts}" == """
    count for region north: 3
    count for region south: (withheld)
    count for region east: 0
    """
}

test "its entry in the ledger also prints what it cost" {
  var survey = five_people()
  _ = survey.tabulate(:count, [by("region")], million)
  expect "{survey.ledger[0]}" == """
    table of count (cost 1000000.000000)
    count for region north: 3
    count for region south: 2
    count for region east: 0
    """
}

// The owner's cases for a minimum.

fn by_region(edit survey: Dataset<Person>, query: Query, minimum: Int) -> Table {
  survey.tabulate_with_minimum(query, [by("region")], million, minimum)
}

fn shown(answer: Table) -> List<F64?> { answer.cells.map(cell => cell.value) }

test "counts below the minimum are withheld, and each table is still charged once" {
  var survey = five_people()
  tables = [2, 3, 4].map(minimum => by_region(edit survey, :count, minimum))
  expect shown(tables[0]) == [3.0, 2.0, none]
  expect shown(tables[1]) == [3.0, none, none]
  expect shown(tables[2]) == [none, none, none]
  expect survey.spent() == 3_000_000 and survey.ledger == tables.map(answer => Entry.table(answer))
}

test "a blank doesn't count toward a mean's minimum" {
  var survey = five_people()
  expect shown(by_region(edit survey, :mean("hours"), 2)) == [25.0, 50.0, none]
  expect shown(by_region(edit survey, :mean("hours"), 3)) == [none, none, none]
  expect shown(by_region(edit survey, :mean("age"), 3)) == [33.0, none, none]
}

test "nor does it count toward a sum's" {
  var survey = five_people()
  expect shown(by_region(edit survey, :sum("hours"), 2)) == [50.0, 100.0, none]
  expect shown(by_region(edit survey, :sum("hours"), 3)) == [none, none, none]
  expect shown(by_region(edit survey, :sum("age"), 3)) == [99.0, none, none]
}

test "a withheld cell keeps its place and its groups" {
  var survey = five_people()
  counts = survey.tabulate_with_minimum(:count, [by("region"), by("smoker")], million, 1)
  expect shown(counts) == [1.0, 1.0, 1.0, 1.0, 1.0, none, none, none, none]
  expect counts.cells[5].groups == [:choice("south"), :blank]
}

test "a withheld cell has no figure in the answer or the ledger" {
  var survey = five_people()
  answer = by_region(edit survey, each(Query.count, Query.sum("age"), Query.mean("age")), 3)
  expect survey.ledger == [:table(answer)] and answer.minimum == 3
  expect answer.cells[1..] == ["south", "east"].map(name => {
    Cell { groups: [:choice(name)], value: none, cost: million, sum: none, count: none }
  })
}

test "a table with a minimum prints its withheld cells, and its entry prints the minimum" {
  var survey = five_people()
  counts = by_region(edit survey, :count, 3)
  expect "{counts}" == """
    count for region north: 3
    count for region south: (withheld)
    count for region east: (withheld)
    """
  expect "{survey.ledger[0]}" == "table of count (cost 1000000.000000, minimum 3)\n{counts}"
}

test "a minimum below 1 is refused, and spends nothing" {
  var survey = five_people(1)
  (hours, regions) = (Query.mean("hours"), [by("region")])
  means = survey.tabulate_with_minimum(hours, regions, 0.6, 1000)
  expect means.cells.size == 3 and survey.remaining() == 0.4
  expect survey.tabulate_with_minimum(hours, regions, 0.6, 0) fails :over_budget(0.6, 0.4)

  minimum = each(0, -1, Int.min_value())
  expect survey.tabulate_with_minimum(hours, regions, 0.1, minimum) fails MinimumTooSmall {
    minimum,
  }

  expect survey.remaining() == 0.4 and survey.ledger == [:table(means)]
}

test "a minimum is refused after everything else, and says why" {
  var survey = five_people(1)
  expect survey.tabulate_with_minimum(:count, [by("name")], 0, 0) fails :cost_too_small(0.000001)
  expect survey.tabulate_with_minimum(:sum("height"), [by("name")], 1, 0) fails :unknown_field(_)
  expect survey.tabulate_with_minimum(:count, [by("name")], 1, 0) fails :cannot_group("name")
  expect survey.tabulate_with_minimum(:count, [by("region")], 1, 0) fails MinimumTooSmall { .. }
  expect Random.below never called
  expect "{MinimumTooSmall { minimum: -1 }}"
    == "a table's minimum has to be at least 1, but this one is -1"
}

test "with a minimum, a sum shares its cost with a count, and shows both" {
  var survey = five_people()
  north = by_region(edit survey, :sum("hours"), 2).cells[0]
  expect north.sum == Measurement { value: 50.0, sensitivity: 80.0, cost: 500_000 }
  expect north.count == Measurement { value: 2.0, sensitivity: 1.0, cost: 500_000 }
  expect north.cost == million and survey.spent() == million

  (hours, regions) = (Query.sum("hours"), [by("region")])
  expect survey.tabulate_with_minimum(hours, regions, 0.000001, 2) fails :cost_too_small(0.000002)
  expect survey.tabulate_with_minimum(hours, regions, 0.000002, 2) succeeds
  expect survey.tabulate(hours, regions, 0.000001).minimum is none
}

test "with a minimum of none, a sum has the whole cost and no count" {
  var survey = Dataset<elsewhere.Person>.new(elsewhere.three_smokers, 10_000_000)
  sums = survey.tabulate_with_minimum(:sum("hours"), [by("region")], million, none)
  expect shown(sums) == [40.0, 0.0, 0.0] and sums.minimum is none
  expect sums.cells.all(cell => cell.count is none and cell.sum?.cost == million)
  expect survey.tabulate_with_minimum(:sum("hours"), [by("region")], 0.000001, none) succeeds
}

test "with a minimum, a sum gets the odd millionth, and its entry prints the whole cost" {
  var survey = Dataset<elsewhere.Person>.new(elsewhere.three_smokers, 10_000_000)
  north = survey.tabulate_with_minimum(:sum("hours"), [by("region")], 1_000_000.000001, 1).cells[0]
  expect north.sum?.cost == 500_000.000001
  expect north.count == Measurement { value: 2.0, sensitivity: 1.0, cost: 500_000 }
  expect "{survey.ledger[0]}" == """
    table of sum of hours (cost 1000000.000001, minimum 1)
    sum of hours for region north: 40
    sum of hours for region south: (withheld)
    sum of hours for region east: (withheld)
    """
}
