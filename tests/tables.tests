import clock { FakeRandom }
import privacy { Cell, Measurement, Query }
import ./residents { by, five_people, nobody, values }
import ./survey { million }

with Random = FakeRandom { seed: 7 }

test "a count and two tables of counts are charged once each" {
  var survey = five_people()
  count = survey.count(million)
  by_region = survey.tabulate(:count, [by("region")], million)
  by_both = survey.tabulate(:count, [by("region"), by("smoker")], million)

  expect count.value == 5.0 and values(by_region) == [3.0, 2.0, 0.0]
  expect values(by_both) == [1.0, 1.0, 1.0, 1.0, 1.0, 0.0, 0.0, 0.0, 0.0]
  expect by_both.cells[0].groups == [:choice("north"), :choice("false")]
  expect by_both.cells[5].groups == [:choice("south"), :blank]
  expect by_both.cells[0].count == Measurement { value: 1.0, sensitivity: 1.0, cost: million }
  expect by_both.cells[0].sum is none

  expect survey.spent() == 3_000_000
  expect survey.ledger == [:count(count), :table(by_region), :table(by_both)]
}

test "each cell of a sum has the whole cost" {
  var survey = five_people()
  sums = survey.tabulate(:sum("hours"), [by("region")], million)
  expect values(sums) == [50.0, 100.0, 0.0]
  expect sums.query == :sum("hours") and sums.groupings == [by("region")] and sums.cost == million
  for at, cell in sums.cells {
    expect cell.sum == Measurement { value: values(sums)[at], sensitivity: 80.0, cost: million }
    expect cell.cost == million and cell.count is none
  }
}

test "each cell of a mean splits the whole cost, and leaves out blanks" {
  var survey = five_people()
  means = survey.tabulate(:mean("hours"), [by("region")], million)
  expect values(means) == [25.0, 50.0, 0.0]
  expect means.cells.filter_map(cell => cell.count?.value) == [2.0, 2.0, 0.0]
  expect means.cells.all(cell => cell.sum?.cost == 500_000 and cell.count?.cost == 500_000)
}

test "numbers are grouped in bands" {
  var survey = five_people()
  expect values(survey.tabulate(:count, [by("age", [18.0, 65.0])], million)) == [1.0, 2.0, 2.0]
  expect values(survey.tabulate(:count, [by("age", [121.0])], million)) == [5.0, 0.0]
  expect values(survey.tabulate(:count, [by("hours", [40.0])], million)) == [2.0, 2.0, 1.0]
  expect values(survey.tabulate(:mean("age"), [by("age", [65.0]), by("region")], million))
    == [33.0, 0.0, 0.0, 0.0, 92.5, 0.0]
}

test "a table shares the budget with plain queries" {
  var survey = five_people(1)
  (hours, groupings) = (Query.mean("hours"), [by("region"), by("smoker")])
  first = survey.tabulate(hours, groupings, 0.6)
  expect survey.remaining() == 0.4
  expect survey.tabulate(hours, groupings, 0.6) fails :over_budget(0.6, 0.4)
  expect survey.tabulate(hours, groupings, 0.000001) fails :cost_too_small(0.000002)

  second = survey.tabulate(hours, groupings, 0.000003)
  expect second.cells.all(cell => cell.sum?.cost == 0.000002 and cell.count?.cost == 0.000001)

  sum = survey.sum("hours", 0.399997)
  expect survey.remaining() == 0
  expect survey.ledger == [:table(first), :table(second), :release(sum)]
}

test "a bad grouping spends nothing, and is refused in the same way with no rows" {
  var survey = if each(true, false) { five_people() } else { nobody() }
  expect survey.tabulate(:count, [by("name")], 1) fails :cannot_group("name")
  expect survey.tabulate(:count, [by("height")], 1) fails :cannot_group("height")
  expect survey.tabulate(:count, [by("age")], 1) fails :no_cuts("age")
  expect survey.tabulate(:count, [by("age", [65.0, 18.0])], 1) fails :cuts_not_rising("age")
  expect survey.tabulate(:count, [by("age", [18.0, 18.0])], 1) fails :cuts_not_rising("age")
  expect survey.tabulate(:count, [by("age", [F64.nan()])], 1) fails :cut_not_finite("age")
  expect survey.tabulate(:count, [by("region", [1.0])], 1) fails :cuts_on_a_choice("region")
  expect survey.tabulate(:count, [by("region"), by("region")], 1) fails :repeated("region")
  expect survey.tabulate(
    :count,
    [by("region"), by("smoker"), by("age", [18.0])],
    1,
  ) fails :not_one_or_two(3)

  expect survey.spent() == 0 and survey.remaining() == 10_000_000 and survey.ledger.is_empty()
  expect Random.below never called
}

test "the cost, the budget and the summed field are refused before a grouping" {
  var survey = five_people(0)
  expect survey.tabulate(:count, [by("name")], 0) fails :cost_too_small(0.000001)
  expect survey.tabulate(:mean("height"), [by("name")], 0.000001) fails :cost_too_small(0.000002)
  expect survey.tabulate(:sum("height"), [by("name")], 1) fails :over_budget(1, 0)

  survey = five_people(1)
  field = each("height", "region", "smoker")
  expect survey.tabulate(:sum(field), [by("name")], 1) fails :unknown_field(field)
  expect survey.remaining() == 1
}

test "a table prints a line for each cell" {
  var survey = five_people()
  expect "{survey.tabulate(:mean("age"), [by("age", [65.0]), by("smoker")], million)}" == """
    mean of age for age under 65, smoker false: 18
    mean of age for age under 65, smoker true: 17
    mean of age for age under 65, smoker (blank): 64
    mean of age for age 65 and over, smoker false: 120
    mean of age for age 65 and over, smoker true: 65
    mean of age for age 65 and over, smoker (blank): 0
    """
}

test "a cell with no value prints as withheld, and a zero doesn't" {
  var survey = five_people()
  var counts = survey.tabulate(:count, [by("region")], million)
  counts.cells[1] = Cell { ..counts.cells[1], value: none, count: none }
  expect "{counts}" == """
    count for region north: 3
    count for region south: (withheld)
    count for region east: 0
    """
}

test "a table's entry in the ledger also prints what it cost" {
  var survey = five_people()
  _ = survey.tabulate(:count, [by("region")], million)
  expect "{survey.ledger[0]}" == """
    table of count (cost 1000000.000000)
    count for region north: 3
    count for region south: 2
    count for region east: 0
    """
}
