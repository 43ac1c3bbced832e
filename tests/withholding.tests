import clock { FakeRandom }
import privacy { Cell, Dataset, Entry, Measurement, MinimumTooSmall, Query, Table }
import ./residents { Resident, by, five_people, shown }
import ./survey { Person, million, three_smokers }

with Random = FakeRandom { seed: 7 }

fn by_region(edit survey: Dataset<Resident>, query: Query, minimum: Int) -> Table {
  survey.tabulate_with_minimum(query, [by("region")], million, minimum)
}

test "counts below the minimum are withheld, and each table is still charged once" {
  var survey = five_people()
  tables = [2, 3, 4].map(minimum => by_region(edit survey, :count, minimum))
  expect shown(tables[0]) == [3.0, 2.0, none]
  expect shown(tables[1]) == [3.0, none, none]
  expect shown(tables[2]) == [none, none, none]
  expect survey.spent() == 3_000_000 and survey.ledger == tables.map(answer => Entry.table(answer))
}

test "a blank doesn't count toward a mean's minimum" {
  var survey = five_people()
  expect shown(by_region(edit survey, :mean("hours"), 2)) == [25.0, 50.0, none]
  expect shown(by_region(edit survey, :mean("hours"), 3)) == [none, none, none]
  expect shown(by_region(edit survey, :mean("age"), 3)) == [33.0, none, none]
}

test "a blank doesn't count toward a sum's minimum" {
  var survey = five_people()
  expect shown(by_region(edit survey, :sum("hours"), 2)) == [50.0, 100.0, none]
  expect shown(by_region(edit survey, :sum("hours"), 3)) == [none, none, none]
  expect shown(by_region(edit survey, :sum("age"), 3)) == [99.0, none, none]
}

test "a withheld cell keeps its place and its groups" {
  var survey = five_people()
  counts = survey.tabulate_with_minimum(:count, [by("region"), by("smoker")], million, 1)
  expect shown(counts) == [1.0, 1.0, 1.0, 1.0, 1.0, none, none, none, none]
  expect counts.cells[5].groups == [:choice("south"), :blank]
}

test "a withheld cell has no figure in the answer or the ledger" {
  var survey = five_people()
  answer = by_region(edit survey, each(Query.count, Query.sum("age"), Query.mean("age")), 3)
  expect survey.ledger == [:table(answer)] and answer.minimum == 3
  expect answer.cells[1..] == ["south", "east"].map(name => {
    Cell { groups: [:choice(name)], value: none, cost: million, sum: none, count: none }
  })
}

test "a table with a minimum prints its withheld cells, and its entry prints the minimum" {
  var survey = five_people()
  counts = by_region(edit survey, :count, 3)
  expect "{counts}" == """
    count for region north: 3
    count for region south: (withheld)
    count for region east: (withheld)
    """
  expect "{survey.ledger[0]}" == "table of count (cost 1000000.000000, minimum 3)\n{counts}"
}

test "a minimum below 1 is refused, and spends nothing" {
  var survey = five_people(1)
  (hours, regions) = (Query.mean("hours"), [by("region")])
  means = survey.tabulate_with_minimum(hours, regions, 0.6, 1000)
  expect means.cells.size == 3 and survey.remaining() == 0.4
  expect survey.tabulate_with_minimum(hours, regions, 0.6, 0) fails :over_budget(0.6, 0.4)

  minimum = each(0, -1, Int.min_value())
  expect survey.tabulate_with_minimum(hours, regions, 0.1, minimum) fails MinimumTooSmall {
    minimum,
  }

  expect survey.remaining() == 0.4 and survey.ledger == [:table(means)]
}

test "a minimum is refused after everything else, and says why" {
  var survey = five_people(1)
  expect survey.tabulate_with_minimum(:count, [by("name")], 0, 0) fails :cost_too_small(0.000001)
  expect survey.tabulate_with_minimum(:sum("height"), [by("name")], 1, 0) fails :unknown_field(_)
  expect survey.tabulate_with_minimum(:count, [by("name")], 1, 0) fails :cannot_group("name")
  expect survey.tabulate_with_minimum(:count, [by("region")], 1, 0) fails MinimumTooSmall { .. }
  expect Random.below never called
  expect "{MinimumTooSmall { minimum: -1 }}"
    == "a table's minimum has to be at least 1, but this one is -1"
}

test "with a minimum, a sum shares its cost with a count, and shows both" {
  var survey = five_people()
  north = by_region(edit survey, :sum("hours"), 2).cells[0]
  expect north.sum == Measurement { value: 50.0, sensitivity: 80.0, cost: 500_000 }
  expect north.count == Measurement { value: 2.0, sensitivity: 1.0, cost: 500_000 }
  expect north.cost == million and survey.spent() == million

  (hours, regions) = (Query.sum("hours"), [by("region")])
  expect survey.tabulate_with_minimum(hours, regions, 0.000001, 2) fails :cost_too_small(0.000002)
  expect survey.tabulate_with_minimum(hours, regions, 0.000002, 2) succeeds
  expect survey.tabulate(hours, regions, 0.000001).minimum is none
}

test "with a minimum of none, a sum has the whole cost and no count" {
  var survey = Dataset<Person>.new(three_smokers, 10_000_000)
  sums = survey.tabulate_with_minimum(:sum("hours"), [by("region")], million, none)
  expect shown(sums) == [40.0, 0.0, 0.0] and sums.minimum is none
  expect sums.cells.all(cell => cell.count is none and cell.sum?.cost == million)
  expect survey.tabulate_with_minimum(:sum("hours"), [by("region")], 0.000001, none) succeeds
}

test "with a minimum, a sum gets the odd millionth, and its entry prints the whole cost" {
  var survey = Dataset<Person>.new(three_smokers, 10_000_000)
  north = survey.tabulate_with_minimum(:sum("hours"), [by("region")], 1_000_000.000001, 1).cells[0]
  expect north.sum?.cost == 500_000.000001
  expect north.count == Measurement { value: 2.0, sensitivity: 1.0, cost: 500_000 }
  expect "{survey.ledger[0]}" == """
    table of sum of hours (cost 1000000.000001, minimum 1)
    sum of hours for region north: 40
    sum of hours for region south: (withheld)
    sum of hours for region east: (withheld)
    """
}
