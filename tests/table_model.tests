// Compares tables with a slow, plain version: filter the rows for each cell, load just those, and
// ask for a plain release.

import clock { FakeRandom }
import privacy { Cell, Dataset, Group, Grouping, Query, Table }
import ./survey { lavish }

with Random = FakeRandom { seed: 7 }

type Region = north | south | east
type Level = Int where -3 <= it <= 4

data Person { region: Region, smoker: Bool, level: Level, change: Level }

// Few values, so that they often equal a cut or pass a bound.
type Near = Int where -6 <= it <= 6
data Row { region: Region?, smoker: Bool, level: Near?, change: Near }

type By = region | smoker | level(List<Near>) | change(List<Near>)

// Every other cut falls between two whole numbers.
fn cuts_from(picks: [Near]) -> List<F64> {
  Set.of(picks + [0]).keys().sorted().map(pick => F64(pick) * 1.5)
}

fn By.grouping(self) -> Grouping {
  match self {
    :region => Grouping { field: "region" }
    :smoker => Grouping { field: "smoker" }
    :level(picks) => Grouping { field: "level", cuts: cuts_from(picks) }
    :change(picks) => Grouping { field: "change", cuts: cuts_from(picks) }
  }
}

fn bands(cuts: [F64]) -> List<Group> {
  var found = List<Group>(), from: F64? = none
  for cut in cuts {
    found.push(:band(from, cut))
    from = cut
  }

  found + [:band(from, none)]
}

fn By.groups(self) -> List<Group> {
  match self {
    :region => [:choice("north"), :choice("south"), :choice("east"), :blank]
    :smoker => [:choice("false"), :choice("true")]
    :level(picks) => bands(cuts_from(picks)) + [:blank]
    :change(picks) => bands(cuts_from(picks))
  }
}

fn is_in_band(raw: Near?, group: Group) -> Bool {
  value = F64((raw else return group is :blank).clamp(-3, 4))
  group is :band(from, below) and (from else -99.0) <= value < (below else 99.0)
}

fn By.has(self, group: Group, row: Row) -> Bool {
  match self {
    :region => group == if row.region is some(region) { :choice(region.name) } else { :blank }
    :smoker => group == :choice("{row.smoker}")
    :level(_) => is_in_band(row.level, group)
    :change(_) => is_in_band(row.change, group)
  }
}

fn plain_cell(rows: [Row], query: Query, groups: [Group]) -> Cell {
  var survey = Dataset<Person>.from_raw(rows, lavish)
  release = match query {
    :count => {
      count = survey.count(lavish)
      return Cell { groups, value: count.value, cost: lavish, sum: none, count }
    }
    :sum(field) => survey.sum(field, lavish)
    :mean(field) => survey.mean(field, lavish)
  }

  Cell { groups, value: release.value, cost: release.cost, sum: release.sum, count: release.count }
}

fn model_cell(rows: [Row], query: Query, groups: [Group], minimum: Int?) -> Cell {
  plain = plain_cell(rows, query, groups)
  fewest = minimum else return plain
  people = rows.count(row => row.level is not none or query is not :sum("level") | :mean("level"))
  if people < fewest {
    return Cell { groups, value: none, cost: lavish, sum: none, count: none }
  }

  // A sum then has the figures that a mean would.
  :sum(field) = query else return plain
  Cell { ..plain_cell(rows, :mean(field), groups), value: plain.value }
}

fn plain_cells(rows: [Row], query: Query, first: By, second: By?, minimum: Int?) -> List<Cell> {
  var cells = List<Cell>()
  for outer in first.groups() {
    people = rows.filter(row => first.has(outer, row))
    if second is some(by) {
      for inner in by.groups() {
        in_both = people.filter(row => by.has(inner, row))
        cells.push(model_cell(in_both, query, [outer, inner], minimum))
      }
    } else {
      cells.push(model_cell(people, query, [outer], minimum))
    }
  }

  cells
}

fn tabulated(edit survey: Dataset<Person>, query: Query, by: [Grouping], minimum: Int?) -> Table {
  if minimum is none { return survey.tabulate(query, by, lavish) }
  survey.tabulate_with_minimum(query, by, lavish, minimum)
}

test "each cell is a plain release of just its rows, unless they're too few for a minimum" (
  rows: List<Row>,
  first: By,
  second: By?,
) {
  query: Query = each(:count, :sum("level"), :mean("level"), :sum("change"), :mean("change"))
  minimum: Int? = each(none, 1, 2, 5, Int.max_value())
  var groupings = [first.grouping()].list()
  if second is some(by) { groupings.push(by.grouping()) }

  var survey = Dataset<Person>.from_raw(rows, lavish)
  if groupings.size == 2 and groupings[0].field == groupings[1].field {
    expect tabulated(edit survey, query, groupings, minimum) fails :repeated(_)
  } else {
    cells = tabulated(edit survey, query, groupings, minimum).cells
    expect cells == plain_cells(rows, query, first, second, minimum) and survey.spent() == lavish
  }
}
