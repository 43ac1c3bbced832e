import clock { FakeRandom }
import privacy { Cell, Dataset, Epsilon, Query }
import ./residents { by, nobody, values }
import ./survey { lavish }

with Random = FakeRandom { seed: 7 }

data Person { smoker: Bool, level: Int where -3 <= it <= 4 }

test "each empty cell gets noise of its own" {
  var survey = nobody()
  counts = List.filled_by(20_000, _ => values(survey.tabulate(:count, [by("region")], 1)))
  expect counts.all(cells => cells.size == 3)
  for region in 0..3 {
    expect 0.82 < counts.sum(cells => cells[region].abs()) / 20_000.0 < 0.88
  }

  expect 0.265 < F64(counts.count(cells => cells[0] == cells[1])) / 20_000.0 < 0.295
}

test "every figure of a mean gets the noise that half of the whole cost buys, and its own" {
  var survey = Dataset<Person>.new(List<Person>(), 1000)

  // Each list has both cells' sums and counts, as multiples of the scale of their noise.
  draws = List.filled_by(10_000, _ => {
    cells = survey.tabulate(:mean("level"), [by("smoker")], 0.1).cells
    sums = cells.filter_map(cell => cell.sum).map(sum => sum.value / (4.0 / 0.05))
    sums + cells.filter_map(cell => cell.count).map(count => count.value / (1.0 / 0.05))
  })

  for one in 0..4 {
    expect 0.96 < draws.sum(noise => noise[one].abs()) / 10_000.0 < 1.04

    // Noise that was shared would give 2 here.
    for other in 0..one {
      expect (draws.sum(noise => noise[one] * noise[other]) / 10_000.0).abs() < 0.1
    }
  }
}

// Returns the cell of a group of this size from each of 10,000 tables with a minimum of 10.
fn many_cells(people: Size, query: Query, cost: Epsilon) -> List<Cell> {
  rows = List.filled(people, Person { smoker: false, level: 0 })
  var survey = Dataset<Person>.new(rows, lavish)
  List.filled_by(10_000, _ => {
    survey.tabulate_with_minimum(query, [by("smoker")], cost, 10).cells[0]
  })
}

// By the exact count, nine people would never be shown and ten always would, which would give the
// tenth away. README.md quotes these chances.
test "a cell is shown as often as noise takes its count to the minimum" {
  query = each(Query.count, Query.sum("level"), Query.mean("level"))
  (people, chance) = each((0, 0.046), (9, 0.438), (10, 0.562), (20, 0.964))

  // Each query's count gets 0.25.
  cells = many_cells(people, query, if query is :count { 0.25 } else { 0.5 })
  shown = cells.filter(cell => cell.value is not none)
  expect (F64(shown.size) / 10_000.0 - chance).abs() < 0.015
  expect shown.all(cell => cell.count is some(count) and count.value >= 10.0)
}

test "with a minimum, a sum gets the noise that half of the cost buys" {
  sums = many_cells(1000, :sum("level"), 0.1).filter_map(cell => cell.value)
  expect 0.96 < sums.sum(sum => sum.abs()) / 10_000.0 / (4.0 / 0.05) < 1.04
}
