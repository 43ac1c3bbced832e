// The cases that the owner gave for values at a cut or a bound.

import clock { FakeRandom }
import privacy { Dataset, Grouping, Record }
import ./survey { million }

with Random = FakeRandom { seed: 7 }

data One<T> { x: T }

fn counts<R: Record, Row: Record>(rows: [Row], cuts: [F64]) -> List<F64> {
  var survey = Dataset<R>.from_raw(rows, 10_000_000)
  cells = survey.tabulate(:count, [Grouping { field: "x", cuts }], million).cells
  cells.filter_map(cell => cell.value)
}

fn singles(values: [F32]) -> List<One<F32>> { values.map(x => One { x }) }

type Millionths = Decimal(6)

data OpenSingle { x: F32 where 0 <= it < 29.1 }
data ClosedSingle { x: F32 where 0 <= it <= 29.1 }
data OpenDouble { x: F64 where -40 <= it < 0.1 }
data OpenDecimal { x: Millionths where 0 <= it < 64.1 }

test "nobody is counted above a cut that equals an open upper bound" {
  rows = singles([29.0, 29.1, 35.0])
  expect counts<OpenSingle, One<F32>>(rows, [29.1]) == [3.0, 0.0]
  expect counts<ClosedSingle, One<F32>>(rows, [29.1]) == [1.0, 2.0]
  expect counts<OpenDouble, One<F64>>([One { x: 5.0 }], [0.1]) == [1.0, 0.0]
  expect counts<OpenDecimal, One<F32>>(singles([99.0]), [64.1]) == [1.0, 0.0]
}

data Week { x: Int where 0 <= it <= 40 }
data Chill { x: F64 where -40 <= it <= 0.1 }

test "nor above one that's just past a closed bound" {
  expect counts<Week, One<F32>>(singles([40.0, 60.0]), [40.0, 40.000001]) == [0.0, 2.0, 0.0]
  expect counts<Chill, One<F64>>([One { x: 5.0 }], [0.1, 0.1.nextafter(1.0)]) == [0.0, 1.0, 0.0]
}
