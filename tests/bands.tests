// Follows values at a cut or a bound from a record's type to a table. core/bands.tests tries any
// bounds and any cuts.

import clock { FakeRandom }
import privacy { Dataset, Grouping, Record }
import ./survey { Usd, million }

with Random = FakeRandom { seed: 7 }

data One<T> { x: T }

fn counts<R: Record, Row: Record>(rows: [Row], cuts: [F64]) -> List<F64> {
  var survey = Dataset<R>.from_raw(rows, 10_000_000)
  cells = survey.tabulate(:count, [Grouping { field: "x", cuts }], million).cells
  cells.filter_map(cell => cell.value)
}

fn singles(values: [F32]) -> List<One<F32>> { values.map(x => One { x }) }

type Millionths = Decimal(6)

data OpenSingle { x: F32 where 0 <= it < 29.1 }
data ClosedSingle { x: F32 where 0 <= it <= 29.1 }
data OpenDouble { x: F64 where -40 <= it < 0.1 }
data OpenDecimal { x: Millionths where 0 <= it < 64.1 }

test "nobody is counted above a cut that equals an open upper bound" {
  rows = singles([29.0, 29.1, 35.0])
  expect counts<OpenSingle, One<F32>>(rows, [29.1]) == [3.0, 0.0]
  expect counts<ClosedSingle, One<F32>>(rows, [29.1]) == [1.0, 2.0]
  expect counts<OpenDouble, One<F64>>([One { x: 5.0 }], [0.1]) == [1.0, 0.0]
  expect counts<OpenDecimal, One<F32>>(singles([99.0]), [64.1]) == [1.0, 0.0]
}

data Week { x: Int where 0 <= it <= 40 }
data Chill { x: F64 where -40 <= it <= 0.1 }

test "nobody is counted above a cut that's just past a closed upper bound" {
  expect counts<Week, One<F32>>(singles([40.0, 60.0]), [40.0, 40.000001]) == [0.0, 2.0, 0.0]
  expect counts<Chill, One<F64>>([One { x: 5.0 }], [0.1, 0.1.nextafter(1.0)]) == [0.0, 1.0, 0.0]
}

type Finest = Decimal(18)

data Percent { x: Millionths where 0 <= it <= 100 }
data Fine { x: Finest where 0 <= it <= 9 }

test "a raw F32 that's written the same as a cut is counted above it" {
  expect counts<Percent, One<F32>>(singles([64.0, 64.09, 64.1, 64.2]), [64.1]) == [2.0, 2.0]

  tenths = List.filled_by(999, at => F64.from_decimal(at + 1, -1))
  found = counts<Percent, One<F32>>(singles(tenths.map(tenth => F32(tenth))), tenths)
  expect found[0] == 0.0 and found[1..] == List.filled(999, 1.0)
}

test "a Decimal with many places that's written the same as a cut is counted above it" {
  rows = [Fine { x: 4.614779552 }, Fine { x: 4.614779553 }, Fine { x: 4.614779554 }]
  expect counts<Fine, Fine>(rows, [4.614779553]) == [1.0, 2.0]
}

test "a raw F32 stays under a cut that's a step above it" {
  expect counts<Percent, One<F32>>(singles([64.1]), [64.0999995, 64.1, 64.100001])
    == [0.0, 0.0, 1.0, 0.0]
}

data Positive { x: Int where 0 < it <= 10 }
data Change { x: Usd where -10 <= it <= 10 }

test "nobody is counted under a cut at the first value that an open lower bound allows" {
  expect counts<Positive, One<Int>>([One { x: -5 }], [0.0, 1.0]) == [0.0, 0.0, 1.0]
}

test "a cut between two steps below zero isn't rounded" {
  rows = [Change { x: -0.01 }, Change { x: 0 }, Change { x: 0.01 }]
  expect counts<Change, Change>(rows, [-0.005, 0.0]) == [1.0, 0.0, 2.0]
}

data Single { x: F32 where 0 <= it <= 80 }
data Double { x: F64 where 0 <= it <= 80 }

test "a cut takes in the F32 that's nearest to it, but not an F64 that's as near" {
  expect counts<Single, Single>([Single { x: 40.0 }], [40.000001]) == [0.0, 1.0]
  expect counts<Double, Double>([Double { x: 40.0 }], [40.000001]) == [1.0, 0.0]
}

test "a float that equals a cut belongs above it" {
  (numbers, cuts) = ([0.1, 24.9, 24.9, 30.1].list(), [0.1, 24.9, 30.1])
  expect counts<Double, Double>(numbers.map(x => Double { x }), cuts) == [0.0, 1.0, 2.0, 1.0]
  expect counts<Single, Single>(numbers.map(x => Single { x: F32(x) }), cuts)
    == [0.0, 1.0, 2.0, 1.0]
}
