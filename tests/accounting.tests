import privacy { Epsilon, Statistic }
import ./survey { three_people }

type FieldName = age | hours | savings | name | height

// Small amounts, so that queries often land on the edge of the budget.
type Total = Int where 0 <= it <= 40
data Query { statistic: Statistic, field: FieldName, millionths: Int where -2 <= it <= 12 }

test "any run of queries is charged as a plain running total says" (
  total: Total,
  queries: List<Query>,
) {
  var survey = three_people(Epsilon.units(total)), charges = List<Int>()
  for Query { statistic, field, millionths } in queries {
    figures = if statistic is :mean { 2 } else { 1 }
    is_allowed =
      field is :age | :hours | :savings and figures <= millionths <= total - charges.sum()
    if is_allowed {
      expect survey.release(statistic, field.name, Epsilon.units(millionths)) succeeds
      charges.push(millionths)
    } else {
      expect survey.release(statistic, field.name, Epsilon.units(millionths)) fails _
    }

    expect survey.ledger.map(entry => entry.cost().units) == charges
    expect survey.spent().units == charges.sum()
    expect survey.remaining().units == total - charges.sum()
  }
}
