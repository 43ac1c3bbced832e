import privacy { Dataset, Entry, Epsilon, Grouping, Statistic }
import ./survey { Response, three_people }

type FieldName = age | hours | savings | name | height

// Small amounts, so that queries often land on the edge of the budget.
type Total = Int where 0 <= it <= 40
data Query { statistic: Statistic, field: FieldName, millionths: Int where -2 <= it <= 12 }

test "any run of queries is charged as a plain running total says" (
  total: Total,
  queries: List<Query>,
) {
  var survey = three_people(Epsilon.units(total)), charges = List<Int>()
  for Query { statistic, field, millionths } in queries {
    figures = if statistic is :mean { 2 } else { 1 }
    is_allowed =
      field is :age | :hours | :savings and figures <= millionths <= total - charges.sum()
    if is_allowed {
      expect survey.release(statistic, field.name, Epsilon.units(millionths)) succeeds
      charges.push(millionths)
    } else {
      expect survey.release(statistic, field.name, Epsilon.units(millionths)) fails _
    }

    expect survey.ledger.map(entry => entry.cost().units) == charges
    expect survey.spent().units == charges.sum()
    expect survey.remaining().units == total - charges.sum()
  }
}

type Asked = count | sum | mean
type Shape = plain | good_table | bad_table
data Request { statistic: Asked, shape: Shape, millionths: Int where -2 <= it <= 12 }

fn ask(edit survey: Dataset<Response>, request: Request) -> Entry {
  cost = Epsilon.units(request.millionths)
  query: privacy.Query = match request.statistic {
    :count => :count
    :sum => :sum("savings")
    :mean => :mean("savings")
  }

  match (request.shape, request.statistic) {
    (:plain, :count) => :count(survey.count(cost))
    (:plain, :sum) => :release(survey.sum("savings", cost))
    (:plain, :mean) => :release(survey.mean("savings", cost))
    (:good_table, _) =>
      :table(survey.tabulate(query, [Grouping { field: "age", cuts: [18.0, 65.0] }], cost))
    (:bad_table, _) => :table(survey.tabulate(query, [Grouping { field: "age" }], cost))
  }
}

test "counts and tables are charged once each, among plain queries" (
  total: Total,
  requests: List<Request>,
) {
  var survey = three_people(Epsilon.units(total)), entries = List<Entry>(), spent = 0
  for request in requests {
    figures = if request.statistic is :mean { 2 } else { 1 }
    if request.shape is not :bad_table and figures <= request.millionths <= total - spent {
      entries.push(ask(edit survey, request))
      spent += request.millionths
    } else {
      expect ask(edit survey, request) fails _
    }

    expect survey.ledger == entries and survey.spent().units == spent
    expect survey.remaining().units == total - spent
  }
}
