import clock { FakeRandom }
import privacy { Dataset, Epsilon, Measurement }
import ./survey { Response, lavish, three_people }

with Random = FakeRandom { seed: 7 }

test "a count takes in everyone, even with blanks" {
  var survey = three_people(lavish)
  expect survey.count(lavish) == Measurement { value: 3.0, sensitivity: 1.0, cost: lavish }
}

data Named { name: Text }

test "a count needs no numeric field" {
  var survey = Dataset<Named>.new([Named { name: "Ann" }], lavish)
  expect survey.count(lavish).value == 1.0
}

test "a count has the noise that its cost buys, and isn't clamped" {
  var survey = Dataset<Response>.new(List<Response>(), 1000)
  counts = List.filled_by(10_000, _ => survey.count(0.05).value)
  expect 0.96 < counts.sum(count => count.abs()) / 10_000.0 / (1.0 / 0.05) < 1.04
  expect counts.any(count => count < 0.0)
}

test "a count is one entry in the ledger, in order with the others" {
  var survey = three_people(lavish + 1)
  sum = survey.sum("age", 0.25)
  count = survey.count(lavish)
  expect survey.ledger == [:release(sum), :count(count)] and survey.remaining() == 0.75
  expect "{survey.ledger[0]}" == "{sum}"
  expect "{survey.ledger[1]}" == "count: 3 (cost 1000000000.000000)"
}

test "a count that's refused spends nothing, and draws no noise" {
  var survey = three_people(1)
  expect survey.count(each(Epsilon(0), -1)) fails :cost_too_small(0.000001)
  expect survey.count(1.000001) fails :over_budget(1.000001, 1)

  expect survey.remaining() == 1 and survey.ledger.is_empty()
  expect Random.below never called
  expect survey.count(0.000001) succeeds
}
