fn budget_of(total: Epsilon) -> Budget { Budget.new(total) else panic("the total is negative") }

fn Budget.spend(edit self, cost: Cost) -> Bool {
  reservation = @reserve(cost) else return false
  @commit(take reservation)
  true
}

expect Budget.new(-0.000001) is none

test "ten tenths use up a budget of one exactly" {
  var budget = budget_of(1)
  for _ in 0..10 { expect budget.spend(0.1) }
  expect budget.spent == 1 and budget.remaining() == 0
  expect not budget.spend(0.000001)
}

test "a reservation holds its cost until it's canceled" {
  var budget = budget_of(1)
  reservation = budget.reserve(0.75) else panic("the cost fits")
  could_spend = budget.spend(0.5)
  budget.cancel(take reservation)

  expect not could_spend
  expect budget.spent == 0
  expect budget.spend(1)
}

test "the largest cost can't overflow the largest budget" {
  most = Epsilon.units(Int.max_value())
  var budget = budget_of(most)
  expect budget.spend(0.000001)
  expect not budget.spend(most)
  expect budget.spend(most - 0.000001)
}
