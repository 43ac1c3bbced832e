const adults = Bounds { low: 18, high: 120, grid: :decimal(0) }

test "values are clamped before they're added" {
  tally = Tally.new(adults, [30.0, 999.0, -1.0, 45.0])
  expect unseal(tally.sum) == 30 + 120 + 18 + 45
  expect unseal(tally.count) == 4
}

test "a sum can outgrow an Int" {
  widest = Bounds { low: 0, high: Int.max_value(), grid: :decimal(0) }
  tally = Tally.new(widest, [1e300, 1e300, 1e300])
  expect unseal(tally.sum) == i128(Int.max_value()) * 3
}

test "each figure gets fresh noise" {
  tally = Tally.new(adults, [30.0, 45.0])
  expect tally.noisy_sum(0.000001) != tally.noisy_sum(0.000001)
  expect tally.noisy_count(0.000001) != tally.noisy_count(0.000001)
}
