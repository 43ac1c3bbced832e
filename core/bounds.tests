fn whole(low: Steps, high: Steps) -> Bounds { Bounds { low, high, grid: :decimal(0) } }

test "the sensitivity is the larger magnitude, and not the width" {
  expect whole(0, 120).sensitivity() == 120
  expect whole(100, 120).sensitivity() == 120
  expect whole(-50, 20).sensitivity() == 50
  expect whole(-50, -20).sensitivity() == 50
  expect whole(0, 0).sensitivity() == 0
  expect whole(-Int.max_value(), 0).sensitivity() == Int.max_value()
}

test "a value outside the bounds becomes the nearer one" {
  adults = whole(18, 120)
  expect adults.clamp(each(17.0, 0.0, -1e300, -F64.infinity())) == 18
  expect adults.clamp(each(121.0, 999.0, 1e300, F64.infinity())) == 120
}

test "a value inside the bounds is kept" {
  for age in 18..=120 { expect whole(18, 120).clamp(F64(age)) == age }
}

test "a value between two steps goes to the nearer one" {
  cents = Bounds { low: -10_000, high: 10_000, grid: :decimal(2) }
  expect cents.clamp(19.99) == 1999
  expect cents.clamp(-0.126) == -13
  expect cents.grid.to_number(1999.0) == 19.99

  quarters = Bounds { low: 0, high: 40, grid: :binary(2) }
  expect quarters.clamp(1.3) == 5 and quarters.clamp(1.4) == 6
  expect quarters.grid.to_number(5.0) == 1.25
}

test "a decimal of up to 15 digits keeps its exact value" (units: i32, factor: u16) {
  places = each(0..=18)
  steps = Int(units) * factor
  bounds = Bounds { low: -Int.max_value(), high: Int.max_value(), grid: :decimal(u8(places)) }
  number = F64.from_decimal(steps, -places)
  expect bounds.clamp(number) == steps and bounds.grid.to_number(F64(steps)) == number
}
