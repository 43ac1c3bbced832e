test "a cut goes to the first step at or above its digits" {
  expect first_step_from(19.99, 2) == 1999 and first_step_from(19.991, 2) == 2000
  expect first_step_from(-19.99, 2) == -1999 and first_step_from(-19.999, 2) == -1999
  expect first_step_from(4.614779553, 18) == 4_614_779_553_000_000_000
  expect first_step_from(1_234_567_890_123_450_000.0, 0) == 1_234_567_890_123_450_000
  expect first_step_from(F64(1 << 62), 0) == 1 << 62
}

test "so does the smallest cut, and the largest is past any bound" {
  places = each(u8(0), 18)
  expect first_step_from(5e-324, places) == 1
  expect first_step_from(each(-5e-324, -0.0, 0.0), places) == 0
  expect first_step_from(F64.max_value(), places) > Int.max_value()
  expect first_step_from(-F64.max_value(), places) < Int.min_value()
}
