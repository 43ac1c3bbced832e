// Turns a sensitivity into the F64 that a release shows. The noise goes by the exact steps, so
// nothing here changes it.

part of bounds

// Returns the sensitivity as a release shows it, which rounding mustn't make any smaller.
pub fn Bounds.shown_sensitivity(self) -> F64 {
  steps = @sensitivity()
  as_a_sum = @grid.to_number(F64(steps))
  :decimal(places) = @grid else return as_a_sum  // A float's is exact.

  bound = max(@low.abs(), @high.abs())
  by_digits = short_form(bound, places) else rounded_up(steps, places)

  // Neither is always enough. Past 2^53 steps, `as_a_sum` is rounded twice, and may be under the
  // bound. But a short form leaves out `reach`, and may be under the sum that's shown for one
  // person at the bound.
  max(as_a_sum, by_digits)
}

// Returns the F64 that prints as a bound of up to 15 digits, which may be a little less than that.
fn short_form(bound: Int, places: u8) -> F64? {
  nearest = F64.from_decimal(bound, -Int(places))
  if has_up_to_15_digits(bound, places) { return nearest }

  // An open bound is written as the next step, which an F64 may not tell from this one.
  next = try bound.checked_add(1)
  is_open = has_up_to_15_digits(next, places) and F64.from_decimal(next, -Int(places)) == nearest
  if is_open { nearest } else { none }
}

// Returns the least F64 that isn't under this many steps.
fn rounded_up(steps: Int, places: u8) -> F64 {
  nearest = F64.from_decimal(steps, -Int(places))
  if whole_steps_in(nearest, places) < steps { nearest.nextafter(F64.infinity()) } else { nearest }
}

// The zeros that end a fraction don't count.
fn has_up_to_15_digits(steps: Int, places: u8) -> Bool {
  var digits = steps
  for _ in 0..places {
    if digits % 10 == 0 { digits /= 10 }
  }

  digits < 1_000_000_000_000_000
}

// Unlike `Grid.to_steps`, this is exact. It rounds down.
fn whole_steps_in(number: F64, places: u8) -> i128 {
  (fraction, exponent) = number.frexp()
  scaled = i128(fraction.ldexp(float_digits)) * Int(10).pow(places)
  shift = exponent - float_digits
  if shift >= 0 { scaled << shift } else { scaled >> -shift }
}
