// Works out which of a field's values are counted above a cut.
//
// Rounding can carry a value or a bound across a cut that's written the same way. So a cut is first
// compared with the bounds as they were written, and only then with the values.

import ./bounds { Bounds }

// Who is counted above a cut. The number is to be compared with `Bounds.as_banded`.
pub type Threshold = everyone | nobody | at_least(F64)

// `is_f32` says that the field is declared or loaded as an F32.
pub fn Threshold.new(cut: F64, bounds: Bounds, is_f32: Bool) -> Threshold {
  if allows_nothing_from(bounds, cut) { return :nobody }
  if allows_nothing_under(bounds, cut) { return :everyone }

  // An F32 that's written as 24.9 is a little less than a cut that's written the same way.
  :at_least(if is_f32 { min(cut, F64(F32(cut))) } else { cut })
}

pub fn Threshold.is_reached_by(self, banded: F64) -> Bool {
  match self {
    :everyone => true
    :nobody => false
    :at_least(least) => banded >= least
  }
}

fn allows_nothing_from(bounds: Bounds, cut: F64) -> Bool {
  match bounds.grid {
    :decimal(places) => first_step_from(cut, places) > bounds.high
    :binary(_) => bounds.top is some(top) and cut > top
  }
}

// A float needs no test, since its lower bound is only ever rounded up to a step.
fn allows_nothing_under(bounds: Bounds, cut: F64) -> Bool {
  bounds.grid is :decimal(places) and first_step_from(cut, places) <= bounds.low
}

// Every whole number or Decimal is nearer to zero than this.
const past_any_bound = 1e19

// Returns the first step at or above a cut. It goes by the cut's digits, since an F64 can't tell
// 4.1 from the steps beside it in a Decimal(18).
fn first_step_from(cut: F64, places: u8) -> i128 {
  near = cut.clamp(-past_any_bound, past_any_bound)
  (digits, exponent) = near.decimal_digits() else panic("a cut is finite")

  // Past 15 digits, a whole number such as 2^62 is exact, though it prints as another.
  if exponent > 0 and digits.abs() >= Int(10).pow(15) { return i128(near) * power_of_ten(places) }

  shift = exponent + places
  if shift >= 0 { return digits * power_of_ten(shift) }

  // There are at most 17 digits, so dividing by any more would round to the same step.
  digits.ceil_div(Int(10).pow(min(-shift, 18)))
}

fn power_of_ten(exponent: Int) -> i128 {
  var power: i128 = 1
  for _ in 0..exponent { power *= 10 }
  power
}

// The rest of this file is only for claims. Whatever their value, nobody may be on a side of a cut
// that the bounds rule out.

pub spec fn may_be_above(banded: F64, cut: F64, bounds: Bounds, is_f32: Bool) -> Bool {
  not allows_nothing_from(bounds, cut)
    and (allows_nothing_under(bounds, cut) or banded >= cut or is_f32 and banded >= F64(F32(cut)))
}

pub spec fn may_be_below(banded: F64, cut: F64, bounds: Bounds) -> Bool {
  not allows_nothing_under(bounds, cut) and (allows_nothing_from(bounds, cut) or not banded >= cut)
}
