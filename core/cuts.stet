// Works out which of a field's values are counted above a cut.
//
// Rounding can carry a value or a bound across a cut that's written the same way. So a cut is first
// compared with the bounds as they were written, and only then with the values.

import ./bounds { Bounds }

// The least number from `Bounds.as_banded` that's counted above a cut. As a variant with cases for
// everyone and nobody, this made a table of 1,000 bands twice as slow.
pub data Threshold { least: F64 }

const everyone = Threshold { least: -F64.infinity() }
const nobody = Threshold { least: F64.nan() }  // No number reaches a NaN.

// `is_f32` says that the field is declared or loaded as an F32.
pub fn Threshold.new(cut: F64, bounds: Bounds, is_f32: Bool) -> Threshold {
  require cut.is_finite()
  claim result.is_for(cut, bounds, is_f32)

  if allows_nothing_from(bounds, cut) { return nobody }
  if allows_nothing_under(bounds, cut) { return everyone }

  var least = cut

  // An F32 that's written as 24.9 is a little less than a cut that's written the same way.
  if is_f32 and F64(F32(cut)) < least { least = F64(F32(cut)) }
  if banded_at(cut, bounds, is_f32) is some(banded) and banded < least { least = banded }
  Threshold { least }
}

// Returns what a Decimal is banded as, if it's written as the first step at or above a cut. That
// can be under the cut, as a raw F32 of 64.1 is rounded to 64.099998 in a Decimal(6).
fn banded_at(cut: F64, bounds: Bounds, is_f32: Bool) -> F64? {
  :decimal(places) = bounds.grid else return none
  written = F64.from_decimal(try Int.of(first_step_from(cut, places)), -Int(places))

  // The F32 that's nearest to 64.100001 is 64.1, which belongs under a cut there.
  single = F32(written)
  is_single = is_f32 and single.shortest_f64() >= written
  bounds.as_banded(if is_single { min(written, single) } else { written })
}

pub fn Threshold.is_reached_by(self, banded: F64) -> Bool { banded >= @least }

fn allows_nothing_from(bounds: Bounds, cut: F64) -> Bool {
  match bounds.grid {
    :decimal(places) => first_step_from(cut, places) > bounds.high
    :binary(_) => bounds.top is some(top) and cut > top
  }
}

// A float needs no test, since its lower bound is only ever rounded up to a step.
fn allows_nothing_under(bounds: Bounds, cut: F64) -> Bool {
  bounds.grid is :decimal(places) and first_step_from(cut, places) <= bounds.low
}

// Every whole number or Decimal is nearer to zero than this.
const past_any_bound = 1e19

// Returns the first step at or above a cut. It goes by the cut's digits, since an F64 can't tell
// 4.1 from the steps beside it in a Decimal(18).
fn first_step_from(cut: F64, places: u8) -> i128 {
  near = cut.clamp(-past_any_bound, past_any_bound)
  (digits, exponent) = near.decimal_digits() else panic("a cut is finite")

  // Past 15 digits, a whole number such as 2^62 is exact, though it prints as another.
  if exponent > 0 and digits.abs() >= Int(10).pow(15) { return i128(near) * power_of_ten(places) }

  shift = exponent + places
  if shift >= 0 { return digits * power_of_ten(shift) }

  // There are at most 17 digits, so dividing by any more would round to the same step.
  digits.ceil_div(Int(10).pow(min(-shift, 18)))
}

fn power_of_ten(exponent: Int) -> i128 {
  var power: i128 = 1
  for _ in 0..exponent { power *= 10 }
  power
}

// The rest of this file is only for claims. Whatever their value, nobody may be on a side of a cut
// that the bounds rule out.

pub spec fn Threshold.is_for(self, cut: F64, bounds: Bounds, is_f32: Bool) -> Bool {
  every banded: F64 {
    if @is_reached_by(banded) {
      may_be_above(banded, cut, bounds, is_f32)
    } else {
      may_be_below(banded, cut, bounds, is_f32)
    }
  }
}

pub spec fn may_be_above(banded: F64, cut: F64, bounds: Bounds, is_f32: Bool) -> Bool {
  opaque

  not allows_nothing_from(bounds, cut)
    and (allows_nothing_under(bounds, cut)
      or reaches(banded, cut, bounds, is_f32)
      or is_f32 and banded >= F64(F32(cut)))
}

// A NaN is in no band, and fails the load.
pub spec fn may_be_below(banded: F64, cut: F64, bounds: Bounds, is_f32: Bool) -> Bool {
  opaque

  (banded.is_nan() or not allows_nothing_under(bounds, cut))
    and (allows_nothing_from(bounds, cut) or not reaches(banded, cut, bounds, is_f32))
}

spec fn reaches(banded: F64, cut: F64, bounds: Bounds, is_f32: Bool) -> Bool {
  banded >= cut or banded_at(cut, bounds, is_f32) is some(same) and banded >= same
}
