// Works out which side of each cut a field's value is on.
//
// Rounding can carry a value or a bound across a cut that's written the same way. So a cut is first
// compared with the bounds as they were written, and only then with the values.

import ./bounds { Bounds }
import ./ranges { Problem, Range, float_end, read_f32 }
import ./value { Form }

// All that banding needs to know about a numeric field.
pub data Scale {
  bounds: Bounds,
  top: Top? = none,
  // Whether the field is declared or loaded as an F32.
  is_f32: Bool = false,
}

// The most that a float's bounds allow as they're written, which `Bounds.high` may be rounded from.
pub type Top = F64 where it.is_finite()

// Takes the ranges that gave a field its bounds, and the form of its declared type.
pub fn top_of(bounds: Bounds, ranges: [Range], declared: Form) -> Top? fails Problem {
  if bounds.grid is :decimal(_) { return none }

  // An F32's bound stands both for its digits and for the F32 that's nearest to them. A closed
  // bound allows both of those numbers, and an open one allows neither.
  tops = ranges.filter_map(range => range.high).map(end => {
    double = float_end(end, -1, Str.to_float)
    own = if declared.is_f32 { float_end(end, -1, read_f32) } else { double }
    if end.is_open { min(own, double) } else { max(own, double) }
  })

  tops.min()
}

// A field's values, split at some cuts. There's one more band than there are cuts.
pub data Bands { scale: Scale, cuts: List<F64>, thresholds: List<Threshold> }

// The cuts have to be finite and rising.
pub fn Bands.new(scale: Scale, cuts: [F64]) -> Bands {
  require every cut in cuts { cut.is_finite() }
  claim result.scale == scale and identical(result.cuts, cuts) and result.has_its_thresholds()

  Bands { scale, cuts, thresholds: cuts.map(cut => Threshold.new(cut, scale)) }
}

// Returns the position of a value's band, which is how many of the cuts it's counted above.
pub fn Bands.position_of(self, value: F64) -> Int {
  claim if @has_its_thresholds() {
    0 <= result <= @cuts.size
      and @scale.may_be_between(value, @cuts.get(result - 1), @cuts.get(result))
  }

  reading = @scale.reading(value)
  @thresholds.partition_point(threshold => threshold.is_reached_by(reading))
}

// Returns the number that's compared with the cuts for a value, which is what it adds to a sum.
fn Scale.reading(self, value: F64) -> F64 {
  summed = @bounds.grid.to_number(F64(@bounds.clamp(value)))
  match @bounds.grid {
    :decimal(_) => summed

    // The binary step that's nearest to 0.1 may be just under it, and so under a cut at 0.1. A
    // float therefore keeps what rounding took off, though not what clamping did.
    :binary(_) => {
      past_bounds = @bounds.grid.to_number(F64(@bounds.high) + 1.0)
      max(summed, min(value, past_bounds.nextafter(-F64.infinity())))
    }
  }
}

// The least reading that's counted above a cut. As a variant with cases for everyone and nobody,
// this made a table of 1,000 bands twice as slow.
pub data Threshold { least: F64 }

const everyone = Threshold { least: -F64.infinity() }
const nobody = Threshold { least: F64.nan() }  // No number reaches a NaN.

fn Threshold.new(cut: F64, scale: Scale) -> Threshold {
  require cut.is_finite()
  claim result.is_for(cut, scale)

  if scale.allows_nothing_from(cut) { return nobody }
  if scale.allows_nothing_under(cut) { return everyone }

  var least = cut

  // An F32 that's written as 24.9 is a little less than a cut that's written the same way.
  if scale.is_f32 and F64(F32(cut)) < least { least = F64(F32(cut)) }
  if scale.rounded_cut(cut) is some(rounded) and rounded < least { least = rounded }
  Threshold { least }
}

fn Threshold.is_reached_by(self, reading: F64) -> Bool { reading >= @least }

fn Scale.allows_nothing_from(self, cut: F64) -> Bool {
  match @bounds.grid {
    :decimal(places) => first_step_from(cut, places) > @bounds.high
    :binary(_) => @top is some(top) and cut > top
  }
}

// A float needs no test, since its lower bound is only ever rounded up to a step.
fn Scale.allows_nothing_under(self, cut: F64) -> Bool {
  @bounds.grid is :decimal(places) and first_step_from(cut, places) <= @bounds.low
}

// Returns the reading of a Decimal that's written as the first step at or above a cut. That can be
// under the cut, as a raw F32 of 64.1 is rounded to 64.099998 in a Decimal(6).
fn Scale.rounded_cut(self, cut: F64) -> F64? {
  :decimal(places) = @bounds.grid else return none
  written = F64.from_decimal(try Int.of(first_step_from(cut, places)), -Int(places))

  // The F32 that's nearest to 64.100001 is 64.1, which belongs under a cut there.
  single = F32(written)
  is_single = @is_f32 and single.shortest_f64() >= written
  @reading(if is_single { min(written, single) } else { written })
}

// Every whole number or Decimal is nearer to zero than this.
const past_any_bound = 1e19

// Returns the first step at or above a cut. It goes by the cut's digits, since an F64 can't tell
// 4.1 from the steps beside it in a Decimal(18).
fn first_step_from(cut: F64, places: u8) -> i128 {
  near = cut.clamp(-past_any_bound, past_any_bound)
  (digits, exponent) = near.decimal_digits() else panic("a cut is finite")

  // Past 15 digits, a whole number such as 2^62 is exact, though it prints as another.
  if exponent > 0 and digits.abs() >= Int(10).pow(15) { return i128(near) * power_of_ten(places) }

  shift = exponent + places
  if shift >= 0 { return digits * power_of_ten(shift) }

  // There are at most 17 digits, so dividing by any more would round to the same step.
  digits.ceil_div(Int(10).pow(min(-shift, 18)))
}

fn power_of_ten(exponent: Int) -> i128 {
  var power: i128 = 1
  for _ in 0..exponent { power *= 10 }
  power
}

// The rest of this file is only for claims. Whatever their value, nobody may be on a side of a cut
// that the bounds rule out.

pub spec fn Bands.has_its_thresholds(self) -> Bool {
  @thresholds.size == @cuts.size and every at, cut in @cuts { @thresholds[at].is_for(cut, @scale) }
}

// Returns true if the value belongs in a band with these cuts.
pub spec fn Scale.may_be_between(self, value: F64, from: F64?, below: F64?) -> Bool {
  reading = @reading(value)
  (if from is some(cut) { may_be_above(reading, cut, self) })
    and if below is some(cut) { may_be_below(reading, cut, self) }
}

spec fn Threshold.is_for(self, cut: F64, scale: Scale) -> Bool {
  every reading: F64 {
    if @is_reached_by(reading) {
      may_be_above(reading, cut, scale)
    } else {
      may_be_below(reading, cut, scale)
    }
  }
}

spec fn may_be_above(reading: F64, cut: F64, scale: Scale) -> Bool {
  opaque

  not scale.allows_nothing_from(cut)
    and (scale.allows_nothing_under(cut)
      or reaches(reading, cut, scale)
      or scale.is_f32 and reading >= F64(F32(cut)))
}

// A NaN is in no band, and fails the load.
spec fn may_be_below(reading: F64, cut: F64, scale: Scale) -> Bool {
  opaque

  (reading.is_nan() or not scale.allows_nothing_under(cut))
    and (scale.allows_nothing_from(cut) or not reaches(reading, cut, scale))
}

spec fn reaches(reading: F64, cut: F64, scale: Scale) -> Bool {
  reading >= cut or scale.rounded_cut(cut) is some(rounded) and reading >= rounded
}
