// Each test draws a constant, and finds the largest value that it allows by the language's own
// comparisons. The sensitivity has to cover that, and be little more.

import ./limits { limits_in, ranges_of }

// Returns the bounds of a `T where 0 <= it <= limit`, or of its mirror image below zero. As
// type_parts does, it gives the constant as the digits of the F64 that's nearest to its literal.
fn bounded_by_constant<T: Value>(nearest: F64, is_open: Bool) -> Bounds {
  is_mirrored = each(false, true)
  words = "{if is_mirrored { -nearest } else { nearest }}"
  zero = type_parts.End { words: "0", whole: 0, is_open: false }
  limit = type_parts.End { words, whole: none, is_open }
  (low, high) = if is_mirrored { (limit, zero) } else { (zero, limit) }
  sign = if is_open { "<" } else { "<=" }
  source = if is_mirrored { "-limit {sign} it <= 0" } else { "0 <= it {sign} limit" }

  range = type_parts.Range { part: "", unit: :number, low, high }
  rule = type_parts.Rule { message: none, source, range }
  T.bounds(ranges_of(limits_in([rule], :value("x")))) else panic("it's a type of number")
}

fn expect_sensitivity_for(bounds: Bounds, largest: F64) {
  // One F32 is at most 2^-23 of its size from the next, or 2^-149 if it's very small.
  slack = 2.0 * max(largest.ldexp(-23), 1.0.ldexp(-149))
  expect largest <= bounds.grid.to_number(F64(bounds.sensitivity())) <= largest + slack
}

fn expect_float_covered(literal: F64) {
  limit = each(literal, F64(F32(literal)))  // The constant is an F64 or an F32.
  is_open = each(false, true)
  allows = if is_open { limit.nextafter(0.0) } else { limit }

  expect_sensitivity_for(bounded_by_constant<F64>(literal, is_open), allows)

  single = F32(allows)
  largest = if single > allows { F32.from_bits(single.bits() - 1) } else { single }
  expect_sensitivity_for(bounded_by_constant<F32>(literal, is_open), largest)
}

// The bits of a positive F32 that has a finite one above it.
type Single = u32 where 1 <= it < 0x7f7f_ffff

test "a float's sensitivity covers a constant of either size" (bits: Single, fraction: u32) {
  (below, above) = (F64(F32.from_bits(bits)), F64(F32.from_bits(bits + 1)))
  expect_float_covered(below + (above - below) * each(F64(fraction).ldexp(-32), 0.5))
}

// Leaves room for the largest of these to be rounded up.
type Units = Int where 0 < it <= 9_000_000_000_000_000_000

fn expect_decimal_covered<D: Decimal + Value>(units: Units) {
  is_open = each(false, true)
  largest = if is_open { units - 1 } else { units }
  sensitivity = bounded_by_constant<D>(F64.from_decimal(units, -D.places), is_open).sensitivity()

  // A constant of up to 15 digits gets no more than it needs.
  expect largest <= sensitivity <= largest + units / 1_000_000_000_000_000
}

type Cents = Decimal(2)
type Finest = Decimal(18)

test "a Decimal's sensitivity covers a constant of any length" (units: Units) {
  expect_decimal_covered<Cents>(units)
  expect_decimal_covered<Finest>(units)
}
