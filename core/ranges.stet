// Works out a field's bounds from the ranges in its `where` conditions. Where several ranges limit
// the same side, the tightest one wins.

import type_parts { End, Range }
import ./bounds { Bounds, Grid, Steps }

pub table Problem | explanation: Str {
  no_bounds       | "has no bounds"
  no_lower_bound  | "has no lower bound"
  no_upper_bound  | "has no upper bound"
  no_values       | "has bounds that allow no value"
  bound_too_large | "has a bound that's too large"
}

// How many binary digits an F64 has.
const float_digits = 53

// For integers and decimals, whose step is their last digit. `parse` reads a bound as steps.
pub fn exact_bounds(ranges: [Range], places: u8, parse: fn(Str) -> Int?) -> Bounds fails Problem {
  claim if succeeds { has_both_ends(ranges) and result.grid == :decimal(places) }

  // The bounds hold every value that the ranges allow, and no other.
  claim if succeeds {
    every steps: Int {
      (result.low <= steps <= result.high) == every range in ranges { allows(range, steps, parse) }
    }
  }

  (low, high) = tightest(
    ranges.filter_map(range => range.low).map(end => exact_end(end, 1, parse)),
    ranges.filter_map(range => range.high).map(end => exact_end(end, -1, parse)),
  )

  Bounds { low, high, grid: :decimal(places) }
}

// For floats, whose step is the last binary digit of the larger bound. That bound is then a whole
// number of steps, so the sensitivity is exactly its magnitude.
pub fn float_bounds(ranges: [Range], parse: fn(Str) -> F64?) -> Bounds fails Problem {
  claim if succeeds { has_both_ends(ranges) }

  (low, high) = tightest(
    ranges.filter_map(range => range.low).map(end => float_end(end, 1, parse)),
    ranges.filter_map(range => range.high).map(end => float_end(end, -1, parse)),
  )

  (_, exponent) = max(low.abs(), high.abs()).frexp()
  grid = Grid.binary(i16(float_digits - exponent))
  Bounds { low: steps_inside(grid, low, 1), high: steps_inside(grid, high, -1), grid }
}

// The direction from a bound toward the values that it allows.
type Inward = Int where it == 1 or it == -1

fn exact_end(end: End, inward: Inward, parse: fn(Str) -> Int?) -> Steps fails Problem {
  written = parse(end.words) else fail :bound_too_large
  Steps.of(i128(written) + if end.is_open { inward } else { 0 }) else fail :bound_too_large
}

fn float_end(end: End, inward: Inward, parse: fn(Str) -> F64?) -> F64 fails Problem {
  written = parse(end.words) else fail :bound_too_large
  if not written.is_finite() { fail :bound_too_large }
  if end.is_open { written.nextafter(F64(inward) * F64.infinity()) } else { written }
}

fn tightest<T: Ordered + Copy>(lows: [T], highs: [T]) -> (T, T) fails Problem {
  if lows.is_empty() and highs.is_empty() { fail :no_bounds }
  low = lows.max() else fail :no_lower_bound
  high = highs.min() else fail :no_upper_bound
  if low > high { fail :no_values }
  (low, high)
}

// Returns the step that's nearest to a bound without being outside it.
fn steps_inside(grid: Grid, bound: F64, inward: Inward) -> Steps {
  nearest = grid.to_steps(bound)
  is_outside = (grid.to_number(nearest) - bound) * F64(inward) < 0.0
  steps = nearest.to_int() else panic("the grid gives a bound at most 53 binary digits")
  if is_outside { steps + inward } else { steps }
}

spec fn has_both_ends(ranges: [Range]) -> Bool {
  ranges.any(range => range.low is not none) and ranges.any(range => range.high is not none)
}

spec fn allows(range: Range, steps: Int, parse: fn(Str) -> Int?) -> Bool {
  is_above = if range.low is some(end) {
    parse(end.words) is some(low) and if end.is_open { low < steps } else { low <= steps }
  } else {
    true
  }

  is_below = if range.high is some(end) {
    parse(end.words) is some(high) and if end.is_open { steps < high } else { steps <= high }
  } else {
    true
  }

  is_above and is_below
}
