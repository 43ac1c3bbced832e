// Works out a field's bounds from the ranges in its `where` conditions. Where several ranges limit
// the same side, the tightest one wins.

import ./bounds { Bounds, Grid, Steps, float_digits }

pub data Range { low: End?, high: End? }

pub data End {
  words: Str,
  whole: Int?,
  is_open: Bool,
  // type_parts gives a constant that isn't an integer as the digits of the nearest F64, and doesn't
  // give its type. Values are clamped to those digits, but the real bound may be just past them.
  is_approximate: Bool = false,
}

fn Range.is_approximate(self) -> Bool {
  (@low?.is_approximate else false) or (@high?.is_approximate else false)
}

pub table Problem | explanation: Str {
  no_bounds       | "has no bounds"
  no_lower_bound  | "has no lower bound"
  no_upper_bound  | "has no upper bound"
  no_values       | "has bounds that allow no value"
  bound_too_large | "has a bound that's too large"
}

// It follows the field's name in a refusal.
pub Problem is Shown {
  fn text(self) -> Text {
    "{@explanation}. Each numeric field needs both bounds, written as in `where 0 <= it <= 120`."
  }
}

// For integers and decimals, whose step is their last digit. `parse` reads a bound as steps.
pub fn exact_bounds(ranges: [Range], places: u8, parse: fn(Str) -> Int?) -> Bounds fails Problem {
  claim if succeeds {
    has_both_ends(ranges) and result.grid == :decimal(places) and result.reach == 0
  }

  claim if succeeds { has_least_sensitivity(result) }

  // The bounds hold every value that the ranges allow, and no other.
  claim if succeeds {
    every steps: Int {
      (result.low <= steps <= result.high) == every range in ranges { allows(range, steps, parse) }
    }
  }

  (low, high) = tightest(ranges, (end, inward) => exact_end(end, inward, parse))
  Bounds { low, high, grid: :decimal(places) }
}

// The same, with a sensitivity that also covers an approximate bound.
pub fn decimal_bounds<D: Decimal>(ranges: [Range]) -> Bounds fails Problem {
  claim if succeeds {
    has_both_ends(ranges) and result.grid == :decimal(u8(D.places))
  }

  claim if succeeds {
    every steps: Int {
      (result.low <= steps <= result.high)
        == every range in ranges { allows(range, steps, read_units<D>) }
    }
  }

  claim if succeeds and are_literal(ranges) { has_least_sensitivity(result) }

  written = exact_bounds(ranges, u8(D.places), read_units<D>)
  if not ranges.any(Range.is_approximate) { return written }

  (lowest, highest) = tightest(ranges, (end, inward) => {
    exact_end(end, inward, words => {
      if end.is_approximate { outermost_units<D>(words, inward) } else { read_units<D>(words) }
    })
  })

  Bounds { ..written, reach: max(lowest.abs(), highest.abs()) }
}

// For floats, whose step is the last binary digit of the larger bound. That bound is then a whole
// number of steps, so the sensitivity is exactly its magnitude, unless it's approximate.
pub fn float_bounds(ranges: [Range], parse: fn(Str) -> F64?) -> Bounds fails Problem {
  claim if succeeds { has_both_ends(ranges) }
  claim if succeeds and are_literal(ranges) { has_least_sensitivity(result) }

  (low, high) = tightest(ranges, (end, inward) => float_end(end, inward, parse))
  (_, exponent) = max(low.abs(), high.abs()).frexp()
  grid = Grid.binary(i16(float_digits - exponent))
  written = Bounds { low: steps_inside(grid, low, 1), high: steps_inside(grid, high, -1), grid }
  if not ranges.any(Range.is_approximate) { return written }

  (lowest, highest) = tightest(ranges, (end, inward) => {
    float_end(end, inward, words => {
      if end.is_approximate { outermost_float(words, inward) } else { parse(words) }
    })
  })

  Bounds { ..written, reach: steps_inside(grid, max(lowest.abs(), highest.abs()), 1) }
}

// The direction from a bound toward the values that it allows.
pub type Inward = Int where it == 1 or it == -1

fn exact_end(end: End, inward: Inward, parse: fn(Str) -> Int?) -> Steps fails Problem {
  written = parse(end.words) else fail :bound_too_large
  Steps.of(i128(written) + if end.is_open { inward } else { 0 }) else fail :bound_too_large
}

// Returns the outermost number that one end allows.
pub fn float_end(end: End, inward: Inward, parse: fn(Str) -> F64?) -> F64 fails Problem {
  // An integer is exact as an F64, though it may not be as the field's own type.
  written = end.whole.map(whole => F64(whole)) else parse(end.words) else fail :bound_too_large
  if not written.is_finite() { fail :bound_too_large }
  if end.is_open { written.nextafter(F64(inward) * F64.infinity()) } else { written }
}

pub fn read_f32(words: Str) -> F64? { F64(try words.to_f32()) }

fn read_units<D: Decimal>(words: Str) -> Int? { D.read(words)?.units }

// A constant is nearer to the F64 that its digits give than to the next one, so it can't pass that.
fn outermost_units<D: Decimal>(digits: Str, inward: Inward) -> Int? {
  beyond = next_outward(try digits.to_float(), inward)
  D.from_float(beyond, if inward == 1 { :ceiling } else { :floor })?.units
}

// A constant is either the F64 that its digits give, or an F32 that was rounded from a number close
// to that.
fn outermost_float(digits: Str, inward: Inward) -> F64? {
  double = try digits.to_float()
  single = F64(F32(next_outward(double, inward)))
  is_further = single.is_finite() and if inward == 1 { single < double } else { single > double }
  if is_further { single } else { double }
}

fn next_outward(number: F64, inward: Inward) -> F64 {
  number.nextafter(F64(-inward) * F64.infinity())
}

// Returns the greatest of the lower ends, and the least of the upper ones.
fn tightest<T: Ordered + Copy>(
  ranges: [Range],
  value_of: fn(End, Inward) -> T fails Problem,
) -> (T, T) fails Problem {
  lows = ranges.filter_map(range => range.low).map(end => value_of(end, 1))
  highs = ranges.filter_map(range => range.high).map(end => value_of(end, -1))
  if lows.is_empty() and highs.is_empty() { fail :no_bounds }
  low = lows.max() else fail :no_lower_bound
  high = highs.min() else fail :no_upper_bound
  if low > high { fail :no_values }
  (low, high)
}

// Returns the step that's nearest to a bound without being outside it.
fn steps_inside(grid: Grid, bound: F64, inward: Inward) -> Steps {
  nearest = grid.to_steps(bound)
  is_outside = (grid.to_number(nearest) - bound) * F64(inward) < 0.0
  steps = nearest.to_int() else panic("the grid gives a bound at most 54 binary digits")
  if is_outside { steps + inward } else { steps }
}

spec fn has_both_ends(ranges: [Range]) -> Bool {
  ranges.any(range => range.low is not none) and ranges.any(range => range.high is not none)
}

spec fn are_literal(ranges: [Range]) -> Bool {
  every range in ranges { range.is_literal() }
}

pub spec fn Range.is_literal(self) -> Bool {
  (if @low is some(low) { not low.is_approximate })
    and if @high is some(high) { not high.is_approximate }
}

// Returns true if some value within the bounds moves a sum by the whole sensitivity.
spec fn has_least_sensitivity(bounds: Bounds) -> Bool {
  bounds.sensitivity() == bounds.high or bounds.sensitivity() == -bounds.low
}

spec fn allows(range: Range, steps: Int, parse: fn(Str) -> Int?) -> Bool {
  is_above = if range.low is some(end) {
    parse(end.words) is some(low) and if end.is_open { low < steps } else { low <= steps }
  } else {
    true
  }

  is_below = if range.high is some(end) {
    parse(end.words) is some(high) and if end.is_open { steps < high } else { steps <= high }
  } else {
    true
  }

  is_above and is_below
}
