fn closed(words: Str) -> End { End { words, whole: none, is_open: false } }

fn open(words: Str) -> End { End { words, whole: none, is_open: true } }

fn between(low: End?, high: End?) -> Range { Range { low, high } }

fn whole(ranges: [Range]) -> (Int, Int) {
  found = exact_bounds(ranges, 0, words => words.to_int())
  (found.low, found.high)
}

fn float(ranges: [Range]) -> (F64, F64) {
  found = float_bounds(ranges, words => words.to_float())
  (found.grid.to_number(F64(found.low)), found.grid.to_number(F64(found.high)))
}

test "the tightest bound on each side wins" {
  ranges = [
    between(closed("0"), closed("120")),
    between(closed("18"), none),
    between(none, closed("200")),
  ]

  expect whole(ranges) == (18, 120)
  expect float(ranges) == (18.0, 120.0)
}

test "an open bound stops at the last value that it allows" {
  expect whole([between(open("0"), open("10"))]) == (1, 9)

  (low, high) = float([between(open("0"), open("1"))])
  expect 0.0 < low < 1e-15 and high == 1.0.nextafter(0.0)
}

test "a missing bound is refused" {
  expect whole([]) fails :no_bounds
  expect whole([between(none, closed("1"))]) fails :no_lower_bound
  expect whole([between(closed("1"), none)]) fails :no_upper_bound
  expect float([]) fails :no_bounds
  expect float([between(none, closed("1"))]) fails :no_lower_bound
  expect float([between(closed("1"), none)]) fails :no_upper_bound
}

test "bounds that allow no value are refused" {
  expect whole([between(open("0"), open("1"))]) fails :no_values
  expect float([between(closed("1"), open("1"))]) fails :no_values
}

test "a bound that doesn't fit is refused" {
  expect whole([between(closed("0"), closed("9223372036854775808"))]) fails :bound_too_large
  expect whole([between(closed("-9223372036854775808"), closed("0"))]) fails :bound_too_large
  expect float([between(closed("0"), closed("1e999"))]) fails :bound_too_large
}

fn expect_faithful_bounds(a: F64, b: F64) {
  (low, high) = float([between(closed("{min(a, b)}"), closed("{max(a, b)}"))])
  expect min(a, b) <= low <= high <= max(a, b)
  expect max(low.abs(), high.abs()) == max(a.abs(), b.abs())
}

test "float bounds are never wider than written, and keep the larger magnitude" (a: u64, b: u64) {
  (x, y) = (F64.from_bits(a), F64.from_bits(b))
  if x.is_finite() and y.is_finite() { expect_faithful_bounds(x, y) }
}

test "the most extreme float bounds are never wider than written, and keep the larger magnitude" {
  sizes = [0.0, 5e-324, 1e-300, 0.1, 1.0, 80.0, 1e300, F64.max_value()]
  expect_faithful_bounds(each(sizes) * each(1.0, -1.0), each(sizes) * each(1.0, -1.0))
}

// Few values, so that bounds often tie, touch or cross.
type Near = Int where -4 <= it <= 4
data Limit { at: Near, is_open: Bool }
data Condition { low: Limit?, high: Limit? }

const numerals: [Str] = ["-4", "-3", "-2", "-1", "0", "1", "2", "3", "4"]

fn Limit.written(self) -> End {
  End { words: numerals[@at + 4], whole: none, is_open: @is_open }
}

fn Condition.accepts(self, x: F64) -> Bool {
  if @low is some(low) and (x < F64(low.at) or low.is_open and x == F64(low.at)) { return false }
  if @high is some(top) and (x > F64(top.at) or top.is_open and x == F64(top.at)) { return false }
  true
}

// Returns the least and greatest numbers that meet the conditions, or none if there's no such
// number or no limit to them. The candidates go from -5 to 5, which is past every limit.
fn extremes(conditions: [Condition], candidates: [F64]) -> (F64, F64)? {
  allowed = candidates.filter(x => conditions.all(condition => condition.accepts(x)))
  (low, high) = (try allowed.min(), try allowed.max())
  if -5.0 < low and high < 5.0 { (low, high) } else { none }
}

fn expect_plain_bounds(conditions: [Condition]) {
  ranges = conditions.map(rule => between(rule.low?.written(), rule.high?.written()))
  integers = List.filled_by(11, index => F64(index - 5))
  floats = integers.flat_map(x => [x.nextafter(-9.0), x, x.nextafter(9.0)].list())

  if extremes(conditions, integers) is some((low, high)) {
    (found_low, found_high) = whole(ranges)
    expect F64(found_low) == low and F64(found_high) == high
  } else {
    expect whole(ranges) fails _
  }

  // The bound that's nearer to zero may be rounded inward, by less than a step.
  if extremes(conditions, floats) is some((low, high)) {
    (found_low, found_high) = float(ranges)
    expect low <= found_low < low + 1e-15 and high - 1e-15 < found_high <= high
    expect max(found_low.abs(), found_high.abs()) == max(low.abs(), high.abs())
  } else {
    expect float(ranges) fails _
  }
}

test "the bounds are those that trying each number finds" (conditions: List<Condition>) {
  for count in 0..=min(conditions.size, 4) { expect_plain_bounds(conditions[..count]) }
}
