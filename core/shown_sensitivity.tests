import random

fn shown_sensitivity(steps: Int, places: u8) -> F64 {
  Bounds { low: 0, high: steps, grid: :decimal(places) }.shown_sensitivity()
}

// Returns how many whole steps there are in a number, by all of its exact digits.
fn whole_steps(number: F64, places: u8) -> i128 {
  (whole, fraction) = number.to_fixed(100).cut('.')
  i128.parse("{whole}{(fraction else "")[..places]}")
}

test "a bound of over 15 digits is rounded up, and no further than it has to be" (seed: u64) {
  places = u8(each(0..=18))
  var rng = random.new(seed)
  for most in [2 * Int(10).pow(15), Int(10).pow(16), Int(10).pow(17), Int.max_value()] {
    drawn = most - rng.below(most - Int(10).pow(15))

    // A Decimal that ends in 0, or in 9 if its bound is open, may be written with fewer digits.
    steps = if places > 0 and drawn % 10 is 0 | 9 { drawn - 2 } else { drawn }
    shown = shown_sensitivity(steps, places)
    expect whole_steps(shown, places) >= steps
    expect whole_steps(shown.nextafter(0.0), places) < steps
      or shown == F64(steps) / F64.from_decimal(1, places)
  }
}

test "a bound of up to 15 digits shows as itself, or the next F64 if its steps have more" (
  seed: u64,
) {
  places = u8(each(0..=18))
  var rng = random.new(seed)
  for digits in 1..=15 {
    zeros = rng.below(min(places, 18 - digits) + 1)
    steps = rng.below(Int(10).pow(digits)) * Int(10).pow(zeros)
    written = F64.from_decimal(steps, -Int(places))
    most = if steps < Int(10).pow(15) { written } else { written.nextafter(1e99) }
    expect written <= shown_sensitivity(steps, places) <= most

    // The same goes for an open bound, unless the step before it is another F64.
    if steps > 0 and F64.from_decimal(steps - 1, -Int(places)) == written {
      expect written <= shown_sensitivity(steps - 1, places) <= most
    }
  }
}
