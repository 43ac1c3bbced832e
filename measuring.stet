// Draws noisy figures from a tally, and works out an answer from those alone.

part of privacy

// A sum or a count with noise in it. The noise has a scale of sensitivity / cost.
pub data Measurement { value: F64, sensitivity: F64, cost: Epsilon }

// The ways to measure a tally. Each noisy figure that's drawn costs at least a millionth.
table Method     | least_cost: Epsilon {
  count          | 0.000001
  sum            | 0.000001
  sum_with_count | 0.000002
  mean           | 0.000002
}

// An answer, and the noisy figures that it was worked out from.
data Figures { value: F64, sum: Measurement?, count: Measurement? }

fn measure(tally: Tally, method: Method, cost: Cost) -> Figures {
  match method {
    :count => {
      count = measure_count(tally, cost)
      Figures { value: count.value, sum: none, count }
    }
    :sum => {
      sum = Measurement.of_sum(tally.noisy_sum(cost), tally.bounds, cost)
      Figures { value: sum.value, sum, count: none }
    }
    :sum_with_count | :mean => {
      count = measure_count(tally, Cost.units(cost.units / 2))
      steps = tally.noisy_sum(cost - count.cost)
      sum = Measurement.of_sum(steps, tally.bounds, cost - count.cost)
      value = if method is :mean { mean_of(steps, count.value, tally.bounds) } else { sum.value }
      Figures { value, sum, count }
    }
  }
}

fn measure_count(tally: Tally, cost: Cost) -> Measurement {
  Measurement { value: F64(tally.noisy_count(cost)), sensitivity: 1.0, cost }
}

fn Measurement.of_sum(steps: i128, bounds: Bounds, cost: Epsilon) -> Measurement {
  value = bounds.grid.to_number(F64(steps))
  Measurement { value, sensitivity: bounds.shown_sensitivity(), cost }
}

// Noise can take a count to zero or below, and a mean out of bounds. Refusing to answer then would
// reveal something at no cost, so the mean is made sensible, using only the noisy figures.
fn mean_of(steps: i128, count: F64, bounds: Bounds) -> F64 {
  // Whatever the noise was, it's a value that the field could have.
  spec lowest = bounds.grid.to_number(F64(bounds.low))
  spec highest = bounds.grid.to_number(F64(bounds.high))

  claim if lowest <= highest { not result < lowest and not result > highest }
  claim is_mean_of(result, steps, count, bounds)

  low = bounds.grid.to_number(F64(bounds.low))
  high = bounds.grid.to_number(F64(bounds.high))
  (sum, people) = (bounds.grid.to_number(F64(steps)), max(count, 1.0))

  // A sum that's too large to show still fits in steps.
  mean = if sum.is_finite() { sum / people } else { bounds.grid.to_number(F64(steps) / people) }
  mean.clamp(low, high)
}

// The rest of this file is only for claims.

// Returns true if a sum and a count get half of the cost each, and the sum any odd millionth.
spec fn share_cost(sum: Measurement, count: Measurement?, cost: Epsilon) -> Bool {
  count is some(people)
    and sum.cost + people.cost == cost
    and 0 <= sum.cost.units - people.cost.units <= 1
}

spec fn Measurement.shows_sum(self, steps: i128, bounds: Bounds, cost: Epsilon) -> Bool {
  identical(@value, bounds.grid.to_number(F64(steps)))
    and identical(@sensitivity, bounds.shown_sensitivity())
    and @cost == cost
}

spec fn Measurement.shows_count(self, people: i128, cost: Epsilon) -> Bool {
  identical(@value, F64(people)) and @sensitivity == 1.0 and @cost == cost
}

// The prover can't follow how steps become numbers, so it's only tested that the bounds stay in
// order and that the quotient is a number.
spec fn is_mean_of(value: F64, steps: i128, count: F64, bounds: Bounds) -> Bool {
  opaque

  low = bounds.grid.to_number(F64(bounds.low))
  high = bounds.grid.to_number(F64(bounds.high))
  sum = bounds.grid.to_number(F64(steps))
  people = if count < 1.0 { 1.0 } else { count }
  quotient = if sum.is_finite() { sum / people } else { bounds.grid.to_number(F64(steps) / people) }
  if low <= high and not quotient.is_nan() {
    value == if quotient < low { low } else if quotient > high { high } else { quotient }
  }
}
