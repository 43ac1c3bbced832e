// Holds a field's exact sum and count. No other module can see them, and this one only gives them
// out with noise added.

import ./bounds { Bounds }
import ./budget { Cost }
import ./noise { laplace }

sealed Exact

// Reveal a figure only through this, since privacy.stet has a claim about who may call it.
fn unseal<T: Plain + Copy>(figure: Exact<T>) -> T { reveal figure }

// The sum is in steps.
pub type Tally { pub readonly bounds: Bounds, sum: Exact<i128>, count: Exact<Size> }

pub fn Tally.new(bounds: Bounds, values: [F64]) -> Tally {
  claim result.bounds == bounds and result.is_total_of(values)

  var sum: i128 = 0
  for value in values { sum += bounds.clamp(value) }
  Tally { bounds, sum: Exact(sum), count: Exact(values.size) }
}

// For a head count, which has no field to sum.
pub fn Tally.of_people(count: Size) -> Tally {
  claim result.exact_count() == count

  Tally { bounds: no_field, sum: Exact(i128(0)), count: Exact(count) }
}

const no_field = Bounds { low: 0, high: 0, grid: :decimal(0) }

// Claims can name the exact figures by these, but code can't call them.
pub spec fn Tally.exact_sum(self) -> Int { unseal(@sum) }
pub spec fn Tally.exact_count(self) -> Int { unseal(@count) }

// Returns true if each value was clamped and added exactly once, and nothing else was.
pub spec fn Tally.is_total_of(self, values: [F64]) -> Bool {
  @exact_count() == values.size and @exact_sum() == values.sum(value => @bounds.clamp(value))
}

// Returns the sum in steps, with noise.
pub fn Tally.noisy_sum(self, cost: Cost) -> i128 {
  claim laplace.calls.size == 1
  claim before laplace(sensitivity, paid) { sensitivity == @bounds.sensitivity() and paid == cost }
  claim every laplace(_, _) returned noise { result == @exact_sum() + noise }

  unseal(@sum) + laplace(@bounds.sensitivity(), cost)
}

pub fn Tally.noisy_count(self, cost: Cost) -> i128 {
  claim laplace.calls.size == 1
  claim before laplace(sensitivity, paid) { sensitivity == 1 and paid == cost }
  claim every laplace(_, _) returned noise { result == @exact_count() + noise }

  unseal(@count) + laplace(1, cost)
}
