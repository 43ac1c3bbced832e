// The proof of a mean assumes these two things, so they're tried on any bounds and any noise.
test "the bounds stay in order as numbers, and a mean is a number between them" (
  bounds: Bounds,
  steps: i128,
  people: i128,
) {
  low = bounds.grid.to_number(F64(bounds.low))
  high = bounds.grid.to_number(F64(bounds.high))
  expect low <= mean_of(steps, F64(people), bounds) <= high
}
