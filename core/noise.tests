import clock { FakeRandom }

// The seed is fixed, so these tests give the same answer on every run.
with Random = FakeRandom { seed: 2027 }

const draws = 20_000

// Returns true if a count is within four standard deviations of what its probability predicts.
fn is_plausible(count: Int, probability: F64) -> Bool {
  expected = F64(draws) * probability
  (F64(count) - expected).abs() <= 4.0 * (expected * (1.0 - probability)).sqrt()
}

type Case = (Int, Cost)

test "each small number comes up as often as the discrete Laplace distribution says" {
  cases: List<Case> = [(1, 1), (1, 0.3), (3, 2.5)]
  (sensitivity, cost) = each(cases)
  noise = List.filled_by(draws, _ => laplace(sensitivity, cost))

  ratio = (-F64(cost) / F64(sensitivity)).exp()
  for n in -4..=4 {
    probability = (1.0 - ratio) / (1.0 + ratio) * ratio.powi(n.abs())
    expect is_plausible(noise.count(drawn => drawn == n), probability)
  }
}

test "at a large scale, both tails are those of the Laplace distribution" {
  cases: List<Case> = [
    (120, 0.1),
    (1, 0.000001),
    (Int.max_value(), 0.000001),
    (Int.max_value(), Cost.units(Int.max_value())),
  ]

  (sensitivity, cost) = each(cases)
  scale = F64(sensitivity) / F64(cost)
  noise = List.filled_by(draws, _ => F64(laplace(sensitivity, cost)) / scale)

  for distance in [0.0, 0.25, 0.5, 1.0, 1.5, 2.0, 4.0, 6.0] {
    probability = (-distance).exp() / 2.0
    expect is_plausible(noise.count(drawn => drawn > distance), probability)
    expect is_plausible(noise.count(drawn => drawn < -distance), probability)
  }
}

test "even the largest noise has random last digits" {
  noise = List.filled_by(draws, _ => laplace(Int.max_value(), 0.000001))
  for digit in 0..10 {
    expect is_plausible(noise.count(n => n.floor_mod(10) == digit), 0.1)
  }
}

test "a figure that nobody can change gets no noise" { expect laplace(0, 0.000001) == 0 }
