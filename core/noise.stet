// Draws Laplace noise in whole steps, using only integers.
//
// The usual formula, a logarithm of a random float, can only give certain floats, and so the last
// digits of a release can reveal the exact figure (Mironov, 2012). This is the exact method in
// Canonne, Kamath and Steinke, "The Discrete Gaussian for Differential Privacy" (2020), section 5.

import ./budget { Cost }

const million = 1_000_000

// Returns each whole number n with a probability in proportion to exp(-|n| / scale), where the
// scale is sensitivity / cost.
pub fn laplace(sensitivity: Int, cost: Cost) -> i128 {
  require sensitivity >= 0

  // The noise comes from the caller's Random, and is neither capped nor scaled down.
  claim if sensitivity > 0 { Random.below called }
  claim before geometric(asked) { asked == sensitivity }
  claim if sensitivity > 0 {
    last geometric(_) returned n and result.abs() == n / cost.units
  }

  // Its sign is one toss of a fair coin, as noise that leans one way gives a person away.
  claim if result != 0 {
    last Random.below(sides) returned side and sides == 2 and (result < 0) == (side == 1)
  }

  // Only a zero is ever drawn again.
  claim before geometric(_) {
    every geometric(_) returned n { n < cost.units }
  }

  // A figure that nobody can change has nothing to hide.
  if sensitivity == 0 { return 0 }

  loop {
    magnitude = geometric(sensitivity) / cost.units
    is_negative = Random.below(2) == 1

    // Zero would come up twice as often as it should, if it counted with both signs.
    if is_negative and magnitude == 0 { continue }
    return if is_negative { -magnitude } else { magnitude }
  }
}

// The functions below work with a span of sensitivity * million, which is the scale of the noise
// for a cost of one millionth.
type Sensitivity = Int where it > 0

// Returns each n >= 0 with a probability in proportion to exp(-n / span).
fn geometric(sensitivity: Sensitivity) -> i128 {
  // Only a lost draw ends the growth. Noise with a limit would give a person away whenever an
  // answer could only have come about with them, and that's too rare for a sample to show.
  spec whole = i128(sensitivity) * 1_000_000

  claim last survives(tried, _) returned false and tried == whole
  claim result >= 0 and result / whole == survives(whole, _).calls.size - 1

  span = i128(sensitivity) * million
  var n = below_span(sensitivity)
  while not survives(n, sensitivity) {
    invariant survives(whole, _).calls.size == 0

    n = below_span(sensitivity)
  }

  while survives(span, sensitivity) {
    invariant n >= 0 and n / whole == survives(whole, _).calls.size

    n += span
  }

  n
}

// Returns true with the probability exp(-n / span), for an n from 0 to the span.
//
// With x = n / span, the loop passes k rounds with the probability x^k / k!. So the chance that it
// stops after an even number is 1 - x + x^2 / 2! - ..., which is the series for exp(-x).
fn survives(n: i128, sensitivity: Sensitivity) -> Bool {
  // The series has no last term: only a lost draw ends it, and the answer depends on nothing else.
  claim result == (below_span.calls.size % 2 == 1)
  claim before below_span(_) {
    every below_span(_) returned drawn { drawn < n }
  }

  claim last below_span(_) returned drawn
    and (drawn >= n
      or last Random.below(sides) returned side and sides == below_span.calls.size and side != 0)

  var rounds = 0
  while below_span(sensitivity) < n and Random.below(rounds + 1) == 0 {
    invariant below_span.calls.size == rounds

    rounds += 1
  }

  rounds % 2 == 0
}

// Returns each number below the span equally often. It takes two draws, as it may not fit an Int.
fn below_span(sensitivity: Sensitivity) -> i128 {
  claim 0 <= result < sensitivity * 1_000_000
  claim Random.below.calls.map(call => call.args.n) == [sensitivity, 1_000_000]
  claim Random.below.calls[0].result == result / 1_000_000
  claim Random.below.calls[1].result == result % 1_000_000

  i128(Random.below(sensitivity)) * million + Random.below(million)
}
