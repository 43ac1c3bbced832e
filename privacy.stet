// Releases noisy sums and means of survey records, within a privacy budget.

pub module

import ./core/budget

// An amount of privacy budget, in whole millionths. A smaller cost buys a noisier figure.
pub type Epsilon = budget.Epsilon
