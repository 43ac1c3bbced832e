#!/bin/sh
# Checks that core/tally.stet offers no way to an exact figure. The claims cover each function that
# it has today, but they can't see a new one that has a `reveal` of its own, or a new public field.
# So if you add to this list, add a claim that the new item only gives out figures with noise.
set -e

expected='pub type Tally { pub readonly bounds: Bounds, sum: Exact<i128>, count: Exact<Size> }
pub fn Tally.new(bounds: Bounds, values: [F64]) -> Tally
pub fn Tally.of_people(count: Size) -> Tally
pub fn Tally.noisy_sum(self, cost: Cost) -> i128
pub fn Tally.noisy_count(self, cost: Cost) -> i128'

# This is all that the module declares, apart from its heading, its seal and its private functions.
offered=$(stet doc core/tally.stet --quiet | grep -v -e '^core/tally.stet$' -e '^sealed ' -e '^fn ' -e '^const ')

if [ "$offered" != "$expected" ]; then
  printf 'core/tally.stet should offer only:\n%s\n\nbut it offers:\n%s\n' "$expected" "$offered"
  exit 1
fi
