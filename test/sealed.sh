#!/bin/sh
# Checks that the modules with seals offer no way to an exact figure or to anyone's values. The
# claims cover each function that they have today, but they can't see a new one that has a `reveal`
# of its own, or a new public field. So if you add to these lists, add a claim that the new item
# only gives out figures with noise, or see that it returns nothing but tallies.
set -e

# Compares all that a module declares, apart from its heading, its seal and what's private.
expect_offers() {
  offered=$(stet doc "$1" --quiet | grep -v -e "^$1\$" -e '^sealed ' -e '^fn ' -e '^const ')
  if [ "$offered" != "$2" ]; then
    printf '%s should offer only:\n%s\n\nbut it offers:\n%s\n' "$1" "$2" "$offered"
    exit 1
  fi
}

expect_offers core/tally.stet \
  'pub type Tally { pub readonly bounds: Bounds, sum: Exact<i128>, count: Exact<Size> }
pub fn Tally.new(bounds: Bounds, values: [F64]) -> Tally
pub fn Tally.of_people(count: Size) -> Tally
pub fn Tally.noisy_sum(self, cost: Cost) -> i128
pub fn Tally.noisy_count(self, cost: Cost) -> i128'

expect_offers core/columns.stet \
  'pub type Columns { by_field: Hidden<Map<Text, List<F64?>>> }
pub fn Columns.new(take by_field: Map<Text, List<F64?>>) -> Columns
pub fn Columns.count_by(self, layout: Layout) -> List<Tally>
pub fn Columns.sum_by(self, layout: Layout, field: Str, bounds: Bounds) -> List<Tally>'
