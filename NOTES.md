# Notes

## Open questions
- **Is taking part itself a secret?** We assume so, since the spec makes the count noisy. One person's effect is therefore that of adding or removing a record, which is the largest magnitude that the bounds allow. Changing a person's answers counts as a removal and an addition, so it's protected at twice the cost.
- **Can a person have several records?** We assume one each. The package can't tell, and someone with k records is protected at k times the cost.
- **Should the budget outlive the program?** The spec doesn't mention saving, so it doesn't. Loading the same records again starts a new budget.
- **How does a value get outside bounds that its type enforces?** It can't, so a dataset also accepts raw rows of another type with the same field names, and clamps those.
- **May a value be clamped to a constant's digits, and not to its exact value?** We assume so. Stet gives us a constant that isn't an integer only as about 16 digits, with no type. So if `tenth` is the `F32` 0.1, an `F64` with `tenth <= it` is clamped to 0.1, though the real bound is 0.10000000149. That falls short of rule 3 by a hair, and the same can happen to an `F32` with an `F64` constant, or a Decimal with a constant of over 15 digits. Nobody is less protected, as the sensitivity covers both values. We could instead clamp to the narrower one, which would alter valid answers under ordinary constants, or refuse such constants.
- **Should a limit that isn't a plain range stop the build?** It doesn't, if the field has plain bounds too. Stet gives us no range for `type Child = Person where it.age <= 17`, or for `0 <= it <= 17 and it != 9`, so raw values are clamped into the plain bounds alone, and the noise is scaled to those. Refusing them would also refuse rules such as `used <= limit`.
- **Is a Duration a numeric field?** We assume not. It needs no bounds, and a query for it is refused as an unknown field even if it has them. To release one we'd have to choose a unit.
- **Should float bounds near 1e308 be refused?** They're accepted. But a sum beyond 1.8e308 is infinite, and its mean is then released as the nearer bound: 1,000 values of 1e306, bounded by 1e308, give a mean of 1e308.

## Rules that must always hold
1. A numeric field that lacks a lower or an upper bound is refused before any query runs.
2. The sensitivity of a sum is never below the largest magnitude that the field's bounds allow.
3. Every value is clamped into its field's bounds before it's added.
4. An exact sum or count never leaves the package. Each figure gets fresh Laplace noise, scaled to its sensitivity and to what was paid for it.
5. Spent budget is a whole number of millionths, and never exceeds the total.
6. A refused or failed query spends nothing and releases nothing.
7. The ledger lists every release, and its costs add up to what was spent.

## Other rules
- Costs compose by plain addition (pure epsilon-differential privacy). Repeating a query costs again, and gets new noise.
- Only bounds that are written in a `where` count, so a `u8` still needs `0 <= it`. The limits of a `Size` or a `SafeInt` don't count either, except that a `Size` starts at 0. If several limit one side, the tightest wins, and an open bound stops at the last step (see below) that it allows.
- If a condition names a constant, the sensitivity covers every value that its bounds' digits may stand for. So an `F64` that's limited by a constant of 99.9 gets 99.9000015, in case that's an `F32`. A condition with only literals, and a bound that's an integer, get no more than they need.
- A type is also refused if it's a tuple, if a field's bounds allow no value, or if a bound is infinite or more than 2^63 - 1 steps from zero.
- Values and noise are whole numbers of steps (the discrete Laplace distribution), since floating-point noise leaks. A step is 1 for an integer, the last place for a Decimal, and the last binary digit of the larger bound for a float.
- Values are read and released as F64s, so they keep about 16 digits, and a sum beyond 1.8e308 is infinite.
- A raw value is rounded to the nearest step. An infinity is clamped, and a NaN fails the load.
- A value of none is left out of its field's sum and count.
- A number inside a list or a nested record isn't a field, and can't be queried.
- When a mean's cost is an odd number of millionths, the sum gets the extra one.
- A mean divides by 1 if its noisy count is less than that, and is then clamped into the field's bounds. The release also shows the noisy sum and count as they were drawn.
- A noisy sum isn't clamped, so it may be negative even if no value is.
- A budget of zero is allowed, and refuses every query.
