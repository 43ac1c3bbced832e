# Notes

## Open questions
- **Does a `claim` below a record count as a limit?** We assume that a limit is written in a `where`, as a bound is. Stet only shows the package a record's claims if some format can build that record, as with `is Json`. A claim that may be a limit then stops the build, but otherwise it can't be seen, and so is ignored.

## Rules that must always hold
1. A numeric field that lacks a lower or an upper bound is refused before any query runs.
2. The sensitivity of a sum is never below the largest magnitude that the field's bounds allow.
3. Every value is clamped into its field's bounds before it's added.
4. An exact sum or count never leaves the package. Each figure gets fresh Laplace noise, scaled to its sensitivity and to what was paid for it.
5. Spent budget is a whole number of millionths, and never exceeds the total.
6. A refused or failed query spends nothing and releases nothing.
7. The ledger lists every release, count and table, and its costs add up to what was spent.
8. Adding or removing one person changes the exact figures of one of a table's cells at most, by no more than their sensitivity, and every figure gets its own noise.
9. Which cells a table has, their order and any refusal never depend on what's in the records. Whether a cell is withheld depends only on the minimum and the cell's noisy count.
10. A table spends its cost exactly once, however many cells are withheld, or nothing if it's refused.
11. Nothing that a dataset keeps of the records can be read.
12. A withheld cell shows no figure, whether it's read from the answer, printed, or found in the ledger.
13. A limit on a numeric field is obeyed, or the program doesn't build.
14. A value that equals a cut is counted above it, and nobody is counted in a band that the bounds rule out.

## Other rules
- Taking part is itself a secret, so one person's effect is that of adding or removing a record. Changing a person's answers counts as a removal and an addition, so it's protected at twice the cost.
- Each person has one record. The package can't tell, and someone with k records is protected at k times the cost.
- Costs compose by plain addition (pure epsilon-differential privacy). Repeating a query costs again, and gets new noise.
- Only bounds that are written in a `where` count, so a `u8` still needs `0 <= it`. The limits of a `Size` or a `SafeInt` don't count either, except that a `Size` starts at 0. If several limit one side, the tightest wins, and an open bound stops at the last step (see below) that it allows.
- A limit that can't be read is refused even if another bound is tighter, and before a missing bound is.
- A constant counts at its digits, of which Stet gives about 16. So an `F64` that's limited by the `F32` 0.1 is clamped to 0.1, though the real bound is 0.10000000149.
- If a condition names a constant, the sensitivity covers every value that its bounds' digits may stand for. So an `F64` that's limited by a constant of 99.9 gets 99.9000015, in case that's an `F32`. A condition with only literals, and a bound that's an integer, get no more than they need.
- A type is also refused if it's a tuple, if it only holds a record (as a Box or a `distinct` type does), if a field's bounds allow no value, or if a bound is infinite or more than 2^63 - 1 steps from zero.
- Values and noise are whole numbers of steps (the discrete Laplace distribution), since floating-point noise leaks. A step is 1 for an integer, the last place for a Decimal, and the last binary digit of the larger bound for a float.
- Values are read and released as F64s, so they keep about 16 digits. Float bounds near 1e308 are accepted, and a sum beyond 1.8e308 is shown as infinite, though its mean is still right.
- A release rounds its sensitivity up to an F64, except that a bound of up to 15 digits counts as the F64 that prints as it, such as 0.3. A Decimal's may be one F64 higher if it's over 2^53 steps.
- A raw value is rounded to the nearest step. An infinity is clamped, and a NaN fails the load.
- A value of none is left out of its field's sum and count.
- A Duration isn't numeric, and a value inside a list or a nested record isn't a field. Neither can be queried or grouped by.
- When a cost that's split between a sum and a count is an odd number of millionths, the sum gets the extra one.
- A mean divides by 1 if its noisy count is less than that, and is then clamped into the field's bounds. The release also shows the noisy sum and count as they were drawn.
- A noisy sum isn't clamped, so it may be negative even if no value is.
- A budget of zero is allowed, and refuses every query.
- A count takes in every record, blanks and all. It isn't clamped, so it may be negative.
- A table has one grouping, or two on different fields. It has a cell for every group or pair, with the first grouping changing slowest, and each cell is a plain release of just its records at the table's whole cost. The exception is a table of sums with a minimum, whose cells draw and show a sum and a count, as a mean's do.
- A cell is withheld if its noisy count is below the table's minimum, and shown if it equals it. In a sum or mean, that count leaves out anyone whose summed value is blank. A withheld cell keeps its place, its groups and its cost.
- A table's ledger entry gives its minimum, and prints it after the cost.
- A choice's groups are its cases in declared order, with false before true. If the field is optional in the loaded rows' type, a group for blanks comes last, and prints as `(blank)`.
- Cuts must be finite and strictly rising, but may lie outside the bounds. A value is banded after it's clamped and rounded to a step, and one that equals a cut belongs above it.
- A cut is compared with the bounds as they're written. An `F32`'s closed upper bound allows both its digits and the `F32` that's nearest to them, and an open one allows neither.
- Rounding to a float's step never takes a value below a cut. For a float that's declared or loaded as an `F32`, a cut of 24.9 also takes in the `F32` 24.9, which is a little less.
- A raw `F32` of 64.1 is summed as 64.099998 in a `Decimal(6)`, but banded as 64.1.
- A query is refused first for too small a cost, then for going over budget, then for an unknown field to sum, then for a bad grouping, and last for a minimum below 1.
- A field that the analyst left out can't group. Nor can a choice that the raw rows lack, or hold as another type, though they still load.
- A raw choice has the same type if it differs only by `?` or by a `where`. Another variant with the same cases doesn't, and nor does a `distinct` one. A `where` on a choice removes none of its groups.
