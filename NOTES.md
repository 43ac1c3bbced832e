# Notes

## Open questions
There are none.

## Rules that must always hold
1. A numeric field that lacks a lower or an upper bound is refused before any query runs.
2. A limit in a numeric field's `where` is obeyed, or the program doesn't build.
3. Every value is clamped into its field's bounds before it's added, and a sum's sensitivity is never below the largest magnitude that those bounds allow.
4. No exact sum or count leaves the package, and nothing that a dataset keeps of the records can be read. Each figure gets fresh Laplace noise of its own, scaled to its sensitivity and to what was paid for it.
5. Spent budget is a whole number of millionths, and never exceeds the total.
6. A query that's answered spends its cost exactly once, however many cells it has or withholds. One that's refused or fails spends nothing and releases nothing.
7. The ledger lists every release, count and table, and its costs add up to what was spent.
8. Adding or removing one person changes the exact figures of one of a table's cells at most, by no more than their sensitivity.
9. Which cells a table has, their order and any refusal never depend on what's in the records. Whether a cell is withheld depends only on the minimum and the cell's noisy count.
10. A withheld cell shows no figure, whether it's read from the answer, printed, or found in the ledger.
11. A value that equals a cut is counted above it, and nobody is counted in a band that the bounds rule out.

## Other rules

### Declaring a record
- Only bounds that are written in a `where` count, so a `u8` still needs `0 <= it`. The limits of a `Size` or a `SafeInt` don't count either, except that a `Size` starts at 0. If several limit one side, the tightest wins, and an open bound stops at the last step (see below) that it allows.
- A type is also refused if it's a tuple, if it only holds a record (as a Box or a `distinct` type does), if a field's bounds allow no value, or if a bound is infinite or more than 2^63 - 1 steps from zero.
- A refusal names the first field that has a problem. Within a field, a limit that can't be read is refused even if another bound is tighter, and before a missing bound is.
- A constant clamps at its digits, of which Stet gives about 16, but the sensitivity covers every value that they may stand for. So an `F64` that's limited by a constant of 99.9 is clamped to 99.9, and gets a sensitivity of 99.9000015 in case that's an `F32`. A bound that's an integer gets no extra sensitivity. Nor does a condition with only numbers, unless it writes its field as `@x` or `self.x`, which is taken to name a constant.
- A Duration isn't numeric, and a value inside a list or a nested record isn't a field. Neither can be queried or grouped by, and nor can a field that the analyst left out.

### Loading
- A negative budget fails the load first, and a budget of zero refuses every query. A NaN in one of the record's fields fails it too, and the error names the first such field in the record's order, and its first such row.
- Values and noise are whole numbers of steps (the discrete Laplace distribution), since floating-point noise leaks. A step is 1 for an integer, the last place for a Decimal, and the last binary digit of the larger bound for a float. A raw value is rounded to the nearest step, and an infinity is clamped.
- For tables, a dataset keeps about 9 bytes for each value of each field that can group.
- A raw choice can only group if it has the name and type of the record's. It has that type if it differs only by `?` or by a `where`. Another variant with the same cases doesn't, and nor does a `distinct` one. Rows that lack a choice, or hold it as another type, still load.

### Queries
- Taking part is itself a secret, so one person's effect is that of adding or removing a record. Changing a person's answers counts as a removal and an addition, so it's protected at twice the cost. Someone with k records is protected at k times the cost.
- Costs compose by plain addition (pure epsilon-differential privacy), and repeating a query costs again. Each figure that's drawn costs at least a millionth, so a mean, or a table of sums with a minimum, costs at least two. When such a cost is an odd number of millionths, the sum gets the extra one.
- A query is refused first for too small a cost, then for going over budget, then for an unknown field to sum, then for a bad grouping, and last for a minimum below 1.
- A value of none is left out of its field's sum and count, but a count of people takes in every record. Noisy sums and counts are shown as they were drawn, in a mean's release too, so either may be negative.
- Values are read and released as F64s, so they keep about 16 digits. Float bounds near 1e308 are accepted, and a sum beyond 1.8e308 is shown as infinite, though its mean is still right.
- A release rounds its sensitivity up to an F64, except that a bound of up to 15 digits counts as the F64 that prints as it, such as 0.3. A Decimal's may be one F64 higher if it's over 2^53 steps.

### Tables
- Two groupings have to be on different fields, and the first changes slowest. Each cell shows what a plain release would for just its records.
- A choice's groups are its cases in declared order, with false before true, and a `where` removes none of them. If the field is optional in the loaded rows' type, a group for blanks comes last, and prints as `(blank)`.
- In a sum or a mean, someone whose summed value is blank doesn't count toward the minimum. With a minimum, a cell of sums shows its count too. A withheld cell keeps its place, its groups and its cost, and the ledger prints the minimum after the table's cost.
- Cuts have to be finite and strictly rising. A value that's written the same as a cut is above it, if the field's type and bounds allow that number and it has at most 15 significant digits (6 if the field is declared or loaded as an `F32`). Past that, a value or a bound that's beside a cut may count on either side.
- A value is banded after it's clamped and rounded to a step. But a raw `F32` of 64.1, which is summed as 64.099998 in a `Decimal(6)`, is banded as 64.1. And rounding to a float's step never takes a value below a cut.
- A cut may lie outside the bounds, and is compared with them as they're written. An `F32`'s closed upper bound allows both its digits and the `F32` that's nearest to them, and an open one allows neither.
- For a field that's declared or loaded as an `F32`, a cut also takes in the `F32` that's nearest to it, which may be a little less. So 40 is counted above a cut at 40.000001.
