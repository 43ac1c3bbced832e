# Notes

## Open questions
- **Is taking part itself a secret?** We assume so, since the spec makes the count noisy. One person's effect is therefore that of adding or removing a record, which is the largest magnitude that the bounds allow. Changing a person's answers counts as a removal and an addition, so it's protected at twice the cost.
- **Can a person have several records?** We assume one each. The package can't tell, and someone with k records is protected at k times the cost.
- **Should the budget outlive the program?** The spec doesn't mention saving, so it doesn't. Loading the same records again starts a new budget.
- **How does a value get outside bounds that its type enforces?** It can't, so a dataset also accepts raw rows of another type with the same field names, and clamps those.

## Rules that must always hold
1. A numeric field that lacks a lower or an upper bound is refused before any query runs.
2. The sensitivity of a sum is never below the largest magnitude that the field's bounds allow.
3. Every value is clamped into its field's bounds before it's added.
4. An exact sum or count never leaves the package. Each figure gets fresh Laplace noise, scaled to its sensitivity and to what was paid for it.
5. Spent budget is a whole number of millionths, and never exceeds the total.
6. A refused or failed query spends nothing and releases nothing.
7. The ledger lists every release, and its costs add up to what was spent.
