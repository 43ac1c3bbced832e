# Reviews

The four bugs below have since been fixed, and so has the first review's gap 5.

## 2027-01-07, at e9a67a5
I called the package from a separate program, with about 75 record types: bounds of every spelling,
open and constant bounds, wrappers, skipped fields, and raw rows of other types. I tried cuts at and
beside values and bounds, the README's examples, minimums from the least Int to the greatest, the
largest budget, and reading a Dataset by `trace` and `==`. The noise in 200,000 sums had the right
center and scale. A million queries, a million cells and ten million records each took under 3 s.

I found no way to overspend, to read an exact or a withheld figure, or to get too little noise.

### Bugs
Both are small, and put people in the band next to their own. Each table here is a `:count` by `x`,
at a cost of 1,000,000, which makes the noise zero.

1. **A float that's clamped to an open upper bound can be counted at or above that bound.**
   - Input: `data R { x: F32 where 0 <= it < 29.1 }`, loaded by `from_raw` from one row whose `x` is
     the F32 35, with `cuts: [29.1]`. Or `x: F64 where -40 <= it < 0.1`, from the F64 5, with
     `cuts: [0.1]`.
   - Right answer: 1 under the cut, and 0 over it. NOTES.md says that a value is banded after it's
     clamped, and these bounds allow nothing that reaches the cut.
   - It gave `under 29.1: 0` and `29.1 and over: 1`, and likewise for 0.1. With 24.9 in place of
     29.1, it gives the right answer.
2. **A Decimal with many places can be counted below a cut that it equals.**
   - Input: `type D = Decimal(18)` and `data R { x: D where 0 <= it <= 9 }`, with one record whose
     `x` is 4.614779553, and `cuts: [4.614779553]`.
   - Right answer: 0 under the cut, and 1 over it. README.md says that a value that equals a cut
     belongs above it, and this one has 10 digits, well within the 16 that NOTES.md says are kept.
   - It gave `under 4.614779553: 1` and `4.614779553 and over: 0`.

### For the owner to decide
README.md or NOTES.md names each of these gaps. This is what they do in practice.

1. **At a low cost, a minimum often lets an empty cell through.** I took the ticket's survey (5,000
   people, nobody over 74), and asked 10,000 times for mean hours with a cut at age 80 and a minimum
   of 10. The empty cell was shown 0.4% of the time at a cost of 1, 5% at 0.5, 31% at 0.1 and 48% at
   0.01. At 0.1, one table in 20 gave it the very 80 hours that the ticket complains of. README.md
   only gives the figures for 0.5. So a minimum doesn't ensure that no small group is published.
2. **Loading the records again gives a fresh budget.** The average of 10,000 sums, each from a new
   Dataset with a budget of 1, was 283.5, where the exact sum was 284. A program that's simply run
   again does this, unless its author saves what remained.
3. **With an F32, a cut just above a value takes that value in.** To count those who work more than
   40 hours, an analyst might cut at 40.000001. With `x: F32 where 0 <= it <= 80`, all of 1,000
   people at exactly 40 were counted in `40.000001 and over`. So were those of an Int field that was
   loaded from F32s. An F64 field counts them under the cut.
4. **A raw value is rounded before it's banded.** With a whole `age`, raw ages of 17.5 and 17.9 are
   both counted in `18 and over`, so children are counted as adults.
5. **A limit that isn't a plain range on a field is ignored without a warning.** With ages of 0 to
   120 and `type Child = Person where it.age <= 17`, a raw age of 100 is summed as 100, and the
   sensitivity is 120 where 17 would do.
6. **A table's running time gives away roughly how many records there are,** for a cost of one
   millionth: 0.09 ms for ten thousand, 12 ms for a million and 134 ms for ten million. This matters
   if people who mustn't know that can time a query.

## 2027-01-07, at ed87567
I looked where the review above didn't, again from a separate program:
- About 120 more record types, with computed constants, chained conditions, another module's private
  types, and fields such as dates, maps and ids. Also 4,000 fields, and a choice of 3,200 cases.
- 1,500 random tables against exact fractions, mixing declared and raw types, with ties on the cuts
  and bounds. Apart from rounding, they differed only by bug 2 below and bug 1 above.
- 300,000 draws each of small, huge and per-cell noise. They fit the discrete Laplace distribution,
  and neither two cells nor a cell's sum and count are correlated.
- Duplicating, encoding or editing a Dataset through a Frozen, a constant, a list, JSON or its
  ledger, all of which the compiler refuses. A caller's `stet release` works.

I too found no way to overspend, to read an exact or a withheld figure, or to get too little noise.

### Bugs
Each query here has a cost so large that the noise is zero.

1. **A bound that names a constant is ignored, depending on how the constant was written.** If the
   field has a wider bound too, there's no warning, and values aren't clamped to the declared one.
   - Input: these types, loaded by `from_raw` from one row whose `pay` is 90,000, and `sum("pay", …)`.
     ```stet
     type Usd = Decimal(2)
     type Pay = Usd where 0 <= it <= 100_000
     const cap = Usd(500)
     data R { pay: Pay where it <= cap }
     ```
   - Right answer: 500, with a sensitivity of 500, or else a refusal to build. SPEC.md says that
     every value is clamped into its field's bounds. README.md asks only for "plain comparisons with
     constants", and NOTES.md says that the tightest wins. Unlike gap 5 above, this is a plain range
     on the field, and the compiler itself refuses an `R` whose pay is 501.
   - It gave 90,000, with a sensitivity of 100,000. So the sum is wrong, and at any cost it has 200
     times the noise, with `new` too. With `const cap: Usd = 500`, it gives the right answer.
   - The same happens with `const cap = full_time` where `full_time` is a constant of type F64, with
     an Int constant that a function works out, and with `-cap <= it <= cap` where
     `const cap: Usd = 40`.
   - If it's the field's only range, as in `Usd where 0 <= it <= cap`, the build stops and wrongly
     says that the field "has no bounds".
2. **A raw F32 that equals a cut can be counted below it, if the field is a Decimal with many
   places.** This one is small.
   - Input: `type D = Decimal(6)` and `data R { x: D where 0 <= it <= 100 }`, loaded by `from_raw`
     from one row whose `x` is the F32 64.1, and a `:count` by `x` with `cuts: [64.1]`.
   - Right answer: 0 under the cut, and 1 over it. README.md says that a value that equals a cut
     belongs above it, and NOTES.md that a cut takes in the F32 that's written the same way.
   - It gave `under 64.1: 1` and `64.1 and over: 0`. So did 232 of the 999 tenths from 0.1 to 99.9,
     each with a cut at itself. A `Decimal(2)` or an F64 field gives the right answer for 64.1.

Bug 1 of the review above isn't only for floats. With `x: D where 0 <= it < 64.1`, the raw F32 99 is
counted in `64.1 and over`.

### For the owner to decide
1. **A plain sum's running time hints at how much noise it got.** README.md names this gap. Of
   300,000 sums with a scale of 120, the noise averaged 98 in the fastest half and 182 in the slowest
   tenth. The times differ by about a microsecond, so this only matters if someone can time a query
   that closely.
