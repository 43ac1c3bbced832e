# Reviews

## 2027-01-07, at e9a67a5
I called the package from a separate program, with about 75 record types: bounds of every spelling,
open and constant bounds, wrappers, skipped fields, and raw rows of other types. I tried cuts at and
beside values and bounds, the README's examples, minimums from the least Int to the greatest, the
largest budget, and reading a Dataset by `trace` and `==`. The noise in 200,000 sums had the right
center and scale. A million queries, a million cells and ten million records each took under 3 s.

I found no way to overspend, to read an exact or a withheld figure, or to get too little noise.

### Bugs
Both are small, and put people in the band next to their own. Each table here is a `:count` by `x`,
at a cost of 1,000,000, which makes the noise zero.

1. **A float that's clamped to an open upper bound can be counted at or above that bound.**
   - Input: `data R { x: F32 where 0 <= it < 29.1 }`, loaded by `from_raw` from one row whose `x` is
     the F32 35, with `cuts: [29.1]`. Or `x: F64 where -40 <= it < 0.1`, from the F64 5, with
     `cuts: [0.1]`.
   - Right answer: 1 under the cut, and 0 over it. NOTES.md says that a value is banded after it's
     clamped, and these bounds allow nothing that reaches the cut.
   - It gave `under 29.1: 0` and `29.1 and over: 1`, and likewise for 0.1. With 24.9 in place of
     29.1, it gives the right answer.
2. **A Decimal with many places can be counted below a cut that it equals.**
   - Input: `type D = Decimal(18)` and `data R { x: D where 0 <= it <= 9 }`, with one record whose
     `x` is 4.614779553, and `cuts: [4.614779553]`.
   - Right answer: 0 under the cut, and 1 over it. README.md says that a value that equals a cut
     belongs above it, and this one has 10 digits, well within the 16 that NOTES.md says are kept.
   - It gave `under 4.614779553: 1` and `4.614779553 and over: 0`.

### For the owner to decide
README.md or NOTES.md names each of these gaps. This is what they do in practice.

1. **At a low cost, a minimum often lets an empty cell through.** I took the ticket's survey (5,000
   people, nobody over 74), and asked 10,000 times for mean hours with a cut at age 80 and a minimum
   of 10. The empty cell was shown 0.4% of the time at a cost of 1, 5% at 0.5, 31% at 0.1 and 48% at
   0.01. At 0.1, one table in 20 gave it the very 80 hours that the ticket complains of. README.md
   only gives the figures for 0.5. So a minimum doesn't ensure that no small group is published.
2. **Loading the records again gives a fresh budget.** The average of 10,000 sums, each from a new
   Dataset with a budget of 1, was 283.5, where the exact sum was 284. A program that's simply run
   again does this, unless its author saves what remained.
3. **With an F32, a cut just above a value takes that value in.** To count those who work more than
   40 hours, an analyst might cut at 40.000001. With `x: F32 where 0 <= it <= 80`, all of 1,000
   people at exactly 40 were counted in `40.000001 and over`. So were those of an Int field that was
   loaded from F32s. An F64 field counts them under the cut.
4. **A raw value is rounded before it's banded.** With a whole `age`, raw ages of 17.5 and 17.9 are
   both counted in `18 and over`, so children are counted as adults.
5. **A limit that isn't a plain range on a field is ignored without a warning.** With ages of 0 to
   120 and `type Child = Person where it.age <= 17`, a raw age of 100 is summed as 100, and the
   sensitivity is 120 where 17 would do.
6. **A table's running time gives away roughly how many records there are,** for a cost of one
   millionth: 0.09 ms for ten thousand, 12 ms for a million and 134 ms for ten million. This matters
   if people who mustn't know that can time a query.
