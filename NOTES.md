# Notes

## Rules that must always hold
1. **Valid shares.** No average, trend or other result gives me a share that's negative, zero or not
   a number, and my shares add up to the whole.
2. **Displayed numbers.** They add up to exactly the whole number that I chose. In subtotals it's the
   outermost rows that do, and each group's is exactly the sum of its members'. No number is negative
   or off by more than one unit, beyond the shares' own precision of about 15 digits.
3. **Small parts.** No answer from `round_at_least_one` shows a part as 0. Where plain rounding shows
   no 0, it gives exactly the same numbers.
4. **Other parts.** Dropping a part leaves the ratios among the others unchanged. Merging and
   splitting leave every other part's share as it was, up to rounding.
5. **Zeros and their records.** A zero is never replaced without my policy, and each one that's
   replaced has one record, which I can always list. A result lists the records of every sample that
   went into it, and no others, each once, whatever order I gave its parts in. That holds after a
   merge or a split too, and if a part is dropped, a change is undone or a sample has a weight of 0.
6. **Undoing.** A change that I add can be taken back, and leaves the shares that I started with.
7. **Names.** A part is only ever combined with the part that has the same name.
8. **Coordinates.** Converting to coordinates and back loses nothing but rounding, and keeps
   distances. Those that a basis made are only ever converted by the same basis, and the same basis
   never refuses them as another's.
9. **Speed.** Using a mean or a trend is quick however many records it has, and however its samples
   were made. The one exception is a mean or a trend that ends a long chain of calls over the same
   samples, just short of the call that clears out their repeats. It can be slow to put into another
   mean or trend, and `mean([value])` mends that.

## Other rules
### Wholes
- A whole may have just one part. Names are compared exactly, including their case.
- A result has its parts in the order of its first operand, or of the basis.
- A trend is the least squares line, and needs samples from at least two different times.
- Shares that are within rounding of the limit of 2^1000 may be refused on their way back from
  coordinates or from a trend, or when they come from merging or splitting.

### Zeros and records
- A sample whose amounts are all zero is refused under every policy.
- A policy with a bad value is refused even if the sample has no zeros. A replacement may be larger
  than the measured amounts, and `:amount_by_part` may name parts that the sample doesn't have.
- Records are listed in order of their samples' names.
- Two samples that differ in a name, an amount or a replacement never count as one. The sign of a
  zero is no difference. If a sample was given in two orders, its records may be listed in either.

### Rounding
- Plain rounding and subtotals can display a total of 0, and refuse a negative one.
- Remainders tie if they're within half a billionth of a unit of the cutoff, where the spare units
  run out. In `round_at_least_one`, the cutoff is the last unit that's given.
- Between parts with exactly the same share, a tie favors the earlier at any total.
- A tie is only promised to survive a trip through coordinates or a trend if no part of the samples
  is over 10^30 times another.

### Which problem is reported
- `round_at_least_one` reports a negative total first, then one that's less than the number of parts,
  and then one for which no numbers keep both rule 2 and rule 3.
- Subtotals report a negative total before a grouping that doesn't fit the whole.
- A grouping with several faults is refused for one of them, which may depend on the order that it
  was listed in. A group that's named as being within itself always is.
- Merging and splitting report a wrong name before a result that's too extreme.
- Converting coordinates reports a wrong number of values first, then another basis, and then values
  that aren't finite or are too extreme.
