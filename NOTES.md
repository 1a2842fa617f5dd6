# Notes

## Rules that must always hold
1. No average, trend or other result gives me a share that's negative, zero or not a number, and
   my shares add up to the whole.
2. Displayed shares add up to exactly the whole number that I chose, and none is off by more than
   one unit, beyond the shares' own precision of about 15 digits.
3. Dropping a part leaves the ratios among the others unchanged.
4. A zero is never replaced without my policy, and each replacement is recorded, also in whatever
   is computed from that sample.
5. A change that I add can be taken back, and leaves the shares that I started with.
6. A part is only ever combined with the part that has the same name.
7. Converting to coordinates and back loses nothing but rounding, and keeps distances.
8. I can always list the records of a sample that I've just made, one for each zero.
9. Coordinates that a basis made are only ever converted by the same basis, and the same basis never
   refuses them as another's.

## Other rules
- Rounding gives the spare units to the largest remainders. Remainders within half a billionth of a
  unit of the cutoff are a tie, which goes to the larger part, and then to the earlier one.
- Above a total of a million, a rounding tie between parts of different sizes may go either way,
  since the shares' 15 digits can't always show it.
- A total of 0 can be displayed, and a negative one is refused.
- A result has its parts in the order of its first operand, or of the basis.
- A whole may have just one part. Names are compared exactly, including their case.
- A sample whose amounts are all zero is refused under every policy.
- A policy with a bad value is refused even if the sample has no zeros. A replacement may be larger
  than the measured amounts, and `:amount_by_part` may name parts that the sample doesn't have.
- A record stays when its part is dropped, its change is undone or its sample has a weight of 0.
- Records are listed in order of their samples' names. A sample that's used several times is listed
  once.
- Two samples count as one if their names, amounts and replacements are all the same, and only then.
- `Coordinates(values)` starts with no records, and belongs to no basis.
- Converting coordinates reports a wrong number of values first, then another basis, and then values
  that aren't finite or are too extreme.
- A trend is the least squares line, and needs samples from at least two different times.
- A result in which one part would be more than 2^1000 times another is refused.
- Shares that are within rounding of the limit of 2^1000 may be refused on their way back from
  coordinates or from a trend.
