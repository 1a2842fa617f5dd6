# Notes

## Open questions
- Is it enough that ties survive a trip up to 10,000 while no part is over 10^30 times another? The
  ticket gives no such condition, but a float coordinate has too few digits without one. The parts
  a 4997.5, gold 1e-280, b 5002.5 give 4997, 0, 5003 of 10,000, and 4998, 0, 5002 after a trip. It was
  seen from about 10^150 up.
- May rule 16 have one exception? A long loop over the same samples has to clear out repeats now and
  then, or it would grow without end, and today such loops are small. So a mean that ends a chain of
  120 or more such calls can be slow to put into another mean or trend, at one length in a
  hundred or fewer. README.md says so, and `mean([value])` mends it.

## Rules that must always hold
1. No average, trend or other result gives me a share that's negative, zero or not a number, and
   my shares add up to the whole.
2. Displayed shares add up to exactly the whole number that I chose, and none is off by more than
   one unit, beyond the shares' own precision of about 15 digits.
3. Dropping a part leaves the ratios among the others unchanged.
4. A zero is never replaced without my policy, and each replacement is recorded, also in whatever
   is computed from that sample.
5. A change that I add can be taken back, and leaves the shares that I started with.
6. A part is only ever combined with the part that has the same name.
7. Converting to coordinates and back loses nothing but rounding, and keeps distances.
8. I can always list the records of a sample that I've just made, one for each zero.
9. Coordinates that a basis made are only ever converted by the same basis, and the same basis never
   refuses them as another's.
10. Each subtotal is exactly the sum of its members' numbers, and the outermost rows add up to
    exactly my total.
11. No row, group or part, is negative or off by more than one unit, beyond the shares' own
    precision.
12. Merging and splitting lose no record, and leave every other part's share as it was, up to
    rounding.
13. No answer from `round_at_least_one` shows a part as 0.
14. Where plain rounding shows no 0, `round_at_least_one` gives exactly the same numbers.
15. A result lists the records of every sample that went into it, and no others, each once, whatever
    order I gave its parts in.
16. Using a mean or a trend is quick however many records it has, and however its samples were made.

## Other rules
- Rounding gives the spare units to the largest remainders. Remainders within half a billionth of a
  unit of the cutoff are a tie, which goes to the larger part or group, and then to the earlier one.
  Sizes within one part in 10^12 of the size at the cutoff count as equal.
- `round_at_least_one` starts from plain rounding, and gives 1 to each part that has 0. Each of those
  units comes from the part whose number less its quota is then the highest, among those that have 2
  or more and would still keep rule 2. In a tie the smaller part gives, and then the later one. The
  tolerances are plain rounding's, and the cutoff is the last unit that's given.
- It refuses a negative total, then one that's less than the number of parts, and then one for which
  no numbers keep both rule 2 and rule 13. A part may be exactly one unit below its quota, and 2
  parts in 10^15 of that quota are allowed for the shares' precision.
- Above a total of a million, a rounding tie may go either way, even between sizes that count as
  equal, since the shares' 15 digits can't always show it. Between parts with exactly the same share,
  it still favors the earlier.
- Once shares have been through coordinates or a trend, that limit is 10,000. Up to there, a tie
  survives a trip to coordinates and back, and a trend through two samples that's read at one's time,
  if no part of them is over 10^30 times another.
- Plain rounding and subtotals can display a total of 0, and refuse a negative one. Subtotals report
  that before a grouping that doesn't fit the whole.
- A grouping with several faults is refused for one of them, which may depend on the order that it
  was listed in. A group that's named as being within itself always is.
- Merging and splitting report a wrong name before a result that's too extreme.
- A result has its parts in the order of its first operand, or of the basis.
- A whole may have just one part. Names are compared exactly, including their case.
- A sample whose amounts are all zero is refused under every policy.
- A policy with a bad value is refused even if the sample has no zeros. A replacement may be larger
  than the measured amounts, and `:amount_by_part` may name parts that the sample doesn't have.
- A record stays when its part is dropped, its change is undone or its sample has a weight of 0.
- Records are listed in order of their samples' names. A sample that's used several times is listed
  once.
- Two samples count as one if their names, amounts and replacements are all the same, and only then.
  The order of their parts and the sign of a zero don't count, and the one that's listed may have
  its records in either's order.
- `Coordinates(values)` starts with no records, and belongs to no basis.
- Converting coordinates reports a wrong number of values first, then another basis, and then values
  that aren't finite or are too extreme.
- A trend is the least squares line, and needs samples from at least two different times.
- A result in which one part would be more than 2^1000 times another is refused.
- Shares that are within rounding of the limit of 2^1000 may be refused on their way back from
  coordinates or from a trend, or when they come from merging or splitting.
