# Notes

## Open questions
- SPEC.md doesn't say what happens when a trend or a scaling goes so far that a share is too small
  for a float. It's refused, since the alternative is to report a share of zero.

## Rules that must always hold
1. No average, trend or other result gives me a share that's negative, zero or not a number, and
   my shares add up to the whole.
2. Displayed shares add up to exactly the whole number that I chose, and none is off by more than
   one unit.
3. Dropping a part leaves the ratios among the others unchanged.
4. A zero is never replaced without my policy, and each replacement is recorded, also in whatever
   is computed from that sample.
5. A change that I add can be taken back, and leaves the shares that I started with.
6. A part is only ever combined with the part that has the same name.
7. Converting to coordinates and back loses nothing but rounding, and keeps distances.
