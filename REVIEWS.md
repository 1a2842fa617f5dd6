# Reviews

## 2027-01-09, at 4f449a2

Two bugs: one of speed, and a small one in the records. No wrong share or rounded number was found.

### Bugs

**1. A mean or a trend of 25 or more large means takes minutes, where 24 take milliseconds.**

Input: 50 regions of 2,000 samples, each with a replaced zero. Take each region's mean once, and then
try 1,000 sets of weights on those means, as a bootstrap would.

```stet
means = List.filled_by(50, g => mean(List.filled_by(2000, at => {
  amounts = [("a", 1.0 + F64(g)), ("b", 1.0 + F64(at)), ("c", 0.0)]
  Composition.replacing_zeros(amounts, :amount(0.5), sample: "{g} {at}")
})))

for call in 0..1000 {
  weighted = List.filled_by(50, g => (1.0 + F64((g * 7 + call) % 13), means[g]))
  _ = weighted_mean(weighted).share("a")
}
```

Right answer: well under a second. README.md says "A mean or a trend is cheap to use however many
records it has, for up to 64 large ones in one result", and this has 50.

What it did: the shares were right, but the loop took 188 s.

| Means | 1,000 calls | Peak memory, if 100 results are kept |
|-|-|-|
| 24 | 0.02 s | 14 MB |
| 25 | 67 s | 571 MB |
| 50 | 188 s | 1,152 MB |
| 50, with 0.5 in place of each zero | 0.01 s | |
| 50, combined one at a time by `interpolate` | 0.08 s | |

`mean` and `Trend.fit` of the same 50 means are as slow, at 0.2 s a call.

**2. A sample is listed twice if its parts are given in another order.**

```stet
a = Composition.replacing_zeros([("sleep", 8.0), ("care", 0.0), ("work", 16.0)], :amount(0.5), sample: "Monday")
b = Composition.replacing_zeros([("work", 16.0), ("care", 0.0), ("sleep", 8.0)], :amount(0.5), sample: "Monday")
records = mean([a, b]).replacements()
```

Right answer: one record, as `mean([a, a])` has. NOTES.md says "Two samples count as one if their
names, amounts and replacements are all the same", and README.md says "Parts are matched by name, in
any order".

What it did: it listed "Monday: the amount of care was 0, and is taken as 0.5" twice, so a count of
the replaced zeros is too high. It does the same if the order is kept and one zero is `-0.0`.

### For the owner to decide

- **`round_at_least_one` refuses ordinary samples that the ticket gives an answer for.** This is the
  open question in NOTES.md. Sand 603, silt 395, salt 1, lime 1 of 100 fails with
  `:no_units_to_spare`, where the ticket's steps give 59, 39, 1, 1. It can happen with just one 0 to
  raise, as in 985, 6, 6, 3. With three large parts (50 to 600) and some traces (0.1 to 3), a total
  of 100 was refused for none of 3,000 random samples with one trace, 23% with two, and 84% with
  three. The choice is between those refusals and an exception to rule 2.
- **Three means can already be past the limit of "64 large ones".** Let a, b and c each be the mean
  of 24 means of 500 samples with zeros. 1,000 calls of `a.interpolate(b, t).add(c)` took 59 s, and
  wrapping each in `mean([a])` didn't help. With 20 or 30 means in each, they took under 0.01 s.
  README.md doesn't say that the inner means count, so a user couldn't foresee it.
- **Running averages are slow to combine,** as README.md warns. The same 1,000 calls took 18 s on
  three of 12,000 samples each. The advice to use `mean([average])` works.

Two gaps that the owner has already accepted are as described. `Coordinates(values)` with the wrong
basis swaps the shares without failing, and a tie at a total of 100,000,000 can go to the smaller part.

### What was tried

All of it was run from a separate program that added the package by `stet add`.

- 60,000 wholes with many ties and traces, at totals of up to a million. Some were made directly, and
  some came from `subtract`, `scale`, a trend or coordinates. `round`, `round_at_least_one` and
  `subtotals` under random groupings all matched a model in exact fractions. The refusals came just
  where the ticket's steps would break rule 2.
- 4,000 sets of samples with shuffled parts and ratios of up to 10^80, and times of up to 1.7e15.
  Adding, subtracting, scaling, interpolating, weighted means, trends, distances, coordinates,
  merging, splitting and `:share` matched 50-digit arithmetic to 1e-13.
- The smallest and largest floats as amounts, weights and times, totals of 0 and 2^63 - 1, a whole
  with one part, clashing names and cycles of groups. Nothing panicked.
- Each way of rounding on 100,000 parts that were equal, rising, falling or repeating. Twelve calls
  took about half a second in all.
- README.md's three examples, which print what it says.
