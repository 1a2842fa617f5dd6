# Reviews

## 2027-01-09, at 4f449a2

Two bugs: one of speed, and a small one in the records. No wrong share or rounded number was found.

### Bugs

**1. A mean or a trend of 25 or more large means takes minutes, where 24 take milliseconds.**

Input: 50 regions of 2,000 samples, each with a replaced zero. Take each region's mean once, and then
try 1,000 sets of weights on those means, as a bootstrap would.

```stet
means = List.filled_by(50, g => mean(List.filled_by(2000, at => {
  amounts = [("a", 1.0 + F64(g)), ("b", 1.0 + F64(at)), ("c", 0.0)]
  Composition.replacing_zeros(amounts, :amount(0.5), sample: "{g} {at}")
})))

for call in 0..1000 {
  weighted = List.filled_by(50, g => (1.0 + F64((g * 7 + call) % 13), means[g]))
  _ = weighted_mean(weighted).share("a")
}
```

Right answer: well under a second. README.md says "A mean or a trend is cheap to use however many
records it has, for up to 64 large ones in one result", and this has 50.

What it did: the shares were right, but the loop took 188 s.

| Means | 1,000 calls | Peak memory, if 100 results are kept |
|-|-|-|
| 24 | 0.02 s | 14 MB |
| 25 | 67 s | 571 MB |
| 50 | 188 s | 1,152 MB |
| 50, with 0.5 in place of each zero | 0.01 s | |
| 50, combined one at a time by `interpolate` | 0.08 s | |

`mean` and `Trend.fit` of the same 50 means are as slow, at 0.2 s a call.

**2. A sample is listed twice if its parts are given in another order.**

```stet
a = Composition.replacing_zeros([("sleep", 8.0), ("care", 0.0), ("work", 16.0)], :amount(0.5), sample: "Monday")
b = Composition.replacing_zeros([("work", 16.0), ("care", 0.0), ("sleep", 8.0)], :amount(0.5), sample: "Monday")
records = mean([a, b]).replacements()
```

Right answer: one record, as `mean([a, a])` has. NOTES.md says "Two samples count as one if their
names, amounts and replacements are all the same", and README.md says "Parts are matched by name, in
any order".

What it did: it listed "Monday: the amount of care was 0, and is taken as 0.5" twice, so a count of
the replaced zeros is too high. It does the same if the order is kept and one zero is `-0.0`.

### For the owner to decide

- **`round_at_least_one` refuses ordinary samples that the ticket gives an answer for.** This is the
  open question in NOTES.md. Sand 603, silt 395, salt 1, lime 1 of 100 fails with
  `:no_units_to_spare`, where the ticket's steps give 59, 39, 1, 1. It can happen with just one 0 to
  raise, as in 985, 6, 6, 3. With three large parts (50 to 600) and some traces (0.1 to 3), a total
  of 100 was refused for none of 3,000 random samples with one trace, 23% with two, and 84% with
  three. The choice is between those refusals and an exception to rule 2.
- **Three means can already be past the limit of "64 large ones".** Let a, b and c each be the mean
  of 24 means of 500 samples with zeros. 1,000 calls of `a.interpolate(b, t).add(c)` took 59 s, and
  wrapping each in `mean([a])` didn't help. With 20 or 30 means in each, they took under 0.01 s.
  README.md doesn't say that the inner means count, so a user couldn't foresee it.
- **Running averages are slow to combine,** as README.md warns. The same 1,000 calls took 18 s on
  three of 12,000 samples each. The advice to use `mean([average])` works.

Two gaps that the owner has already accepted are as described. `Coordinates(values)` with the wrong
basis swaps the shares without failing, and a tie at a total of 100,000,000 can go to the smaller part.

### What was tried

All of it was run from a separate program that added the package by `stet add`.

- 60,000 wholes with many ties and traces, at totals of up to a million. Some were made directly, and
  some came from `subtract`, `scale`, a trend or coordinates. `round`, `round_at_least_one` and
  `subtotals` under random groupings all matched a model in exact fractions. The refusals came just
  where the ticket's steps would break rule 2.
- 4,000 sets of samples with shuffled parts and ratios of up to 10^80, and times of up to 1.7e15.
  Adding, subtracting, scaling, interpolating, weighted means, trends, distances, coordinates,
  merging, splitting and `:share` matched 50-digit arithmetic to 1e-13.
- The smallest and largest floats as amounts, weights and times, totals of 0 and 2^63 - 1, a whole
  with one part, clashing names and cycles of groups. Nothing panicked.
- Each way of rounding on 100,000 parts that were equal, rising, falling or repeating. Twelve calls
  took about half a second in all.
- README.md's three examples, which print what it says.

## 2027-01-09, a second review, at c8731e0

Three more bugs: two of speed, and a small one in ties. No wrong share, lost record or panic was
found. The code hasn't changed since the review above, so its bugs and questions are still open.

### Bugs

**1. Running averages can take minutes to use, even when they're wrapped as README.md advises.**

Input: two running averages of 30,000 samples with zeros, each kept up by `weighted_mean` and then
wrapped in `mean([average])`. Move 10,000 other samples from one to the other.

```stet
fn sample(name: Str, at: Int) -> Composition {
  amounts = [("a", 1.0), ("b", 1.0 + F64(at % 97)), ("c", 0.0)]
  Composition.replacing_zeros(amounts, :amount(0.5), sample: "{name} {at}")
}

fn running(name: Str) -> Composition {
  var average = sample(name, 0)
  for at in 1..30_000 { average = weighted_mean([(F64(at), average), (1.0, sample(name, at))]) }
  mean([average])
}

fn main() {
  (one, other) = (running("one"), running("other"))
  for at in 0..10_000 { _ = sample("own", at).subtract(one).add(other).share("a") }
}
```

Right answer: well under a second. README.md says of a running average, "If it has thousands and you
use it many times, use `composition.mean([average])` in its place", and each result has just two.

What it did: the shares were right, but the last loop took 229 s. Keeping 100 of its results took
512 MB. The same loop takes 0.02 s if the averages are kept up by `interpolate`, and 0.07 s if they
have 27,000 samples. Of the 20 sizes from 3,000 to 60,000 in steps of 3,000, nine were slow, among
them 6,000, 12,000 and 45,000. The review above says that the advice works, but it doesn't always.

**2. A bootstrap takes minutes if the samples had zeros, and seconds if they didn't.**

Input: 10,000 resamples of 10,000 samples, with `sample` as above. No record is ever listed.

```stet
samples = List.filled_by(10_000, at => sample("s", at))
var rng = random.new(1)
for _ in 0..10_000 {
  _ = mean(List.filled_by(10_000, _ => samples[rng.below(10_000)])).share("a")
}
```

Right answer: seconds. With 0.5 typed in place of each zero, the same shares take 9 s, so declaring
the zeros is all that makes it slow. README.md only promises that a mean is cheap to use, but it
gives no warning that one is slow to make.

What it did: the shares were right, but the loop took 186 s. `weighted_mean` with fresh weights is as
slow, at 15 ms a call. A moving mean over a year of hourly samples (8,760, in windows of 720) took
6.7 s and 655 MB, against 0.3 s and 13 MB without zeros.

**3. At a total of a million or less, a trip through coordinates or a trend can reverse a tie.**

Input: a rock in parts per million, with a trace of gold.

```stet
rock = Composition([("gold", 0.002), ("silica", 392843.5), ("lime", 330155.5), ("rest", 277000.998)])
basis = Basis(rock.names())
rows = basis.composition(basis.coordinates(rock)).round(1_000_000)
```

Right answer: 0, 392844, 330155, 277001, as `rock.round(1_000_000)` gives. Silica and lime tie, and a
tie goes to the larger. README.md, NOTES.md and the owner's answer in the ticket let rounding error
settle a tie only above a total of a million.

What it did: it gave 0, 392843, 330156, 277001, and so did `subtotals` with no groups. Equal parts
are affected too. After the same trip, a 100, gold 0.000001, b 100 gives 499999, 0, 500000 of
999,999, where the earlier part should get the unit.

Of 9,000 wholes that were built to tie at a million, each with a trace, 232 went wrong through
coordinates and 15 through a trend that passes through them. None did when rounded directly. The
lowest total at which it was seen is 499,999. The numbers still add up, and are within one unit.

### What was tried

All of it was run from a separate program that added the package by `stet add`. Apart from the bugs
above, nothing was wrong.

- 45,000 wholes with a tie and a trace, at totals from 100 to a million, against exact arithmetic.
  Each was rounded directly, and after two bases, two trends, scaling and a mean.
- 5,000 bases of up to 60 parts, with some of a random tree's contrasts in any order, and names that
  were empty, differed only in case or accent, or held commas, newlines and NULs. The chosen contrasts
  came first, the values matched the formula to 1e-14, an equal basis converted them back, and one
  with two contrasts swapped refused them.
- 12,000 random steps of means, trends, merges, splits and coordinates on earlier results. Each
  listed exactly the records that were due, once each and in order.
- 400 tasks that shared samples, a mean and a basis. Their answers matched a plain loop's.
- `:share(x)` with just enough zeros to fill the whole, from 2 to a million. Each decimal x was
  refused. 49 zeros at `1.0 / 49.0` are accepted, and leave 1e-16 for the rest, since that float is a
  little under 1/49.
- Both roundings on 100,000 parts in peaked, sawtooth and alternating orders, a basis of 50,000
  pairs, 1,999 nested contrasts, and 99,999 zeros with a limit each. None took over 0.2 s. Calling
  `share` on each of 30,000 parts took 4 s, as its comment warns.
