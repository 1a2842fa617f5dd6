# composition

Shares of a whole, with their own addition, scaling and distance based on ratios, so that averages
and trends never leave the range of valid shares. It suits budget splits, soil samples and daily
time use. Statisticians know this as Aitchison geometry.

Add it to a Stet program with `stet add PATH/TO/THIS/FOLDER local/composition`.

```stet
import local/composition { Basis, Composition, Contrast, Trend }

fn main() {
  before = Composition([("rent", 900.0), ("food", 600.0), ("fun", 300.0)])
  after = Composition.replacing_zeros(
    [("rent", 1100.0), ("food", 650.0), ("fun", 0.0)],
    :amount(50.0),
    sample: "2026",
  )

  Console.print("{composition.mean([before, after])}")  // rent 57.1%, food 35.9%, fun 7.0%
  Console.print("{before.drop("fun")}")  // rent 60.0%, food 40.0%

  // Ordinary arithmetic would predict a negative share for fun.
  forecast = Trend.fit([(2025.0, before), (2026.0, after)]).at(2027.0)
  Console.print("{forecast.round(2000)}")  // [("rent", 1307), ("food", 685), ("fun", 8)]
  Console.print("{forecast.replacements()[0]}")  // 2026: the amount of fun was 0, and is taken as 50

  needs = Contrast { numerator: ["rent", "food"], denominator: ["fun"] }
  basis = Basis(before.names(), [needs])
  Console.print(basis.coordinates(before).values[0].to_fixed(2))  // 0.73
}
```

demo/main.stet is a longer example.

## Calls

| To | Call |
|-|-|
| Make shares from amounts in any unit | `Composition(amounts)`, `Composition.even(names)` |
| Do so when some may be zero | `Composition.replacing_zeros(amounts, policy, sample)` |
| Read them | `shares()`, `share(name)`, `ratio(a, b)`, `names()`, `has(name)`, `replacements()` |
| Display them | `round(total)`, or `"{whole}"` for percentages |
| Apply or undo a change | `add(change)`, `subtract(change)`, `scale(factor)` |
| Compare two values | `distance(other)`, `has_same_shares(other)` |
| Leave parts out | `drop(name)`, `keep(names)` |
| Average | `composition.mean(samples)`, `composition.weighted_mean(weights_and_samples)` |
| Go between two values, or past them | `interpolate(end, fraction)` |
| Extend a trend | `Trend.fit(times_and_samples)`, then `at(time)` or `change_over(duration)` |
| Use free coordinates | `Basis(names, contrasts)`, then `coordinates(whole)`, `composition(coordinates)` or `contrasts()` |

Parts are matched by name, in any order. A call that can't give valid shares fails with a `Problem`.
That includes `:too_extreme`, when one part would be more than 2^1000 times another, since a share
not much smaller than that would be zero as a float.

**Zeros.** `Composition(amounts)` refuses a zero. With `replacing_zeros`, the policy is one of these:

- `:amount(x)` puts x in its place, in the sample's own unit.
- `:amount_by_part(map)` has an amount for each part, such as a detection limit.
- `:share(x)` gives it that share of the whole, and the other parts shrink to make room.
- `:refuse` replaces nothing.

Each replacement is recorded with its `sample`, `part`, `unit` and `value`. The records follow the
sample into every mean, forecast and set of coordinates that's computed from it.

**Coordinates.** A basis turns n shares into n - 1 numbers that can vary freely (isometric
log-ratios). The contrasts that you choose come first, and the rest are filled in. Two contrasts must
have no part in common, or else one must lie within a single group of the other. Edit the `values`
or make new `Coordinates(values)`, and convert them back.

## What's proved

Ratios are stored as logarithms in fixed point, so adding and dropping don't round. These hold for
every call that returns:

- The numbers from `round` add up to exactly the chosen total, and none is negative. Each is within
  one unit of its part's quota. Working out the quotas from the stored ratios is only tested.
- Any part can be dropped unless it's the only one, and `ratio` then gives exactly the same answer
  for any two of the others.
- `Composition(amounts)` refuses every zero. `replacing_zeros` accepts one only if the policy covers
  it, and stores one record for each zero and for nothing else. Looking up the policy's value, using
  it, listing the records and merging those of several samples are only tested.
- `add` multiplies, and `subtract` divides, the ratios of parts that have the same names. They fail
  only if the names differ or the result is too extreme, and each undoes the other exactly.
- `mean`, and `interpolate` from 0 to 1, always have an answer for samples that have the same parts.

## What's only tested

Whatever is worked out in floats is compared with the textbook formulas, on generated inputs: turning
amounts into ratios and back into positive shares (to about 15 digits), the values of means, scaling,
interpolation, distances, trends and coordinates. So are the choice of which parts are rounded up,
and the printed percentages. test/large.stet runs the main calls on 100,000 parts and on 100,000 samples.

The limit of 2^1000 is checked on every call that makes new shares. Indexes and overflow are checked
at run time where the compiler hasn't ruled them out.
