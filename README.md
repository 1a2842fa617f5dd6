# composition

Shares of a whole, with their own addition, scaling and distance based on ratios, so that averages
and trends never leave the range of valid shares. It suits budget splits, soil samples and daily
time use. Statisticians know this as Aitchison geometry.

Add it to a Stet program with `stet add PATH/TO/THIS/FOLDER local/composition`.

```stet
import local/composition { Basis, Composition, Contrast, Trend }

fn main() {
  before = Composition([("rent", 900.0), ("food", 600.0), ("fun", 300.0)])
  after = Composition.replacing_zeros(
    [("rent", 1100.0), ("food", 650.0), ("fun", 0.0)],
    :amount(50.0),
    sample: "2026",
  )

  Console.print("{composition.mean([before, after])}")  // rent 57.1%, food 35.9%, fun 7.0%
  Console.print("{before.drop("fun")}")  // rent 60.0%, food 40.0%

  // Ordinary arithmetic would predict a negative share for fun.
  forecast = Trend.fit([(2025.0, before), (2026.0, after)]).at(2027.0)
  Console.print("{forecast.round(2000)}")  // [("rent", 1307), ("food", 685), ("fun", 8)]
  Console.print("{forecast.replacements()[0]}")  // 2026: the amount of fun was 0, and is taken as 50

  needs = Contrast { numerator: ["rent", "food"], denominator: ["fun"] }
  basis = Basis(before.names(), [needs])
  Console.print(basis.coordinates(before).values[0].to_fixed(2))  // 0.73
}
```

demo/main.stet is a longer example.

## Calls

| To | Call |
|-|-|
| Make shares from amounts in any unit | `Composition(amounts)`, `Composition.even(names)` |
| Do so when some may be zero | `Composition.replacing_zeros(amounts, policy, sample)` |
| Read them | `shares()`, `share(name)`, `ratio(a, b)`, `names()`, `has(name)`, `replacements()` |
| Display them | `round(total)`, or `"{whole}"` for percentages |
| Display them with no part as 0 | `round_at_least_one(total)` |
| Display them under headings | `Grouping(groups)`, then `subtotals(grouping, total)` |
| Apply or undo a change | `add(change)`, `subtract(change)`, `scale(factor)` |
| Compare two values | `distance(other)`, `has_same_shares(other)` |
| Leave parts out | `drop(name)`, `keep(names)` |
| Merge groups of parts, or split one part | `merge(grouping)`, `split(name, pattern)` |
| Average | `composition.mean(samples)`, `composition.weighted_mean(weights_and_samples)` |
| Go between two values, or past them | `interpolate(end, fraction)` |
| Extend a trend | `Trend.fit(times_and_samples)`, then `at(time)` or `change_over(duration)` |
| Use free coordinates | `Basis(names, contrasts)`, then `coordinates(whole)`, `composition(coordinates)` or `contrasts()` |

Parts are matched by name, in any order. A call that can't give valid shares fails with a `Problem`.
That includes `:too_extreme`, when one part would be more than 2^1000 times another, since a share
not much smaller than that would be zero as a float.

**Ties.** Rounding gives the spare units to the largest remainders. A tie goes to the larger, and
then to the earlier. Sizes count as equal to within one part in 10^12, measured from the size at
which the spare units run out. So rounding error doesn't make one of two equal parts the larger.
Above a total of a million, it can make one remainder the larger, and then there's no tie to break.
Once shares have been through coordinates or a trend, a tie may go either way above a total of
10,000. Up to 10,000, it survives a trip to coordinates and back, and a trend through two samples
that's read at one's time, unless a part is over 10^30 times another.

**Zeros.** `Composition(amounts)` refuses a zero. With `replacing_zeros`, the policy is one of these:

- `:amount(x)` puts x in its place, in the sample's own unit.
- `:amount_by_part(map)` has an amount for each part, such as a detection limit.
- `:share(x)` gives it that share of the whole, and the other parts shrink to make room.
- `:refuse` replaces nothing.

Each replacement is recorded with its `sample`, `part`, `unit` and `value`. The records follow the
sample into every mean, forecast and set of coordinates that's computed from it. Give each sample a
name of its own, since two with the same name, amounts and replacements count as one, in whatever
order their parts were given.

**Speed with zeros.** Making a mean or a trend usually takes two or three times as long with zeros
declared. Using one takes time for the values that you hand the call, however many records they
have. Listing records takes time for each, and for each different mean that brought it in, so keep
the list if you need it often. Only two ways of building a value can make it slow to use:

- **Adding thousands of samples with zeros one at a time,** by `add`, `subtract`, `interpolate` or
  `split`. One of those calls on two such values costs time and memory for each record. A running
  average that's kept up by `weighted_mean` doesn't have this cost.
- **A chain of over 60 calls, each using the result of the one before, if the same samples went into
  it through several different means.** Smoothing a series of moving means is one. At most one call
  in every 60 stops to clear out the repeats, which takes time for each record. If the chain ends
  just short of that, a call that uses its result is slow each time that you make it. A mean or a
  trend always has at least 8 calls of `add`, `subtract`, `interpolate` or `split` left before then.

The remedy for both is to take `composition.mean([value])` once, and use that in the value's place.
It has exactly the same shares and records. From values that you've treated so, any 50 calls in a row
are quick, however often you make them, so long as you don't take the mean of one alone again.

**Coordinates.** A basis turns n shares into n - 1 numbers that can vary freely (isometric
log-ratios). The contrasts that you choose come first, and the rest are filled in. Two contrasts must
have no part in common, or else one must lie within a single group of the other.

Coordinates belong to the basis that made them, even once you've copied them, or edited or replaced
their `values`. Only the same basis converts them back, and any other fails with `:another_basis`.
Two bases are the same if they have the same parts, and `contrasts()` lists the same numerators and
denominators in the same order. The order of the parts doesn't count, in the basis or within a
group, but it does decide which contrasts are filled in. So `Basis(["a", "b"])`, which has a over b,
isn't the same as `Basis(["b", "a"])`.

`Coordinates(values)` have no records and belong to no basis. Any basis of the right size converts
them, so the wrong one gives wrong shares and doesn't fail. When numbers come back from another
tool, put them into the `values` of the coordinates that they came from, which keeps the records and
the basis.

## Small parts

`round` can show a trace as 0, which readers may take to mean that there's none.
`round_at_least_one` shows it as 1, and the numbers still add up to the total.

```stet
import local/composition { Composition }

fn main() {
  soil = Composition([("sand", 612.0), ("silt", 247.0), ("clay", 138.0), ("salt", 3.0)])

  Console.print("{soil.round(100)}")
  // [("sand", 61), ("silt", 25), ("clay", 14), ("salt", 0)]

  Console.print("{soil.round_at_least_one(100)}")
  // [("sand", 61), ("silt", 24), ("clay", 14), ("salt", 1)]
}
```

It starts from `round`'s numbers, and gives 1 to each part that has 0. Each of those units comes from
the part that's then furthest above its quota, which is its share of the total, among those that
have 2 or more. In a tie the smaller part gives, and then the later, with the tolerances and limits
under **Ties** above. The printed percentages and subtotals can still show 0.

| It fails with | If |
|-|-|
| `:negative_total` | The total is negative |
| `:fewer_units_than_parts` | The total is less than the number of parts |
| `:no_units_to_spare` | A part would have to be more than one unit below its quota |

**Several traces can be too many for a total.** No displayed number is more than one unit off, so
997, 1, 1, 1 is refused for a total of 100, where 99.7 would be shown as 97. Use a total at which
the traces show, such as 1000, or merge them into one part first.

## Groups

Declare a grouping once, and use it on any whole that has its parts. A member is a part or another
group, to any depth, and a part that no group lists stands alone. At every level, things come in the
whole's order, with a group in the place of its earliest part.

```stet
import local/composition { Composition, Group, Grouping }

fn main() {
  budget = Composition([("rent", 820.0), ("food", 470.0), ("power", 130.0), ("water", 80.0)])
  headings = Grouping([
    Group { name: "housing", members: ["rent", "utilities"] },
    Group { name: "utilities", members: ["power", "water"] },
  ])

  merged = budget.merge(headings)
  Console.print("{merged}")  // housing 68.7%, food 31.3%

  meals = Composition([("food", 4.0), ("cafe", 1.0)])
  Console.print("{merged.split("food", meals)}")  // housing 68.7%, food 25.1%, cafe 6.2%

  for row in budget.subtotals(headings, 100) {
    Console.print("{"  ".repeat(row.depth)}{row.name} {row.units}")
  }
  // housing 69
  //   rent 55
  //   utilities 14
  //     power 9
  //     water 5
  // food 31
}
```

`merge` gives one part for each outermost group and each lone part. `split` puts a pattern's parts
in the place of one part, whose name the pattern may reuse. Both keep every record, under its
original part's name, and both can fail with `:too_extreme`.

**Merging before averaging differs from merging after.** A mean is geometric, and a merge adds. Take
a 9, b 1, c 10 and a 1, b 9, c 10, with a group of a and b. The group is 50% of each sample, and of
the mean of the merged samples, but it's 37.5% of their mean if you merge that. The same goes for
trends. If it's the groups that you want to average or forecast, merge first.

`subtotals` gives a `Row` for every group and part, with its `name`, `depth`, `is_group` and
`units`. Each row starts with its quota rounded down. The total's spare units go to the outermost
rows with the largest remainders, and then each group's go to its members, and so on inward. So a
part's number may differ from `round`'s, unless there are no groups.

| Call | Fails, and names the culprit, with |
|-|-|
| `Grouping(groups)` | `:no_members`, `:repeated_group`, `:repeated_member`, `:group_within_itself` |
| `merge`, `subtotals` | `:unknown_member`, `:group_named_as_part` |
| `split` | `:unknown_part`, or `:repeated_part` if the pattern has the name of another part |

## What's proved

The numbers below are those of the rules in NOTES.md, and each says which part of its rule is
proved. They hold for every call that doesn't panic. Three gaps are shared:

- **The proofs are about the ratios as they're stored.** Those are logarithms in fixed point, so
  adding and dropping don't round. That they match the amounts you gave, and the floats that you
  read back, is only tested.
- **A quota is a part's share of the total, before rounding.** In 2, 11 and 13 it's worked out from
  a whole-number copy of the shares. Each part's copy is proved to match `shares()` to about 15
  digits, or to 2e-18 of the whole. That a displayed number is then near its share times the total is
  only tested.
- **10 to 12 take a `Grouping` as it's stored.** That it holds the groups you declared is only
  tested.

1. **Valid shares.** However a value was made, each of its n shares is above 0 and at most 1, and
   they add up to 1, to within n times 4e-15. This rests on two checks at run time, which are listed
   below. `mean`, `weighted_mean`, and `interpolate` from 0 to 1, never fail if the weights are valid
   and the samples have the same parts. No ratio in a mean is outside its range in the samples.
2. **Rounding.** The numbers from `round` add up to exactly the total. None is negative, or more
   than one unit from its quota. The spare units go to the largest remainders, to a billionth of a
   unit. With fewer than a billion parts, a whole quota such as 20 is shown exactly. The printed
   percentages are the numbers of `round(1000)`, so they add up to 100.0.
3. **Dropping.** Any part can be dropped unless it's the only one, and `ratio` then gives exactly the
   same answer for any two of the others.
4. **Zeros.** `Composition(amounts)` refuses every zero. `replacing_zeros` accepts one only if the
   policy covers it, and then lists exactly one record for each zero, in the order of the parts.
   Every later result lists all the records of the values that it was computed from, and no others.
   That assumes that **SHA-256 has no collision** among them, since records that two values share are
   known by their hash. How many times a record is listed in a later result is only tested.
5. **Undoing.** `add` multiplies ratios, and `subtract` divides them. They fail only if the names
   differ or the result is too extreme, and each undoes the other exactly.
6. **Names.** `add`, `subtract`, `interpolate`, `distance`, both means, trends and `coordinates` look
   each part up by its name, and refuse values whose names differ. Each ratio in a mean is the
   geometric mean of that ratio in the samples, to the last stored bit. Any weights are first rounded
   to whole numbers in nearly the same proportions. `interpolate` is exact at 0 and at 1.
7. **Coordinates.** `Basis` accepts your contrasts just when each has two groups of known parts, with
   no group empty and no part repeated, and any two are apart or nested as described above. For n
   parts it has n - 1 contrasts, gives n - 1 coordinates, and refuses any other number of them.
   That coordinates convert back to the same shares, and keep distances, is only tested.
8. **Listing records.** `replacements()` on any shares always ends, and can't panic unless it runs
   out of memory. For a new sample it gives the records in 4 above.
9. **Coordinates and their basis.** Coordinates that a basis made are only converted by one with the
   same parts and the same `contrasts()`, whatever values they've been given. If they have the right
   number of values, they fail with `:another_basis` exactly when the basis isn't the same.
   `Coordinates(values)` are never refused for that. Unlike 4, this doesn't rest on a hash.
10. **Subtotals add up.** Each group's row is followed by one row for each of its members, one level
    further in, and those add up to exactly its number. The outermost rows add up to exactly the
    total. `subtotals` only fails for a negative total, or a grouping that doesn't fit the whole.
11. **Subtotals are near their quotas.** No row is negative, or more than one unit from its quota. A
    group's quota is the sum of its members'.
12. **Merging and splitting.** Both keep every record, as in 4. The ratios among a merge's lone
    parts stay exactly the same, as do those among a split's other parts, and among its pattern's.
    If the names fit, they only fail as too extreme. That the other parts' shares stay is only
    tested.
13. **No part as 0.** The numbers from `round_at_least_one` are all at least 1, and add up to exactly
    the total. Each is within one unit of its quota, with 2 parts in 10^15 allowed for the shares'
    precision. Unlike in 2, a quota of exactly 99 may be shown as 98. The call only fails if there
    are no such numbers. Only the zeros are raised. Their units come from the parts that are furthest
    above their quotas, to a billionth of a unit, among those that can spare one.
14. **The same as plain rounding.** If `round` shows no 0, `round_at_least_one` gives exactly the
    same answer.

## What's only tested

Whatever is worked out in floats is compared with the textbook formulas, on generated inputs:

- Turning amounts into stored ratios, under the right names, to about 15 digits. None of that is
  proved.
- Reading stored ratios back, as ratios or shares, to the same precision. The proof only puts each
  between the right two powers of two.
- That a rounded part or subtotal is near its share times the total.
- The values of scaling, of interpolation between its ends, of distances and of trends.
- The share of a merged group, and the share that a pattern's parts have together. So the same goes
  for the other parts' shares, and for when a merge or a split is too extreme.
- That coordinates convert back, by their basis or an equal one, and keep distances, and that the
  first ones are the chosen contrasts.

These are only tested too:

- That valid amounts are accepted, and that scaling, extending a line and converting from coordinates
  only fail when they have to.
- Looking up a policy's value for a zero, and using it.
- The order of the records of several samples, and that each sample is listed once, whatever the order
  of its parts. That's the part of rule 15 that 4 doesn't cover.
- How ties in either rounding and in subtotals are broken, and that they survive a trip through
  coordinates or a trend.
- Which problem `round_at_least_one` fails with.
- Which groupings are refused when they're declared, and the culprit that each failure names.
- The names of merged groups, and the order of the parts and rows that a merge, a split or subtotals
  give.
- Which rows of subtotals get the spare units, and that with no groups they're the same as `round`.

test/large.stet runs the main calls on 100,000 parts, with groups side by side and all nested, and
on 100,000 samples. The other scripts in test/ limit the time and memory that it takes to make and
use means and trends with many records, and to run long loops over the same samples.

## What's checked at run time

- The limit of 2^1000, on every call that makes new shares.
- Two of std's functions that a proof can't follow, on every call that reads shares or weighs
  samples. `exp2` of a fraction has to be from 1 to 2, and `exact_sum` has to be near the plain sum
  and from 1 to n. If one weren't, the call would panic.
- Indexes and overflow, where the compiler hasn't ruled them out.
