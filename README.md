# composition

This package works with shares of a whole, such as a budget's split, a soil sample or the hours of a
day. Ordinary arithmetic on shares can predict a negative part. This package adds, scales and
compares them by their ratios instead, so an average or a trend always gives valid shares.
Statisticians know this as Aitchison geometry.

## Averaging and forecasting

Add the package to a Stet program with `stet add PATH/TO/THIS/FOLDER local/composition`. Make a
`Composition` from each sample's amounts, average the samples or fit a trend to them, and round the
result for display.

```stet
import local/composition { Composition, Trend, mean }

fn main() {
  before = Composition([("rent", 900.0), ("food", 600.0), ("fun", 300.0)])

  // A zero has no ratio to the other parts, so you have to say what it stands for.
  after = Composition.replacing_zeros(
    [("rent", 1100.0), ("food", 650.0), ("fun", 0.0)],
    :amount(50.0),
    sample: "2026",
  )

  Console.print("{mean([before, after])}")  // rent 57.1%, food 35.9%, fun 7.0%
  Console.print("{before.drop("fun")}")  // rent 60.0%, food 40.0%

  // Ordinary arithmetic would predict a negative share for fun.
  forecast = Trend.fit([(2025.0, before), (2026.0, after)]).at(2027.0)
  Console.print("{forecast.round(2000)}")  // [("rent", 1307), ("food", 685), ("fun", 8)]
  Console.print("{forecast.replacements()[0]}")  // 2026: the amount of fun was 0, and is taken as 50
}
```

The rounded numbers always add up to exactly the total that you ask for, and the forecast still knows
which zero was replaced. demo/main.stet is a longer example.

## Calls

| To | Call |
|-|-|
| Make shares from amounts in any unit | `Composition(amounts)`, `Composition.even(names)` |
| Do so when some may be zero | `Composition.replacing_zeros(amounts, policy, sample)` |
| Read them | `shares()`, `share(name)`, `ratio(a, b)`, `names()`, `has(name)`, `replacements()` |
| Display them | `round(total)`, or `"{whole}"` for percentages |
| Display them with no part as 0 | `round_at_least_one(total)` |
| Display them under headings | `Grouping(groups)`, then `subtotals(grouping, total)` |
| Apply or undo a change | `add(change)`, `subtract(change)`, `scale(factor)` |
| Compare two values | `distance(other)`, `has_same_shares(other)` |
| Leave parts out | `drop(name)`, `keep(names)` |
| Merge groups of parts, or split one part | `merge(grouping)`, `split(name, pattern)` |
| Average | `composition.mean(samples)`, `composition.weighted_mean(weights_and_samples)` |
| Go between two values, or past them | `interpolate(end, fraction)` |
| Extend a trend | `Trend.fit(times_and_samples)`, then `at(time)` or `change_over(duration)` |
| Use free coordinates | `Basis(names, contrasts)`, then `coordinates(whole)`, `composition(coordinates)` or `contrasts()` |

Parts are matched by name, in any order. A call that can't give valid shares fails with a `Problem`.
That includes `:too_extreme`, when one part would be more than 2^1000 times another, since a share
not much smaller than that would be zero as a float.

## Zeros

`Composition(amounts)` refuses a zero. With `replacing_zeros`, the policy is one of these:

- `:amount(x)` puts x in its place, in the sample's own unit.
- `:amount_by_part(map)` has an amount for each part, such as a detection limit.
- `:share(x)` gives it that share of the whole, and the other parts shrink to make room.
- `:refuse` replaces nothing.

Each replacement is recorded with its `sample`, `part`, `unit` and `value`. The records follow the
sample into every mean, forecast and set of coordinates that's computed from it. Give each sample a
name of its own, since two with the same name, amounts and replacements count as one, in whatever
order their parts were given.

## Groups

Declare a grouping once, and use it on any whole that has its parts. A member is a part or another
group, to any depth, and a part that no group lists stands alone. At every level, things come in the
whole's order, with a group in the place of its earliest part.

```stet
import local/composition { Composition, Group, Grouping }

fn main() {
  budget = Composition([("rent", 820.0), ("food", 470.0), ("power", 130.0), ("water", 80.0)])
  headings = Grouping([
    Group { name: "housing", members: ["rent", "utilities"] },
    Group { name: "utilities", members: ["power", "water"] },
  ])

  merged = budget.merge(headings)
  Console.print("{merged}")  // housing 68.7%, food 31.3%

  meals = Composition([("food", 4.0), ("cafe", 1.0)])
  Console.print("{merged.split("food", meals)}")  // housing 68.7%, food 25.1%, cafe 6.2%

  for row in budget.subtotals(headings, 100) {
    Console.print("{"  ".repeat(row.depth)}{row.name} {row.units}")
  }
  // housing 69
  //   rent 55
  //   utilities 14
  //     power 9
  //     water 5
  // food 31
}
```

`merge` gives one part for each outermost group and each lone part. `split` puts a pattern's parts
in the place of one part, whose name the pattern may reuse. Both keep every record, under its
original part's name, and both can fail with `:too_extreme`.

**Merging before averaging differs from merging after.** A mean is geometric, and a merge adds. Take
a 9, b 1, c 10 and a 1, b 9, c 10, with a group of a and b. The group is 50% of each sample, and of
the mean of the merged samples, but it's 37.5% of their mean if you merge that. The same goes for
trends. If it's the groups that you want to average or forecast, merge first.

`subtotals` gives a `Row` for every group and part, with its `name`, `depth`, `is_group` and
`units`. Each row starts with its quota rounded down. The total's spare units go to the outermost
rows with the largest remainders, and then each group's go to its members, and so on inward. So a
part's number may differ from `round`'s, unless there are no groups.

| Call | Fails, and names the culprit, with |
|-|-|
| `Grouping(groups)` | `:no_members`, `:repeated_group`, `:repeated_member`, `:group_within_itself` |
| `merge`, `subtotals` | `:unknown_member`, `:group_named_as_part` |
| `split` | `:unknown_part`, or `:repeated_part` if the pattern has the name of another part |

## Small parts

`round` can show a trace as 0, which readers may take to mean that there's none.
`round_at_least_one` shows it as 1, and the numbers still add up to the total.

```stet
import local/composition { Composition }

fn main() {
  soil = Composition([("sand", 612.0), ("silt", 247.0), ("clay", 138.0), ("salt", 3.0)])

  Console.print("{soil.round(100)}")
  // [("sand", 61), ("silt", 25), ("clay", 14), ("salt", 0)]

  Console.print("{soil.round_at_least_one(100)}")
  // [("sand", 61), ("silt", 24), ("clay", 14), ("salt", 1)]
}
```

It starts from `round`'s numbers, and gives 1 to each part that has 0. Each of those units comes from
the part that's then furthest above its quota, which is its share of the total. A part that can't
spare a unit is passed over. That's one that has only 1, or that would be left more than one unit
below its quota. In a tie the smaller part gives, and then the later, with the tolerances and limits
under [Ties](#ties). The printed percentages and subtotals can still show 0.

| It fails with | If |
|-|-|
| `:negative_total` | The total is negative |
| `:fewer_units_than_parts` | The total is less than the number of parts |
| `:no_units_to_spare` | A part would have to be more than one unit below its quota |

**Several traces can be too many for a total.** No displayed number is more than one unit off, so
997, 1, 1, 1 is refused for a total of 100, where 99.7 would be shown as 97. Use a total at which
the traces show, such as 1000, or merge them into one part first.

## Coordinates

A basis turns n shares into n - 1 numbers that can vary freely, so that you can use any statistical
method on them. They're known as isometric log-ratios, and each contrasts two groups of parts.

```stet
import local/composition { Basis, Composition, Contrast }

fn main() {
  budget = Composition([("rent", 900.0), ("food", 600.0), ("fun", 300.0)])
  needs = Contrast { numerator: ["rent", "food"], denominator: ["fun"] }
  basis = Basis(budget.names(), [needs])

  var coordinates = basis.coordinates(budget)
  Console.print(coordinates.values[0].to_fixed(2))  // 0.73

  coordinates.values[0] = 0.0
  Console.print("{basis.composition(coordinates)}")  // rent 40.3%, food 26.8%, fun 32.9%
}
```

The contrasts that you choose come first, and the rest are filled in. Two contrasts must have no part
in common, or else one must lie within a single group of the other.

Coordinates belong to the basis that made them, even once you've copied them, or edited or replaced
their `values`. Only the same basis converts them back, and any other fails with `:another_basis`.
Two bases are the same if they have the same parts, and `contrasts()` lists the same numerators and
denominators in the same order. The order of the parts doesn't count, in the basis or within a
group, but it does decide which contrasts are filled in. So `Basis(["a", "b"])`, which has a over b,
isn't the same as `Basis(["b", "a"])`.

`Coordinates(values)` have no records and belong to no basis. Any basis of the right size converts
them, so the wrong one gives wrong shares and doesn't fail. When numbers come back from another
tool, put them into the `values` of the coordinates that they came from, which keeps the records and
the basis.

## What's proved, and what's only tested

The compiler has proved these things for every call that doesn't panic:

- Every share is above 0, and the shares add up to the whole, however the value was made. Two steps
  of that are checked on every call, and not proved.
- Rounded numbers add up to exactly your total, and a group's members add up to exactly its subtotal.
  No number is negative, and `round_at_least_one` never shows a 0.
- Dropping a part leaves the ratios among the others exactly as they were.
- A change that you add can be taken back exactly.
- A zero is only replaced if your policy covers it, and then it's recorded. A result lists the records
  of all that went into it and no others, unless SHA-256 has a collision.
- A part is only combined with the part that has the same name.
- Coordinates that a basis made are only converted back by the same basis.

The arithmetic that's done in floats is only tested, against the textbook formulas. That includes
turning your amounts into ratios and reading them back, the values of trends and distances, the trip
to coordinates and back, and that a rounded number is near its share of the total. Some other
things are only tested too, such as finding a policy's value for a zero, building a grouping, breaking
ties, listing each sample just once, and speed.
[The proofs in detail](#the-proofs-in-detail) says exactly where each proof stops.

## The fine print

### Ties

Rounding gives the spare units to the largest remainders. A tie goes to the larger part or group, and
then to the earlier. Sizes count as equal to within one part in 10^12, measured from the size at
which the spare units run out. So rounding error doesn't make one of two equal parts the larger.

Above a total of a million, rounding error can make one remainder the larger, so a tie may go either
way, even between sizes that count as equal.

Once shares have been through coordinates or a trend, a tie may go either way above a total of
10,000. Up to 10,000, it survives a trip to coordinates and back, and a trend through two samples
that's read at one's time, unless a part is over 10^30 times another.

### Speed with zeros

Making a mean or a trend usually takes two or three times as long with zeros declared. Using one
takes time for the values that you hand the call, however many records they have. Listing records
takes time for each, and for each different mean that brought it in, so keep the list if you need it
often. Only two ways of building a value can make it slow to use:

- **Adding thousands of samples with zeros one at a time,** by `add`, `subtract`, `interpolate` or
  `split`. One of those calls on two such values costs time and memory for each record. A running
  average that's kept up by `weighted_mean` doesn't have this cost.
- **A chain of over 60 calls, each using the result of the one before, if the same samples went into
  it through several different means.** Smoothing a series of moving means is one. At most one call
  in every 60 stops to clear out the repeats, which takes time for each record. If the chain ends
  just short of that, a call that uses its result is slow each time that you make it. A mean or a
  trend always has at least 8 calls of `add`, `subtract`, `interpolate` or `split` left before then.
  But one that ends a chain of 120 or more can be slow to put into another mean or trend, at one
  length of chain in a hundred or fewer.

The remedy for both is to take `composition.mean([value])` once, and use that in the value's place.
It has exactly the same shares and records. From values that you've treated so, any 50 calls in a row
are quick, however often you make them, so long as you don't take the mean of one alone again.

### The proofs in detail

The proofs are about the ratios as they're stored. Those are logarithms in fixed point, so adding and
dropping don't round. Whatever is worked out in floats is compared with the textbook formulas, on
generated inputs.

#### Shares

- It's proved that each of a value's n shares is above 0 and at most 1, and that they add up to 1, to
  within n times 4e-15. This rests on the checks of `exp2` and `exact_sum` that are listed below.
- It's only tested that valid amounts are accepted, and are stored under the right names, to about 15
  digits. So is reading them back, as ratios or shares, to the same precision. The proof only puts
  each between the right two powers of two.

#### Arithmetic, means and trends

- It's proved that `add`, `subtract`, `interpolate`, `distance`, both means, trends and `coordinates`
  look each part up by its name, and refuse values whose names differ.
- It's proved that `add` multiplies ratios and `subtract` divides them, and that each undoes the other
  exactly. They fail only if the names differ or the result is too extreme.
- It's proved that each ratio in a mean is the geometric mean of that ratio in the samples, to the
  last stored bit, and is within its range in the samples. Any weights are first rounded to whole
  numbers in nearly the same proportions.
- It's proved that `interpolate` is exact at 0 and at 1. From 0 to 1 it never fails if the parts are
  the same, and nor does either mean if it has samples and valid weights.
- The values of scaling, of interpolation between its ends, of distances and of trends are only
  tested. So is that scaling and extending a line only fail when they have to.

#### Rounding

A quota is a part's share of the total, before rounding. In these proofs it's worked out from a
whole-number copy of the shares, which is proved to match `shares()` to about 15 digits, or to 2e-18
of the whole. That a displayed number is then near its share times the total is only tested.

- It's proved that the numbers from `round` add up to exactly the total, and that none is negative or
  more than one unit from its quota. The spare units go to the largest remainders, to a billionth of
  a unit. With fewer than a billion parts, a whole quota such as 20 is shown exactly.
- It's proved that the printed percentages are the numbers of `round(1000)`, so they add up to 100.0.
- It's proved that the numbers from `round_at_least_one` are all at least 1, and add up to exactly
  the total. Each is within one unit of its quota, with 2 parts in 10^15 allowed for the shares'
  precision. Unlike in `round`, a quota of exactly 99 may be shown as 98. The call only fails if
  there are no such numbers.
- It's proved that it raises only the zeros, and that if `round` shows no 0, it gives exactly the same
  answer. The units come from the parts that are furthest above their quotas, to a billionth of a
  unit, among those that can spare one.
- How ties are broken in either rounding and in subtotals is only tested. So is that they survive a
  trip through coordinates or a trend, and which problem `round_at_least_one` fails with.

#### Dropping, merging, splitting and subtotals

These proofs take a `Grouping` as it's stored. That it holds the groups you declared is only tested.

- It's proved that any part can be dropped unless it's the only one, and that `ratio` then gives
  exactly the same answer for any two of the others.
- It's proved that the ratios among a merge's lone parts stay exactly the same, as do those among a
  split's other parts, and among its pattern's. If the names fit, they only fail as too extreme.
- It's proved that each group's row is followed by one row for each of its members, one level further
  in, and that those add up to exactly its number. The outermost rows add up to exactly the total.
- It's proved that no row is negative or more than one unit from its quota, where a group's quota is
  the sum of its members'. `subtotals` only fails for a negative total, or a grouping that doesn't
  fit the whole.
- The share of a merged group is only tested, and so is the share that a pattern's parts have
  together. So the same goes for the other parts' shares, and for when a merge or a split is too
  extreme.
- The names of merged groups, the order of the parts and rows, and which rows get the spare units are
  only tested. So is that subtotals with no groups are the same as `round`.
- Which groupings are refused when they're declared is only tested, and so is the culprit that each
  failure names.

#### Zeros and records

- It's proved that `Composition(amounts)` refuses every zero. `replacing_zeros` accepts one only if
  the policy covers it, and then lists exactly one record for each zero, in the order of the parts.
- It's proved that every later result, including a merge or a split, lists all the records of the
  values that it was computed from, and no others. That assumes that **SHA-256 has no collision**
  among them, since records that two values share are known by their hash.
- It's proved that `replacements()` on any shares always ends, and can't panic unless it runs out of
  memory.
- Looking up a policy's value for a zero, and using it, are only tested. So is the order of the
  records of several samples, and that each sample is listed once, whatever the order of its parts.

#### Bases and coordinates

- It's proved that `Basis` accepts your contrasts just when each has two groups of known parts, with
  no group empty and no part repeated, and any two are apart or nested as described above. For n
  parts it has n - 1 contrasts, gives n - 1 coordinates, and refuses any other number of them.
- It's proved that coordinates that a basis made are only converted by one with the same parts and the
  same `contrasts()`, whatever values they've been given. If they have the right number of values,
  they fail with `:another_basis` exactly when the basis isn't the same. `Coordinates(values)` are
  never refused for that. None of this rests on a hash.
- It's only tested that coordinates convert back to the same shares, by their basis or an equal one,
  and keep distances. So is that the first ones are the chosen contrasts, and that converting them
  only fails when it has to.

#### Time and memory

These are only tested. test/large.stet runs the main calls on 100,000 parts, with groups side by side
and all nested, and on 100,000 samples. The other scripts in test/ limit the time and memory that it
takes to make and use means and trends with many records, and to run long loops over the same
samples.

#### What's checked at run time

- The limit of 2^1000 is checked on every call that makes new shares.
- A proof can't follow two of std's functions, so they're checked on every call that reads shares or
  weighs samples. `exp2` of a fraction has to be from 1 to 2, and `exact_sum` has to be near the plain
  sum and from 1 to n. If one weren't, the call would panic.
- Indexes and overflow are checked wherever the compiler hasn't ruled them out.
