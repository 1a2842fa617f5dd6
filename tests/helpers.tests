// Samples for the tests, and a plain model that works on floats, as the textbook formulas do.

import composition { Composition, Contrast, Group, Grouping, ZeroPolicy }
import random

pub const names: List<Text> = ["a", "b", "c", "d", "e", "f", "g", "h"]

pub type Count = Int where 1 <= it <= 100_000

// Four ordinary amounts.
pub data Sample { counts: [Count; 4] }

pub fn Sample.amounts(self) -> List<F64> { @counts.map(count => F64(count) / 8.0) }

pub fn Sample.whole(self) -> Composition { of(@amounts()) }

// The position of one of a sample's four parts.
pub type Position = Int where 0 <= it < 4

pub type Power = Int where -499 <= it <= 499

// Four amounts whose ratios reach nearly to the limit of 2^1000.
pub data WideSample { powers: [Power; 4], counts: [Count; 4] }

pub fn WideSample.amounts(self) -> List<F64> {
  List.filled_by(4, at => (1.0 + F64(@counts[at]) / 100_000.0).ldexp(@powers[at]))
}

pub fn WideSample.whole(self) -> Composition { of(@amounts()) }

// Names the amounts a, b, c and so on.
pub fn named(amounts: [F64]) -> List<(Str, F64)> {
  List.filled_by(amounts.size, at => (names[at][..], amounts[at]))
}

pub fn of(amounts: [F64]) -> Composition { Composition(named(amounts)) }

// The numbers of a rounding, without their names.
pub fn units(rounding: [(Text, Int)]) -> List<Int> { rounding.map(((_, count)) => count) }

pub fn rounded(amounts: [F64], total: Int) -> List<Int> { units(of(amounts).round(total)) }

// The numbers of `round_at_least_one`, or none if there are no units to spare.
pub fn at_least_one_or_none(whole: Composition, total: Int) -> List<Int>? {
  units(whole.round_at_least_one(total) catch :no_units_to_spare { return none })
}

pub fn contrast(numerator: [Str], denominator: [Str]) -> Contrast {
  Contrast {
    numerator: numerator.map(name => Text(name)),
    denominator: denominator.map(name => Text(name)),
  }
}

pub fn budget() -> Composition {
  Composition([
    ("rent", 820.0),
    ("food", 470.0),
    ("power", 130.0),
    ("fun", 290.0),
    ("water", 70.0),
    ("bus", 220.0),
  ])
}

pub fn group(name: Str, members: [Str]) -> Group {
  Group { name, members: members.map(member => Text(member)) }
}

pub fn headings() -> Grouping {
  Grouping([
    group("housing", ["utilities", "rent"]),
    group("utilities", ["water", "power"]),
    group("leisure", ["fun"]),
  ])
}

pub fn closed(amounts: [F64]) -> List<F64> {
  var total = 0.0
  for amount in amounts { total += amount }
  amounts.map(amount => amount / total)
}

pub fn is_close(actual: F64, expected: F64, tolerance: F64 = 1e-14) -> Bool {
  actual.is_near(expected, expected.abs() * tolerance)
}

// Whether the shares are those of the amounts, each within a tolerance that's relative to its size.
pub fn matches(whole: Composition, amounts: [F64], tolerance: F64 = 1e-14) -> Bool {
  (shares, expected) = (whole.shares(), closed(amounts))
  if shares.size != expected.size { return false }
  for at, (_, share) in shares {
    if not is_close(share, expected[at], tolerance) { return false }
  }

  true
}

// The largest amount over the smallest, as a fraction of the limit of 2^1000.
pub fn spread(amounts: [F64]) -> F64 {
  var largest = amounts[0], smallest = amounts[0]
  for amount in amounts {
    largest = max(largest, amount)
    smallest = min(smallest, amount)
  }

  largest / smallest.ldexp(1000)
}

pub fn is_valid(whole: Composition) -> Bool {
  var total = 0.0
  for (_, share) in whole.shares() {
    if not (0.0 < share <= 1.0) { return false }
    total += share
  }

  is_close(total, 1.0)
}

// The Aitchison distance, by its definition over every pair of parts.
pub fn plain_distance(a: [F64], b: [F64]) -> F64 {
  var total = 0.0
  for i in 0..a.size {
    for j in 0..i { total += ((a[i] / a[j]).ln() - (b[i] / b[j]).ln()).powi(2) }
  }

  (total / F64(a.size)).sqrt()
}

pub fn replacing(amounts: [F64], policy: ZeroPolicy) -> Composition {
  Composition.replacing_zeros(named(amounts), policy, sample: "Monday")
}

// A sample in which the amount of b was zero.
pub fn with_a_zero(sample: Str) -> Composition {
  Composition.replacing_zeros(named([3.0, 0.0, 4.0]), :amount(1.0), sample)
}

pub fn recorded_samples(whole: Composition) -> List<Text> {
  whole.replacements().map(record => record.sample)
}

// One of the 24 orders of four parts.
pub type Order = Int where 0 <= it < 24

// The same shares, made from the same amounts in another order.
pub fn Sample.reordered(self, order: Order) -> Composition {
  var left = named(@amounts()), amounts = List<(Str, F64)>(), code = Int(order)
  while not left.is_empty() {
    count = left.size
    amounts.push(left.remove(code % count))
    code /= count
  }

  Composition(amounts)
}

type Pick = Int where 0 <= it < 60

// Any way to group the parts a to h, with up to five groups, and an order to list them in.
pub data Plan { group_picks: [Pick; 5], part_picks: [Pick; 8], seed: u8 }

pub fn Plan.groups(self) -> List<Group> {
  // A pick of 0 is in no group.
  var groups = List.filled_by(6, at => group("group {at}", []))
  for at, pick in @part_picks { groups[pick % 6].members.push(names[at]) }
  for at in reverse 1..6 {
    if groups[at].members.is_empty() { continue }
    groups[@group_picks[at - 1] % at].members.push("group {at}")
  }

  var used = groups[1..].filter(group => not group.members.is_empty()), rng = random.new(@seed)
  rng.shuffle(edit used)
  for edit group in used { rng.shuffle(edit group.members) }
  used
}

// The positions of the parts that a name stands for.
pub fn parts_in(name: Str, groups: [Group]) -> List<Int> {
  if groups.first_where(group => group.name == name) is some(found) {
    return found.members.flat_map(member => parts_in(member, groups)).sorted()
  }

  [names.find_where(part => part == name) else panic("it's a part if it isn't a group")]
}

// A group's members in the whole's order, or for none, the outermost groups and lone parts.
pub fn members_in_order(holder: Group?, groups: [Group]) -> List<Text> {
  members = if holder is some(group) {
    group.members
  } else {
    (names + groups.map(group => group.name)).filter(
      name => not groups.any(group => group.members.has(name))
    )
  }

  members.sorted_by(member => parts_in(member, groups)[0])
}
