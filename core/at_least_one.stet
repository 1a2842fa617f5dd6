// Shows a small part as 1 in place of 0, with a unit from another part.

part of rounding

// Shares have about 15 digits, so a quota may be too high by one part in this many. Without that
// allowance, the last digit would say whether a part whose quota is 99 can be shown as 98.
const share_precision = 500_000_000_000_000

// Raises each 0 in `plain`, which is what `apportion` gave, to 1. Each of those units comes from
// the part that's then furthest above its quota. No part goes below 1, or more than a unit below
// its quota, and this returns none if that leaves too few units.
pub fn raise_zeros(plain: [Int], portions: [Portion], logs: [Log], total: Int) -> List<Int>? {
  require total >= 0, portions.has(largest_portion), logs.size == portions.size
  proved require plain.size == portions.size, plain.sum() == total
  proved require every at, count in plain {
    count >= 0 and is_near_quota(count, portions, at, total)
  }

  proved require follows_largest_remainders(plain, portions, total)

  claim if result is some(counts) {
    shows_every_part(counts, portions, total) and takes_from_highest(counts, plain, portions, total)
  }

  claim if result is none {
    every other: List<Int> { not shows_every_part(other, portions, total) }
  }

  claim if not plain.has(0) { result is some(counts) and counts == plain }

  whole = sum_of(portions)
  least = portions.map(portion => least_count(total, portion, whole))
  var counts = plain.map(count => max(count, 1)), owed = plain.count(count => count == 0)
  var givers = List.filled_by(plain.size, at => at)
  spec var rounds = 0

  // Plain rounding leaves no part over a unit further above its quota than another. So the parts
  // give in rounds of one unit each, and their order only matters in a last round that's cut short.
  while owed > 0 {
    invariant counts.size == plain.size and owed >= 0 and counts.sum() == total + owed
    invariant every at, count in counts {
      least[at] <= count and 0 <= max(plain[at], 1) - count <= rounds
    }

    invariant if not plain.has(0) { owed == 0 and counts == plain }
    invariant are_positions(givers, counts.size)
    invariant owed == 0 or every at, count in counts {
      count == least[at] or givers.has(at) and count == plain[at] - rounds
    }

    invariant gave_in_turn(counts, plain, least, portions, total)

    givers.retain(at => counts[at] > least[at])
    if givers.is_empty() {
      proof nothing_is_lower(counts, portions, total)
      return none
    }

    // They've all given the same number of units, so their plain numbers put them in order.
    if owed < givers.size {
      givers = first_to_give(owed, givers, plain, portions, logs, total)
    }

    take_one_from_each(edit counts, givers)
    owed -= givers.size
    spec rounds += 1
  }

  proof turns_take_from_highest(counts, plain, least, portions, total)
  counts
}

// Returns the `count` givers that have the least right to a unit, by plain rounding's ranking.
fn first_to_give(
  count: Int,
  givers: [Int],
  plain: [Int],
  portions: [Portion],
  logs: [Log],
  total: Int,
) -> List<Int> {
  require 0 < count < givers.size
  proved require are_positions(givers, plain.size)

  claim result.size == count and are_positions(result, plain.size)
  claim every at in result { givers.has(at) }
  claim every giver in result {
    every keeper in givers {
      result.has(keeper)
        or excess(plain[keeper], portions, keeper, total)
            - excess(plain[giver], portions, giver, total)
          <= portions.sum() / 1_000_000_000
    }
  }

  whole = sum_of(portions)
  remainders = givers.map(at => shortfall(plain[at], total, portions[at], whole))
  keepers = givers.size - count
  order = ranking(remainders, givers.map(at => Int(logs[at])), keepers, whole)
  order[keepers..].map(place => givers[place])
}

fn take_one_from_each(edit counts: [Int], givers: [Int]) {
  proved require are_positions(givers, counts.size)

  claim counts.sum() == (old counts).sum() - givers.size
  claim every at, count in counts {
    count == (old counts)[at] - if givers.has(at) { 1 } else { 0 }
  }

  for giver in givers { counts[giver] -= 1 }
}

// Returns the lowest number that a part may be shown as.
fn least_count(total: Int, portion: i128, whole: i128) -> Int {
  claim is_least(result, portion, total, whole)

  (count, remainder) = quota(total, portion - portion / share_precision, whole)
  max(if remainder == 0 { count - 1 } else { count }, 1)
}

// Returns how far `count` is below its quota, where one unit is `whole`.
fn shortfall(count: Int, total: Int, portion: i128, whole: i128) -> i128 {
  claim result == total * portion - count * whole

  (rounded_down, remainder) = quota(total, portion, whole)
  (rounded_down - count) * whole + remainder
}

// Whether `count` is at most one unit below the quota `total * portion / whole`, once 2 parts in
// 10^15 are taken off the portion.
pub spec fn is_high_enough(count: Int, portion: Int, total: Int, whole: Int) -> Bool {
  (count + 1) * whole >= total * (portion - portion * 2 / 1_000_000_000_000_000)
}

// Whether the counts add up to the total, and each is at least 1 and within a unit of its quota.
pub spec fn shows_every_part(counts: [Int], portions: [Portion], total: Int) -> Bool {
  counts.size == portions.size and counts.sum() == total and every at, count in counts {
    count >= 1
      and is_high_enough(count, portions[at], total, portions.sum())
      and excess(count, portions, at, total) <= portions.sum()
  }
}

// Whether only the zeros of `plain` were raised, and no unit would be better taken from another
// part that can spare one, by more than a billionth of a unit.
pub spec fn takes_from_highest(
  counts: [Int],
  plain: [Int],
  portions: [Portion],
  total: Int,
) -> Bool {
  unit = portions.sum()
  counts.size == plain.size and counts.size == portions.size and every i, giver in counts {
    giver <= max(plain[i], 1) and every j, keeper in counts {
      if giver < plain[i] and keeper >= 2 and is_high_enough(keeper - 1, portions[j], total, unit) {
        excess(keeper, portions, j, total) - excess(giver + 1, portions, i, total)
          <= unit / 1_000_000_000
      }
    }
  }
}
