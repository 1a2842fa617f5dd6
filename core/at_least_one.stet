// Shows a small part as 1 in place of 0, with a unit from another part.

part of rounding

// Shares have about 15 digits, so a quota may be too high by one part in this many. Without that
// allowance, the last digit would say whether a part whose quota is 99 can be shown as 98.
const share_precision = 500_000_000_000_000

// Raises each 0 in `plain`, which is what `apportion` gave, to 1. Each of those units comes from
// the part that's then furthest above its quota. No part goes below 1, or more than a unit below
// its quota, and this returns none if that leaves too few units.
pub fn raise_zeros(plain: [Int], weights: [FineWeight], logs: [Log], total: Int) -> List<Int>? {
  require total >= 0, weights.has(heaviest_fine), logs.size == weights.size
  require plain.size == weights.size

  whole = sum_of(weights)
  least = weights.map(weight => least_count(total, weight, whole))
  var counts = plain.map(count => max(count, 1)), owed = plain.count(count => count == 0)
  var givers = List.filled_by(plain.size, at => at)

  // Plain rounding leaves no part over a unit further above its quota than another. So the parts
  // give in rounds of one unit each, and their order only matters in a last round that's cut short.
  while owed > 0 {
    givers.retain(at => counts[at] > least[at])
    if givers.is_empty() { return none }
    if owed < givers.size {
      // They've all given the same number of units, so their plain numbers put them in order.
      remainders = givers.map(at => shortfall(plain[at], total, weights[at], whole))
      keepers = givers.size - owed
      order = ranking(remainders, givers.map(at => Int(logs[at])), keepers, whole)
      givers = order[keepers..].map(place => givers[place])
    }

    for at in givers { counts[at] -= 1 }
    owed -= givers.size
  }

  counts
}

// Returns the lowest number that a part may be shown as.
fn least_count(total: Int, weight: i128, whole: i128) -> Int {
  (count, remainder) = quota(total, weight - weight / share_precision, whole)
  max(if remainder == 0 { count - 1 } else { count }, 1)
}

// Returns how far `count` is below its quota, where one unit is `whole`.
fn shortfall(count: Int, total: Int, weight: i128, whole: i128) -> i128 {
  (rounded_down, remainder) = quota(total, weight, whole)
  (rounded_down - count) * whole + remainder
}
