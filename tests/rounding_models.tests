// Slow models of the two roundings, in exact arithmetic.

import ./helpers { rounded }

// Hands out one unit at a time, to whichever part is owed the most, in exact arithmetic.
pub fn plain_rounded(amounts: [Int], total: Int) -> List<Int> {
  whole = amounts.sum()
  var counts = List.filled(amounts.size, 0)
  for _ in 0..total {
    owed = List.filled_by(amounts.size, at => amounts[at] * total - counts[at] * whole)
    var best = 0
    for at in 1..amounts.size {
      if (owed[at], amounts[at]) > (owed[best], amounts[best]) { best = at }
    }

    counts[best] += 1
  }

  counts
}

// Rounds each quota down, and ranks what's left over, in exact arithmetic.
pub fn exactly_rounded(amounts: [Int], total: Int) -> List<Int> {
  whole = amounts.sum()
  var counts = amounts.map(amount => amount * total / whole)
  ranked = List
    .filled_by(amounts.size, at => at)
    .sorted_by(at => (-(amounts[at] * total % whole), -amounts[at], at))
  for at in ranked[..total - counts.sum()] { counts[at] += 1 }
  counts
}

// Takes one unit at a time in exact arithmetic. Only at the end does it look at
// whether that left a part more than a unit off, and then it returns none.
pub fn plain_at_least_one(amounts: [Int], total: Int) -> List<Int>? {
  whole = amounts.sum()
  var counts = rounded(amounts.map(amount => F64(amount)), total).map(count => max(count, 1))
  while counts.sum() > total {
    giver = List
        .filled_by(amounts.size, at => at)
        .filter(at => counts[at] >= 2)
        .max_by(at => (counts[at] * whole - amounts[at] * total, -amounts[at], at))
      else panic("there's a unit for each part")
    counts[giver] -= 1
  }

  for at, count in counts {
    if (count * whole - amounts[at] * total).abs() > whole { return none }
  }

  counts
}
