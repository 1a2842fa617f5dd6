// Rounds shares to whole numbers that add up to a total, by the largest remainder method.

import ./ratios { Log }

pub const heaviest = 1 << 62

pub type Weight = Int where 0 <= it <= heaviest

// Remainders are compared to about a billionth of a unit. Otherwise a tie, as between 12.5 and
// 37.5, would be settled by the rounding error in the shares' last digits.
const remainder_steps = 1 << 30

// Returns the weight for a fraction from 0 to 1.
pub fn weight_of(fraction: F64) -> Weight {
  (fraction * F64(heaviest)).to_int(0, heaviest) else panic("the fraction is from 0 to 1")
}

// Splits `total` in proportion to the weights. Each part's quota is rounded down, and the units
// that are left go to the largest remainders. A tie goes to the larger part, and then the earlier.
// The logs say which is the larger, since two tiny parts can differ and have the same weight.
pub fn apportion(weights: [Weight], logs: [Log], total: Int) -> List<Int> {
  require total >= 0, weights.has(heaviest), logs.size == weights.size

  claim result.size == weights.size and result.sum() == total
  claim every at, count in result { count >= 0 and is_near_quota(count, weights, at, total) }

  var whole = i128(0)
  for at, weight in weights {
    invariant whole == weights[..at].sum() and whole <= at * heaviest

    whole += weight
  }

  var counts = List<Int>(), remainders = List<i128>(), left = total
  step = whole / remainder_steps
  for at, weight in weights {
    invariant counts.size == at and remainders.size == at and left == total - counts.sum()
    invariant 0 <= total * weights[..at].sum() - counts.sum() * whole <= at * whole

    quota = i128(total) * weight
    count = Int(quota / whole)
    counts.push(count)
    remainders.push((quota % whole + step / 2) / step)
    left -= count
  }

  var order = List.filled_by(weights.size, at => at)
  order.sort_by(at => (-remainders[at], -logs[at]))

  spec floors = counts
  for rank in 0..left {
    invariant counts.size == floors.size and counts.sum() == floors.sum() + rank
    invariant every i, count in counts { floors[i] <= count <= floors[i] + 1 }
    invariant every later in rank..order.size { counts[order[later]] == floors[order[later]] }

    counts[order[rank]] += 1
  }

  counts
}

// Whether `count` is within one unit of the exact share of `total` that a weight stands for.
pub spec fn is_near_quota(count: Int, weights: [Weight], at: Int, total: Int) -> Bool {
  whole = weights.sum()
  (count - 1) * whole <= total * (weights.get(at) else 0) <= (count + 1) * whole
}
