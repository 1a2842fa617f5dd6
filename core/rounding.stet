// Rounds shares to whole numbers that add up to a total, by the largest remainder method.

part at_least_one, proofs/at_least_one, proofs/rounding

import sorted
import ./fractions
import ./ratios { Log }
import ./weights { Weight, heaviest, stands_for, weight_of }

// Rounding uses weights with 30 more bits, since what's cut off each weight adds up. With these, a
// group of 100,000 tiny parts loses less than a thousandth of a unit, whatever the total.
pub const fineness = 1 << 30

pub const heaviest_fine = i128(heaviest) * fineness

pub type FineWeight = i128 where 0 <= it <= heaviest_fine

// Remainders this close tie: half a billionth of a unit. Otherwise a tie, as between 12.5 and 37.5,
// would be settled by the rounding error in the shares' last digits.
const margins_in_a_unit = 2_000_000_000

// Logs this close are the same size: one part in 10^12. Otherwise the last digits would say which
// is the larger of two equal parts that were worked out in different ways.
const size_margin = Int(1e-12 / ratios.natural_log_of_step)

pub fn fine_weight_of(fraction: F64) -> FineWeight {
  require 0.0 <= fraction <= 1.0

  claim stands_for(Weight(result / fineness), fraction)
  claim if fraction == 1.0 { result == heaviest_fine }

  scaled = fraction * F64(heaviest)
  low_bits = ((scaled - scaled.trunc()) * F64(fineness)).to_int(0, fineness - 1)
    else panic("it's less than 1")
  i128(weight_of(fraction)) * fineness + low_bits
}

// Splits `total` in proportion to the weights.
pub fn apportion(weights: [FineWeight], logs: [Log], total: Int) -> List<Int> {
  require total >= 0, weights.has(heaviest_fine), logs.size == weights.size

  claim result.size == weights.size and result.sum() == total
  claim every at, count in result { count >= 0 and is_near_quota(count, weights, at, total) }
  claim follows_largest_remainders(result, weights, total)
  claim every at, count in result { keeps_whole_quota(count, weights, at, total) }

  counts = hand_out(total, weights, logs, total, sum_of(weights))
  prove every at, count in counts { keeps_whole_quota(count, weights, at, total) } by {
    whole_quotas_stay(counts, weights, at, total)
  }

  counts
}

fn sum_of(weights: [FineWeight]) -> i128 {
  claim result == weights.sum()

  var whole = i128(0)
  for weight in weights { whole += weight }

  whole
}

// Hands out `units` to some members of a whole, whose quotas are `total * weight / whole`. The
// units have to be their joint quota, rounded up or down.
//
// Each quota is rounded down, and the units that are left go to the largest remainders. A tie goes
// to the larger member, and then the earlier. The logs say which is the larger, since two tiny
// members can differ and have the same weight.
pub fn hand_out(units: Int, weights: [i128], logs: [Int], total: Int, whole: i128) -> List<Int> {
  require total >= 0, whole > 0, weights.size > 0, logs.size == weights.size
  proved require every weight in weights { 0 <= weight <= whole }
  proved require is_rounded_quota(units, weights.sum(), total, whole)

  claim result.size == weights.size and result.sum() == units
  claim every at, count in result { is_rounded_quota(count, weights[at], total, whole) }
  claim every i, giver in result {
    every j, taker in result {
      (giver * whole - total * weights[i]) - (taker * whole - total * weights[j])
        <= whole + whole / 1_000_000_000
    }
  }

  var counts = List<Int>(), remainders = List<i128>(), left = units
  for at, weight in weights {
    invariant counts.size == at and remainders.size == at and left == units - counts.sum()
    invariant 0 <= total * weights[..at].sum() - counts.sum() * whole <= at * (whole - 1)
    invariant every i, count in counts { 0 <= total * weights[i] - count * whole < whole }
    invariant every i, count in counts { remainders[i] == total * weights[i] - count * whole }

    (count, remainder) = quota(total, weight, whole)
    counts.push(count)
    remainders.push(remainder)
    left -= count
  }

  // A group that was rounded up can have a unit for every member, and then there's no cutoff.
  if left == counts.size { return counts.map(count => count + 1) }

  order = ranking(remainders, logs, left, whole)

  spec floors = counts
  for rank in 0..left {
    invariant counts.size == floors.size and counts.sum() == floors.sum() + rank
    invariant every i, count in counts { floors[i] <= count <= floors[i] + 1 }
    invariant every later in rank..order.size { counts[order[later]] == floors[order[later]] }
    invariant every done in 0..rank { counts[order[done]] == floors[order[done]] + 1 }

    counts[order[rank]] += 1
  }

  prove every i in 0..counts.size {
    every j in 0..counts.size {
      if counts[i] > floors[i] and counts[j] == floors[j] {
        remainders[j] - remainders[i] <= whole / 1_000_000_000
      }
    }
  } by {
    // Both are in the order, and the one that got a unit came first.
    prove order.has(i) and order.has(j)
  }

  counts
}

// Returns the members' positions, beginning with the `spare_units` that have the best right to a
// unit. One unit of a remainder is `whole`.
fn ranking(remainders: [i128], logs: [Int], spare_units: Int, whole: i128) -> List<Int> {
  require whole > 0

  claim is_permutation(result, range_list(0, remainders.size))
  claim every later in 0..result.size {
    every earlier in 0..later {
      remainders[result[later]] - remainders[result[earlier]] <= whole / 1_000_000_000
    }
  }

  priorities = tied_at_cutoff(remainders, spare_units, whole / margins_in_a_unit)
  sizes = sizes_tied_at_cutoff(logs, priorities, spare_units)
  var order = List.filled_by(remainders.size, at => at)
  order.sort_by(at => (-priorities[at], -sizes[at]))
  order
}

// Makes the remainders equal if they're within `margin` of the largest that gets no spare unit.
// Rounding each one by itself wouldn't do, since two that tie could round in opposite directions.
fn tied_at_cutoff(remainders: [i128], spare_units: Int, margin: i128) -> List<i128> {
  require margin >= 0

  claim result.size == remainders.size
  claim every i, a in remainders {
    every j, b in remainders {
      if result[i] >= result[j] { b - a <= 2 * margin }
    }
  }

  var ranked = copy remainders
  sorted.select_nth(edit ranked, spare_units, (a, b) => a > b)
  cutoff = ranked[spare_units]
  remainders.map(remainder => if (remainder - cutoff).abs() <= margin { cutoff } else { remainder })
}

// Does the same for sizes, which rank the members whose priorities are equal.
fn sizes_tied_at_cutoff(logs: [Int], priorities: [i128], spare_units: Int) -> List<Int> {
  var ranked = List.filled_by(logs.size, at => (priorities[at], logs[at]))
  sorted.select_nth(edit ranked, spare_units, (a, b) => a > b)
  (_, cutoff) = ranked[spare_units]
  logs.map(log => if (log - cutoff).abs() <= size_margin { cutoff } else { log })
}

// Divides `total * weight` by `whole`. If that product doesn't fit in an i128, this is long
// division, with digits that are as large as will fit.
// allow(deep-input): each call takes at least two bits off the total.
fn quota(total: Int, weight: i128, whole: i128) -> (Int, i128) {
  require total >= 0, 0 <= weight <= whole, 0 < whole <= fractions.most_parts * heaviest_fine
  decreases total

  claim terminates
  claim result.0 * whole + result.1 == total * weight and 0 <= result.1 < whole

  if weight.checked_mul(total) is some(product) { return (Int(product / whole), product % whole) }
  base = (i128(1) << 126) / whole
  (high, carry) = quota(Int(total / base), weight, whole)
  low = carry * base + total % base * weight
  (Int(high * base + low / whole), low % whole)
}

// Whether `count` is the quota `total * weight / whole` rounded down, or one more than that.
pub spec fn is_rounded_quota(count: Int, weight: Int, total: Int, whole: Int) -> Bool {
  (count - 1) * whole <= total * weight < (count + 1) * whole
}

// Whether `count` is within one unit of the exact share of `total` that a weight stands for.
pub spec fn is_near_quota(count: Int, weights: [FineWeight], at: Int, total: Int) -> Bool {
  whole = weights.sum()
  (count - 1) * whole <= total * (weights.get(at) else 0) <= (count + 1) * whole
}

// How far `count` is above its quota, where one unit is `weights.sum()`.
pub spec fn excess(count: Int, weights: [FineWeight], at: Int, total: Int) -> Int {
  count * weights.sum() - total * (weights.get(at) else 0)
}

// Whether no unit would be better given to another part, by more than a billionth of a unit.
pub spec fn follows_largest_remainders(counts: [Int], weights: [FineWeight], total: Int) -> Bool {
  unit = weights.sum()
  every i, giver in counts {
    every j, taker in counts {
      excess(giver, weights, i, total) - excess(taker, weights, j, total)
        <= unit + unit / 1_000_000_000
    }
  }
}

// Whether `count` is at most 1 - 1/n of a unit from its quota, give or take that billionth, where
// there are n parts. So among five parts, any quota from 19.81 to 20.19 is shown as 20.
pub spec fn keeps_whole_quota(count: Int, weights: [FineWeight], at: Int, total: Int) -> Bool {
  unit = weights.sum()
  limit = (weights.size - 1) * (unit + unit / 1_000_000_000)
  -limit <= weights.size * excess(count, weights, at, total) <= limit
}
