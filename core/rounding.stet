// Rounds shares to whole numbers that add up to a total, by the largest remainder method.

part at_least_one, proofs/at_least_one, proofs/rounding

import sorted
import ./fractions
import ./ratios { Log }

// A portion has 92 bits, since what's cut off each one adds up. With these, a group of 100,000 tiny
// parts loses less than a thousandth of a unit, whatever the total. A proof can't follow a float to
// an i128 or back, so the 62 high bits and the 30 low bits are converted apart.
const high_scale = 1 << 62
const low_scale = 1 << 30

pub const largest_portion = i128(high_scale) * low_scale

// A part's size as a whole number, so that quotas can be worked out exactly.
pub type Portion = i128 where 0 <= it <= largest_portion

// Remainders this close tie: half a billionth of a unit. Otherwise a tie, as between 12.5 and 37.5,
// would be settled by the rounding error in the shares' last digits.
const margins_in_a_unit = 2_000_000_000

// Logs this close are the same size: one part in 10^12. Otherwise the last digits would say which
// is the larger of two equal parts that were worked out in different ways.
const size_margin = Int(1e-12 / ratios.natural_log_of_step)

// Returns the portion of a part that's this fraction of the largest.
pub fn portion_of(fraction: F64) -> Portion {
  require 0.0 <= fraction <= 1.0

  claim stands_for(result, fraction)
  claim if fraction == 1.0 { result == largest_portion }

  scaled = fraction * F64(high_scale)
  low_bits = ((scaled - scaled.trunc()) * F64(low_scale)).to_int(0, low_scale - 1)
    else panic("it's less than 1")
  i128(Int(scaled)) * low_scale + low_bits
}

// Splits `total` in proportion to the portions.
pub fn apportion(portions: [Portion], logs: [Log], total: Int) -> List<Int> {
  require total >= 0, portions.has(largest_portion), logs.size == portions.size

  claim result.size == portions.size and result.sum() == total
  claim every at, count in result { count >= 0 and is_near_quota(count, portions, at, total) }
  claim follows_largest_remainders(result, portions, total)
  claim every at, count in result { keeps_whole_quota(count, portions, at, total) }

  counts = hand_out(total, portions, logs, total, sum_of(portions))
  prove every at, count in counts { keeps_whole_quota(count, portions, at, total) } by {
    whole_quotas_stay(counts, portions, at, total)
  }

  counts
}

fn sum_of(portions: [Portion]) -> i128 {
  claim result == portions.sum()

  var whole = i128(0)
  for portion in portions { whole += portion }

  whole
}

// Hands out `units` to some members of a whole, whose quotas are `total * portion / whole`. The
// units have to be their joint quota, rounded up or down.
//
// Each quota is rounded down, and the units that are left go to the largest remainders. A tie goes
// to the larger member, and then the earlier. The logs say which is the larger, since two tiny
// members can differ and have the same portion.
pub fn hand_out(units: Int, portions: [i128], logs: [Int], total: Int, whole: i128) -> List<Int> {
  require total >= 0, whole > 0, portions.size > 0, logs.size == portions.size
  proved require every portion in portions { 0 <= portion <= whole }
  proved require is_rounded_quota(units, portions.sum(), total, whole)

  claim result.size == portions.size and result.sum() == units
  claim every at, count in result { is_rounded_quota(count, portions[at], total, whole) }
  claim every i, giver in result {
    every j, taker in result {
      (giver * whole - total * portions[i]) - (taker * whole - total * portions[j])
        <= whole + whole / 1_000_000_000
    }
  }

  var counts = List<Int>(), remainders = List<i128>(), left = units
  for at, portion in portions {
    invariant counts.size == at and remainders.size == at and left == units - counts.sum()
    invariant 0 <= total * portions[..at].sum() - counts.sum() * whole <= at * (whole - 1)
    invariant every i, count in counts { 0 <= total * portions[i] - count * whole < whole }
    invariant every i, count in counts { remainders[i] == total * portions[i] - count * whole }

    (count, remainder) = quota(total, portion, whole)
    counts.push(count)
    remainders.push(remainder)
    left -= count
  }

  // A group that was rounded up can have a unit for every member, and then there's no cutoff.
  if left == counts.size { return counts.map(count => count + 1) }

  order = ranking(remainders, logs, left, whole)

  spec floors = counts
  for rank in 0..left {
    invariant counts.size == floors.size and counts.sum() == floors.sum() + rank
    invariant every i, count in counts { floors[i] <= count <= floors[i] + 1 }
    invariant every later in rank..order.size { counts[order[later]] == floors[order[later]] }
    invariant every done in 0..rank { counts[order[done]] == floors[order[done]] + 1 }

    counts[order[rank]] += 1
  }

  prove every i in 0..counts.size {
    every j in 0..counts.size {
      if counts[i] > floors[i] and counts[j] == floors[j] {
        remainders[j] - remainders[i] <= whole / 1_000_000_000
      }
    }
  } by {
    // Both are in the order, and the one that got a unit came first.
    prove order.has(i) and order.has(j)
  }

  counts
}

// Returns the members' positions, beginning with the `spare_units` that have the best right to a
// unit. One unit of a remainder is `whole`.
fn ranking(remainders: [i128], logs: [Int], spare_units: Int, whole: i128) -> List<Int> {
  require whole > 0

  claim is_permutation(result, range_list(0, remainders.size))
  claim every later in 0..result.size {
    every earlier in 0..later {
      remainders[result[later]] - remainders[result[earlier]] <= whole / 1_000_000_000
    }
  }

  priorities = tied_at_cutoff(remainders, spare_units, whole / margins_in_a_unit)
  sizes = sizes_tied_at_cutoff(logs, priorities, spare_units)
  var order = List.filled_by(remainders.size, at => at)
  order.sort_by(at => (-priorities[at], -sizes[at]))
  order
}

// Makes the remainders equal if they're within `margin` of the largest that gets no spare unit.
// Rounding each one by itself wouldn't do, since two that tie could round in opposite directions.
fn tied_at_cutoff(remainders: [i128], spare_units: Int, margin: i128) -> List<i128> {
  require margin >= 0

  claim result.size == remainders.size
  claim every i, a in remainders {
    every j, b in remainders {
      if result[i] >= result[j] { b - a <= 2 * margin }
    }
  }

  var ranked = copy remainders
  sorted.select_nth(edit ranked, spare_units, (a, b) => a > b)
  cutoff = ranked[spare_units]
  remainders.map(remainder => if (remainder - cutoff).abs() <= margin { cutoff } else { remainder })
}

// Does the same for sizes, which rank the members whose priorities are equal.
fn sizes_tied_at_cutoff(logs: [Int], priorities: [i128], spare_units: Int) -> List<Int> {
  var ranked = List.filled_by(logs.size, at => (priorities[at], logs[at]))
  sorted.select_nth(edit ranked, spare_units, (a, b) => a > b)
  (_, cutoff) = ranked[spare_units]
  logs.map(log => if (log - cutoff).abs() <= size_margin { cutoff } else { log })
}

// Divides `total * portion` by `whole`. If that product doesn't fit in an i128, this is long
// division, with digits that are as large as will fit.
// allow(deep-input): each call takes at least two bits off the total.
fn quota(total: Int, portion: i128, whole: i128) -> (Int, i128) {
  require total >= 0, 0 <= portion <= whole, 0 < whole <= fractions.most_parts * largest_portion
  decreases total

  claim terminates
  claim result.0 * whole + result.1 == total * portion and 0 <= result.1 < whole

  if portion.checked_mul(total) is some(product) { return (Int(product / whole), product % whole) }
  base = (i128(1) << 126) / whole
  (high, carry) = quota(Int(total / base), portion, whole)
  low = carry * base + total % base * portion
  (Int(high * base + low / whole), low % whole)
}

// Whether `count` is the quota `total * portion / whole` rounded down, or one more than that.
pub spec fn is_rounded_quota(count: Int, portion: Int, total: Int, whole: Int) -> Bool {
  (count - 1) * whole <= total * portion < (count + 1) * whole
}

// Whether `count` is within one unit of the exact share of `total` that a portion stands for.
pub spec fn is_near_quota(count: Int, portions: [Portion], at: Int, total: Int) -> Bool {
  whole = portions.sum()
  (count - 1) * whole <= total * (portions.get(at) else 0) <= (count + 1) * whole
}

// The fraction of the largest that a portion is, by its high bits.
pub spec fn fraction_of(portion: Portion) -> F64 { F64(Int(portion / low_scale)) / F64(high_scale) }

// Whether a portion is this fraction of the largest, to within 1e-18 and a float's precision.
pub spec fn stands_for(portion: Portion, fraction: F64) -> Bool {
  (fraction_of(portion) - fraction).abs() <= 1e-18 + fraction * 1e-15
}

// How far `count` is above its quota, where one unit is `portions.sum()`.
pub spec fn excess(count: Int, portions: [Portion], at: Int, total: Int) -> Int {
  count * portions.sum() - total * (portions.get(at) else 0)
}

// Whether no unit would be better given to another part, by more than a billionth of a unit.
pub spec fn follows_largest_remainders(counts: [Int], portions: [Portion], total: Int) -> Bool {
  unit = portions.sum()
  every i, giver in counts {
    every j, taker in counts {
      excess(giver, portions, i, total) - excess(taker, portions, j, total)
        <= unit + unit / 1_000_000_000
    }
  }
}

// Whether `count` is at most 1 - 1/n of a unit from its quota, give or take that billionth, where
// there are n parts. So among five parts, any quota from 19.81 to 20.19 is shown as 20.
pub spec fn keeps_whole_quota(count: Int, portions: [Portion], at: Int, total: Int) -> Bool {
  unit = portions.sum()
  limit = (portions.size - 1) * (unit + unit / 1_000_000_000)
  -limit <= portions.size * excess(count, portions, at, total) <= limit
}
