// The arithmetic of shares, without their names.
//
// A part is kept as the base-2 logarithm of its ratio to the largest part, in fixed point. So
// multiplying matching parts is a sum of integers, and rescaling is a subtraction. Neither rounds,
// which is why a change can be undone exactly, and why dropping a part can't disturb the others.

import math
import ./fractions
import ./problem { Problem }
import ./rounding { Portion, largest_portion }
import ./weights { Weight }

// The log of a ratio of 2. One step of a log changes a ratio by 1.5e-16, much as a float's does.
const doubling = 1 << 52

// No part is more than 2^1000 times another. Not far past that, a share would be 0 as a float.
pub const widest_gap = 1000 * doubling

// Turns a log into the natural logarithm, in which distances and coordinates are given.
pub const natural_log_of_step = F64(2.0).ln() / F64(doubling)

// Stands for 1 in a fraction that multiplies a log. The product is then right to within two steps.
const fixed_one = 1 << 62

pub type Log = Int where -widest_gap <= it <= 0

// The difference between two logs.
pub type Gap = Int where -widest_gap <= it <= widest_gap

// The largest part's log is 0, so each set of shares has just one form.
pub type Ratios { pub readonly logs: List<Log> }
  claim @logs.has(0)

// Shifts logs so that the largest is 0, which is how shares are rescaled to add up to the whole.
pub fn Ratios.rescaled(logs: [i128]) -> Ratios fails Problem {
  require logs.size > 0

  claim fails == any a in logs {
    any b in logs { a - b > widest_gap }
  }

  claim if succeeds {
    result.logs.size == logs.size
      and every at, log in logs { result.logs[at] - result.logs[0] == log - logs[0] }
  }

  top = logs.max() else panic("there's at least one log")
  if logs.any(log => top - log > widest_gap) { fail :too_extreme }
  Ratios { logs: logs.map(log => Log(log - top)) }
}

// Rescales logs that were worked out as floats. They have to be relative to one of the parts, or to
// their mean, so that one which is too large to convert really is too extreme.
pub fn Ratios.from_floats(logs: [F64]) -> Ratios fails Problem {
  require logs.size > 0

  claim if succeeds { result.logs.size == logs.size }
  claim if succeeds {
    every at, log in logs {
      result.logs[at] - result.logs[0] == nearest(log) - nearest(logs[0])
    }
  }

  Ratios.rescaled(logs.map(log => i128(log.round().to_int() else fail Problem.too_extreme)))
}

pub spec fn nearest(log: F64) -> Int { log.round().to_int() else 0 }

// Multiplies each part by the matching one in `others`.
pub fn Ratios.add(self, others: [Log]) -> Ratios fails Problem {
  require others.size == @logs.size

  Ratios.rescaled(List.filled_by(others.size, at => i128(@logs[at]) + others[at]))
}

// Divides each part by the matching one in `others`.
pub fn Ratios.subtract(self, others: [Log]) -> Ratios fails Problem {
  require others.size == @logs.size

  Ratios.rescaled(List.filled_by(others.size, at => i128(@logs[at]) - others[at]))
}

// Raises each part to a power.
pub fn Ratios.scale(self, factor: F64) -> Ratios fails Problem {
  Ratios.rescaled(@logs.map(log => times(log, factor)))
}

// Moves each log a fraction of the way to the matching one in `others`.
pub fn Ratios.interpolate(self, others: [Log], fraction: F64) -> Ratios fails Problem {
  require others.size == @logs.size

  claim if 0.0 <= fraction <= 1.0 { succeeds }
  claim if succeeds {
    result.logs.size == @logs.size and every a in 0..@logs.size {
      every b in 0..@logs.size {
        result.logs[a] - result.logs[b]
          == moved(@logs[a], others[a], fraction) - moved(@logs[b], others[b], fraction)
      }
    }
  }

  var logs = List<i128>()
  for at, log in @logs {
    invariant logs.size == at
      and every i, done in logs { done == moved(@logs[i], others[i], fraction) }

    logs.push(times(others[at] - log, fraction) + log)
  }

  Ratios.rescaled(logs)
}

// Where one log ends up, a fraction of the way to another.
pub spec fn moved(from: Log, to: Log, fraction: F64) -> Int {
  claim if fraction == 0.0 { result == from }
  claim if fraction == 1.0 { result == to }
  claim if 0.0 <= fraction <= 1.0 { min(from, to) <= result <= max(from, to) }

  from + (times(to - from, fraction) catch _ { 0 })
}

// Makes one part of the sum of each list of parts, which are given by their positions.
pub fn Ratios.merge(self, groups: [List<Size>]) -> Ratios fails Problem {
  require groups.size > 0

  claim succeeds or fails :too_extreme
  claim if succeeds {
    result.logs.size == groups.size and every a, one in groups {
      every b, other in groups {
        if one.size == 1 and other.size == 1 {
          result.logs[a] - result.logs[b] == @logs[one[0]] - @logs[other[0]]
        }
      }
    }
  }

  Ratios.rescaled(groups.map(group => log_of_sum(group.map(position => @logs[position]))))
}

// Puts the pattern's parts in the place of one part, whose share they divide.
pub fn Ratios.split(self, position: Size, pattern: Ratios) -> Ratios fails Problem {
  require position < @logs.size

  spec end = position + pattern.logs.size

  claim succeeds or fails :too_extreme
  claim if succeeds { result.logs.size == @logs.size + pattern.logs.size - 1 }
  claim if succeeds {
    every a in position..end {
      result.logs[a] - result.logs[position] == pattern.logs[a - position] - pattern.logs[0]
    }
  }

  claim if succeeds {
    every a in 0..@logs.size {
      every b in 0..@logs.size {
        if a != position and b != position {
          result.logs[after_split(a, position, end)] - result.logs[after_split(b, position, end)]
            == @logs[a] - @logs[b]
        }
      }
    }
  }

  // One shift moves all of the pattern's logs, so their ratios don't round.
  shift = i128(@logs[position]) - log_of_sum(pattern.logs)
  before = @logs[..position].map(log => i128(log))
  after = @logs[position + 1..].map(log => i128(log))
  Ratios.rescaled(before + pattern.logs.map(log => shift + log) + after)
}

// Where a part ends up, once a pattern's parts have taken the positions from `start` to `end`.
pub spec fn after_split(position: Int, start: Int, end: Int) -> Int {
  if position < start { position } else { position - start - 1 + end }
}

// Returns the weighted mean of each column of logs. The sums are exact, so the order of the rows
// makes no difference.
pub fn Ratios.mean(rows: [List<Log>], weights: [Weight]) -> Ratios fails Problem {
  require rows.size == weights.size, rows.size > 0, weights.sum() > 0
  require every row in rows { row.size == rows[0].size and row.size > 0 }

  claim succeeds and result.logs.size == rows[0].size
  claim succeeds and every a in 0..rows[0].size {
    every b in 0..rows[0].size {
      is_quotient(
        result.logs[a] - result.logs[b],
        column_sum(rows, weights, a) - column_sum(rows, weights, b),
        weights.sum(),
      )
    }
  }

  var sums = List.filled(rows[0].size, i128(0)), total = i128(0)
  for index, row in rows {
    invariant sums.size == rows[0].size and total == weights[..index].sum()
    invariant every sum in sums { -widest_gap * total <= sum <= 0 }
    invariant every at, sum in sums { sum == column_sum(rows[..index], weights, at) }

    weight = weights[index]
    sums = List.filled_by(row.size, at => sums[at] + i128(row[at]) * weight)
    total += weight
  }

  Ratios.rescaled(sums.map(sum => sum / total))
}

pub spec fn column_sum(rows: [List<Log>], weights: [Weight], at: Int) -> Int {
  last = rows.last() else return 0
  column_sum(rows[..rows.size - 1], weights, at)
    + (last.get(at) else 0) * (weights.get(rows.size - 1) else 0)
}

// Whether `value` is `sum / count`, rounded up or down.
pub spec fn is_quotient(value: Int, sum: Int, count: Int) -> Bool {
  sum - count < value * count < sum + count
}

// Multiplies without turning `gap` into a float, which would lose its low bits. So a whole factor
// gives exactly what repeated adding does.
fn times(gap: Gap, factor: F64) -> i128 fails Problem {
  claim if 0.0 <= factor <= 1.0 { succeeds and min(gap, 0) <= result <= max(gap, 0) }
  claim if factor == 0.0 { succeeds and result == 0 }
  claim if factor == 1.0 { succeeds and result == gap }

  if not factor.is_finite() { fail :not_finite }
  if gap == 0 { return 0 }
  if factor.abs() <= 1.0 { return times_fraction(gap, factor) }
  whole = factor.to_int() else fail :too_extreme
  i128(gap) * whole + times_fraction(gap, factor - factor.trunc())
}

fn times_fraction(gap: Gap, fraction: F64) -> i128 {
  require -1.0 <= fraction <= 1.0

  claim if fraction >= 0.0 { min(gap, 0) <= result <= max(gap, 0) }
  claim if fraction == 1.0 { result == gap }

  prove if fraction == 1.0 { Int(fraction * F64(fixed_one)) == fixed_one }
  i128(gap) * Int(fraction * F64(fixed_one)) / fixed_one
}

// Returns the Aitchison distance: the length of the differences in logs, less their mean.
pub fn Ratios.distance(self, others: [Log]) -> F64 {
  require others.size == @logs.size

  // The mean is taken out in integers, so close values keep their precision. Each deviation is
  // `count` times too large until the end.
  count = others.size
  gaps = List.filled_by(count, at => i128(@logs[at] - others[at]))
  total = gaps.sum()
  deviations = gaps.map(gap => F64(gap * count - total))
  math.exact_dot(deviations, deviations).sqrt() / F64(count) * natural_log_of_step
}

// Returns each part's share of 1.
pub fn Ratios.fractions(self) -> List<F64> {
  proved require @logs.size <= fractions.most_parts

  claim result.size == @logs.size and fractions.are_valid(result)
  claim every largest in 0..@logs.size {
    every at, log in @logs {
      if @logs[largest] == 0 {
        fractions.is_in_proportion(result[at], result[largest], ratio_of_log(log))
      }
    }
  }

  fractions.of(@logs.map(log => ratio_of_log(log)))
}

// Returns whole numbers in the same proportions as the parts.
pub fn Ratios.portions(self) -> List<Portion> {
  claim result.size == @logs.size and result.has(largest_portion)
  claim every at, log in @logs { rounding.stands_for(result[at], ratio_of_log(log)) }

  claim every at, log in @logs {
    if log == 0 { result[at] == largest_portion }
  }

  @logs.map(log => rounding.portion_of(ratio_of_log(log)))
}

// Returns the log of several parts' sum. For just one part, that's exactly its own log.
fn log_of_sum(logs: [Log]) -> i128 {
  claim if logs.size == 1 { result == logs[0] }

  if logs.size == 1 { return logs[0] }
  top = logs.max() else panic("there's at least one part")
  log_of_ratio(math.exact_sum(logs.map(log => ratio_of_log(log - top))), 1.0) + top
}

// Returns the log of `amount / reference`, which are both positive and finite.
pub fn log_of_ratio(amount: F64, reference: F64) -> i128 {
  // The powers of two are kept apart, so the quotient can't overflow, and the answer is as precise
  // for a huge ratio as for a small one. It depends only on the ratio, and not on the unit.
  (amount_fraction, amount_power) = amount.frexp()
  (reference_fraction, reference_power) = reference.frexp()
  (fraction, power) = (amount_fraction / reference_fraction).frexp()
  steps =
    (fraction.log2() * F64(doubling)).round().to_int() else panic("both are positive and finite")
  i128(amount_power - reference_power + power) * doubling + steps
}

// Returns 2 to the power of `log / doubling`.
pub fn ratio_of_log(log: Gap) -> F64 {
  spec power = log.floor_div(doubling)

  claim power_of_two(power) <= result <= power_of_two(power + 1)
  claim if log % doubling == 0 { result == power_of_two(power) }
  claim if log <= 0 { fractions.smallest_size <= result <= 1.0 }

  steps = log.floor_mod(doubling)
  mantissa = if steps == 0 { Mantissa(1.0) } else { Mantissa((F64(steps) / F64(doubling)).exp2()) }

  // Adding to the exponent's bits multiplies by a power of two, in a way that a proof can follow.
  F64.from_bits(u64(Int(mantissa.bits()) + log.floor_div(doubling) * (1 << 52)))
}

// A proof can't follow `exp2`, so the range of its answer is checked on every call.
type Mantissa = F64 where 1.0 <= it <= 2.0

pub spec fn power_of_two(power: Int) -> F64 {
  require -1022 <= power <= 1023

  F64.from_bits(u64((power + 1023) * (1 << 52)))
}

// The portions that are rounded are the shares that a user reads, scaled so the largest is 2^92.
pub proof fn portions_follow_shares(ratios: Ratios, largest: Size, at: Size) {
  require largest < ratios.logs.size,
    at < ratios.logs.size,
    ratios.logs.size <= fractions.most_parts
  require ratios.logs[largest] == 0

  claim if ratios.fractions() returns shares and ratios.portions() returns portions {
    (rounding.fraction_of(portions[at]) * shares[largest] - shares[at]).abs()
      <= 2e-18 + shares[at] * 4e-15
  }

  if ratios.fractions() returns shares and ratios.portions() returns portions {
    portion_follows_share(portions[at], shares[at], shares[largest], ratio_of_log(ratios.logs[at]))
  }
}

proof fn portion_follows_share(portion: Portion, share: F64, largest: F64, size: F64) {
  require 0.0 <= share <= 1.0, 0.0 <= largest <= 1.0, 0.0 <= size <= 1.0
  require rounding.stands_for(portion, size), fractions.is_in_proportion(share, largest, size)

  claim (rounding.fraction_of(portion) * largest - share).abs() <= 2e-18 + share * 4e-15
}
