// The arithmetic of shares, without their names.
//
// A part is kept as the base-2 logarithm of its ratio to the largest part, in fixed point. So
// multiplying matching parts is a sum of integers, and rescaling is a subtraction. Neither rounds,
// which is why a change can be undone exactly, and why dropping a part can't disturb the others.

import math
import ./problem { Problem }

// The log of a ratio of 2. One step of a log changes a ratio by 1.5e-16, much as a float's does.
const doubling = 1 << 52

// No part is more than 2^1000 times another. Not far past that, a share would be 0 as a float.
pub const widest_gap = 1000 * doubling

pub type Log = Int where -widest_gap <= it <= 0

// The largest part's log is 0, so each set of shares has just one form.
pub type Ratios { pub readonly logs: List<Log> }
  claim @logs.has(0)

// Shifts logs so that the largest is 0, which is how shares are rescaled to add up to the whole.
pub fn Ratios.rescaled(logs: [i128]) -> Ratios fails Problem {
  require logs.size > 0

  claim fails == any a in logs {
    any b in logs { a - b > widest_gap }
  }

  claim if succeeds {
    result.logs.size == logs.size
      and every at, log in logs { result.logs[at] - result.logs[0] == log - logs[0] }
  }

  top = logs.max() else panic("there's at least one log")
  if logs.any(log => top - log > widest_gap) { fail :too_extreme }
  Ratios { logs: logs.map(log => Log(log - top)) }
}

// Multiplies each part by the matching one in `others`.
pub fn Ratios.add(self, others: [Log]) -> Ratios fails Problem {
  require others.size == @logs.size

  Ratios.rescaled(List.filled_by(others.size, at => i128(@logs[at]) + others[at]))
}

// Divides each part by the matching one in `others`.
pub fn Ratios.subtract(self, others: [Log]) -> Ratios fails Problem {
  require others.size == @logs.size

  Ratios.rescaled(List.filled_by(others.size, at => i128(@logs[at]) - others[at]))
}

// Returns each part's share of 1.
pub fn Ratios.fractions(self) -> List<F64> {
  claim result.size == @logs.size

  sizes = @logs.map(log => ratio_of_log(log))
  total = math.exact_sum(sizes)
  sizes.map(size => size / total)
}

// Returns the log of `amount / reference`, which are both positive and finite.
pub fn log_of_ratio(amount: F64, reference: F64) -> i128 {
  // The powers of two are kept apart, so the quotient can't overflow, and the answer is as precise
  // for a huge ratio as for a small one. It depends only on the ratio, and not on the unit.
  (amount_fraction, amount_power) = amount.frexp()
  (reference_fraction, reference_power) = reference.frexp()
  (fraction, power) = (amount_fraction / reference_fraction).frexp()
  steps =
    (fraction.log2() * F64(doubling)).round().to_int() else panic("both are positive and finite")
  i128(amount_power - reference_power + power) * doubling + steps
}

pub fn ratio_of_log(log: Int) -> F64 {
  fraction = F64(log.floor_mod(doubling)) / F64(doubling)
  fraction.exp2().ldexp(log.floor_div(doubling))
}
