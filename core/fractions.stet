// Turns the parts' sizes into shares of 1, as floats.

import math

// A size is a part's ratio to the largest part, so it's at least 2^-1000.
pub const smallest_size = 9e-302

// A Set can't hold more names than this.
pub const most_parts = 1 << 32

// Whether each share is above 0, and adding them up one by one gives 1 but for rounding.
pub spec fn are_valid(shares: [F64]) -> Bool {
  (every share in shares { 0.0 < share <= 1.0 })
    and shares.size <= most_parts
    and (added_up(shares) - 1.0).abs() <= F64(shares.size) * 4e-15
}

// Whether a share is `size` times the largest share, to a float's precision or to within 1e-30.
pub spec fn is_in_proportion(share: F64, largest: F64, size: F64) -> Bool {
  (largest * size - share).abs() <= share * 1e-15 + 1e-30
}

pub spec fn added_up(numbers: [F64]) -> F64 {
  last = numbers.last() else return 0.0
  added_up(numbers[..numbers.size - 1]) + last
}

pub fn of(sizes: [F64]) -> List<F64> {
  proved require 1 <= sizes.size <= most_parts
  proved require every size in sizes { smallest_size <= size <= 1.0 }

  claim result.size == sizes.size and are_valid(result)
  claim every largest in 0..sizes.size {
    every at, size in sizes {
      if sizes[largest] == 1.0 { is_in_proportion(result[at], result[largest], size) }
    }
  }

  total = total_of(sizes)
  shares = sizes.map(size => size / total)
  prove every at, share in shares { 0.0 < share <= 1.0 } by {
    share_is_positive(sizes[at], smallest_size, total, 1e10)
  }

  prove every at, size in sizes { is_in_proportion(shares[at], 1.0 / total, size) } by {
    share_is_in_proportion(size, total)
  }

  proof shares_add_up(sizes, shares, total)
  prove (added_up(sizes) / total - 1.0).abs() <= F64(sizes.size) * 1e-15
  shares
}

// A proof can't follow `exact_sum`, so its answer is compared with the plain sum on every call.
pub fn total_of(sizes: [F64]) -> F64 {
  claim 1.0 <= result <= F64(sizes.size)
  claim (added_up(sizes) / result - 1.0).abs() <= F64(sizes.size) * 1e-15

  var plain = 0.0
  for at, size in sizes {
    invariant identical(plain, added_up(sizes[..at]))

    plain += size
  }

  total = math.exact_sum(sizes)
  count = F64(sizes.size)
  if not (1.0 <= total <= count and (plain / total - 1.0).abs() <= count * 1e-15) {
    panic("the largest size is 1, and a plain sum is only off by its rounding")
  }

  total
}

// The prover's model of rounding is too coarse for numbers this small, so this argues from order.
proof fn share_is_positive(size: F64, least: F64, total: F64, most: F64) {
  require 0.0 <= least <= size <= 1.0, 1.0 <= total <= most <= 1e10

  claim least / most <= least / total <= size / total <= 1.0
}

proof fn share_is_in_proportion(size: F64, total: F64) {
  require 0.0 <= size <= 1.0, 1.0 <= total <= 1e10

  claim is_in_proportion(size / total, 1.0 / total, size)
}

proof fn shares_add_up(sizes: [F64], shares: [F64], total: F64) {
  require sizes.size == shares.size, sizes.size <= most_parts, 1.0 <= total <= 1e10
  require every at, size in sizes { 0.0 <= size <= 1.0 and identical(shares[at], size / total) }
  require added_up(sizes) / total <= 1.001

  claim added_up(shares) >= 0.0
  claim (added_up(shares) - added_up(sizes) / total).abs() <= F64(sizes.size) * 1e-15

  if sizes.size > 0 {
    last = sizes.size - 1
    sum_is_bounded(sizes[..last])
    prove added_up(sizes[..last]) <= added_up(sizes)
    shares_add_up(sizes[..last], shares[..last], total)
    one_more_share(added_up(shares[..last]), added_up(sizes[..last]), sizes[last], total, last)
  }
}

proof fn sum_is_bounded(sizes: [F64]) {
  require sizes.size <= most_parts, every size in sizes { 0.0 <= size <= 1.0 }

  claim 0.0 <= added_up(sizes) <= F64(sizes.size) * 2.0

  if sizes.size > 0 { sum_is_bounded(sizes[..sizes.size - 1]) }
}

proof fn one_more_share(shares: F64, sizes: F64, size: F64, total: F64, count: Int) {
  require 0.0 <= size <= 1.0, 1.0 <= total <= 1e10, 0.0 <= sizes <= 1e10, 0 <= count <= most_parts
  require (sizes + size) / total <= 1.001, 0.0 <= shares
  require (shares - sizes / total).abs() <= F64(count) * 1e-15

  claim (shares + size / total - (sizes + size) / total).abs() <= F64(count + 1) * 1e-15
}
