// How much each sample counts in a mean, as a whole number, so that the mean's sums are exact.

part proofs/weights

import ./fractions

const heaviest = 1 << 62

pub type Weight = Int where 0 <= it <= heaviest

// Returns the weight for a fraction from 0 to 1.
fn weight_of(fraction: F64) -> Weight {
  require 0.0 <= fraction <= 1.0

  claim stands_for(result, fraction)
  claim if fraction == 0.0 { result == 0 }
  claim if fraction == 1.0 { result == heaviest }

  Int(fraction * F64(heaviest))
}

// Returns weights in the same proportions as some sizes, which add up to about `heaviest`.
pub fn weights_of(sizes: [F64]) -> List<Weight> {
  proved require sizes.has(1.0), every size in sizes { 0.0 <= size <= 1.0 }

  claim result.size == sizes.size and result.sum() > 0
  claim every at, size in sizes {
    if size == 0.0 { result[at] == 0 }
  }

  claim every top, largest in sizes {
    every at, size in sizes {
      if largest == 1.0 { is_scaled_from(result[at], result[top], size) }
    }
  }

  claim every top, largest in sizes {
    if largest == 1.0 { is_above_average(result[top], sizes.size) }
  }

  total = fractions.total_of(sizes)
  proof the_largest_is_above_average(weight_of(1.0 / total), total, sizes.size)
  weights = sizes.map(size => weight_of(size / total))
  prove every top, largest in sizes {
    every at, size in sizes {
      if largest == 1.0 { is_scaled_from(weights[at], weights[top], size) }
    }
  } by {
    if largest == 1.0 {
      weights_keep_their_ratio(weights[at], weights[top], size, total)
    }
  }

  weights
}

// Whether a weight is this fraction of the heaviest, to within 1e-18 and a float's precision.
spec fn stands_for(weight: Weight, fraction: F64) -> Bool {
  (F64(weight) / F64(heaviest) - fraction).abs() <= 1e-18 + fraction * 1e-15
}

// Whether a weight is this fraction of another, which isn't 0, to about the same precision.
pub spec fn is_scaled_from(weight: Weight, top: Weight, fraction: F64) -> Bool {
  part = F64(weight) / F64(heaviest)
  top > 0 and (F64(top) / F64(heaviest) * fraction - part).abs() <= 4e-18 + part * 5e-15
}

// Whether a weight is about `heaviest / count` or more. The largest has to be, or all of them could
// be so small that `is_scaled_from` would say little.
pub spec fn is_above_average(weight: Weight, count: Size) -> Bool {
  F64(weight) / F64(heaviest) * F64(count) >= 0.99
}
