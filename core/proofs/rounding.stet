// Why the largest remainder method leaves a quota that's already whole as it is.

part of rounding

// The excesses add up to 0, and none is much more than a unit from another.
proof fn whole_quotas_stay(counts: [Int], weights: [FineWeight], at: Int, total: Int) {
  require counts.size == weights.size, 0 <= at < counts.size, counts.sum() == total
  require follows_largest_remainders(counts, weights, total)

  claim keeps_whole_quota(counts[at], weights, at, total)

  unit = weights.sum()
  excesses = range_list(0, counts.size).map(i => excess(counts.get(i) else 0, weights, i, total))
  linear_sum(excesses, counts, weights, unit, total)
  near_the_mean(excesses, at, unit + unit / 1_000_000_000)
}

proof fn linear_sum(excesses: [Int], counts: [Int], weights: [FineWeight], unit: Int, total: Int) {
  require counts.size == excesses.size, weights.size == excesses.size
  require every i, value in excesses { value == counts[i] * unit - total * weights[i] }

  claim excesses.sum() == counts.sum() * unit - total * weights.sum()

  if counts.size > 0 {
    linear_sum(excesses[1..], counts[1..], weights[1..], unit, total)
  }
}

proof fn near_the_mean(values: [Int], at: Int, reach: Int) {
  require 0 <= at < values.size, values.sum() == 0
  require every value in values { values[at] - reach <= value <= values[at] + reach }

  claim -(values.size - 1) * reach <= values.size * values[at] <= (values.size - 1) * reach

  sum_bounds(values.without(at), value => value, values[at] - reach, values[at] + reach)
}

proof fn weights_keep_their_ratio(weight: Weight, top: Weight, size: F64, total: F64) {
  require 0.0 <= size <= 1.0, 1.0 <= total <= 1e15
  require stands_for(weight, size / total), stands_for(top, 1.0 / total)

  claim is_scaled_from(weight, top, size)

  errors_stay_small(
    F64(weight) / F64(heaviest),
    F64(top) / F64(heaviest),
    size / total,
    1.0 / total,
    size,
  )
}

proof fn errors_stay_small(part: F64, top: F64, exact_part: F64, exact_top: F64, size: F64) {
  require 0.0 <= part <= 1.0, 0.0 <= top <= 1.0, 0.0 <= exact_part <= 1.0, 0.0 <= exact_top <= 1.0
  require 0.0 <= size <= 1.0, fractions.is_in_proportion(exact_part, exact_top, size)
  require (part - exact_part).abs() <= 1e-18 + exact_part * 1e-15
  require (top - exact_top).abs() <= 1e-18 + exact_top * 1e-15

  claim (top * size - part).abs() <= 4e-18 + part * 5e-15
}

proof fn the_largest_is_above_average(top: Weight, total: F64, count: Size) {
  require 1.0 <= total <= F64(count), count <= 1 << 48, stands_for(top, 1.0 / total)

  claim is_above_average(top, count)
}
