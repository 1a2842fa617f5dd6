// Why the largest remainder method leaves a quota that's already whole as it is.

part of rounding

// The excesses add up to 0, and none is much more than a unit from another.
proof fn whole_quotas_stay(counts: [Int], portions: [Portion], at: Int, total: Int) {
  require counts.size == portions.size, 0 <= at < counts.size, counts.sum() == total
  require follows_largest_remainders(counts, portions, total)

  claim keeps_whole_quota(counts[at], portions, at, total)

  unit = portions.sum()
  excesses = range_list(0, counts.size).map(i => excess(counts.get(i) else 0, portions, i, total))
  linear_sum(excesses, counts, portions, unit, total)
  near_the_mean(excesses, at, unit + unit / 1_000_000_000)
}

proof fn linear_sum(excesses: [Int], counts: [Int], portions: [Portion], unit: Int, total: Int) {
  require counts.size == excesses.size, portions.size == excesses.size
  require every i, value in excesses { value == counts[i] * unit - total * portions[i] }

  claim excesses.sum() == counts.sum() * unit - total * portions.sum()

  if counts.size > 0 {
    linear_sum(excesses[1..], counts[1..], portions[1..], unit, total)
  }
}

proof fn near_the_mean(values: [Int], at: Int, reach: Int) {
  require 0 <= at < values.size, values.sum() == 0
  require every value in values { values[at] - reach <= value <= values[at] + reach }

  claim -(values.size - 1) * reach <= values.size * values[at] <= (values.size - 1) * reach

  sum_bounds(values.without(at), value => value, values[at] - reach, values[at] + reach)
}
