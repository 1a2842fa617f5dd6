import composition { Composition, Problem }
import ./helpers { Count, WideSample, at_least_one_or_none, of, rounded, units }
import ./rounding_models { plain_at_least_one }

fn at_least_one(amounts: [F64], total: Int) -> List<Int> {
  units(of(amounts).round_at_least_one(total))
}

test "a trace of salt shows as 1, and only in this rounding" {
  soil = Composition([("sand", 612.0), ("silt", 247.0), ("clay", 138.0), ("salt", 3.0)])
  expect soil.round_at_least_one(100) == [("sand", 61), ("silt", 24), ("clay", 14), ("salt", 1)]
  expect soil.round(100) == [("sand", 61), ("silt", 25), ("clay", 14), ("salt", 0)]
}

test "with no 0 to raise, the numbers are plain rounding's" {
  expect at_least_one([612.0, 247.0, 138.0, 3.0], 1000) == [612, 247, 138, 3]
  expect rounded([612.0, 247.0, 138.0, 3.0], 1000) == [612, 247, 138, 3]
  expect at_least_one([5.0], 1) == [1]
}

test "the parts that are furthest above their quotas give the units" {
  expect at_least_one([456.0, 307.0, 228.0, 5.0, 4.0], 100) == [45, 30, 23, 1, 1]
  expect rounded([456.0, 307.0, 228.0, 5.0, 4.0], 100) == [46, 31, 23, 0, 0]
}

test "a part that has only 1 keeps it" {
  expect at_least_one([6.0, 4.0, 497.0, 493.0], 100) == [1, 1, 49, 49]
  expect rounded([6.0, 4.0, 497.0, 493.0], 100) == [1, 0, 50, 49]
}

test "in a tie the smaller part gives, and then the later" {
  expect at_least_one([498.0, 498.0, 4.0], 100) == [50, 49, 1]
  expect at_least_one([298.0, 698.0, 4.0], 100) == [29, 70, 1]
  expect at_least_one([698.0, 298.0, 4.0], 100) == [70, 29, 1]
}

test "the total needs a unit for each part" {
  expect at_least_one([18.0, 9.0, 3.0], 3) == [1, 1, 1]
  expect at_least_one([18.0, 9.0, 3.0], each(2, 0)) fails :fewer_units_than_parts(3)
  expect at_least_one([18.0, 9.0, 3.0], -1) fails :negative_total
  expect "{Problem.fewer_units_than_parts(3)}"
    == "the total is less than the number of parts, 3, so they can't each show at least 1"
}

test "a zero that was replaced shows as 1" {
  minutes = [("sleep", 480.0), ("work", 510.0), ("care", 0.0), ("free", 450.0)]
  day = Composition.replacing_zeros(minutes, :amount(5.0), sample: "Monday")
  expect day.round_at_least_one(24) == [("sleep", 8), ("work", 8), ("care", 1), ("free", 7)]
  expect day.round(24) == [("sleep", 8), ("work", 8), ("care", 0), ("free", 8)]
}

test "a part may be one unit below its quota, and no more" {
  expect at_least_one([990.0, 6.0, 4.0], 100) == [98, 1, 1]
  expect at_least_one([990.0 + 1e-9, 6.0, 4.0], 100) fails :no_units_to_spare
  expect at_least_one([997.0, 1.0, 1.0, 1.0], 100) fails :no_units_to_spare
  expect at_least_one([997.0, 1.0, 1.0, 1.0], 1000) == [997, 1, 1, 1]
  expect "{Problem.no_units_to_spare}"
    == "showing every part as at least 1 would put a part more than one unit below its share"
}

fn expect_model(amounts: [Int], total: Int) {
  expect at_least_one_or_none(of(amounts.map(amount => F64(amount))), total)
    == plain_at_least_one(amounts, total)
}

test "small amounts follow the model, ties and refusals included" {
  for code in 0..12 * 12 * 12 {
    (a, b, c) = (code % 12 + 1, code / 12 % 12 + 1, code / 144 + 1)
    for amounts in [[a, 1, 3 * b, 5 * c, 1], [1, 10 * a, 10 * b, 2, 10 * c]] {
      for total in [5, 6, 7, 10, 24, 100] { expect_model(amounts, total) }
    }
  }
}

type Halvings = Int where 0 <= it <= 20
type SmallTotal = Int where 8 <= it <= 2000

test "any mix of large and small parts follows the model" (
  counts: [Count; 8],
  halvings: [Halvings; 8],
  drawn: SmallTotal,
) {
  amounts = List.filled_by(8, at => (Int(counts[at]) >> halvings[at]) + 1)
  for size in 1..=8 {
    for total in [size, size + 1, 2 * size, 24, 100, drawn] { expect_model(amounts[..size], total) }
  }
}

type Twentieths = Int where 0 <= it < 20

test "ties and whole quotas follow the model, for totals up to a million" (
  sizes: [Count; 3],
  remainders: [Twentieths; 2],
  traces: [Twentieths; 3],
) {
  // Each amount is its quota in twentieths of a unit. The first two have the same remainder.
  amounts = [
    20 * sizes[0] + remainders[0],
    20 * 8 * sizes[1] + remainders[0],
    20 * sizes[2] + remainders[1],
  ] + traces.map(trace => trace + 1)
  for size in 4..=6 {
    total = amounts[..size].sum() / 20 + 1
    expect_model(amounts[..size] + [20 * total - amounts[..size].sum()], total)
  }
}

test "no part is 0 or far from its quota, whatever the total" (sample: WideSample, total: Int) {
  amounts = sample.amounts()
  if total < 0 {
    expect at_least_one(amounts, total) fails :negative_total
    return
  }

  if total < 4 {
    expect at_least_one(amounts, total) fails :fewer_units_than_parts(4)
    return
  }

  (before, after) = (rounded(amounts, total), at_least_one_or_none(sample.whole(), total))
  if not before.has(0) { expect after == before }
  quotas = helpers.closed(amounts).map(share => share * F64(total))
  counts = after else {
    // Even the lowest numbers that are within a unit of their quotas are too many.
    expect quotas.sum(quota => i128(max(quota.ceil() - 1.0, 1.0).to_int() else total)) > total
    return
  }

  expect counts.sum() == total
  for at, quota in quotas {
    // The 2e-15 that's allowed for a share's precision comes on top of that share's own error.
    expect counts[at] >= 1 and F64(counts[at]).is_near(quota, 1.0 + quota * 4e-15)
  }
}

test "a total that's finer than the shares' precision has units to spare" {
  total = Int.max_value()
  expect at_least_one([1.0, 1e-30, 1e-30, 1e-30], total) == [total - 3, 1, 1, 1]
  expect at_least_one([1.0, 1e-30, 1.0, 1e-30, 1e-30, 1e-30, 1e-30], 1 << 62)
    == [(1 << 61) - 2, 1, (1 << 61) - 3, 1, 1, 1, 1]

  // A quota of 10.2 is known precisely, so it stays within a unit.
  expect at_least_one([1.0, 10.2e-18, 1e-30, 1e-30, 1e-30], 1_000_000_000_000_000_000)[1..]
    == [10, 1, 1, 1]
}

test "ties have plain rounding's tolerances" {
  // The first part is 0.4 and then 0.6 of a billionth of a unit further below its quota.
  expect at_least_one([29.8 + 2e-10, 69.8 - 2e-10, 0.4], 100) == [29, 70, 1]
  expect at_least_one([29.8 + 3e-10, 69.8 - 3e-10, 0.4], 100) == [30, 69, 1]

  expect at_least_one([49.8, 49.8 * (1.0 + 0.9e-12), 0.4], 100) == [50, 49, 1]
  expect at_least_one([49.8, 49.8 * (1.0 + 1.1e-12), 0.4], 100) == [49, 50, 1]
}

test "a run of nearly equal sizes doesn't make its ends equal" {
  amounts = List.filled_by(7, at => 1.0 + F64(at) * 0.6e-12) + [1e-3]
  expect at_least_one(amounts, 14) == [2, 1, 2, 2, 2, 2, 2, 1]
}

test "a part that can't spare a unit doesn't give one in a tie" {
  expect at_least_one([30.0 + 1e-10, 69.0 - 1e-10, 0.6, 0.4], 100) == [30, 68, 1, 1]
}
