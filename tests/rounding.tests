import composition { Composition }
import ./helpers { Count, WideSample, of, rounded, units }
import ./rounding_models { exactly_rounded, plain_rounded }

expect of([1.0, 1.0, 1.0]).round(100) == [("a", 34), ("b", 33), ("c", 33)]
expect rounded([10.0, 20.0, 70.0], 100) == [10, 20, 70]
expect rounded([12.5, 37.5, 50.0], 100) == [12, 38, 50]
expect rounded([37.5, 12.5, 50.0], 100) == [38, 12, 50]
expect rounded([1.0, 1e-200], 100) == [100, 0]
expect rounded([1.0, 2.0], 0) == [0, 0]
expect rounded([1.0, 1.0], Int.max_value()) == [1 << 62, (1 << 62) - 1]
expect rounded([1.0, 2.0], -1) fails :negative_total
expect "{of([1.0, 1.0, 1.0])}" == "a 33.4%, b 33.3%, c 33.3%"
expect "{of([1.0, 1e-9])}" == "a 100.0%, b 0.0%"

test "small amounts round as they would in exact arithmetic, ties included" {
  for code in 0..8 * 8 * 8 * 8 {
    amounts = [code % 8 + 1, code / 8 % 8 + 1, code / 64 % 8 + 1, code / 512 + 1]
    for total in [1, 2, 3, 7, 10, 24, 100] {
      expect rounded(amounts.map(amount => F64(amount)), total) == plain_rounded(amounts, total)
    }
  }
}

test "any total is met, and a larger part never shows as less" (sample: WideSample, total: Int) {
  amounts = sample.amounts()
  counts = rounded(amounts, total) catch :negative_total {
    expect total < 0
    return
  }

  expect counts.sum() == total
  for i, share in helpers.closed(amounts) {
    // A share is known to 15 digits.
    quota = share * F64(total)
    expect F64(counts[i]).is_near(quota, 1.0 + quota * 2e-15)
    for j in 0..4 {
      if amounts[i] > amounts[j] { expect counts[i] >= counts[j] }
    }
  }
}

test "there may be far more parts than units" {
  names = List.filled_by(5000, at => "part {at}")
  counts = units(Composition.even(names.map(name => name[..])).round(100))
  expect counts == List.filled(100, 1) + List.filled(4900, 0)
}

test "a total that's finer than the shares' precision is still met" {
  total = 3_799_696_555_585_570_694
  counts = rounded([1.00002, 1.00002, 4.00008, F64(1.00001).ldexp(-32)], total)
  expect counts.sum() == total and (counts[3] - 147_446_158).abs() <= 1
}

test "a tie between two tiny parts goes to the larger" {
  amounts = [32.00032, 2.00002, 32.00064, F64(1.00001).ldexp(58)]
  expect rounded(amounts, 2_941_126_289_915_904)[..3] == [0, 0, 1]
}

test "a tie goes to the larger part when the total is large" {
  // The first two quotas are 6,360 and 31,360, each with 120/283 left over.
  expect rounded([144.0, 710.0, 1410.0], 100_000) == [6360, 31_361, 62_279]
}

type Steps = Int where 0 <= it <= 5

test "every tie follows the rule, for totals up to a million" (
  stride: Count,
  smallest: Count,
  steps: [Steps; 3],
) {
  // The whole is 20 strides, so if 20 divides the total, amounts that are strides apart will tie.
  var amounts = steps.map(step => smallest % stride + 1 + step * stride)
  amounts.push(20 * stride - amounts.sum())
  for total in 320..=1_000_000 by 1420 {
    expect rounded(amounts.map(amount => F64(amount)), total) == exactly_rounded(amounts, total)
  }
}

type Multiple = Int where 1 <= it <= 1_000_000

test "quotas that are whole numbers are shown exactly" (amounts: [Count; 8], multiple: Multiple) {
  counts =
    rounded(amounts.map(amount => F64(amount)), amounts.sum(amount => Int(amount)) * multiple)
  expect counts == amounts.map(amount => Int(amount) * multiple)
}

test "a whole quota gets no spare unit, however many parts want one" {
  // The first part's quota is 20, and 160 others have half a unit each.
  names = List.filled_by(161, at => "part {at}")
  whole = Composition(List.filled_by(161, at => (names[at][..], if at == 0 { 40.0 } else { 1.0 })))
  expect units(whole.round(100)) == [20] + List.filled(80, 1) + List.filled(80, 0)
}

test "very many tiny parts aren't rounded into the largest" {
  // Together, the 100,000 tiny parts are owed 20 units, and the large one is owed the rest.
  names = List.filled_by(100_001, at => "part {at}")
  amounts = List.filled_by(names.size, at => (names[at][..], if at == 0 { 1.0 } else { 2e-19 }))
  total = 1_000_000_000_000_000
  expect Composition(amounts).round(total)[0].1 == total - 20
}

test "the printed percentages are the rounded ones, and add up to 100.0" (
  x: WideSample,
  y: [Count; 8],
) {
  whole = each(x.whole(), of(y.map(count => F64(count))))
  var printed = List<(Text, Int)>()
  for entry in "{whole}".split_text(", ") {
    [name, figure] = entry.words().list() else panic("each entry is a name and a figure")
    expect figure.ends_with("%") and figure.find('.') == figure.size - 3
    printed.push(
      (name, figure.trim_suffix("%").replace(".", "").to_int() else panic("it's digits"))
    )
  }

  expect printed.sum(((_, tenths)) => tenths) == 1000
  expect printed == whole.round(1000)
}

test "sizes are equal to within one part in 10^12, however small they are" {
  expect rounded([1.0, 1.0 + 0.9e-12], 1) == [1, 0]
  expect rounded([1.0, 1.0 + 1.1e-12], 1) == [0, 1]
  expect rounded([1e-6, 1e-6 + 0.9e-18, 1.0 - 2e-6], 500_000) == [1, 0, 499_999]
  expect rounded([1e-6, 1e-6 + 1.1e-18, 1.0 - 2e-6], 500_000) == [0, 1, 499_999]
}

test "a run of nearly equal sizes doesn't make its ends equal" {
  amounts = List.filled_by(8, at => 1.0 + F64(at) * 0.6e-12)
  expect rounded(amounts, 1) == [0, 0, 0, 0, 0, 1, 0, 0]
}
