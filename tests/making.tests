import composition { Composition }
import ./helpers { WideSample, Sample, is_close, is_valid, matches, of }

test "amounts become shares of 1" {
  budget = Composition([("rent", 900.0), ("food", 450.0), ("fun", 450.0)])
  expect budget.names() == ["rent", "food", "fun"]
  expect budget.shares() == [("rent", 0.5), ("food", 0.25), ("fun", 0.25)]
  expect budget.share("food") == 0.25
  expect budget.ratio("rent", "fun") == 2.0
  expect budget.share("gym") fails :unknown_part("gym")
  expect budget.ratio("rent", "gym") fails :unknown_part("gym")
}

expect of([7.0]).shares() == [("a", 1.0)]
expect of([]) fails :no_parts
expect Composition([("a", 1.0), ("a", 2.0)]) fails :repeated_part("a")
expect of([1.0, each(0.0, -0.0)]) fails :zero_amount("b")
expect of([1.0, each(-1.0, F64.nan(), F64.infinity(), -F64.infinity())]) fails :bad_amount("b")

test "even the smallest share keeps its precision" (sample: WideSample) {
  amounts = sample.amounts()
  expect matches(sample.whole(), amounts, 2e-15)
  expect is_close(sample.whole().ratio("b", "d"), amounts[1] / amounts[3], 2e-15)
}

test "the unit makes no difference" (sample: Sample, factor: helpers.Count) {
  expect of(sample.amounts().map(amount => amount * F64(factor))).shares()
    == sample.whole().shares()
}

test "amounts may be at either end of the floats" {
  expect matches(of([F64.max_value(), F64.max_value()]), [1.0, 1.0])
  expect matches(of([5e-324, 1.5e-323]), [1.0, 3.0])
}

test "a part may be 2^1000 times another, and no more" {
  limit = F64(2.0).powi(1000)
  expect is_valid(of([1.0, limit]))
  expect of([1.0, limit * 1.000000000001]) fails :too_extreme
  expect of([5e-324, F64.max_value()]) fails :too_extreme
}

test "any floats give valid shares or are refused" (amounts: [F64; 3]) {
  whole = of(amounts) catch _ { return }
  expect is_valid(whole)
}

test "every power of two is read back exactly, as a ratio and as a share" {
  for power in -1000..=1000 {
    ratio = F64(1.0).ldexp(power)
    expect of([ratio, 1.0]).ratio("a", "b") == ratio
    expect of([ratio, 1.0]).share("a") == ratio / (ratio + 1.0)
  }
}

test "a part just short of a power of two stays below it" {
  whole = of([1.0 - F64.epsilon(), 1.0, 2.0 - 2.0 * F64.epsilon()])
  expect is_close(whole.ratio("a", "b"), 1.0) and whole.ratio("a", "b") < 1.0
  expect is_close(whole.ratio("c", "b"), 2.0) and whole.ratio("c", "b") < 2.0
}

test "the smallest part still has a share among very many of the largest" {
  names = List.filled_by(5000, at => "part {at}")
  tiny = F64(1.0).ldexp(-1000)
  whole = Composition(List.filled_by(5000, at => (names[at][..], if at == 0 { tiny } else { 1.0 })))
  expect whole.share("part 0") == tiny / 4999.0
}

test "names are compared with their case" {
  whole = Composition([("Rent", 3.0), ("rent", 1.0)])
  expect "{whole}" == "Rent 75.0%, rent 25.0%"
  expect whole.share("RENT") fails :unknown_part("RENT")
  expect whole.add(Composition([("rent", 1.0), ("RENT", 1.0)])) fails :unmatched_part("Rent")
}
