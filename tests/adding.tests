import composition { Composition }
import ./helpers { Sample, WideSample, is_valid, matches, of }

test "adding multiplies matching parts, and subtracting divides them" (x: Sample, y: Sample) {
  (a, b) = (x.amounts(), y.amounts())
  expect matches(x.whole().add(y.whole()), List.filled_by(4, at => a[at] * b[at]))
  expect matches(x.whole().subtract(y.whole()), List.filled_by(4, at => a[at] / b[at]))
}

test "parts are matched by name, and keep the order of the first value" {
  budget = Composition([("rent", 2.0), ("food", 1.0), ("fun", 1.0)])
  change = Composition([("fun", 1.0), ("rent", 2.0), ("food", 3.0)])
  expect budget.add(change).names() == ["rent", "food", "fun"]
  expect matches(budget.add(change), [4.0, 3.0, 1.0])
  expect budget.add(change).has_same_shares(change.add(budget))
}

test "values with different parts can't be combined" {
  expect of([1.0, 2.0]).add(of([1.0, 2.0, 3.0])) fails :unmatched_part("c")
  expect of([1.0, 2.0, 3.0]).subtract(of([1.0, 2.0])) fails :unmatched_part("c")
  expect of([1.0, 2.0]).add(Composition.even(["a", "x"])) fails :unmatched_part("b")
}

test "the same shares are told from different ones" {
  expect of([1.0, 3.0]).has_same_shares(Composition([("b", 30.0), ("a", 10.0)]))
  expect not of([1.0, 3.0]).has_same_shares(of([1.0, 3.00000000000001]))
  expect not of([1.0, 1.0]).has_same_shares(Composition.even(["a", "x"]))
  expect not of([1.0, 1.0]).has_same_shares(of([1.0, 1.0, 1.0]))
}

test "equal shares change nothing" (sample: WideSample) {
  even = Composition.even(["d", "c", "b", "a"])
  expect sample.whole().add(even).has_same_shares(sample.whole())
  expect sample.whole().subtract(sample.whole()).has_same_shares(even)
}

test "any number of changes can be undone exactly" (start: WideSample, changes: List<WideSample>) {
  var whole = start.whole(), applied = List<WideSample>()
  for change in changes {
    whole = whole.add(change.whole()) catch :too_extreme { continue }
    applied.push(change)
    expect is_valid(whole)
  }

  for change in reverse applied { whole = whole.subtract(change.whole()) }
  expect whole.shares() == start.whole().shares()
}

expect of([1.0, 1e200]).add(of([1.0, 1e200])) fails :too_extreme
expect of([1.0, 1e200]).subtract(of([1e200, 1.0])) fails :too_extreme
