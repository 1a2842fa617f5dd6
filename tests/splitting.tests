import composition { Composition }
import ./helpers {
  Position, Sample, WideSample, budget, closed, matches, names, of, recorded_samples,
}

test "a pattern takes a part's place, and may reuse its name" {
  result = budget().split("food", Composition([("food", 4.0), ("cafe", 1.0)]))
  expect result.names() == ["rent", "food", "cafe", "power", "fun", "water", "bus"]
  expect matches(result, [820.0, 376.0, 94.0, 130.0, 290.0, 70.0, 220.0])
}

expect budget().split("food", Composition.even(["cafe", "fun"])) fails :repeated_part("fun")
expect budget().split("food", Composition.even(["cafe", "rent"])) fails :repeated_part("rent")
expect budget().split("tax", Composition.even(["cafe", "fun"])) fails :unknown_part("tax")
expect of([1.0]).split("a", budget()).has_same_shares(budget())
expect budget().split("fun", Composition.even(["fun"])).has_same_shares(budget())

test "splitting multiplies shares, and keeps ratios exactly" (
  sample: WideSample,
  position: Position,
  narrow: Sample,
  wide: WideSample,
) {
  // As shares of 1, no product that's within the limit is too small for a float.
  (whole, amounts) = (sample.whole(), closed(sample.amounts()))
  pieces = each(narrow.amounts(), wide.amounts())
  pattern = Composition(List.filled_by(4, at => (names[at + 4][..], pieces[at])))
  expected = amounts[..position]
    + closed(pieces).map(share => share * amounts[position])
    + amounts[position + 1..]

  // Floats can't tell which side of the limit a result is on, if it's within rounding of it.
  spread = helpers.spread(expected)
  result = whole.split(names[position], pattern) catch :too_extreme {
    expect spread > 1.0 - 2e-15
    return
  }

  expect spread < 1.0 + 2e-15 and matches(result, expected)
  expect result.names() == names[..position] + names[4..] + names[position + 1..4]
  for source in [whole.drop(names[position]), pattern] {
    expect result.keep(source.names()).has_same_shares(source)
  }
}

test "a split is refused past the limit of 2^1000" {
  whole = of([1.0, 1.0, 1.0, F64(1.0).ldexp(-999)])
  expect whole.split("d", Composition.even(["x", "y", "z"])) fails :too_extreme
  expect whole.split("d", Composition.even(["x", "y"])).ratio("a", "x") == F64(1.0).ldexp(1000)
  expect whole.split("d", Composition.even(["x", "y", "a"])) fails :repeated_part("a")
}

test "a split that's only just past the limit is refused" {
  // The widest ratio would be 2^1000 times a number just above 1.
  whole = of([1.00001, 1.00001, F64(1.00004).ldexp(-499), F64(1.00002).ldexp(3)])
  pattern = Composition([("x", F64(1.00004).ldexp(499)), ("y", 2.00004), ("z", 2.00004)])
  expect whole.split("c", pattern) fails :too_extreme
}

test "a split has the records of both, under their own parts' names" {
  pattern = Composition.replacing_zeros([("x", 1.0), ("y", 0.0)], :share(0.1), sample: "pattern")
  result = helpers.with_a_zero("whole").split("b", pattern)
  expect recorded_samples(result) == ["pattern", "whole"]
  expect result.replacements().map(record => record.part) == ["y", "b"]
}
