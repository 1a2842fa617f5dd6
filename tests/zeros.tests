// What each policy does with a zero, and the records that a new sample starts with.

import composition { Composition, Replacement, ZeroPolicy }
import ./helpers { Sample, is_close, is_valid, matches, named, names, replacing }

fn records(whole: Composition) -> List<Text> { whole.replacements().map(record => "{record}") }

test "a zero can become an amount" {
  day = replacing([8.0, 0.0, 15.0, -0.0], :amount(0.5))
  expect matches(day, [8.0, 0.5, 15.0, 0.5])
  expect records(day) == [
    "Monday: the amount of b was 0, and is taken as 0.5",
    "Monday: the amount of d was 0, and is taken as 0.5",
  ]
}

test "each part can have an amount of its own" {
  limits = ZeroPolicy.amount_by_part(Map.of_pairs([("a", 0.25), ("b", 0.5), ("c", 0.125)]))
  soil = replacing([0.0, 9.0, 0.0], limits)
  expect matches(soil, [0.25, 9.0, 0.125])
  expect soil.replacements().map(record => record.value) == [0.25, 0.125]
  expect replacing([1.0, 1.0, 1.0, 0.0], limits) fails :zero_amount("d")
}

test "a replacement may be larger than what was measured, and a policy may name other parts" {
  policy = each(ZeroPolicy.amount(3.0), :amount_by_part(Map.of_pairs([("b", 3.0), ("x", 7.0)])))
  whole = Composition.replacing_zeros(named([1.0, 0.0]), policy, sample: "S")
  expect "{whole}" == "a 25.0%, b 75.0%"
  expect records(whole) == ["S: the amount of b was 0, and is taken as 3"]
}

test "a zero can become a share" {
  day = replacing([30.0, 0.0, 10.0], :share(0.2))
  expect matches(day, [0.6, 0.2, 0.2])
  expect records(day) == ["Monday: the share of b was 0, and is taken as 0.2"]
  expect matches(replacing([F64.max_value(), 0.0, F64.max_value()], :share(0.2)), [0.4, 0.2, 0.4])
}

test "replacing zeros leaves the other ratios alone" (sample: Sample, is_zero: [Bool; 3]) {
  var amounts = sample.amounts()
  for at in 0..3 {
    if is_zero[at] { amounts[at] = 0.0 }
  }

  whole = replacing(amounts, :share(0.01))
  expect whole.replacements().size == is_zero.count(flag => flag)
  for at in 0..3 {
    if is_zero[at] {
      expect is_close(whole.share(names[at]), 0.01)
    } else {
      expect is_close(whole.ratio(names[at], "d"), amounts[at] / amounts[3])
    }
  }
}

test "a new sample lists a record for each of its zeros, in the order of the parts" {
  parts = List.filled_by(300, at => "part {at}")
  for count in 0..=300 {
    amounts = [("measured", 1.0)] + parts[..count].map(part => (part[..], 0.0))
    listed = Composition.replacing_zeros(amounts, :amount(0.5), sample: "wide").replacements()
    expect listed
      == parts[..count].map(part => Replacement { sample: "wide", part, unit: :amount, value: 0.5 })
  }
}

test "any floats give valid shares or are refused" (a: F64, b: F64, value: F64) {
  policy = each(ZeroPolicy.amount(value), ZeroPolicy.share(value))
  expect is_valid(replacing([a, 0.0, b], policy) catch _ { return })
}

expect replacing([1.0, 2.0], :amount(0.5)).replacements().is_empty()
expect replacing([1.0, 0.0], :refuse) fails :zero_amount("b")
expect replacing([1.0, -1.0], :amount(0.5)) fails :bad_amount("b")
expect replacing([0.0, 0.0], :amount(0.5)) fails :all_zero
expect replacing([0.0, 0.0, 1.0], :share(0.5)) fails :no_room
expect replacing([0.0, 1.0], :amount(1e-310)) fails :too_extreme
expect replacing([1.0], :amount(each(0.0, -1.0, F64.nan(), F64.infinity()))) fails :bad_policy
expect replacing([1.0], :share(each(0.0, 1.0, F64.nan()))) fails :bad_policy
expect replacing([1.0], :amount_by_part(Map.of_pairs([("a", 0.0)]))) fails :bad_policy
