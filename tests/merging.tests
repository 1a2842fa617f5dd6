import composition { Composition, Grouping, Trend }
import math
import ./helpers { Plan, WideSample, budget, group, headings, matches, of, recorded_samples }

test "each outermost group takes the place of its earliest part" {
  merged = budget().merge(headings())
  expect merged.names() == ["housing", "food", "leisure", "bus"]
  expect matches(merged, [1020.0, 470.0, 290.0, 220.0])
  expect merged.ratio("food", "bus") == budget().ratio("food", "bus")
}

expect budget().merge(Grouping([])).has_same_shares(budget())
expect of([1.0, 2.0]).merge(Grouping([group("all", ["b", "a"])])).shares() == [("all", 1.0)]
expect budget().merge(Grouping([group("housing", ["rent", "gas"])])) fails :unknown_member("gas")
expect budget().merge(Grouping([group("food", ["fun", "bus"])])) fails :group_named_as_part("food")

test "an inner group can't have a part's name either" {
  grouping = Grouping([group("housing", ["rent", "power"]), group("power", ["water"])])
  expect budget().merge(grouping) fails :group_named_as_part("power")
}

test "merging adds up amounts, and keeps the lone parts' ratios exactly" (
  plan: Plan,
  x: WideSample,
  y: WideSample,
) {
  groups = plan.groups()
  amounts = each(x.amounts() + y.amounts(), List.filled(7, 1.0) + [F64(1.0).ldexp(-999)])
  outermost = helpers.members_in_order(none, groups)
  sums =
    outermost.map(name => math.exact_sum(helpers.parts_in(name, groups).map(at => amounts[at])))

  // Floats can't tell which side of the limit a result is on, if it's within rounding of it.
  spread = helpers.spread(sums)
  whole = of(amounts)
  merged = whole.merge(Grouping(groups)) catch :too_extreme {
    expect spread > 1.0 - 2e-15
    return
  }

  expect spread < 1.0 + 2e-15 and merged.names() == outermost and matches(merged, sums)
  lone = outermost.filter(name => whole.has(name))
  if not lone.is_empty() { expect merged.keep(lone).has_same_shares(whole.keep(lone)) }
}

test "a merged group ties with a part of the same size" {
  grouping = Grouping([group("g", ["a", "b"])])
  expect of([1.0, 4.0, 5.0]).merge(grouping).round(5) == [("g", 3), ("c", 2)]
  expect of([1.0, 4.0, 5.0]).keep(["c", "a", "b"]).merge(grouping).round(5) == [("c", 3), ("g", 2)]
}

test "a merge is refused past the limit of 2^1000" {
  whole = of([1.0, 1.0, 1.0, F64(1.0).ldexp(-999)])
  expect whole.merge(Grouping([group("g", ["a", "b", "c"])])) fails :too_extreme
  expect whole.merge(Grouping([group("g", ["a", "b"])])).ratio("g", "d") == F64(1.0).ldexp(1000)
}

test "a wrong name is reported before a result that's too extreme" {
  whole = of([1.0, 1.0, 1.0, F64(1.0).ldexp(-999)])
  expect whole.merge(Grouping([group("g", ["a", "b", "c", "gas"])])) fails :unknown_member("gas")
}

test "merging traces lets them show" {
  whole = of([997.0, 1.0, 1.0, 1.0])
  expect whole.round_at_least_one(100) fails :no_units_to_spare
  merged = whole.merge(Grouping([group("traces", ["b", "c", "d"])]))
  expect merged.round_at_least_one(100) == [("a", 99), ("traces", 1)]
  expect merged.round(100) == [("a", 100), ("traces", 0)]
}

test "records last through a merge, a trend and a split" {
  before = Composition([("housing", 800.0), ("food", 600.0), ("fun", 600.0)])
  amounts = [("rent", 900.0), ("power", 0.0), ("food", 600.0), ("fun", 400.0)]
  after = Composition.replacing_zeros(amounts, :amount(100.0), sample: "2026")
  merged = after.merge(Grouping([group("housing", ["rent", "power"])]))
  forecast = Trend.fit([(2025.0, before), (2026.0, merged)]).at(2027.0)
  expect forecast.round(1270) == [("housing", 750), ("food", 360), ("fun", 160)]
  expect matches(forecast, [750.0, 360.0, 160.0])
  expect forecast.replacements().map(record => (record.sample, record.part)) == [("2026", "power")]

  bills = Composition.replacing_zeros([("rent", 40.0), ("power", 0.0)], :amount(10.0), "bills")
  result = forecast.split("housing", bills)
  expect result.names() == ["rent", "power", "food", "fun"]
  expect matches(result, [600.0, 150.0, 360.0, 160.0])
  expect recorded_samples(result) == ["2026", "bills"]
}

test "merging before averaging differs from merging after" {
  grouping = Grouping([group("g", ["a", "b"])])
  samples = [of([9.0, 1.0, 10.0]), of([1.0, 9.0, 10.0])]
  expect matches(composition.mean(samples.map(sample => sample.merge(grouping))), [10.0, 10.0])
  expect matches(composition.mean(samples).merge(grouping), [6.0, 10.0])
}
