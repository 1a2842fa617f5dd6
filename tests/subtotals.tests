import composition { Composition, Group, Grouping, Row }
import math
import ./helpers {
  Count, Plan, WideSample, budget, group, headings, members_in_order, of, parts_in,
}

fn rows_as_text(whole: Composition, grouping: Grouping, total: Int) -> Text {
  whole.subtotals(grouping, total).map(row => "{row.name} [{row.depth}] {row.units}").join(", ")
}

fn one_group(name: Str, members: [Str]) -> Grouping { Grouping([group(name, members)]) }

test "the budget's subtotals" {
  expect rows_as_text(budget(), headings(), 100)
    == "housing [0] 51, rent [1] 41, utilities [1] 10, power [2] 7, water [2] 3, food [0] 24, "
      + "leisure [0] 14, fun [1] 14, bus [0] 11"
  expect budget().subtotals(headings(), 100).filter(row => row.is_group).map(row => row.name)
    == ["housing", "utilities", "leisure"]
  expect rows_as_text(budget(), Grouping([]), 100)
    == "rent [0] 41, food [0] 24, power [0] 6, fun [0] 15, water [0] 3, bus [0] 11"
  expect budget().subtotals(headings(), 0).map(row => row.units) == List.filled(9, 0)
}

expect budget().subtotals(headings(), -1) fails :negative_total
expect budget().subtotals(one_group("x", ["gas"]), -1) fails :negative_total
expect budget().subtotals(one_group("housing", ["rent", "gas"]), 100) fails :unknown_member("gas")
expect budget().subtotals(one_group("food", ["fun", "bus"]), 100) fails :group_named_as_part("food")

test "spare units go to the outermost rows first, and then inward" {
  whole = of([14.0, 14.0, 14.0, 14.0, 15.0, 15.0, 914.0])
  expect rows_as_text(whole, one_group("small", ["a", "b", "c", "d"]), 100)
    == "small [0] 6, a [1] 2, b [1] 2, c [1] 1, d [1] 1, e [0] 2, f [0] 1, g [0] 91"
  expect rows_as_text(of([92.0, 14.0, 894.0]), one_group("g", ["a", "b"]), 100)
    == "g [0] 11, a [1] 9, b [1] 2, c [0] 89"
}

test "a group of 1 and 4 is as large as a part of 5" {
  (whole, grouping) = (of([1.0, 4.0, 5.0]), one_group("g", ["a", "b"]))
  expect rows_as_text(whole, grouping, 5) == "g [0] 3, a [1] 1, b [1] 2, c [0] 2"
  expect rows_as_text(whole.keep(["c", "a", "b"]), grouping, 5)
    == "c [0] 3, g [0] 2, a [1] 0, b [1] 2"
}

test "subtotals are never too extreme" {
  expect rows_as_text(
    of([1.0, 1.0, 1.0, F64(1.0).ldexp(-999)]),
    one_group("g", ["a", "b", "c"]),
    100,
  ) == "g [0] 100, a [1] 34, b [1] 33, c [1] 33, d [0] 0"
}

test "a group that's rounded up may have a spare unit for every member" {
  expect rows_as_text(of([45.0, 45.0, 10.0]), one_group("g", ["a", "b"]), 2)
    == "g [0] 2, a [1] 1, b [1] 1, c [0] 0"
}

// The rows within a group, or the whole, that has `units`, in exact arithmetic. Each member's quota
// is rounded down, and the spare units go to the largest remainders.
fn plain_rows(
  holder: Group?,
  units: Int,
  depth: Int,
  groups: [Group],
  amounts: [Int],
  total: Int,
) -> List<Row> {
  members = members_in_order(holder, groups)
  sizes = members.map(name => parts_in(name, groups).sum(at => amounts[at]))
  var counts = sizes.map(size => size * total / amounts.sum())
  ranked = List
    .filled_by(members.size, at => at)
    .sorted_by(at => (-(sizes[at] * total % amounts.sum()), -sizes[at], at))
  for at in ranked[..units - counts.sum()] { counts[at] += 1 }

  var rows = List<Row>()
  for at, name in members {
    inner = groups.first_where(group => group.name == name)
    rows.push(Row { name, depth, is_group: inner is not none, units: counts[at] })
    if inner is not none {
      rows += plain_rows(inner, counts[at], depth + 1, groups, amounts, total)
    }
  }

  rows
}

type Small = Int where 1 <= it <= 6

test "subtotals are as in exact arithmetic, ties included" (
  plan: Plan,
  small: [Small; 8],
  large: [Count; 8],
) {
  (groups, amounts) = (plan.groups(), each(small.map(n => Int(n)), large.map(n => Int(n))))
  (whole, grouping) = (of(amounts.map(amount => F64(amount))), Grouping(groups))
  for total in [0, 1, 2, 3, 5, 7, 12, 30, 100, 1000, 999_999] {
    expect whole.subtotals(grouping, total) == plain_rows(none, total, 0, groups, amounts, total)
  }
}

type Total = Int where it >= 0

test "for any shares and total, rows add up and are near their quotas" (
  plan: Plan,
  x: WideSample,
  y: [Count; 4],
  drawn: Total,
) {
  (groups, amounts) = (plan.groups(), x.amounts() + y.map(count => F64(count)))
  total = each(drawn, Int.max_value())
  rows = of(amounts).subtotals(Grouping(groups), total)
  expect rows.size == 8 + groups.size
  expect rows.filter(row => row.depth == 0).sum(row => row.units) == total
  for row in rows {
    // A share is known to 15 digits.
    size = math.exact_sum(parts_in(row.name, groups).map(at => amounts[at]))
    quota = size / math.exact_sum(amounts) * F64(total)
    expect row.units >= 0 and F64(row.units).is_near(quota, 1.0 + quota * 2e-15)
    if groups.first_where(group => group.name == row.name) is some(found) {
      expect rows.filter(other => found.members.has(other.name)).sum(other => other.units)
        == row.units
    }
  }
}

test "with no groups, subtotals are plain rounding" (x: WideSample, y: [Small; 8], total: Total) {
  whole = each(x.whole(), of(y.map(count => F64(count))))
  expect whole.subtotals(Grouping([]), total).map(row => (row.name, row.units))
    == whole.round(total)
}

test "a group of very many tiny parts gets the units that they're owed together" {
  // Each is under 2^-78 of the large part, and together they're owed 2.77 units.
  names = List.filled_by(100_001, at => "part {at}")
  amounts = List.filled_by(names.size, at => (names[at][..], if at == 0 { 1.0 } else { 3e-24 }))
  grouping = Grouping([Group { name: "tiny", members: names[1..] }])
  expect Composition(amounts).subtotals(grouping, Int.max_value())[1].units == 3
}

// Groups that each hold a part and the next group.
fn nested(names: [Text]) -> Grouping {
  Grouping(List.filled_by(names.size, at => {
    group("from {at}", if at + 1 < names.size { [names[at], "from {at + 1}"] } else { [names[at]] })
  }))
}

test "a long chain of groups ties with a part of the same size" {
  // Adding these up one at a time as floats is off by more than one part in 10^12.
  names = List.filled_by(100_000, at => "part {at}")
  (chain, lone) = (names.map(name => (name[..], 0.1)), [("lone", 10_000.0)])
  grouping = nested(names)
  for amounts in [chain + lone, lone + chain] {
    rows = Composition(amounts).subtotals(grouping, 1)
    expect rows.filter(row => row.depth == 0).map(row => row.units) == [1, 0]
  }
}

test "a unit follows the larger group, even among parts too small to have a portion" {
  // Each group is two thirds of the one that holds it.
  names = List.filled_by(300, at => "part {at}")
  amounts = List.filled_by(
    300,
    at => (names[at][..], F64(1.5).powi(-at) * if at == 299 { 3.0 } else { 1.0 }),
  )
  rows = Composition(amounts).subtotals(nested(names), 1)
  expect rows.all(row => row.units == if row.is_group or row.name == "part 299" { 1 } else { 0 })
}
