// Guards that the calls give right answers for a whole with very many parts, and for very many
// samples that each had a zero. Anything that took time in proportion to the square of either would
// never finish.

import composition { Basis, Composition, Contrast, Group, Grouping, Problem, Trend }
import math
import tasks
import ./support/isolation { check_within }

const count = 100_000
const limits = tasks.Limits { cpu: :total(60s) }

fn many_parts() {
  names = List.filled_by(count, at => "part {at}")
  amounts = List.filled_by(count, at => (names[at][..], F64(at % 1000)))
  whole = Composition.replacing_zeros(amounts, :amount(0.5), sample: "wide")
  even = Composition.even(names.reversed())

  check_within("shares", limits, () => {
    math.exact_sum(whole.shares().map(((_, share)) => share)).is_near(1.0, 1e-15)
  })

  check_within("add", limits, () => whole.add(whole).subtract(whole).has_same_shares(whole))
  check_within("interpolate", limits, () => {
    whole.interpolate(even, 0.5).distance(whole.scale(0.5)) < 1e-9
  })

  check_within("drop", limits, () => whole.drop("part 7").ratio("part 6", "part 3") == 2.0)
  check_within("round", limits, () => {
    whole.round(1_000_000).sum(((_, units)) => units) == 1_000_000
  })

  check_within("coordinates", limits, () => {
    basis = Basis(names, [Contrast { numerator: names[..1000], denominator: names[1000..] }])
    back = basis.composition(basis.coordinates(whole))
    basis.contrasts().size == count - 1 and back.distance(whole) < 1e-9
  })

  // Listing the contrasts on each call, to compare them, would take minutes.
  check_within("coordinates, 1,000 times through an equal basis", limits, () => {
    basis = Basis(names)
    equal = Basis(names.reversed(), basis.contrasts())
    coordinates = basis.coordinates(whole)
    for _ in 0..1000 {
      if not equal.composition(coordinates).ratio("part 6", "part 3").is_near(2.0, 1e-9) {
        return false
      }
    }

    _ = Basis(names.reversed()).composition(coordinates) catch :another_basis { return true }
    false
  })
}

fn many_traces() {
  names = List.filled_by(count, at => "part {at}")

  // Every other part is a trace, and its unit comes from one of 50,000 that all tie.
  check_within("at least 1, with half of the parts giving", limits, () => {
    amounts = List.filled_by(count, at => (names[at][..], if at % 2 == 0 { 2.75 } else { 0.25 }))
    rows = Composition(amounts).round_at_least_one(count / 2 * 3)
    rows.map(((_, units)) => units) == List.filled_by(count, at => 2 - at % 2)
  })

  check_within("at least 1, with just enough units", limits, () => {
    amounts = List.filled_by(count, at => (names[at][..], F64(at + 1)))
    Composition(amounts).round_at_least_one(count).all(((_, units)) => units == 1)
  })

  // This has the most rounds, since the shares' precision is then some 18,000 units.
  for traces in [18_000, count - 1] {
    check_within("at least 1, with one part giving {traces} units", limits, () => {
      amounts = List.filled_by(count, at => {
        (names[at][..], if at == 0 { 1.0 } else if at <= traces { 1e-30 } else { 1.2e-19 })
      })

      rows = Composition(amounts).round_at_least_one(Int.max_value()) catch :no_units_to_spare {
        return traces == count - 1
      }

      traces < count - 1 and rows[1..].all(((_, units)) => units == 1)
    })
  }
}

fn many_groups() {
  names = List.filled_by(count, at => "part {at}")
  amounts = List.filled_by(count, at => (names[at][..], F64(at % 1000)))
  whole = Composition.replacing_zeros(amounts, :amount(0.5), sample: "wide")

  // Each part has a whole quota of this total.
  total = 99_900_100

  check_within("groups side by side", limits, () => {
    grouping = Grouping(List.filled_by(count / 2, at => {
      Group { name: "pair {at}", members: names[2 * at..2 * at + 2] }
    }))

    (merged, rows) = (whole.merge(grouping), whole.subtotals(grouping, total))
    merged.ratio("pair 2", "pair 1").is_near(9.0 / 5.0, 1e-14)
      and rows.size == count + count / 2
      and rows.filter(row => row.is_group).map(row => (row.name, row.units)) == merged.round(total)
      and rows.filter(row => not row.is_group).map(row => (row.name, row.units))
        == whole.round(total)
  })

  // The first part is the innermost, and then the outermost.
  for order in [names, names.reversed()] {
    check_within("groups all nested", limits, () => {
      grouping = Grouping(chain(order, innermost: [order[0]]))
      rows = whole.subtotals(grouping, total)
      whole.merge(grouping).shares() == [("group {count - 1}", 1.0)]
        and rows.size == 2 * count
        and rows.map(row => row.depth).max() == count
        and rows.filter(row => not row.is_group).map(row => (row.name, row.units))
          == whole.round(total)
    })
  }

  check_within("groups in one long cycle", limits, () => {
    _ = Grouping(chain(names, innermost: ["group {count - 1}"])) catch :group_within_itself(_) {
      return true
    }

    false
  })

  check_within("split", limits, () => {
    pieces = List.filled_by(count, at => "piece {at}")
    result = whole.split("part 7", Composition.even(pieces))
    result.names().size == 2 * count - 1
      and result.ratio("part 14", "piece 0").is_near(F64(2 * count), 1e-9)
  })
}

// Groups that each hold a part and the group before them.
fn chain(names: [Text], innermost: [Text]) -> List<Group> {
  List.filled_by(names.size, at => {
    Group {
      name: "group {at}",
      members: if at == 0 { innermost } else { [names[at], "group {at - 1}"] },
    }
  })
}

fn many_merges() {
  names = List.filled_by(30, at => "part {at}")
  samples = List.filled_by(count, day => {
    amounts = List.filled_by(30, at => (names[at][..], F64((at + day) % 30)))
    Composition.replacing_zeros(amounts, :amount(0.5), sample: "day {day}")
  })

  // A merge mustn't take time for each group, since there may be far more of those than parts.
  threes = List.filled_by(9, at => Group { name: "three {at}", members: names[3 * at..3 * at + 3] })
  for depth in [1, count] {
    check_within("merging many samples, {depth} deep", limits, () => {
      grouping = Grouping(
        threes + List.filled_by(depth, at => {
          Group {
            name: "level {at}",
            members: if at + 1 < depth { ["level {at + 1}"] } else { names[27..] },
          }
        })
      )
      merged = samples.map(sample => sample.merge(grouping))
      merged.all(sample => sample.names().size == 10 and sample.replacements().size == 1)
        and merged[0].ratio("level 0", "three 1").is_near(84.0 / 12.0, 1e-14)
    })
  }
}

fn many_samples() {
  samples = List.filled_by(count, at => {
    amounts = [("a", 1.0), ("b", (F64(at) / F64(count)).exp2()), ("c", 0.0)]
    (F64(at), Composition.replacing_zeros(amounts, :amount(0.5), sample: "day {at}"))
  })

  check_within("mean", limits, () => {
    center = composition.mean(samples.map(((_, sample)) => sample))
    center.replacements().size == count and center.ratio("b", "a").is_near(1.41421, 1e-5)
  })

  check_within("trend", limits, () => {
    Trend.fit(samples).at(F64(3 * count)).ratio("b", "a").is_near(8.0, 1e-9)
  })

  check_within("coordinates through an equal basis", limits, () => {
    basis = Basis(["a", "b", "c"])
    equal = Basis(["c", "b", "a"], basis.contrasts())
    samples.all(
      ((_, sample)) => equal.composition(basis.coordinates(sample)).distance(sample) < 1e-12
    )
  })

  check_within("moving average", limits, () => {
    var average = samples[0].1
    for (_, sample) in samples { average = average.interpolate(sample, 0.1) }
    average.replacements().size == count
  })

  check_within("changes from the mean", limits, () => {
    center = composition.mean(samples.map(((_, sample)) => sample))
    changes = samples.map(((_, sample)) => sample.subtract(center))
    average = composition.mean(changes)
    average.ratio("b", "a").is_near(1.0, 1e-12) and average.replacements().size == count
  })

  check_within("changes from another group's mean", limits, () => {
    wholes = samples.map(((_, sample)) => sample)
    baseline = composition.mean(wholes[..count / 2])
    average = composition.mean(wholes[count / 2..].map(sample => sample.subtract(baseline)))
    average.ratio("b", "a").is_near(1.41421, 1e-5) and average.replacements().size == count
  })
}

fn main() {
  many_parts()
  many_traces()
  many_groups()
  many_merges()
  many_samples()
}
