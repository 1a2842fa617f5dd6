// Up to a total of 10,000, a tie survives a trip through coordinates or a trend.

import composition { Basis, Composition, Contrast, Grouping, Trend }
import random
import ./helpers { at_least_one_or_none, names, of, units }
import ./rounding_models { plain_at_least_one, plain_rounded }

type Trip = direct | coordinates | nested_coordinates | trend

// The trend goes through `whole` at one time, and through `other` at another.
fn Trip.of(self, whole: Composition, other: Composition, times: (F64, F64)) -> Composition {
  parts = whole.names()
  nested = List.filled_by(parts.size - 1, at => {
    Contrast { numerator: [parts[at]], denominator: parts[at + 1..] }
  })

  basis = Basis(parts, if self is :nested_coordinates { nested } else { [] })
  match self {
    :direct => whole
    :coordinates | :nested_coordinates => basis.composition(basis.coordinates(whole))
    :trend => Trend.fit([(times.0, whole), (times.1, other)]).at(times.0)
  }
}

fn rounded_after(trip: Trip, whole: Composition, total: Int) -> List<Int> {
  units(trip.of(whole, Composition.even(whole.names()), (2025.0, 2026.0)).round(total))
}

test "a tie beside a trace goes to the larger part, and then the earlier" {
  trip = each(Trip.all)
  rock = Composition([("gold", 0.002), ("silica", 3928.5), ("lime", 3301.5), ("rest", 2769.998)])
  expect rounded_after(trip, rock, 10_000) == [0, 3929, 3301, 2770]
  twins = Composition([("a", 100.0), ("gold", 0.000001), ("b", 100.0)])
  expect rounded_after(trip, twins, 9999) == [5000, 0, 4999]
}

test "without a trip, such a tie holds at a million" {
  rock = of([0.002, 392_843.5, 330_155.5, 277_000.998])
  expect rounded_after(:direct, rock, 1_000_000) == [0, 392_844, 330_155, 277_001]
}

test "sizes that differ only by rounding error are equal" {
  basis = Basis(["a", "b", "c"])
  back = basis.composition(basis.coordinates(of([1.0, 9.0, 9.0])))
  expect back.round(100) == [("a", 5), ("b", 48), ("c", 47)]
}

test "a trip through coordinates changes no tie in plain rounding" {
  basis = Basis(names[..4])
  for code in 0..6 * 6 * 6 * 6 {
    amounts = [code % 6 + 1, code / 6 % 6 + 1, code / 36 % 6 + 1, code / 216 + 1]
    back = basis.composition(basis.coordinates(of(amounts.map(amount => F64(amount)))))
    for total in [1, 2, 7, 100] {
      expect units(back.round(total)) == plain_rounded(amounts, total)
    }
  }
}

test "a trip through coordinates changes no tie or refusal in showing each part as at least 1" {
  basis = Basis(names[..4])
  for code in 0..20 * 20 * 4 {
    amounts = [(code % 20 + 1) * 7, 1, (code / 20 % 20 + 1) * 7, code / 400 + 1]
    back = basis.composition(basis.coordinates(of(amounts.map(amount => F64(amount)))))
    for total in [4, 7, 10, 24, 100] {
      expect at_least_one_or_none(back, total) == plain_at_least_one(amounts, total)
    }
  }
}

type Half = Int where 10 <= it < 4990
type Shortfall = Int where 0 <= it <= 1
type Traces = Int where 1 <= it <= 5

// Traces are what make a trip lose digits, and the largest quotas are the first to show it.
test "every tie survives each trip, with parts up to 10^30 apart" (
  half: Half,
  is_even: Bool,
  shortfall: Shortfall,
  trace_count: Traces,
  seed: u32,
) {
  var rng = random.new(seed)
  total = 10_000 - shortfall
  traces = List.filled_by(trace_count, _ => F64(10.0).pow(-2.0 - 24.0 * rng.float()))
  (smaller, larger) = if is_even { (4990, 4990) } else { (half, 9980 - half) }
  rest = F64(total - 9981) - traces.sum()
  var amounts = traces + [F64(smaller) + 0.5, F64(larger) + 0.5, rest]
  rng.shuffle(edit amounts)

  // The tie's one spare unit goes to the first of the largest parts.
  var expected = amounts.map(amount => if amount == rest { total - 9981 } else { Int(amount) })
  expected[amounts.find(F64(larger) + 0.5) else panic("it's one of them")] += 1

  other = of(amounts.map(_ => F64(10.0).pow(-30.0 * rng.float())))
  time = each(2025.0, 1.7e15) * rng.float()
  times = (time, time + each(-1.0, 1000.0) * (0.5 + rng.float()))
  back = each(Trip.all).of(of(amounts), other, times)
  expect units(back.round(total)) == expected
  expect back.subtotals(Grouping([]), total).map(row => row.units) == expected

  // A second trace would put `rest` just one unit below its quota, where the last digits decide.
  if trace_count == 1 {
    expect back.round_at_least_one(total) == of(amounts).round_at_least_one(total)
  }
}
