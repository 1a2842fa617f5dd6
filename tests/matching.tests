// The order in which a value lists its parts never changes an answer.

import composition { Basis, Trend, mean, weighted_mean }
import ./helpers { Order, Sample, contrast, is_close, names }

test "two values are combined by name" (x: Sample, y: Sample, x_order: Order, y_order: Order) {
  (a, b) = (x.whole(), y.whole())
  (p, q) = (x.reordered(x_order), y.reordered(y_order))
  for (mixed, plain) in [
    (p.add(q), a.add(b)),
    (p.subtract(q), a.subtract(b)),
    (p.interpolate(q, 0.3), a.interpolate(b, 0.3)),
    (p.interpolate(q, -2.5), a.interpolate(b, -2.5)),
    (mean([p, q, a]), mean([a, b, a])),
    (weighted_mean([(0.2, p), (3.0, q)]), weighted_mean([(0.2, a), (3.0, b)])),
  ] {
    expect mixed.names() == p.names() and mixed.has_same_shares(plain)
  }

  expect p.distance(q) == a.distance(b)
}

test "coordinates are taken by name" (sample: Sample, order: Order, basis_order: Order) {
  chosen = [contrast(["d"], ["a", "b"])]
  basis = Basis(sample.reordered(basis_order).names(), chosen)
  coordinates = basis.coordinates(sample.reordered(order))
  expect coordinates.values == basis.coordinates(sample.whole()).values
  expect coordinates.values[0] == Basis(names[..4], chosen).coordinates(sample.whole()).values[0]

  back = basis.composition(coordinates)
  expect back.names() == sample.reordered(basis_order).names()
  for name in names[..4] {
    expect is_close(back.share(name), sample.whole().share(name))
  }
}

type Timed = (Sample, Order)

test "a trend follows each part by name" (samples: [Timed; 3]) {
  times = [0.0, 1.0, 3.0]
  plain = Trend.fit(List.filled_by(3, at => (times[at], samples[at].0.whole())))
  mixed = Trend.fit(List.filled_by(3, at => (times[at], samples[at].0.reordered(samples[at].1))))
  for (a, b) in [(mixed.at(4.0), plain.at(4.0)), (mixed.change_over(2.0), plain.change_over(2.0))] {
    expect a.names() == samples[0].0.reordered(samples[0].1).names()

    // The slopes are measured against the first part, so the floats round differently.
    for name in names[..4] { expect is_close(a.share(name), b.share(name), 1e-13) }
  }
}
