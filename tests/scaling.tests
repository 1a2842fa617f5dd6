import composition { Composition }
import ./helpers { Sample, WideSample, is_close, is_valid, matches, of, plain_distance }

type Hundredths = Int where -500 <= it <= 500

test "scaling raises each part to a power" (sample: Sample, hundredths: Hundredths) {
  factor = F64(hundredths) / 100.0
  expect matches(sample.whole().scale(factor), sample.amounts().map(amount => amount.pow(factor)))
}

test "a whole factor is exactly repeated adding" (sample: Sample) {
  (whole, even) = (sample.whole(), of([1.0, 1.0, 1.0, 1.0]))
  expect whole.scale(0.0).has_same_shares(even)
  expect whole.scale(1.0).has_same_shares(whole)
  expect whole.scale(3.0).has_same_shares(whole.add(whole).add(whole))
  expect whole.scale(-1.0).has_same_shares(even.subtract(whole))
}

test "interpolating takes a weighted geometric mean" (
  x: Sample,
  y: Sample,
  hundredths: Hundredths,
) {
  (a, b, fraction) = (x.amounts(), y.amounts(), F64(hundredths) / 100.0)
  expected = List.filled_by(4, at => a[at] * (b[at] / a[at]).pow(fraction))
  expect matches(x.whole().interpolate(y.whole(), fraction), expected)
}

test "the ends of a line are exact" (x: WideSample, y: WideSample) {
  expect x.whole().interpolate(y.whole(), 0.0).has_same_shares(x.whole())
  expect x.whole().interpolate(y.whole(), 1.0).has_same_shares(y.whole())
}

test "a falling share never goes negative" {
  // Ordinary arithmetic gives 20%, 10%, 0%, -10%.
  expect matches(of([20.0, 80.0]).interpolate(of([10.0, 90.0]), 3.0), [16.0, 729.0])
}

test "any factor gives valid shares or is refused" (x: WideSample, y: WideSample, factor: F64) {
  expect is_valid(x.whole().scale(factor) catch :too_extreme | :not_finite { x.whole() })
  expect is_valid(x.whole().interpolate(y.whole(), factor) catch :too_extreme | :not_finite {
    return
  })
}

expect of([1.0, 2.0]).scale(each(1000.5, -1001.0, 1e18, 1e300)) fails :too_extreme
expect is_valid(of([1.0, 2.0]).scale(each(1000.0, -1000.0, 5e-324)))
expect matches(of([1.0, 1.0]).scale(1e300), [1.0, 1.0])
expect matches(of([1.0, 2.0]).interpolate(of([1.0, 2.0]), 1e300), [1.0, 2.0])
expect of([1.0, 1.0]).scale(each(F64.nan(), F64.infinity())) fails :not_finite
expect of([1.0]).interpolate(of([1.0]), F64.nan()) fails :not_finite
expect of([1.0]).interpolate(of([1.0, 2.0]), 0.5) fails :unmatched_part("b")
expect of([1.0]).distance(of([1.0, 2.0])) fails :unmatched_part("b")

test "distance follows its definition" (x: WideSample, y: WideSample) {
  expect x.whole().distance(y.whole()).is_near(plain_distance(x.amounts(), y.amounts()), 1e-12)
  expect x.whole().distance(y.whole()) == y.whole().distance(x.whole())
  expect x.whole().distance(x.whole()) == 0.0
}

test "the same change leaves a distance exactly as it was" (x: Sample, y: Sample, change: Sample) {
  (moved_x, moved_y) = (x.whole().add(change.whole()), y.whole().add(change.whole()))
  expect moved_x.distance(moved_y) == x.whole().distance(y.whole())
}

test "distance and interpolation match parts by name" {
  (start, end) = (of([1.0, 4.0]), Composition([("b", 1.0), ("a", 4.0)]))
  expect is_close(start.distance(end), F64(16.0).ln() / F64(2.0).sqrt())
  expect matches(start.interpolate(end, 0.5), [1.0, 1.0])
}
