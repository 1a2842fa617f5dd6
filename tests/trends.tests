import composition { Composition, Trend }
import ./helpers { Sample, WideSample, is_valid, matches, of, recorded_samples, with_a_zero }

// In this trend, b doubles with each step.
fn doubling(start: F64, step: F64) -> Trend {
  Trend.fit([
    (start + step, of([1.0, 2.0])),
    (start, of([1.0, 1.0])),
    (start + 3.0 * step, Composition([("b", 8.0), ("a", 1.0)])),
  ])
}

test "a line is found whatever the origin and unit of time" {
  (start, step) =
    each((2024.0, 1.0), (1.8e18, 256.0), (0.0, 5e-324), (-5e307, 2.5e307), (9.0, -1.0))
  trend = doubling(start, step)
  expect matches(trend.at(start + 5.0 * step), [1.0, 32.0])
  expect matches(trend.at(start - step), [2.0, 1.0])
  expect matches(trend.change_over(2.0 * step), [1.0, 4.0])
}

test "times may be further apart than the largest float" {
  trend = Trend.fit([(-1.5e308, of([1.0, 1.0])), (-0.5e308, of([1.0, 2.0]))])
  expect matches(trend.at(1.5e308), [1.0, 8.0])
}

test "a change can be over a negative time, or none" {
  trend = Trend.fit([(2020.0, of([1.0, 1.0])), (2022.0, of([1.0, 4.0]))])
  expect "{trend.change_over(-1.0)}" == "a 66.7%, b 33.3%"
  expect "{trend.at(2019.0)}" == "a 66.7%, b 33.3%"
  expect "{trend.change_over(0.0)}" == "a 50.0%, b 50.0%"
}

type Year = Int where 0 <= it <= 10

// Fits a line to the logs of one part's amounts, and returns its amount at a time.
fn plain_forecast(samples: [(Year, Sample)], part: Int, time: F64) -> F64 {
  var sum_t = 0.0, sum_y = 0.0, sum_tt = 0.0, sum_ty = 0.0
  for (year, sample) in samples {
    (t, y) = (F64(year), sample.amounts()[part].ln())
    sum_t += t
    sum_y += y
    sum_tt += t * t
    sum_ty += t * y
  }

  n = F64(samples.size)
  slope = (n * sum_ty - sum_t * sum_y) / (n * sum_tt - sum_t * sum_t)
  ((sum_y - slope * sum_t) / n + slope * time).exp()
}

test "a trend is the least squares line through the logs" (
  samples: List<(Year, Sample)>,
  at: Year,
) {
  points = samples.map(((year, sample)) => (F64(year), sample.whole()))
  if samples.all(((year, _)) => year == samples[0].0) {
    expect Trend.fit(points) fails :too_few_times
    return
  }

  time = F64(at) + 2.5
  expected = List.filled_by(4, part => plain_forecast(samples, part, time))
  expect matches(Trend.fit(points).at(time), expected, 1e-10)
}

test "any times give valid shares or are refused" (samples: [(F64, WideSample); 3], time: F64) {
  trend = Trend.fit(samples.map(((at, sample)) => (at, sample.whole()))) catch _ { return }
  expect is_valid(trend.at(time) catch :too_extreme | :not_finite { return })
}

test "a flat line stays flat for ever" {
  trend = Trend.fit([(0.0, of([1.0, 3.0])), (1e-300, of([2.0, 6.0]))])
  expect matches(trend.at(1e300), [1.0, 3.0])
  expect matches(trend.change_over(1e300), [1.0, 1.0])
}

expect is_valid(doubling(0.0, 1.0).at(each(999.0, -999.0)))
expect doubling(0.0, 1.0).at(each(1001.0, -1e6, 1.7e308)) fails :too_extreme
expect doubling(0.0, 1.0).at(F64.nan()) fails :not_finite
expect doubling(0.0, 1.0).change_over(F64.infinity()) fails :not_finite
expect doubling(F64.nan(), 1.0) fails :not_finite
expect Trend.fit([]) fails :too_few_times
expect Trend.fit([(0.0, of([1.0])), (1.0, of([1.0, 2.0]))]) fails :unmatched_part("b")

test "a forecast has every sample's records" {
  trend = Trend.fit([(1.0, with_a_zero("Monday")), (2.0, with_a_zero("Tuesday"))])
  expect recorded_samples(trend.at(9.0)) == ["Monday", "Tuesday"]
  expect recorded_samples(trend.change_over(1.0)) == ["Monday", "Tuesday"]
}
