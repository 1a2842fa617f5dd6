import composition { Composition, mean, weighted_mean }
import ./helpers { Count, Sample, WideSample, is_valid, matches, of, recorded_samples, with_a_zero }

expect matches(mean([of([1.0, 1.0]), of([1.0, 9.0])]), [1.0, 3.0])
expect matches(mean([of([1.0, 1.0]), Composition([("b", 9.0), ("a", 1.0)])]), [1.0, 3.0])
expect matches(weighted_mean([(2.0, of([1.0, 1.0])), (1.0, of([1.0, 8.0]))]), [1.0, 2.0])
expect matches(weighted_mean([(0.0, of([1.0, 1.0])), (5e-324, of([1.0, 8.0]))]), [1.0, 8.0])
expect matches(weighted_mean([(1.7e308, of([1.0, 1.0])), (1.7e308, of([1.0, 9.0]))]), [1.0, 3.0])

expect mean([]) fails :no_samples
expect weighted_mean([]) fails :no_samples
expect weighted_mean([(0.0, of([1.0]))]) fails :no_samples
expect mean([of([1.0]), of([1.0, 2.0])]) fails :unmatched_part("b")

test "a bad weight is refused" {
  weight = each(-1.0, F64.nan(), F64.infinity())
  expect weighted_mean([(1.0, of([1.0])), (weight, of([1.0]))]) fails :bad_weight(1)
}

test "a mean is the rescaled geometric mean" (first: (Count, Sample), rest: List<(Count, Sample)>) {
  samples = [first] + rest
  total = F64(samples.sum(((weight, _)) => weight))
  var plain = List.filled(4, 1.0), weighted = List.filled(4, 1.0)
  for (weight, sample) in samples {
    for at, amount in sample.amounts() {
      plain[at] *= amount.pow(1.0 / F64(samples.size))
      weighted[at] *= amount.pow(F64(weight) / total)
    }
  }

  expect matches(mean(samples.map(((_, sample)) => sample.whole())), plain, 1e-13)
  pairs = samples.map(((weight, sample)) => (F64(weight), sample.whole()))
  expect matches(weighted_mean(pairs), weighted, 1e-13)
}

test "a mean lies among its samples, in any order" (first: WideSample, rest: List<WideSample>) {
  samples = ([first] + rest).map(sample => sample.whole())
  center = mean(samples)
  expect is_valid(center)
  expect center.has_same_shares(mean(samples.reversed()))

  ratio = center.ratio("a", "c")
  expect samples.any(sample => sample.ratio("a", "c") <= ratio * (1.0 + 1e-15))
  expect samples.any(sample => sample.ratio("a", "c") >= ratio * (1.0 - 1e-15))
}

test "the mean of copies is exactly the original" (sample: WideSample) {
  whole = sample.whole()
  expect mean(List.filled(7, whole)).has_same_shares(whole)
  expect weighted_mean([(0.1, whole), (0.7, whole)]).has_same_shares(whole)
}

test "a mean has every sample's records" {
  (monday, tuesday) = (with_a_zero("Monday"), with_a_zero("Tuesday"))
  expect recorded_samples(mean([of([1.0, 1.0, 1.0]), monday, tuesday])) == ["Monday", "Tuesday"]
  expect recorded_samples(weighted_mean([(1.0, monday), (2.0, tuesday)])) == ["Monday", "Tuesday"]
}

test "any weights give valid shares or are refused" (samples: [(F64, WideSample); 3]) {
  weights = samples.map(((weight, _)) => weight)
  center = weighted_mean(samples.map(((weight, sample)) => (weight, sample.whole()))) catch _ {
    expect weights.any(weight => weight < 0.0 or not weight.is_finite())
      or weights.all(weight => weight == 0.0)
    return
  }

  expect is_valid(center)
}

test "a sample with a weight of 0 keeps its records, and doesn't move the mean" {
  center = weighted_mean([(0.0, with_a_zero("Monday")), (2.0, of([1.0, 2.0, 3.0]))])
  expect center.has_same_shares(of([1.0, 2.0, 3.0])) and recorded_samples(center) == ["Monday"]
}
