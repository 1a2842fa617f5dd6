// Averages of several samples.

part of composition

// The center of some samples: the geometric mean of each part, rescaled. The parts are in the order
// of the first sample.
pub fn mean(samples: [Composition]) -> Composition fails Problem {
  claim succeeds == (samples.size > 0 and samples.all(sample => samples[0].has_parts_of(sample)))
  claim if succeeds {
    identical(result.records_due(), samples.flat_map(sample => sample.records_due()))
  }

  mean_by(samples, List.filled(samples.size, Weight(1)))
}

// The same, with a weight for each sample, such as the number of people that it stands for.
pub fn weighted_mean(samples: [(F64, Composition)]) -> Composition fails Problem {
  claim if succeeds {
    identical(result.records_due(), samples.flat_map(((_, sample)) => sample.records_due()))
  }

  proof unpairing_keeps_records(samples)
  weights = whole_weights(samples.map(((weight, _)) => weight))
  mean_by(samples.map(((_, sample)) => sample), weights)
}

fn mean_by(samples: [Composition], weights: [Weight]) -> Composition fails Problem {
  require samples.size == weights.size, samples.is_empty() or weights.sum() > 0

  claim never (fails :too_extreme)
  claim succeeds == (samples.size > 0 and samples.all(sample => samples[0].has_parts_of(sample)))
  claim if succeeds {
    identical(result.records_due(), samples.flat_map(sample => sample.records_due()))
  }

  first = samples.first() else fail :no_samples
  var rows = List<List<Log>>(), all = History.empty()
  for at, sample in samples {
    invariant rows.size == at and every row in rows { row.size == first.parts.size() }
    invariant identical(all.due, samples[..at].flat_map(done => done.records_due()))

    rows.push(sample.logs_for(first.parts))
    all = all.merged(sample.history)
  }

  Composition { parts: first.parts, ratios: Ratios.mean(rows, weights), history: all }
}

// Returns whole numbers in the same proportions, which add up to about 2^62.
fn whole_weights(weights: [F64]) -> List<Weight> fails Problem {
  if weights.find_where(weight => not (weight >= 0.0 and weight.is_finite())) is some(at) {
    fail :bad_weight(at)
  }

  var largest = 0.0
  for weight in weights { largest = max(largest, weight) }
  if largest == 0.0 { fail :no_samples }

  // Each is divided by the largest first, since their plain sum could overflow.
  relative = weights.map(weight => weight / largest)
  total = math.exact_sum(relative)
  relative.map(weight => rounding.weight_of(weight / total))
}

proof fn unpairing_keeps_records(samples: [(F64, Composition)]) {
  claim identical(
    samples.map(((_, sample)) => sample).flat_map(sample => sample.records_due()),
    samples.flat_map(((_, sample)) => sample.records_due()),
  )

  flat_map_same(
    samples.map(((_, sample)) => sample),
    sample => sample.records_due(),
    samples,
    ((_, sample)) => sample.records_due(),
  )
}
