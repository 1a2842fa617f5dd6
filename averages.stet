// Averages of several samples.

part of composition

// The center of some samples: the geometric mean of each part, rescaled. The parts are in the order
// of the first sample.
pub fn mean(samples: [Composition]) -> Composition fails Problem {
  claim succeeds == (samples.size > 0 and samples.all(sample => samples[0].has_parts_of(sample)))
  claim if succeeds {
    identical(result.records_due(), samples.flat_map(sample => sample.records_due()))
  }

  claim if succeeds {
    identical(result.parts, samples[0].parts) and every a in result.parts.names.value {
      every b in result.parts.names.value {
        ratios.is_quotient(result.gap(a, b), samples.sum(sample => sample.gap(a, b)), samples.size)
      }
    }
  }

  claim if succeeds { result.lies_among(samples) }

  weights = List.filled(samples.size, Weight(1))
  prove every a: Text {
    every b: Text {
      weighted_log(samples, weights, a) - weighted_log(samples, weights, b)
        == samples.sum(sample => sample.gap(a, b))
    }
  } by {
    equal_weights_give_the_plain_sum(samples, weights, a, b)
  }

  mean_by(samples, weights)
}

// The same, with a weight for each sample, such as the number of people that it stands for.
pub fn weighted_mean(samples: [(F64, Composition)]) -> Composition fails Problem {
  claim succeeds
    == (are_valid_weights(samples.map(((weight, _)) => weight))
      and samples.all(((_, sample)) => samples[0].1.has_parts_of(sample)))
  claim if succeeds {
    result.is_mean_of(
      samples.map(((_, sample)) => sample),
      whole_weights(samples.map(((weight, _)) => weight)),
    )
  }

  claim if succeeds {
    identical(result.records_due(), samples.flat_map(((_, sample)) => sample.records_due()))
  }

  claim if succeeds { result.lies_among(samples.map(((_, sample)) => sample)) }

  proof unpairing_keeps_records(samples)
  weights = whole_weights(samples.map(((weight, _)) => weight))
  mean_by(samples.map(((_, sample)) => sample), weights)
}

fn mean_by(samples: [Composition], weights: [Weight]) -> Composition fails Problem {
  require samples.size == weights.size, samples.is_empty() or weights.sum() > 0

  claim never (fails :too_extreme)
  claim if succeeds {
    result.is_mean_of(samples, weights) and result.lies_among(samples)
  }

  claim succeeds == (samples.size > 0 and samples.all(sample => samples[0].has_parts_of(sample)))
  claim if succeeds {
    identical(result.records_due(), samples.flat_map(sample => sample.records_due()))
  }

  first = samples.first() else fail :no_samples
  var rows = List<List<Log>>()
  for at, sample in samples {
    invariant rows.size == at and every row in rows { row.size == first.parts.size() }
    invariant every i, row in rows {
      every part, log in row { log == samples[i].log_named(first.parts.name_at(part)) }
    }

    rows.push(sample.logs_for(first.parts))
  }

  prove every part in 0..first.parts.size() {
    ratios.column_sum(rows, weights, part)
      == weighted_log(samples, weights, first.parts.name_at(part))
  } by {
    column_is_one_part(rows, samples, weights, part, first.parts.name_at(part))
  }

  all = History.of_mean(samples.map(sample => sample.history))
  center = Composition { parts: first.parts, ratios: Ratios.mean(rows, weights), history: all }
  proof a_mean_lies_among_its_samples(center, samples, weights)
  center
}

// Returns whole numbers in the same proportions, which add up to about 2^62.
fn whole_weights(weights: [F64]) -> List<Weight> fails Problem {
  claim succeeds == are_valid_weights(weights)
  claim if succeeds { result.size == weights.size and result.sum() > 0 }
  claim if succeeds {
    every at, weight in weights {
      if weight == 0.0 { result[at] == 0 }
    }
  }

  claim if succeeds {
    every top, largest in weights {
      if weights.all(weight => weight <= largest) {
        is_above_average(result[top], weights.size) and every at, weight in weights {
          is_scaled_from(result[at], result[top], weight / largest)
        }
      }
    }
  }

  if weights.find_where(weight => not (weight >= 0.0 and weight.is_finite())) is some(at) {
    fail :bad_weight(at)
  }

  var largest = 0.0
  for at, weight in weights {
    invariant largest == 0.0 or weights[..at].has(largest)

    largest = max(largest, weight)
  }

  if largest == 0.0 { fail :no_samples }

  // Each is divided by the largest first, since their plain sum could overflow.
  relative = weights.map(weight => weight / largest)

  // The prover only finds these facts about dividing floats now and then.
  prove every at, weight in weights {
    identical(relative[at], weight / largest)
      and 0.0 <= relative[at] <= 1.0
      and (weight != 0.0 or relative[at] == 0.0)
      and (weight != largest or relative[at] == 1.0)
  } by {
    dividing_by_the_largest(weight, largest)
  }

  // A weight that's no less than the others is this one.
  prove every top in weights {
    if weights.all(weight => weight <= top) { identical(top, largest) }
  }

  weights_of(relative)
}

spec fn are_valid_weights(weights: [F64]) -> Bool {
  weights.all(weight => weight >= 0.0 and weight.is_finite())
    and weights.any(weight => weight > 0.0)
}

// Whether the log of each ratio is the weighted mean of the samples' logs for the same two names.
spec fn Composition.is_mean_of(self, samples: [Composition], weights: [Weight]) -> Bool {
  samples.size > 0 and identical(@parts, samples[0].parts) and every a in @parts.names.value {
    every b in @parts.names.value {
      ratios.is_quotient(
        @gap(a, b),
        weighted_log(samples, weights, a) - weighted_log(samples, weights, b),
        weights.sum(),
      )
    }
  }
}

// Whether no ratio is lower than it is in all of the samples, and so none is higher either.
spec fn Composition.lies_among(self, samples: [Composition]) -> Bool {
  every a in @parts.names.value {
    every b in @parts.names.value { samples.any(sample => sample.gap(a, b) <= @gap(a, b)) }
  }
}

spec fn weighted_log(samples: [Composition], weights: [Weight], name: Str) -> Int {
  last = samples.last() else return 0
  weighted_log(samples[..samples.size - 1], weights, name)
    + last.log_named(name) * (weights.get(samples.size - 1) else 0)
}
