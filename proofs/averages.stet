// Lemmas for the claims in averages.stet.

part of composition

proof fn unpairing_keeps_records(samples: [(F64, Composition)]) {
  claim identical(
    samples.map(((_, sample)) => sample).flat_map(sample => sample.records_due()),
    samples.flat_map(((_, sample)) => sample.records_due()),
  )
}

proof fn column_is_one_part(
  rows: [List<Log>],
  samples: [Composition],
  weights: [Weight],
  part: Int,
  name: Str,
) {
  require rows.size == samples.size
  require every i, row in rows { row.get(part) == samples[i].log_named(name) }

  claim ratios.column_sum(rows, weights, part) == weighted_log(samples, weights, name)

  if rows.size > 0 {
    column_is_one_part(rows[..rows.size - 1], samples[..rows.size - 1], weights, part, name)
  }
}

proof fn equal_weights_give_the_plain_sum(
  samples: [Composition],
  weights: [Weight],
  a: Str,
  b: Str,
) {
  require samples.size <= weights.size, every weight in weights { weight == 1 }

  claim weighted_log(samples, weights, a) - weighted_log(samples, weights, b)
    == samples.sum(sample => sample.gap(a, b))

  if samples.size > 0 {
    equal_weights_give_the_plain_sum(samples[..samples.size - 1], weights, a, b)
  }
}

proof fn a_mean_lies_among_its_samples(
  center: Composition,
  samples: [Composition],
  weights: [Weight],
) {
  require samples.size == weights.size, center.is_mean_of(samples, weights)

  claim center.lies_among(samples)

  prove every a in center.parts.names.value {
    every b in center.parts.names.value {
      samples.any(sample => sample.gap(a, b) <= center.gap(a, b))
    }
  } by {
    weighted_sum_is_at_least(samples, weights, a, b, center.gap(a, b) + 1)
  }
}

proof fn weighted_sum_is_at_least(
  samples: [Composition],
  weights: [Weight],
  a: Str,
  b: Str,
  least: Int,
) {
  require samples.size <= weights.size

  claim if samples.all(sample => sample.gap(a, b) >= least) {
    weighted_log(samples, weights, a) - weighted_log(samples, weights, b)
      >= least * weights[..samples.size].sum()
  }

  if samples.size > 0 {
    weighted_sum_is_at_least(samples[..samples.size - 1], weights, a, b, least)
  }
}

proof fn dividing_by_the_largest(weight: F64, largest: F64) {
  require 0.0 <= weight <= largest, largest > 0.0, largest.is_finite()

  claim 0.0 <= weight / largest <= 1.0
  claim if weight == 0.0 { weight / largest == 0.0 }
  claim if weight == largest { weight / largest == 1.0 }
}
