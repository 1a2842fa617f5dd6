// A straight line through samples that were taken at different times.

part of composition

// The line passes through the samples' mean at their mean time. A slope is how much a part's log
// gains on the first part's in one unit of the time axis.
pub type Trend { center: Composition, axis: TimeAxis, center_offset: F64, slopes: List<F64> }
  claim @slopes.size == @center.parts.size()

// Maps the samples' times onto -1 to 1, so that neither their origin nor their unit costs
// precision.
type TimeAxis { middle: F64, reach: F64 }

// Finds the line with the least sum of squared distances to the samples. Each has a time, in any
// unit. They may come in any order, and several may have the same time.
pub fn Trend.fit(samples: [(F64, Composition)]) -> Trend fails Problem {
  claim if succeeds {
    identical(result.center.records_due(), samples.flat_map(((_, sample)) => sample.records_due()))
  }

  axis = TimeAxis.spanning(samples.map(((time, _)) => time))
  offsets = samples.map(((time, _)) => axis.offset(time))
  center_offset = math.exact_sum(offsets) / F64(offsets.size)
  spread = math.sum_of(offsets, offset => (offset - center_offset).powi(2))
  proof unpairing_keeps_records(samples)
  center = mean(samples.map(((_, sample)) => sample))

  var slopes = List.filled(center.parts.size(), 0.0)
  for index, (_, sample) in samples {
    leverage = (offsets[index] - center_offset) / spread
    logs = sample.logs_for(center.parts)
    first_gap = logs[0] - center.ratios.logs[0]
    for at, log in logs {
      slopes[at] += leverage * F64(i128(log - center.ratios.logs[at]) - first_gap)
    }
  }

  Trend { center, axis, center_offset, slopes }
}

// The shares on the line at a time, which may be before or after the samples.
pub fn Trend.at(self, time: F64) -> Composition fails Problem {
  claim if succeeds { identical(result.history, @center.history) }

  if not time.is_finite() { fail :not_finite }
  gains = @gains(@axis.offset(time) - @center_offset)
  logs = List.filled_by(gains.size, at => F64(@center.ratios.logs[at]) + gains[at])
  Composition { ..@center, ratios: Ratios.from_floats(logs) }
}

// The change that the line makes in a length of time, to pass to `add` or to read as ratios.
pub fn Trend.change_over(self, duration: F64) -> Composition fails Problem {
  claim if succeeds { identical(result.history, @center.history) }

  if not duration.is_finite() { fail :not_finite }
  Composition { ..@center, ratios: Ratios.from_floats(@gains(duration / @axis.reach)) }
}

// `length` can overflow to an infinity, and a flat line has to stay flat even then.
fn Trend.gains(self, length: F64) -> List<F64> {
  @slopes.map(slope => if slope == 0.0 { 0.0 } else { slope * length })
}

fn TimeAxis.spanning(times: [F64]) -> TimeAxis fails Problem {
  var earliest = F64.infinity(), latest = -F64.infinity()
  for time in times {
    if not time.is_finite() { fail :not_finite }
    earliest = min(earliest, time)
    latest = max(latest, time)
  }

  if not (earliest < latest) { fail :too_few_times }
  middle = earliest / 2.0 + latest / 2.0
  TimeAxis { middle, reach: max(latest - middle, middle - earliest) }
}

fn TimeAxis.offset(self, time: F64) -> F64 {
  elapsed = time - @middle
  if elapsed.is_finite() { elapsed / @reach } else { time / @reach - @middle / @reach }
}
