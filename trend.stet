// A straight line through samples that were taken at different times.

part of composition

// The line passes through the samples' mean at their mean time. A slope is how much a part's log
// gains on the first part's in one unit of the time axis.
pub type Trend { center: Composition, axis: TimeAxis, center_offset: F64, slopes: List<F64> }
  claim @slopes.size == @center.parts.size()

// Maps the samples' times onto -1 to 1, so that neither their origin nor their unit costs
// precision.
type TimeAxis { middle: F64, reach: F64 }

// Finds the line with the least sum of squared distances to the samples. Each has a time, in any
// unit. They may come in any order, and several may have the same time.
pub fn Trend.fit(samples: [(F64, Composition)]) -> Trend fails Problem {
  claim if succeeds {
    identical(result.center.records_due(), samples.flat_map(((_, sample)) => sample.records_due()))
  }

  claim succeeds
    == (can_span(samples.map(((time, _)) => time))
      and samples.all(((_, sample)) => samples[0].1.has_parts_of(sample)))
  claim if succeeds {
    identical(result.center, mean(samples.map(((_, sample)) => sample)))
  }

  claim if succeeds
      and result.axis.regression(samples.map(((time, _)) => time)) returns (_, leverages) {
    every at, slope in result.slopes {
      identical(slope, slope_of(result.center.parts.name_at(at), result.center, samples, leverages))
    }
  }

  times = samples.map(((time, _)) => time)
  axis = TimeAxis.spanning(times)
  (center_offset, leverages) = axis.regression(times)
  proof unpairing_keeps_records(samples)
  center = mean(samples.map(((_, sample)) => sample))

  var slopes = List.filled(center.parts.size(), 0.0)
  for index, (_, sample) in samples {
    invariant slopes.size == center.parts.size() and every at, slope in slopes {
      identical(slope, slope_of(center.parts.name_at(at), center, samples[..index], leverages))
    }

    logs = sample.logs_for(center.parts)
    first_gap = logs[0] - center.ratios.logs[0]
    spec before = slopes
    for at, log in logs {
      invariant slopes.size == logs.size
      invariant every later in at..logs.size { identical(slopes[later], before[later]) }
      invariant every done in 0..at {
        identical(
          slopes[done],
          slope_of(center.parts.name_at(done), center, samples[..index + 1], leverages),
        )
      }

      slopes[at] += leverages[index] * F64(i128(log - center.ratios.logs[at]) - first_gap)
    }
  }

  Trend { center, axis, center_offset, slopes }
}

// How fast one part gains on the first, which depends only on the parts that have those two names.
spec fn slope_of(
  name: Str,
  center: Composition,
  samples: [(F64, Composition)],
  leverages: [F64],
) -> F64 {
  (_, sample) = samples.last() else return 0.0
  first = center.parts.name_at(0)
  lead = i128(sample.gap(name, first) - center.gap(name, first))
  slope_of(name, center, samples[..samples.size - 1], leverages)
    + (leverages.get(samples.size - 1) else 0.0) * F64(lead)
}

// The shares on the line at a time, which may be before or after the samples.
pub fn Trend.at(self, time: F64) -> Composition fails Problem {
  claim if succeeds { identical(result.history, @center.history) }

  claim if succeeds {
    identical(result.parts, @center.parts) and every a in @center.parts.names.value {
      every b in @center.parts.names.value {
        result.gap(a, b) == @log_at(a, time) - @log_at(b, time)
      }
    }
  }

  if not time.is_finite() { fail :not_finite }
  gains = @gains(@axis.offset(time) - @center_offset)
  logs = List.filled_by(gains.size, at => F64(@center.ratios.logs[at]) + gains[at])
  Composition { ..@center, ratios: Ratios.from_floats(logs) }
}

// The change that the line makes in a length of time, to pass to `add` or to read as ratios.
pub fn Trend.change_over(self, duration: F64) -> Composition fails Problem {
  claim if succeeds { identical(result.history, @center.history) }

  claim if succeeds {
    identical(result.parts, @center.parts) and every a in @center.parts.names.value {
      every b in @center.parts.names.value {
        result.gap(a, b)
          == ratios.nearest(@gain_of(a, duration / @axis.reach))
            - ratios.nearest(@gain_of(b, duration / @axis.reach))
      }
    }
  }

  if not duration.is_finite() { fail :not_finite }
  Composition { ..@center, ratios: Ratios.from_floats(@gains(duration / @axis.reach)) }
}

// Where a part's own line is at a time.
spec fn Trend.log_at(self, name: Str, time: F64) -> Int {
  ratios.nearest(F64(@center.log_named(name)) + @gain_of(name, @axis.offset(time) - @center_offset))
}

spec fn Trend.gain_of(self, name: Str, length: F64) -> F64 {
  slope = @slopes[@center.parts.names.position(name) else 0]
  if slope == 0.0 { 0.0 } else { slope * length }
}

// `length` can overflow to an infinity, and a flat line has to stay flat even then.
fn Trend.gains(self, length: F64) -> List<F64> {
  @slopes.map(slope => if slope == 0.0 { 0.0 } else { slope * length })
}

spec fn can_span(times: [F64]) -> Bool {
  times.all(time => time.is_finite()) and times.any(time => time != times[0])
}

fn TimeAxis.spanning(times: [F64]) -> TimeAxis fails Problem {
  claim succeeds == can_span(times)

  var earliest = F64.infinity(), latest = -F64.infinity()
  for at, time in times {
    invariant if at == 0 {
      earliest == F64.infinity() and latest == -F64.infinity()
    } else {
      times[..at].has(earliest) and times[..at].has(latest)
    }

    if not time.is_finite() { fail :not_finite }
    earliest = min(earliest, time)
    latest = max(latest, time)
  }

  if not (earliest < latest) { fail :too_few_times }
  middle = earliest / 2.0 + latest / 2.0
  TimeAxis { middle, reach: max(latest - middle, middle - earliest) }
}

// Returns the times' mean offset, and how much the sample at each time counts toward a slope.
fn TimeAxis.regression(self, times: [F64]) -> (F64, List<F64>) {
  claim result.1.size == times.size

  offsets = times.map(time => @offset(time))
  center = math.exact_sum(offsets) / F64(offsets.size)
  spread = math.sum_of(offsets, offset => (offset - center).powi(2))
  (center, offsets.map(offset => (offset - center) / spread))
}

fn TimeAxis.offset(self, time: F64) -> F64 {
  elapsed = time - @middle
  if elapsed.is_finite() { elapsed / @reach } else { time / @reach - @middle / @reach }
}
