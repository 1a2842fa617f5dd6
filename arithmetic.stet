// Adding, scaling and distance, which all work on the ratios among the parts.

part of composition

// Applies a change, by multiplying the parts that have the same name and rescaling.
pub fn Composition.add(self, change: Composition) -> Composition fails Problem {
  claim succeeds
    == (@has_parts_of(change) and every a in @parts.names.value {
      every b in @parts.names.value { @gap(a, b) + change.gap(a, b) <= ratios.widest_gap }
    })

  claim if succeeds {
    result.has_parts_of(self) and every a in @parts.names.value {
      every b in @parts.names.value { result.gap(a, b) == @gap(a, b) + change.gap(a, b) }
    }
  }

  claim if succeeds {
    identical(result.records_due(), @records_due() + change.records_due())
  }

  moved = @ratios.add(change.logs_for(@parts))
  Composition { ..self, ratios: moved, history: History.of_pair(@history, change.history) }
}

// Undoes `add`, exactly. `after.subtract(before)` is the change that leads from one to the other.
pub fn Composition.subtract(self, change: Composition) -> Composition fails Problem {
  claim succeeds
    == (@has_parts_of(change) and every a in @parts.names.value {
      every b in @parts.names.value { @gap(a, b) - change.gap(a, b) <= ratios.widest_gap }
    })

  claim if succeeds {
    result.has_parts_of(self) and every a in @parts.names.value {
      every b in @parts.names.value { result.gap(a, b) == @gap(a, b) - change.gap(a, b) }
    }
  }

  claim if succeeds {
    identical(result.records_due(), @records_due() + change.records_due())
  }

  moved = @ratios.subtract(change.logs_for(@parts))
  Composition { ..self, ratios: moved, history: History.of_pair(@history, change.history) }
}

// Raises each part to a power and rescales. A factor of 2 applies a change twice, 0.5 applies half
// of it, and -1 reverses it.
pub fn Composition.scale(self, factor: F64) -> Composition fails Problem {
  claim if succeeds { identical(result.history, @history) }

  Composition { ..self, ratios: @ratios.scale(factor) }
}

// Returns the shares that are a fraction of the way to `end`. A fraction of 0 gives exactly these
// shares and 1 gives exactly `end`'s. Outside that range, the same line is extended.
pub fn Composition.interpolate(self, end: Composition, fraction: F64) -> Composition fails Problem {
  claim if 0.0 <= fraction <= 1.0 { succeeds == @has_parts_of(end) }
  claim if succeeds {
    @has_parts_of(end) and identical(result.parts, @parts) and every a in @parts.names.value {
      every b in @parts.names.value {
        result.gap(a, b)
          == ratios.moved(@log_named(a), end.log_named(a), fraction)
            - ratios.moved(@log_named(b), end.log_named(b), fraction)
      }
    }
  }

  claim if succeeds and fraction == 0.0 { result.has_ratios_of(self) }
  claim if succeeds and fraction == 1.0 { result.has_ratios_of(end) }
  claim if succeeds {
    identical(result.records_due(), @records_due() + end.records_due())
  }

  moved = @ratios.interpolate(end.logs_for(@parts), fraction)
  Composition { ..self, ratios: moved, history: History.of_pair(@history, end.history) }
}

// The Aitchison distance, which depends only on ratios. Applying the same change to both values
// leaves it as it was.
pub fn Composition.distance(self, other: Composition) -> F64 fails Problem {
  claim succeeds == @has_parts_of(other)
  claim if succeeds {
    identical(result, @ratios.distance(other.logs_by_name(@parts)))
  }

  @ratios.distance(other.logs_for(@parts))
}
