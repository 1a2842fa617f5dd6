// Reads a value's names, shares and records.

part of composition

// The parts' names, in the order in which they were given.
pub fn Composition.names(self) -> List<Text> { @parts.names.keys() }

pub fn Composition.has(self, name: Str) -> Bool { @parts.names.has(name) }

// Each part's name and its share of 1.
pub fn Composition.shares(self) -> List<(Text, F64)> {
  claim result.size == @parts.size()
    and every at, (name, _) in result { name == @parts.name_at(at) }
  claim identical(result.map(((_, share)) => share), @ratios.fractions())
  claim fractions.are_valid(result.map(((_, share)) => share))

  @parts.paired_with(@ratios.fractions())
}

// One part's share of 1. This adds up all of the parts, so to read many of them, use `shares`.
pub fn Composition.share(self, name: Str) -> F64 fails Problem {
  claim succeeds == @has(name)
  claim if succeeds { 0.0 < result <= 1.0 }
  claim if succeeds and @shares() returns all { identical(result, all[@parts.position(name)].1) }

  @ratios.fractions()[@parts.position(name)]
}

// How many times as large one part is as another.
pub fn Composition.ratio(self, numerator: Str, denominator: Str) -> F64 fails Problem {
  claim succeeds == (@has(numerator) and @has(denominator))
  claim if succeeds { result > 0.0 and result.is_finite() }
  claim if succeeds {
    identical(result, ratios.ratio_of_log(@gap(numerator, denominator)))
  }

  ratios.ratio_of_log(@log_of(numerator) - @log_of(denominator))
}

// The zeros that were replaced in this value, and in all those that it was computed from, in order
// of their samples' names. A sample that was used several times is listed once.
pub fn Composition.replacements(self) -> List<Replacement> {
  claim never panics
  claim terminates
  claim @has_met_collision() or have_same_records(result, @records_due())

  @history.records()
}

// Whether the two have the same parts, in any order, with exactly the same shares.
pub fn Composition.has_same_shares(self, other: Composition) -> Bool {
  claim if result { @has_parts_of(other) and @has_ratios_of(other) }
  claim result
    == (@has_parts_of(other)
      and every name in @parts.names.value { @log_named(name) == other.log_named(name) })

  @ratios.logs == (other.logs_for(@parts) catch _ { return false })
}
