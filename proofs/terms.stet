// The terms in which the claims speak of a value's ratios and records.

part of composition

pub spec fn Composition.log_named(self, name: Str) -> Int {
  claim -ratios.widest_gap <= result <= 0

  @ratios.logs[@parts.names.position(name) else 0]
}

// The log of each of `parts`, looked up here by its name.
spec fn Composition.logs_by_name(self, parts: Parts) -> List<Log> {
  claim result.size == parts.size()

  parts.names.keys().map(name => Log(@log_named(name)))
}

// The log of the ratio between two parts, which is all that `ratio` depends on.
pub spec fn Composition.gap(self, a: Str, b: Str) -> Int { @log_named(a) - @log_named(b) }

pub spec fn Composition.has_parts_of(self, other: Composition) -> Bool {
  @parts.size() == other.parts.size() and other.parts.names.has_all(@parts.names)
}

pub spec fn Composition.has_ratios_of(self, other: Composition) -> Bool {
  every a: Text {
    every b: Text {
      if @has(a) and @has(b) { @gap(a, b) == other.gap(a, b) }
    }
  }
}

// The records of every sample that this value was computed from, which `replacements` has to list.
pub spec fn Composition.records_due(self) -> [Replacement] { @history.due }

// Whether computing this value, or listing its records, runs into two different messages with the
// same SHA-256.
pub spec fn Composition.has_met_collision(self) -> Bool {
  claim if result {
    @history.first_collision() is some(found) and found.is_real()
  }

  @history.first_collision() is not none
}
