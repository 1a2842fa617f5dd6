// Changes which parts a whole has, by dropping, merging or splitting them.

part of composition

// Keeps only the named parts, in that order, and rescales them. Their ratios stay exactly the same.
pub fn Composition.keep(self, names: [Str]) -> Composition fails Problem {
  claim succeeds == (parts.are_valid_names(names) and names.all(name => @has(name)))
  claim if succeeds {
    every name: Text { result.has(name) == names.has(name) }
  }

  claim if succeeds {
    result.has_ratios_of(self) and identical(result.history, @history)
  }

  kept = Parts(names)
  logs = names.map(name => i128(@log_of(name)))
  Composition { ..self, parts: kept, ratios: Ratios.rescaled(logs) }
}

// Removes one part, and rescales the others. Their ratios stay exactly the same.
pub fn Composition.drop(self, name: Str) -> Composition fails Problem {
  claim fails == (not @has(name) or @parts.size() == 1)
  claim if succeeds {
    every other: Text { result.has(other) == (@has(other) and other != name) }
  }

  claim if succeeds {
    result.has_ratios_of(self) and identical(result.history, @history)
  }

  var others = @parts.listed()
  _ = others.remove(@parts.position(name))
  @keep(others)
}

// Returns one part for each outermost group, with the sum of its members' shares, and one for each
// part that no group lists. The ratios among those lone parts stay exactly the same.
pub fn Composition.merge(self, grouping: Grouping) -> Composition fails Problem {
  claim if fits(grouping, @parts) { succeeds or fails :too_extreme } else { fails }
  claim if succeeds { identical(result.history, @history) }
  claim if succeeds {
    every a in @parts.names.value {
      every b in @parts.names.value {
        if stands_alone(a, grouping) and stands_alone(b, grouping) {
          result.has(a) and result.gap(a, b) == @gap(a, b)
        }
      }
    }
  }

  merged = merged_parts(grouping, @parts)
  Composition { ..self, parts: Parts(merged.keys()), ratios: @ratios.merge(merged.values()) }
}

// Puts the pattern's parts in the place of one part, and divides its share in their proportions.
// The ratios among the other parts stay exactly the same, and so do those among the pattern's.
pub fn Composition.split(self, name: Str, pattern: Composition) -> Composition fails Problem {
  claim if @has(name)
      and every piece in pattern.parts.names.value { piece == name or not @has(piece) } {
    succeeds or fails :too_extreme
  } else {
    fails
  }

  claim if succeeds {
    every other: Text {
      result.has(other) == (@has(other) and other != name or pattern.has(other))
    }
  }

  claim if succeeds { pattern.has_ratios_of(result) }
  claim if succeeds {
    every a in @parts.names.value {
      every b in @parts.names.value { a == name or b == name or result.gap(a, b) == @gap(a, b) }
    }
  }

  claim if succeeds {
    identical(result.records_due(), @records_due() + pattern.records_due())
  }

  position = @parts.position(name)
  (names, pieces) = (@parts.listed(), pattern.parts.listed())
  Composition {
    parts: Parts(names[..position] + pieces + names[position + 1..]),
    ratios: @ratios.split(position, pattern.ratios),
    history: History.of_pair(@history, pattern.history),
  }
}
