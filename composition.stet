// Shares of a whole, with an arithmetic of their own that's based on ratios.

pub module

part averages, basis, trend

import math
import ./core/partition { Groups, Partition }
import ./core/parts { Parts }
import ./core/problem
import ./core/ratios { Log, Ratios }
import ./core/rounding { Weight }
import ./core/zeros { Replacements }

pub type Problem = problem.Problem
pub type ZeroPolicy = zeros.ZeroPolicy
pub type Replacement = zeros.Replacement
pub type Unit = zeros.Unit

// Named shares of a whole. Each is positive, and together they add up to 1.
pub type Composition { parts: Parts, ratios: Ratios, records: Replacements }
  claim @ratios.logs.size == @parts.size()

// Turns amounts in any unit into shares, as in `Composition([("rent", 900.0), ("food", 300.0)])`.
// A zero is refused, since it has no ratio to the other parts.
pub fn Composition.new(amounts: [(Str, F64)]) -> Composition fails Problem {
  claim if amounts.any(((_, amount)) => not (amount > 0.0 and amount.is_finite())) { fails }

  Composition.replacing_zeros(amounts, :refuse, sample: "")
}

// The same, but replaces zeros as the policy says. Each replacement is recorded under `sample`,
// which should tell this sample from the others that it will be combined with.
pub fn Composition.replacing_zeros(
  amounts: [(Str, F64)],
  policy: ZeroPolicy,
  sample: Str,
) -> Composition fails Problem {
  // A zero gets in only if the policy covers it, and then there's a record of it.
  claim if succeeds {
    every (part, amount) in amounts {
      if amount == 0.0 {
        policy.substitute(part) is some((unit, value)) and any record in result.records.value {
          record.sample == sample
            and record.part == part
            and record.unit == unit
            and record.value_bits == value.bits()
        }
      }
    }
  }

  // Nothing else is recorded.
  claim if succeeds {
    every record in result.records.value {
      any (part, amount) in amounts { part == record.part and amount == 0.0 }
    }
  }

  parts = Parts(amounts.map(((name, _)) => name))
  records = zeros.replacements_for(amounts, policy, sample)
  Composition { parts, ratios: zeros.ratios_of(amounts, records), records }
}

// Equal shares. Adding them to another value changes nothing.
pub fn Composition.even(names: [Str]) -> Composition fails Problem {
  parts = Parts(names)
  logs = List.filled(names.size, i128(0))
  Composition { parts, ratios: Ratios.rescaled(logs), records: Frozen.of(Set()) }
}

// The parts' names, in the order in which they were given.
pub fn Composition.names(self) -> List<Text> { @parts.names.keys() }

pub fn Composition.has(self, name: Str) -> Bool { @parts.names.has(name) }

// Each part's name and its share of 1.
pub fn Composition.shares(self) -> List<(Text, F64)> {
  fractions = @ratios.fractions()
  List.filled_by(fractions.size, at => (Text(@parts.name_at(at)), fractions[at]))
}

// One part's share of 1. This adds up all of the parts, so to read many of them, use `shares`.
pub fn Composition.share(self, name: Str) -> F64 fails Problem {
  @ratios.fractions()[@parts.position(name)]
}

// How many times as large one part is as another.
pub fn Composition.ratio(self, numerator: Str, denominator: Str) -> F64 fails Problem {
  ratios.ratio_of_log(@log_of(numerator) - @log_of(denominator))
}

// Each part's name and its share in whole units, such as percent for a total of 100. The numbers
// add up to exactly `total`, and a small part may get 0.
pub fn Composition.round(self, total: Int) -> List<(Text, Int)> fails Problem {
  claim fails == (total < 0)
  claim if succeeds {
    result.size == @parts.size() and result.sum(((_, count)) => count) == total
  }

  claim if succeeds {
    every at, (name, count) in result {
      name == @parts.name_at(at)
        and count >= 0
        and rounding.is_near_quota(count, @ratios.weights(), at, total)
    }
  }

  if total < 0 { fail :negative_total }
  counts = rounding.apportion(@ratios.weights(), total)
  List.filled_by(counts.size, at => (Text(@parts.name_at(at)), counts[at]))
}

// Prints as "rent 66.7%, food 33.3%", with figures that add up to exactly 100.0.
pub Composition is Shown {
  fn text(self) -> Text {
    tenths = @round(1000) catch _ { panic("1000 isn't negative") }
    tenths.map(((name, count)) => "{name} {count / 10}.{count % 10}%").join(", ")
  }
}

// The zeros that were replaced in this value, and in all those that it was computed from.
pub fn Composition.replacements(self) -> List<Replacement> {
  claim every record: Replacement { result.has(record) == @records.has(record) }

  @records.keys()
}

// Whether the two have the same parts, in any order, with exactly the same shares.
pub fn Composition.has_same_shares(self, other: Composition) -> Bool {
  @ratios.logs == (other.logs_for(@parts) catch _ { return false })
}

// Applies a change, by multiplying the parts that have the same name and rescaling.
pub fn Composition.add(take self, change: Composition) -> Composition fails Problem {
  claim if succeeds { result.has_records_of(old self, change) }

  @ratios = @ratios.add(change.logs_for(@parts))
  @records = zeros.combined(take @records, change.records)
  self
}

// Undoes `add`, exactly. `after.subtract(before)` is the change that leads from one to the other.
pub fn Composition.subtract(take self, change: Composition) -> Composition fails Problem {
  claim if succeeds { result.has_records_of(old self, change) }

  @ratios = @ratios.subtract(change.logs_for(@parts))
  @records = zeros.combined(take @records, change.records)
  self
}

// Raises each part to a power and rescales. A factor of 2 applies a change twice, 0.5 applies half
// of it, and -1 reverses it.
pub fn Composition.scale(self, factor: F64) -> Composition fails Problem {
  claim if succeeds { result.records == @records }

  Composition { ..self, ratios: @ratios.scale(factor) }
}

// Returns the shares that are a fraction of the way to `end`. A fraction of 0 gives exactly these
// shares and 1 gives exactly `end`'s. Outside that range, the same line is extended.
pub fn Composition.interpolate(take self, end: Composition, fraction: F64) -> Composition
    fails Problem {
  claim if succeeds { result.has_records_of(old self, end) }

  @ratios = @ratios.interpolate(end.logs_for(@parts), fraction)
  @records = zeros.combined(take @records, end.records)
  self
}

// The Aitchison distance, which depends only on ratios. Applying the same change to both values
// leaves it as it was.
pub fn Composition.distance(self, other: Composition) -> F64 fails Problem {
  @ratios.distance(other.logs_for(@parts))
}

// Keeps only the named parts, in that order, and rescales them. Their ratios stay exactly the same.
pub fn Composition.keep(self, names: [Str]) -> Composition fails Problem {
  claim succeeds == (parts.are_valid_names(names) and names.all(name => @has(name)))
  claim if succeeds {
    every name: Text { result.has(name) == names.has(name) }
  }

  claim if succeeds { result.has_ratios_of(self) and result.records == @records }

  kept = Parts(names)
  logs = names.map(name => i128(@log_of(name)))
  Composition { ..self, parts: kept, ratios: Ratios.rescaled(logs) }
}

// Removes one part, and rescales the others. Their ratios stay exactly the same.
pub fn Composition.drop(self, name: Str) -> Composition fails Problem {
  claim fails == (not @has(name) or @parts.size() == 1)
  claim if succeeds {
    every other: Text { result.has(other) == (@has(other) and other != name) }
  }

  claim if succeeds { result.has_ratios_of(self) and result.records == @records }

  var others = List.filled_by(@parts.size(), at => @parts.name_at(at))
  _ = others.remove(@parts.position(name))
  @keep(others)
}

// Returns the logs in the order of `parts`, which have to be the same parts.
fn Composition.logs_for(self, parts: Parts) -> List<Log> fails Problem {
  parts.positions_in(@parts).map(position => @ratios.logs[position])
}

fn Composition.log_of(self, name: Str) -> Log fails Problem { @ratios.logs[@parts.position(name)] }

// The log of the ratio between two parts, which is all that `ratio` depends on.
pub spec fn Composition.gap(self, a: Str, b: Str) -> Int {
  (i, j) = (@parts.names.position(a) else 0, @parts.names.position(b) else 0)
  @ratios.logs[i] - @ratios.logs[j]
}

pub spec fn Composition.has_ratios_of(self, other: Composition) -> Bool {
  every a: Text {
    every b: Text {
      if @has(a) and @has(b) { @gap(a, b) == other.gap(a, b) }
    }
  }
}

pub spec fn Composition.has_records_of(self, a: Composition, b: Composition) -> Bool {
  every record: Replacement {
    @records.has(record) == (a.records.has(record) or b.records.has(record))
  }
}
