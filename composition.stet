// Shares of a whole, with an arithmetic of their own that's based on ratios.

pub module

part averages, basis, trend, proofs/averages, proofs/basis

import math
import ./core/fractions
import ./core/grouping { fits, merged_parts, stands_alone, tree_of }
import ./core/history { History, have_same_records }
import ./core/partition { IndexedContrast, Outline, Partition }
import ./core/parts { Parts }
import ./core/percent
import ./core/problem
import ./core/ratios { Log, Ratios }
import ./core/rounding
import ./core/subtotals
import ./core/weights { Weight, is_above_average, is_scaled_from, weights_of }
import ./core/zeros

pub type Problem = problem.Problem
pub type ZeroPolicy = zeros.ZeroPolicy
pub type Replacement = history.Replacement
pub type Unit = history.Unit
pub type Group = grouping.Group
pub type Grouping = grouping.Grouping
pub type Row = subtotals.Row

// Named shares of a whole. Each is positive, and together they add up to 1.
pub type Composition { parts: Parts, ratios: Ratios, history: History }
  claim @ratios.logs.size == @parts.size()

// Turns amounts in any unit into shares, as in `Composition([("rent", 900.0), ("food", 300.0)])`.
// A zero is refused, since it has no ratio to the other parts.
pub fn Composition.new(amounts: [(Str, F64)]) -> Composition fails Problem {
  claim if amounts.any(((_, amount)) => not (amount > 0.0 and amount.is_finite())) { fails }
  claim if succeeds {
    result.replacements().is_empty() and result.records_due().is_empty()
  }

  Composition.replacing_zeros(amounts, :refuse, sample: "")
}

// The same, but replaces zeros as the policy says. Each replacement is recorded under `sample`,
// which says where the amounts came from.
pub fn Composition.replacing_zeros(
  amounts: [(Str, F64)],
  policy: ZeroPolicy,
  sample: Str,
) -> Composition fails Problem {
  claim if succeeds {
    zeros.are_records_of(result.replacements(), amounts, policy, sample)
      and identical(result.records_due(), result.replacements())
  }

  parts = Parts(amounts.map(((name, _)) => name))
  records = zeros.replacements_for(amounts, policy, sample)
  Composition {
    parts,
    ratios: zeros.ratios_of(amounts, records),
    history: History.of_sample(amounts, records),
  }
}

// Equal shares. Adding them to another value changes nothing.
pub fn Composition.even(names: [Str]) -> Composition fails Problem {
  claim if succeeds {
    result.replacements().is_empty() and result.records_due().is_empty()
  }

  parts = Parts(names)
  logs = List.filled(names.size, i128(0))
  Composition { parts, ratios: Ratios.rescaled(logs), history: History.empty() }
}

// The parts' names, in the order in which they were given.
pub fn Composition.names(self) -> List<Text> { @parts.names.keys() }

pub fn Composition.has(self, name: Str) -> Bool { @parts.names.has(name) }

// Each part's name and its share of 1.
pub fn Composition.shares(self) -> List<(Text, F64)> {
  claim result.size == @parts.size()
    and every at, (name, _) in result { name == @parts.name_at(at) }
  claim identical(result.map(((_, share)) => share), @ratios.fractions())
  claim fractions.are_valid(result.map(((_, share)) => share))

  shares = @ratios.fractions()
  List.filled_by(shares.size, at => (Text(@parts.name_at(at)), shares[at]))
}

// One part's share of 1. This adds up all of the parts, so to read many of them, use `shares`.
pub fn Composition.share(self, name: Str) -> F64 fails Problem {
  claim succeeds == @has(name)
  claim if succeeds { 0.0 < result <= 1.0 }
  claim if succeeds and @shares() returns all { identical(result, all[@parts.position(name)].1) }

  @ratios.fractions()[@parts.position(name)]
}

// How many times as large one part is as another.
pub fn Composition.ratio(self, numerator: Str, denominator: Str) -> F64 fails Problem {
  claim succeeds == (@has(numerator) and @has(denominator))
  claim if succeeds { result > 0.0 and result.is_finite() }
  claim if succeeds {
    identical(result, ratios.ratio_of_log(@gap(numerator, denominator)))
  }

  ratios.ratio_of_log(@log_of(numerator) - @log_of(denominator))
}

// Each part's name and its share in whole units, such as percent for a total of 100. The numbers
// add up to exactly `total`, and a small part may get 0.
pub fn Composition.round(self, total: Int) -> List<(Text, Int)> fails Problem {
  claim fails == (total < 0)
  claim if succeeds {
    result.size == @parts.size() and result.sum(((_, count)) => count) == total
  }

  claim if succeeds {
    every at, (name, count) in result {
      name == @parts.name_at(at)
        and count >= 0
        and rounding.is_near_quota(count, @ratios.portions(), at, total)
        and rounding.keeps_whole_quota(count, @ratios.portions(), at, total)
    }
  }

  claim if succeeds {
    rounding.follows_largest_remainders(
      result.map(((_, count)) => count),
      @ratios.portions(),
      total,
    )
  }

  if total < 0 { fail :negative_total }
  counts = rounding.apportion(@ratios.portions(), @ratios.logs, total)
  List.filled_by(counts.size, at => (Text(@parts.name_at(at)), counts[at]))
}

// The same as `round`, but a part that would get 0 gets 1, and the other parts give up those units.
// It fails if the total is less than the number of parts, or if a part would have to be shown as
// more than one unit below its share.
pub fn Composition.round_at_least_one(self, total: Int) -> List<(Text, Int)> fails Problem {
  claim if succeeds {
    result.size == @parts.size()
      and every at, (name, count) in result { name == @parts.name_at(at) and count >= 1 }
  }

  claim if succeeds {
    rounding.shows_every_part(result.map(((_, count)) => count), @ratios.portions(), total)
  }

  // It's only refused if there's no such answer.
  claim if fails and @ratios.portions() returns portions {
    every counts: List<Int> { not rounding.shows_every_part(counts, portions, total) }
  }

  claim if @round(total) returns plain and plain.all(((_, count)) => count != 0) {
    succeeds and result == plain
  }

  claim if succeeds and @round(total) returns plain {
    rounding.takes_from_highest(
      result.map(((_, count)) => count),
      plain.map(((_, count)) => count),
      @ratios.portions(),
      total,
    )
  }

  if total < 0 { fail :negative_total }
  if total < @parts.size() { fail :fewer_units_than_parts(@parts.size()) }
  portions = @ratios.portions()
  plain = rounding.apportion(portions, @ratios.logs, total)
  counts = rounding.raise_zeros(plain, portions, @ratios.logs, total) else fail :no_units_to_spare
  List.filled_by(counts.size, at => (Text(@parts.name_at(at)), counts[at]))
}

// A row in whole units for each group and each part, with a group's followed by those within it.
// A group's members add up to exactly its number, and the outermost rows to exactly `total`.
pub fn Composition.subtotals(self, grouping: Grouping, total: Int) -> List<Row> fails Problem {
  claim fails == (total < 0 or not fits(grouping, @parts))
  claim if succeeds {
    subtotals.add_up(result, total) and every row in result { row.units >= 0 }
  }

  claim if succeeds {
    tree_of(grouping, @parts).is_shown_by(result, @ratios.portions(), total)
  }

  if total < 0 { fail :negative_total }
  tree_of(grouping, @parts).rows(@ratios, total)
}

// Prints as "rent 66.7%, food 33.3%", with figures that add up to exactly 100.0.
pub Composition is Shown {
  fn text(self) -> Text {
    claim if @round(1000) returns tenths { result == percent.listed(tenths) }

    percent.listed(@round(1000) catch _ { panic("1000 isn't negative") })
  }
}

// The zeros that were replaced in this value, and in all those that it was computed from, in order
// of their samples' names. A sample that was used several times is listed once.
pub fn Composition.replacements(self) -> List<Replacement> {
  claim never panics
  claim terminates
  claim @has_met_collision() or have_same_records(result, @records_due())

  @history.records()
}

// Whether the two have the same parts, in any order, with exactly the same shares.
pub fn Composition.has_same_shares(self, other: Composition) -> Bool {
  claim if result { @has_parts_of(other) and @has_ratios_of(other) }
  claim result
    == (@has_parts_of(other)
      and every name in @parts.names.value { @log_named(name) == other.log_named(name) })

  @ratios.logs == (other.logs_for(@parts) catch _ { return false })
}

// Applies a change, by multiplying the parts that have the same name and rescaling.
pub fn Composition.add(self, change: Composition) -> Composition fails Problem {
  claim succeeds
    == (@has_parts_of(change) and every a in @parts.names.value {
      every b in @parts.names.value { @gap(a, b) + change.gap(a, b) <= ratios.widest_gap }
    })

  claim if succeeds {
    result.has_parts_of(self) and every a in @parts.names.value {
      every b in @parts.names.value { result.gap(a, b) == @gap(a, b) + change.gap(a, b) }
    }
  }

  claim if succeeds {
    identical(result.records_due(), @records_due() + change.records_due())
  }

  moved = @ratios.add(change.logs_for(@parts))
  Composition { ..self, ratios: moved, history: History.of_pair(@history, change.history) }
}

// Undoes `add`, exactly. `after.subtract(before)` is the change that leads from one to the other.
pub fn Composition.subtract(self, change: Composition) -> Composition fails Problem {
  claim succeeds
    == (@has_parts_of(change) and every a in @parts.names.value {
      every b in @parts.names.value { @gap(a, b) - change.gap(a, b) <= ratios.widest_gap }
    })

  claim if succeeds {
    result.has_parts_of(self) and every a in @parts.names.value {
      every b in @parts.names.value { result.gap(a, b) == @gap(a, b) - change.gap(a, b) }
    }
  }

  claim if succeeds {
    identical(result.records_due(), @records_due() + change.records_due())
  }

  moved = @ratios.subtract(change.logs_for(@parts))
  Composition { ..self, ratios: moved, history: History.of_pair(@history, change.history) }
}

// Raises each part to a power and rescales. A factor of 2 applies a change twice, 0.5 applies half
// of it, and -1 reverses it.
pub fn Composition.scale(self, factor: F64) -> Composition fails Problem {
  claim if succeeds { identical(result.history, @history) }

  Composition { ..self, ratios: @ratios.scale(factor) }
}

// Returns the shares that are a fraction of the way to `end`. A fraction of 0 gives exactly these
// shares and 1 gives exactly `end`'s. Outside that range, the same line is extended.
pub fn Composition.interpolate(self, end: Composition, fraction: F64) -> Composition fails Problem {
  claim if 0.0 <= fraction <= 1.0 { succeeds == @has_parts_of(end) }
  claim if succeeds {
    @has_parts_of(end) and identical(result.parts, @parts) and every a in @parts.names.value {
      every b in @parts.names.value {
        result.gap(a, b)
          == ratios.moved(@log_named(a), end.log_named(a), fraction)
            - ratios.moved(@log_named(b), end.log_named(b), fraction)
      }
    }
  }

  claim if succeeds and fraction == 0.0 { result.has_ratios_of(self) }
  claim if succeeds and fraction == 1.0 { result.has_ratios_of(end) }
  claim if succeeds {
    identical(result.records_due(), @records_due() + end.records_due())
  }

  moved = @ratios.interpolate(end.logs_for(@parts), fraction)
  Composition { ..self, ratios: moved, history: History.of_pair(@history, end.history) }
}

// The Aitchison distance, which depends only on ratios. Applying the same change to both values
// leaves it as it was.
pub fn Composition.distance(self, other: Composition) -> F64 fails Problem {
  claim succeeds == @has_parts_of(other)
  claim if succeeds {
    identical(result, @ratios.distance(other.logs_by_name(@parts)))
  }

  @ratios.distance(other.logs_for(@parts))
}

// Keeps only the named parts, in that order, and rescales them. Their ratios stay exactly the same.
pub fn Composition.keep(self, names: [Str]) -> Composition fails Problem {
  claim succeeds == (parts.are_valid_names(names) and names.all(name => @has(name)))
  claim if succeeds {
    every name: Text { result.has(name) == names.has(name) }
  }

  claim if succeeds {
    result.has_ratios_of(self) and identical(result.history, @history)
  }

  kept = Parts(names)
  logs = names.map(name => i128(@log_of(name)))
  Composition { ..self, parts: kept, ratios: Ratios.rescaled(logs) }
}

// Removes one part, and rescales the others. Their ratios stay exactly the same.
pub fn Composition.drop(self, name: Str) -> Composition fails Problem {
  claim fails == (not @has(name) or @parts.size() == 1)
  claim if succeeds {
    every other: Text { result.has(other) == (@has(other) and other != name) }
  }

  claim if succeeds {
    result.has_ratios_of(self) and identical(result.history, @history)
  }

  var others = List.filled_by(@parts.size(), at => @parts.name_at(at))
  _ = others.remove(@parts.position(name))
  @keep(others)
}

// Returns one part for each outermost group, with the sum of its members' shares, and one for each
// part that no group lists. The ratios among those lone parts stay exactly the same.
pub fn Composition.merge(self, grouping: Grouping) -> Composition fails Problem {
  claim if fits(grouping, @parts) { succeeds or fails :too_extreme } else { fails }
  claim if succeeds { identical(result.history, @history) }
  claim if succeeds {
    every a in @parts.names.value {
      every b in @parts.names.value {
        if stands_alone(a, grouping) and stands_alone(b, grouping) {
          result.has(a) and result.gap(a, b) == @gap(a, b)
        }
      }
    }
  }

  merged = merged_parts(grouping, @parts)
  Composition { ..self, parts: Parts(merged.keys()), ratios: @ratios.merge(merged.values()) }
}

// Puts the pattern's parts in the place of one part, and divides its share in their proportions.
// The ratios among the other parts stay exactly the same, and so do those among the pattern's.
pub fn Composition.split(self, name: Str, pattern: Composition) -> Composition fails Problem {
  claim if @has(name)
      and every piece in pattern.parts.names.value { piece == name or not @has(piece) } {
    succeeds or fails :too_extreme
  } else {
    fails
  }

  claim if succeeds {
    every other: Text {
      result.has(other) == (@has(other) and other != name or pattern.has(other))
    }
  }

  claim if succeeds { pattern.has_ratios_of(result) }
  claim if succeeds {
    every a in @parts.names.value {
      every b in @parts.names.value { a == name or b == name or result.gap(a, b) == @gap(a, b) }
    }
  }

  claim if succeeds {
    identical(result.records_due(), @records_due() + pattern.records_due())
  }

  position = @parts.position(name)
  names = List.filled_by(@parts.size(), at => @parts.name_at(at))
  pieces = List.filled_by(pattern.parts.size(), at => pattern.parts.name_at(at))
  Composition {
    parts: Parts(names[..position] + pieces + names[position + 1..]),
    ratios: @ratios.split(position, pattern.ratios),
    history: History.of_pair(@history, pattern.history),
  }
}

// Returns the logs in the order of `parts`, which have to be the same parts.
fn Composition.logs_for(self, parts: Parts) -> List<Log> fails Problem {
  claim succeeds == (parts.size() == @parts.size() and @parts.names.has_all(parts.names))
  claim if succeeds {
    result.size == parts.size() and every at, log in result { log == @log_named(parts.name_at(at)) }
  }

  claim if succeeds { result == @logs_by_name(parts) }

  parts.positions_in(@parts).map(position => @ratios.logs[position])
}

fn Composition.log_of(self, name: Str) -> Log fails Problem { @ratios.logs[@parts.position(name)] }

pub spec fn Composition.log_named(self, name: Str) -> Int {
  claim -ratios.widest_gap <= result <= 0

  @ratios.logs[@parts.names.position(name) else 0]
}

// The log of each of `parts`, looked up here by its name.
spec fn Composition.logs_by_name(self, parts: Parts) -> List<Log> {
  claim result.size == parts.size()

  parts.names.keys().map(name => Log(@log_named(name)))
}

// The log of the ratio between two parts, which is all that `ratio` depends on.
pub spec fn Composition.gap(self, a: Str, b: Str) -> Int { @log_named(a) - @log_named(b) }

pub spec fn Composition.has_parts_of(self, other: Composition) -> Bool {
  @parts.size() == other.parts.size() and other.parts.names.has_all(@parts.names)
}

pub spec fn Composition.has_ratios_of(self, other: Composition) -> Bool {
  every a: Text {
    every b: Text {
      if @has(a) and @has(b) { @gap(a, b) == other.gap(a, b) }
    }
  }
}

// The records of every sample that this value was computed from, which `replacements` has to list.
pub spec fn Composition.records_due(self) -> [Replacement] { @history.due }

// Whether computing this value, or listing its records, runs into two different messages with the
// same SHA-256.
pub spec fn Composition.has_met_collision(self) -> Bool {
  claim if result {
    @history.first_collision() is some(found) and found.is_real()
  }

  @history.first_collision() is not none
}
