// Shares of a whole, with an arithmetic of their own that's based on ratios.
//
// This file has the main type, and its lookups by name. The calls are in the files that are listed
// below, which match names and carry records, and leave the sums to the modules in core/.

pub module

part making, reading, display, arithmetic, regrouping, averages, trend, basis
part proofs/terms, proofs/averages, proofs/basis

import math
import ./core/fractions
import ./core/grouping { fits, merged_parts, stands_alone, tree_of }
import ./core/history { History, have_same_records }
import ./core/partition { IndexedContrast, Outline, Partition }
import ./core/parts { Parts }
import ./core/percent
import ./core/problem
import ./core/ratios { Log, Ratios }
import ./core/rounding
import ./core/subtotals
import ./core/weights { Weight, is_above_average, is_scaled_from, weights_of }
import ./core/zeros

pub type Problem = problem.Problem
pub type ZeroPolicy = zeros.ZeroPolicy
pub type Replacement = history.Replacement
pub type Unit = history.Unit
pub type Group = grouping.Group
pub type Grouping = grouping.Grouping
pub type Row = subtotals.Row

// Named shares of a whole. Each is positive, and together they add up to 1.
pub type Composition { parts: Parts, ratios: Ratios, history: History }
  claim @ratios.logs.size == @parts.size()

// Returns the logs in the order of `parts`, which have to be the same parts.
fn Composition.logs_for(self, parts: Parts) -> List<Log> fails Problem {
  claim succeeds == (parts.size() == @parts.size() and @parts.names.has_all(parts.names))
  claim if succeeds {
    result.size == parts.size() and every at, log in result { log == @log_named(parts.name_at(at)) }
  }

  claim if succeeds { result == @logs_by_name(parts) }

  parts.positions_in(@parts).map(position => @ratios.logs[position])
}

fn Composition.log_of(self, name: Str) -> Log fails Problem { @ratios.logs[@parts.position(name)] }
