// Laws that span several calls. This file is only here for its proofs, and can't be imported.

import ./composition { Basis, Composition, Replacement, Trend, are_same_contrasts }
import ./core/history { has_record }

// A change that could be added can always be taken back, and that gives exactly the first shares.
pub fn adding_is_reversible(start: Composition, change: Composition) -> Bool {
  claim result

  changed = start.add(change) catch _ { return true }
  restored = changed.subtract(change) catch _ { return false }
  restored.has_same_shares(start)
}

pub fn subtracting_is_reversible(start: Composition, change: Composition) -> Bool {
  claim result

  changed = start.subtract(change) catch _ { return true }
  restored = changed.add(change) catch _ { return false }
  restored.has_same_shares(start)
}

// There are valid shares at every point between two values that have the same parts.
pub fn interpolating_stays_in_range(start: Composition, end: Composition, fraction: F64) -> Bool {
  require 0.0 <= fraction <= 1.0

  claim result

  _ = start.interpolate(end, fraction) catch problem { return problem is :unmatched_part(_) }
  true
}

// Any part but the last can be dropped, and that leaves the ratio of any other two as it was.
pub fn dropping_keeps_ratios(whole: Composition, dropped: Str, a: Str, b: Str) -> Bool {
  require a != dropped, b != dropped

  claim result

  _ = whole.share(dropped) catch _ { return true }
  before = whole.ratio(a, b) catch _ { return true }
  rest = whole.drop(dropped) catch _ { return false }
  after = rest.ratio(a, b) catch _ { return false }
  after.bits() == before.bits()
}

// Every record that a user could read from a change can still be read once it's been undone.
pub fn undoing_keeps_records(start: Composition, change: Composition) -> ProofOnly<Bool> {
  claim result

  restored = start.add(change).subtract(change) catch _ { return proof_only(true) }
  (before, after) = (change.replacements(), restored.replacements())
  proof_only(change.has_met_collision() or restored.has_met_collision() or has_all(after, before))
}

// So can each sample's, after a trend has made a forecast, and that has been to coordinates and
// back.
pub fn forecasting_keeps_records(
  samples: [(F64, Composition)],
  index: Size,
  time: F64,
  basis: Basis,
) -> ProofOnly<Bool> {
  require index < samples.size

  claim result

  forecast = Trend.fit(samples).at(time) catch _ { return proof_only(true) }
  back = basis.composition(basis.coordinates(forecast)) catch _ { return proof_only(true) }
  (_, sample) = samples[index]

  // What's due is known without looking at how records are listed, and that keeps the search short.
  prove has_all(back.records_due(), sample.records_due())

  (before, after) = (sample.replacements(), back.replacements())
  proof_only(sample.has_met_collision() or back.has_met_collision() or has_all(after, before))
}

spec fn has_all(records: [Replacement], others: [Replacement]) -> Bool {
  every record: Replacement {
    if has_record(others, record) { has_record(records, record) }
  }
}

// Listing a value's parts in another order changes no distance to it, by so much as a bit.
pub fn distance_ignores_order(
  start: Composition,
  end: Composition,
  reordered: Composition,
) -> Bool {
  claim result

  if not end.has_same_shares(reordered) { return true }
  before = start.distance(end) catch _ { return true }
  after = start.distance(reordered) catch _ { return false }
  after.bits() == before.bits()
}

// Nor does it change the coordinates.
pub fn coordinates_ignore_order(
  basis: Basis,
  whole: Composition,
  reordered: Composition,
) -> ProofOnly<Bool> {
  claim result

  if not whole.has_same_shares(reordered) { return proof_only(true) }
  before = basis.coordinates(whole) catch _ { return proof_only(true) }
  after = basis.coordinates(reordered) catch _ { return proof_only(false) }
  proof_only(identical(after.values, before.values))
}

// Whatever values they're given, coordinates are only converted by the same basis as made them.
// With the right number of values, they're refused as another's just if the basis isn't the same.
pub fn coordinates_belong_to_their_basis(
  maker: Basis,
  whole: Composition,
  values: [F64],
  basis: Basis,
) -> ProofOnly<Bool> {
  claim result

  var coordinates = maker.coordinates(whole) catch _ { return proof_only(true) }
  coordinates.values = values
  (contrasts, makers) = (basis.contrasts(), maker.contrasts())
  spec is_same = basis.has_same_parts(maker) and are_same_contrasts(contrasts, makers)
  _ = basis.composition(coordinates) catch problem {
    return proof_only(
      (problem is :another_basis) == (values.size == contrasts.size and not is_same)
    )
  }

  proof_only(is_same)
}
