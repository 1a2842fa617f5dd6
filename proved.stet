// Laws that span several calls. This file is only here for its proofs, and can't be imported.

import ./composition { Composition }

// A change that could be added can always be taken back, and that gives exactly the first shares.
pub fn adding_is_reversible(start: Composition, change: Composition) -> Bool {
  claim result

  changed = start.add(change) catch _ { return true }
  restored = changed.subtract(change) catch _ { return false }
  restored.has_same_shares(start)
}

pub fn subtracting_is_reversible(start: Composition, change: Composition) -> Bool {
  claim result

  changed = start.subtract(change) catch _ { return true }
  restored = changed.add(change) catch _ { return false }
  restored.has_same_shares(start)
}

// There are valid shares at every point between two values that have the same parts.
pub fn interpolating_stays_in_range(start: Composition, end: Composition, fraction: F64) -> Bool {
  require 0.0 <= fraction <= 1.0

  claim result

  _ = start.interpolate(end, fraction) catch problem { return problem is :unmatched_part(_) }
  true
}

// Any part but the last can be dropped, and that leaves the ratio of any other two as it was.
pub fn dropping_keeps_ratios(whole: Composition, dropped: Str, a: Str, b: Str) -> Bool {
  require a != dropped, b != dropped

  claim result

  _ = whole.share(dropped) catch _ { return true }
  before = whole.ratio(a, b) catch _ { return true }
  rest = whole.drop(dropped) catch _ { return false }
  after = rest.ratio(a, b) catch _ { return false }
  after.bits() == before.bits()
}
