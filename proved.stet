// Laws that span several calls. This file is only here for its proofs, and can't be imported.

import ./composition { Composition }

// A change that could be added can always be taken back, and that gives exactly the first shares.
pub fn adding_is_reversible(start: Composition, change: Composition) -> Bool {
  claim result

  changed = start.add(change) catch _ { return true }
  restored = changed.subtract(change) catch _ { return false }
  restored.has_same_shares(start)
}

pub fn subtracting_is_reversible(start: Composition, change: Composition) -> Bool {
  claim result

  changed = start.subtract(change) catch _ { return true }
  restored = changed.add(change) catch _ { return false }
  restored.has_same_shares(start)
}
