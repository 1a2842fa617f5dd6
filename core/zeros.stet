// Reads amounts, and replaces their zeros as a policy says.

import math
import ./history { Replacement, Unit }
import ./problem { Problem }
import ./ratios { Ratios, log_of_ratio }

// What a zero stands for. No policy changes the ratios among the parts that aren't zero.
pub type ZeroPolicy =
  | refuse
  // Each zero becomes this amount, in the sample's own unit.
  | amount(F64)
  // The same with an amount for each part, such as its detection limit. Other zeros are refused.
  | amount_by_part(Map<Text, F64>)
  // Each zero becomes this share of the whole, and the other parts shrink to make room.
  | share(F64)

// Whether there's one record for each zero and for nothing else, with what the policy declares.
pub spec fn are_records_of(
  records: [Replacement],
  amounts: [(Str, F64)],
  policy: ZeroPolicy,
  sample: Str,
) -> Bool {
  zeros = amounts.filter(((_, amount)) => amount == 0.0)
  records.size == zeros.size and every at, record in records {
    record.sample == sample
      and record.part == zeros[at].0
      and identical(policy.substitute(record.part), some((record.unit, record.value)))
  }
}

// Checks the amounts, and returns a record for each zero among them.
pub fn replacements_for(amounts: [(Str, F64)], policy: ZeroPolicy, sample: Str) -> List<Replacement>
    fails Problem {
  claim if succeeds { are_records_of(result, amounts, policy, sample) }

  if not policy.is_valid() { fail :bad_policy }
  var records = List<Replacement>()
  for (part, amount) in amounts {
    if not (amount >= 0.0 and amount.is_finite()) { fail :bad_amount(part) }
    if amount == 0.0 {
      (unit, value) = policy.substitute(part) else fail :zero_amount(part)
      records.push(Replacement { sample, part, unit, value })
    }
  }

  records
}

// Returns the ratios among amounts that `replacements_for` has accepted. A zero's value is read
// from its record, so what's recorded is what's used.
pub fn ratios_of(amounts: [(Str, F64)], records: [Replacement]) -> Ratios fails Problem {
  claim if succeeds { result.logs.size == amounts.size }

  var largest = 0.0
  for (_, amount) in amounts { largest = max(largest, amount) }
  if largest == 0.0 { fail :all_zero }

  var by_part = Map<Text, Replacement>(), reserved = math.ExactSum.new()
  for record in records {
    by_part[record.part] = record
    if record.unit is :share { reserved.add(record.value) }
  }

  room = 1.0 - reserved.value()
  if not (room > 0.0) { fail :no_room }
  measured = math.exact_sum(amounts.map(((_, amount)) => amount / largest))
  log_of_whole = log_of_ratio(measured, room)

  Ratios.rescaled(amounts.map(((part, amount)) => {
    if amount > 0.0 { return log_of_ratio(amount, largest) }
    record = by_part.get(part) else panic("each zero has a record")
    match record.unit {
      :amount => log_of_ratio(record.value, largest)
      :share => log_of_ratio(record.value, 1.0) + log_of_whole
    }
  }))
}

pub fn ZeroPolicy.substitute(self, part: Str) -> (Unit, F64)? {
  match self {
    :refuse => none
    :amount(amount) => (:amount, amount)
    :amount_by_part(amounts) => (:amount, try amounts.get(part))
    :share(share) => (:share, share)
  }
}

// A bad policy is refused even for a sample with no zeros, so that it's noticed at once.
fn ZeroPolicy.is_valid(self) -> Bool {
  match self {
    :refuse => true
    :amount(amount) => is_positive(amount)
    :amount_by_part(amounts) => amounts.all((_, amount) => is_positive(amount))
    :share(share) => 0.0 < share < 1.0
  }
}

fn is_positive(amount: F64) -> Bool { amount > 0.0 and amount.is_finite() }
