// Makes shares from amounts.

part of composition

// Turns amounts in any unit into shares, as in `Composition([("rent", 900.0), ("food", 300.0)])`.
// A zero is refused, since it has no ratio to the other parts.
pub fn Composition.new(amounts: [(Str, F64)]) -> Composition fails Problem {
  claim if amounts.any(((_, amount)) => not (amount > 0.0 and amount.is_finite())) { fails }
  claim if succeeds {
    result.replacements().is_empty() and result.records_due().is_empty()
  }

  Composition.replacing_zeros(amounts, :refuse, sample: "")
}

// The same, but replaces zeros as the policy says. Each replacement is recorded under `sample`,
// which says where the amounts came from.
pub fn Composition.replacing_zeros(
  amounts: [(Str, F64)],
  policy: ZeroPolicy,
  sample: Str,
) -> Composition fails Problem {
  claim if succeeds {
    zeros.are_records_of(result.replacements(), amounts, policy, sample)
      and identical(result.records_due(), result.replacements())
  }

  parts = Parts(amounts.map(((name, _)) => name))
  records = zeros.replacements_for(amounts, policy, sample)
  Composition {
    parts,
    ratios: zeros.ratios_of(amounts, records),
    history: History.of_sample(amounts, records),
  }
}

// Equal shares. Adding them to another value changes nothing.
pub fn Composition.even(names: [Str]) -> Composition fails Problem {
  claim if succeeds {
    result.replacements().is_empty() and result.records_due().is_empty()
  }

  parts = Parts(names)
  logs = List.filled(names.size, i128(0))
  Composition { parts, ratios: Ratios.rescaled(logs), history: History.empty() }
}
