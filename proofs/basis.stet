// Lemmas for the claims in basis.stet.

part of composition

spec fn are_positions_of(positions: [Size], names: [Text], whole: Parts) -> Bool {
  positions.size == names.size and every at, position in positions {
    position < whole.size() and whole.name_at(position) == names[at]
  }
}

spec fn locates(indexed: IndexedContrast, contrast: Contrast, whole: Parts) -> Bool {
  are_positions_of(indexed.numerator, contrast.numerator, whole)
    and are_positions_of(indexed.denominator, contrast.denominator, whole)
}

proof fn positions_nest_as_names_do(
  a: IndexedContrast,
  b: IndexedContrast,
  one: Contrast,
  other: Contrast,
  whole: Parts,
) {
  require locates(a, one, whole), locates(b, other, whole)

  claim a.is_clear_of(b) == one.is_clear_of(other)
}
