// Free coordinates, each of which contrasts two groups of parts.

part of composition

// Its coordinate is positive when the numerator's parts are the larger, by their geometric mean.
pub data Contrast { numerator: List<Text>, denominator: List<Text> }

// Converts n shares to n - 1 numbers that can vary freely, and back. Adding, scaling and distance
// are the ordinary ones in those numbers, so any statistical method can be used on them.
pub type Basis { parts: Parts, tree: Partition, outline: Frozen<Outline> }
  claim @tree.part_count == @parts.size() and @tree.coordinate_count() == @parts.size() - 1
  claim @tree.is_complete() and @tree.has_outline(@parts, @outline.value)

// The values may be changed or replaced. They keep the records of replaced zeros, and the outline
// of the basis that made them.
pub type Coordinates { pub values: List<F64>, history: History, maker: Frozen<Outline>? }

// These have no records, and belong to no basis, so any of the right size converts them.
pub fn Coordinates.new(values: [F64]) -> Coordinates {
  claim result.maker is none

  Coordinates { values, history: History.empty(), maker: none }
}

// The zeros that were replaced in the shares that these coordinates came from.
pub fn Coordinates.replacements(self) -> List<Replacement> {
  claim identical(result, @history.records())

  @history.records()
}

// The first coordinates are the chosen contrasts, in the order given, and others are added to make
// up n - 1. Any two contrasts have to have no part in common, or else one has to lie within a
// single group of the other.
pub fn Basis.new(names: [Str], chosen: [Contrast] = []) -> Basis fails Problem {
  claim succeeds
    == (parts.are_valid_names(names)
      and chosen.all(contrast => contrast.is_among(names))
      and fit_together(chosen))
  claim if succeeds {
    result.parts.size() == names.size
      and every at, name in names { result.parts.name_at(at) == name }
  }

  whole = Parts(names)
  var indexed = List<IndexedContrast>()
  for index, contrast in chosen {
    invariant indexed.size == index and every at, done in indexed {
      chosen[at].is_among(names)
        and done.is_valid(whole.size())
        and locates(done, chosen[at], whole)
    }

    if contrast.numerator.is_empty() or contrast.denominator.is_empty() { fail :empty_group(index) }
    _ = Parts(contrast.numerator + contrast.denominator)  // This refuses a part that's named twice.
    indexed.push(IndexedContrast {
      numerator: contrast.numerator.map(name => whole.position(name)),
      denominator: contrast.denominator.map(name => whole.position(name)),
    })
  }

  prove every i, a in indexed {
    every j, b in indexed { a.is_clear_of(b) == chosen[i].is_clear_of(chosen[j]) }
  } by {
    positions_nest_as_names_do(a, b, chosen[i], chosen[j], whole)
  }

  tree = Partition(whole.size(), indexed)
  outline = Frozen.of(tree.outline(whole))
  Basis { parts: whole, tree, outline }
}

// What each coordinate contrasts, including those that were added.
pub fn Basis.contrasts(self) -> List<Contrast> {
  claim result.size == @parts.size() - 1
  claim every at, contrast in result {
    every name: Text {
      contrast.numerator.has(name) == @tree.has_name(@parts, @tree.numerator_of(at), name)
        and contrast.denominator.has(name) == @tree.has_name(@parts, @tree.denominator_of(at), name)
    }
  }

  @tree.contrasts().map(indexed => Contrast {
    numerator: indexed.numerator.map(at => Text(@parts.name_at(at))),
    denominator: indexed.denominator.map(at => Text(@parts.name_at(at))),
  })
}

pub fn Basis.coordinates(self, whole: Composition) -> Coordinates fails Problem {
  claim succeeds
    == (@parts.size() == whole.parts.size() and whole.parts.names.has_all(@parts.names))
  claim if succeeds {
    identical(result.values, @tree.balances(whole.logs_by_name(@parts)))
  }

  claim if succeeds { result.values.size == whole.parts.size() - 1 }
  claim if succeeds {
    identical(result.history, whole.history) and result.is_from(self)
  }

  Coordinates {
    values: @tree.balances(whole.logs_for(@parts)),
    history: whole.history,
    maker: @outline,
  }
}

// The shares that have these coordinates, with their parts in the order of the basis. If a basis
// made them, this one has to have the same parts and the same `contrasts()`.
pub fn Basis.composition(self, coordinates: Coordinates) -> Composition fails Problem {
  claim (fails :wrong_coordinate_count(_)) == (coordinates.values.size != @parts.size() - 1)
  claim every maker: Basis {
    if coordinates.is_from(maker) and coordinates.values.size == @parts.size() - 1 {
      (fails :another_basis) == not @named().is_same_as(maker.named())
    }
  }

  claim if coordinates.maker is none { never (fails :another_basis) }
  claim if succeeds { identical(result.parts, @parts) }
  claim if succeeds { identical(result.history, coordinates.history) }

  prove every maker: Basis {
    (maker.outline == @outline) == @named().is_same_as(maker.named())
  } by {
    partition.outlines_tell_trees_apart(@named(), maker.named())
  }

  expected = @parts.size() - 1
  if coordinates.values.size != expected { fail :wrong_coordinate_count(expected) }
  if coordinates.maker is some(maker) and maker != @outline { fail :another_basis }
  if coordinates.values.any(value => not value.is_finite()) { fail :not_finite }
  logs = @tree.logs(coordinates.values)
  Composition { parts: @parts, ratios: Ratios.from_floats(logs), history: coordinates.history }
}

spec fn Coordinates.is_from(self, basis: Basis) -> Bool {
  @maker is some(outline) and outline == basis.outline
}

spec fn Basis.named(self) -> partition.Named {
  partition.Named { tree: @tree, parts: @parts, outline: @outline.value }
}

pub spec fn Basis.has_same_parts(self, other: Basis) -> Bool {
  every name: Text { @parts.names.has(name) == other.parts.names.has(name) }
}

// Whether each has the other's numerators and denominators, whatever the order within a group.
pub spec fn are_same_contrasts(contrasts: [Contrast], others: [Contrast]) -> Bool {
  contrasts.size == others.size and every at, contrast in contrasts {
    every name: Text {
      contrast.numerator.has(name) == others[at].numerator.has(name)
        and contrast.denominator.has(name) == others[at].denominator.has(name)
    }
  }
}

spec fn Contrast.names(self) -> [Text] { @numerator + @denominator }

// Whether neither group is empty, and each part is one of these and is only named once.
spec fn Contrast.is_among(self, names: [Str]) -> Bool {
  @numerator.size > 0
    and @denominator.size > 0
    and @names().all_distinct(name => name)
    and @names().all(name => names.has(name))
}

// Whether this contrast lies within a single group of the other, or has no part in common with it.
spec fn Contrast.is_clear_of(self, other: Contrast) -> Bool {
  @names().all(name => other.numerator.has(name))
    or @names().all(name => other.denominator.has(name))
    or @names().all(name => not other.names().has(name))
}

spec fn fit_together(chosen: [Contrast]) -> Bool {
  every i, a in chosen {
    every j, b in chosen { i == j or a.is_clear_of(b) or b.is_clear_of(a) }
  }
}
