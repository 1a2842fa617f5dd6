// Free coordinates, each of which contrasts two groups of parts.

part of composition

// Its coordinate is positive when the numerator's parts are the larger, by their geometric mean.
pub data Contrast { numerator: List<Text>, denominator: List<Text> }

// Converts n shares to n - 1 numbers that can vary freely, and back. Adding, scaling and distance
// are the ordinary ones in those numbers, so any statistical method can be used on them.
pub type Basis { parts: Parts, tree: Partition }
  claim @tree.part_count == @parts.size()

// The values may be changed or replaced. The records of replaced zeros travel with them.
pub type Coordinates { pub values: List<F64>, history: History }

pub fn Coordinates.new(values: [F64]) -> Coordinates {
  Coordinates { values, history: History.empty() }
}

// The zeros that were replaced in the shares that these coordinates came from.
pub fn Coordinates.replacements(self) -> List<Replacement> {
  claim identical(result, @history.records())

  @history.records()
}

// The first coordinates are the chosen contrasts, in the order given, and others are added to make
// up n - 1. Any two contrasts have to have no part in common, or else one has to lie within a
// single group of the other.
pub fn Basis.new(names: [Str], chosen: [Contrast] = []) -> Basis fails Problem {
  whole = Parts(names)
  var groups = List<Groups>()
  for index, contrast in chosen {
    if contrast.numerator.is_empty() or contrast.denominator.is_empty() { fail :empty_group(index) }
    _ = Parts(contrast.numerator + contrast.denominator)  // This refuses a part that's named twice.
    groups.push(Groups {
      numerator: contrast.numerator.map(name => whole.position(name)),
      denominator: contrast.denominator.map(name => whole.position(name)),
    })
  }

  Basis { parts: whole, tree: Partition(whole.size(), groups) }
}

// What each coordinate contrasts, including those that were added.
pub fn Basis.contrasts(self) -> List<Contrast> {
  @tree.groups().map(groups => Contrast {
    numerator: groups.numerator.map(at => Text(@parts.name_at(at))),
    denominator: groups.denominator.map(at => Text(@parts.name_at(at))),
  })
}

pub fn Basis.coordinates(self, whole: Composition) -> Coordinates fails Problem {
  claim succeeds
    == (@parts.size() == whole.parts.size() and whole.parts.names.has_all(@parts.names))
  claim if succeeds {
    identical(result.values, @tree.balances(whole.logs_by_name(@parts)))
  }

  claim if succeeds { identical(result.history, whole.history) }

  Coordinates { values: @tree.balances(whole.logs_for(@parts)), history: whole.history }
}

// The shares that have these coordinates, with their parts in the order of the basis.
pub fn Basis.composition(self, coordinates: Coordinates) -> Composition fails Problem {
  claim if succeeds { identical(result.parts, @parts) }
  claim if succeeds { identical(result.history, coordinates.history) }

  expected = @parts.size() - 1
  if coordinates.values.size != expected { fail :wrong_coordinate_count(expected) }
  if coordinates.values.any(value => not value.is_finite()) { fail :not_finite }
  logs = @tree.logs(coordinates.values)
  Composition { parts: @parts, ratios: Ratios.from_floats(logs), history: coordinates.history }
}
