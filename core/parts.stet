// The names of a whole's parts, in order.

import ./problem { Problem }

// The set is frozen so that every result shares it with its operands, and no name is copied.
pub type Parts { pub readonly names: Frozen<Set<Text>> }
  claim @names.size > 0

pub spec fn are_valid_names(names: [Str]) -> Bool {
  names.size > 0 and every i in 0..names.size {
    every j in 0..i { names[i] != names[j] }
  }
}

pub fn Parts.new(names: [Str]) -> Parts fails Problem {
  claim succeeds == are_valid_names(names)
  claim if succeeds {
    result.size() == names.size and every at, name in names { result.name_at(at) == name }
  }

  if names.is_empty() { fail :no_parts }
  var unique = Set<Text>()
  for name in names {
    if not unique.add(name) { fail :repeated_part(name) }
  }

  Parts { names: Frozen.of(unique) }
}

pub fn Parts.size(self) -> Size { @names.size }

pub fn Parts.name_at(self, position: Int) -> Str { @names.key_at(position) }

pub fn Parts.listed(self) -> List<Str> {
  claim result.size == @size() and every at, name in result { name == @name_at(at) }

  List.filled_by(@size(), at => @name_at(at))
}

// Pairs each name with the number in its position.
pub fn Parts.paired_with<Number: Plain>(self, numbers: [Number]) -> List<(Text, Number)> {
  require numbers.size == @size()

  claim result.size == @size() and every at, (name, _) in result { name == @name_at(at) }
  claim identical(result.map(((_, number)) => number), numbers)

  List.filled_by(numbers.size, at => (Text(@name_at(at)), numbers[at]))
}

pub fn Parts.position(self, name: Str) -> Size fails Problem {
  @names.position(name) else fail :unknown_part(name)
}

// Returns where each of these parts is in `other`, which has to have the same names in any order.
pub fn Parts.positions_in(self, other: Parts) -> List<Size> fails Problem {
  claim succeeds == (@size() == other.size() and other.names.has_all(@names))
  claim if succeeds {
    result.size == @size() and every at, position in result {
      position < other.size() and other.name_at(position) == @name_at(at)
    }
  }

  if other.size() > @size() {
    extra = other.names.keys().first_where(name => not @names.has(name))
    fail :unmatched_part(extra else panic("the larger set has a name of its own"))
  }

  var positions = List<Size>()
  for name in @names.value {
    positions.push(other.names.position(name) else fail :unmatched_part(name))
  }

  positions
}
