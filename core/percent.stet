// Prints tenths of a percent.

// Returns text such as "rent 66.7%, food 33.3%".
pub fn listed(tenths: [(Text, Int)]) -> Text {
  require every (_, count) in tenths { count >= 0 }

  claim if tenths.map(((name, count)) => entry(name, count)) returns entries {
    result == entries.join(", ")
  }

  tenths.map(((name, count)) => entry(name, count)).join(", ")
}

fn entry(name: Str, tenths: Int) -> Text {
  require tenths >= 0

  claim result.starts_with(name + " ") and tenths_in(result.bytes[name.size + 1..]) == tenths

  "{name} {tenths / 10}.{tenths % 10}%"
}

// What a reader takes a figure such as "66.7%" for.
pub spec fn tenths_in(figure: [u8]) -> Int? {
  point = figure.size - 3
  if point < 1 or figure[point] != '.' or figure[point + 2] != '%' { return none }
  (try parsed_int(figure[..point])) * 10 + (try parsed_int(figure[point + 1..point + 2]))
}
