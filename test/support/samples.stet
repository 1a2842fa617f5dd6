// The samples that the scripts measure, and the ways to summarize them and to use a summary.

import composition { Composition, Trend, mean, weighted_mean }

// It has one record, unless `c` is given an amount.
pub fn sample(name: Str, at: Int, c: F64 = 0.0) -> Composition {
  amounts = [("a", 1.0), ("b", 1.0 + F64(at % 97)), ("c", c)]
  Composition.replacing_zeros(amounts, :amount(0.5), sample: "{name} {at}")
}

pub fn sample_set(name: Str, count: Size, c: F64 = 0.0) -> List<Composition> {
  List.filled_by(count, at => sample(name, at, c))
}

pub fn mean_of_set(name: Str, size: Size) -> Composition { mean(sample_set(name, size)) }

pub fn means_of_chunks(samples: [Composition], count: Size) -> List<Composition> {
  samples.chunks(samples.size / count).map(chunk => mean(chunk))
}

pub fn has_records(whole: Composition, count: Int) -> Bool { whole.replacements().size == count }

pub type Summary = plain_mean | weighted | trend

pub fn Summary.of(self, wholes: [Composition]) -> Composition { @of_numbered(wholes, at => at + 1) }

// `number_of` gives the weight or the time for each position.
pub fn Summary.of_numbered(self, wholes: [Composition], number_of: fn(Int) -> Int) -> Composition {
  if self is :plain_mean { return mean(wholes) }
  numbered = List.filled_by(wholes.size, at => (F64(number_of(at)), wholes[at]))
  if self is :weighted { weighted_mean(numbered) } else { Trend.fit(numbered).at(0.0) }
}

// What can be done with a sample of one's own and two summaries.
pub type Use = change_from_one | move_between | go_between | average_both | fit_to_both

pub fn Use.apply(self, own: Composition, one: Composition, other: Composition) -> Composition {
  match self {
    :change_from_one => own.subtract(one)
    :move_between => own.subtract(one).add(other)
    :go_between => one.interpolate(other, own.share("a")).add(own)
    :average_both => weighted_mean([(8.0, own), (1.0, one), (1.0, other)])
    :fit_to_both => Trend.fit([(0.0, one), (1.0, other), (2.0, own)]).at(1.0)
  }
}
