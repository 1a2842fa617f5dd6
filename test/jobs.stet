// The samples and jobs that several scripts measure.

import composition { Composition, Problem, mean, weighted_mean }
import random
import runtime

pub fn cpu_micros() -> Int {
  runtime.read(:cpu_micros) else panic("a native program counts its time")
}

pub fn sample(name: Str, at: Int) -> Composition {
  amounts = [("a", 1.0), ("b", 1.0 + F64(at % 97)), ("c", 0.0)]
  Composition.replacing_zeros(amounts, :amount(0.5), sample: "{name} {at}")
}

pub fn sample_set(name: Str, count: Size) -> List<Composition> {
  List.filled_by(count, at => sample(name, at))
}

pub fn lists(whole: Composition, count: Int) -> Bool { whole.replacements().size == count }

pub fn moving_means() -> List<Composition> {
  hours = sample_set("hour", 8760)
  List.filled_by(8041, at => mean(hours[at..at + 720]))
}

// Each would need over 100 MB if its values kept something from every step.
pub type Loop = round_and_round | round_by_weighted_means | averaging_resamples | many_side_by_side

pub fn Loop.is_right(self) -> Bool fails Problem {
  others = sample_set("other", 100)
  var whole = sample_set("own", 1)[0], rng = random.new(1)
  match self {
    :round_and_round => {
      for at in 0..1_000_000 { whole = whole.interpolate(others[at % 100], 0.1) }
    }

    :round_by_weighted_means => {
      for at in 0..1_000_000 {
        whole = weighted_mean([(9.0, whole), (1.0, others[at % 100])])
      }
    }

    :averaging_resamples => {
      for _ in 0..100_000 {
        whole = whole.interpolate(mean(List.filled_by(100, _ => others[rng.below(100)])), 0.1)
      }
    }

    :many_side_by_side => {
      targets = [mean(others[..50]), mean(others[50..])]
      var wholes = List.filled(1000, whole)
      for at in 0..1000 {
        wholes = wholes.map(each => each.interpolate(targets[at % 2], 0.1))
      }

      whole = mean(wholes)
    }
  }

  lists(whole, 101)
}
