// The jobs whose time and memory are both measured.

import composition { Composition, Problem, mean, weighted_mean }
import random
import ./samples { has_records, sample_set }

pub fn moving_means() -> List<Composition> {
  hours = sample_set("hour", 8760)
  List.filled_by(8041, at => mean(hours[at..at + 720]))
}

// Each would need over 100 MB if its values kept something from every step.
pub type Loop = round_and_round | round_by_weighted_means | averaging_resamples | many_side_by_side

pub fn Loop.is_right(self) -> Bool fails Problem {
  others = sample_set("other", 100)
  var whole = sample_set("own", 1)[0], rng = random.new(1)
  match self {
    :round_and_round => {
      for at in 0..1_000_000 { whole = whole.interpolate(others[at % 100], 0.1) }
    }

    :round_by_weighted_means => {
      for at in 0..1_000_000 {
        whole = weighted_mean([(9.0, whole), (1.0, others[at % 100])])
      }
    }

    :averaging_resamples => {
      for _ in 0..100_000 {
        whole = whole.interpolate(mean(List.filled_by(100, _ => others[rng.below(100)])), 0.1)
      }
    }

    :many_side_by_side => {
      targets = [mean(others[..50]), mean(others[50..])]
      var wholes = List.filled(1000, whole)
      for at in 0..1000 {
        wholes = wholes.map(each => each.interpolate(targets[at % 2], 0.1))
      }

      whole = mean(wholes)
    }
  }

  has_records(whole, 101)
}
