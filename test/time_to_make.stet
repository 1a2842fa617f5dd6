// Guards that declaring zeros makes a mean or a trend take only a few times as long to make.
//
// It makes each kind of summary, of few samples and of many, with zeros declared and then with
// their replacements typed in.

import composition { Composition, mean }
import random
import ./support/samples { Summary, means_of_chunks, sample_set }
import ./support/timing { micros_for }

const count = 10_000

// Most take about twice as long. The rest is room for a busy machine.
const most_overhead = 6.0

type Input = samples | changes_from_a_mean

fn Input.made_with(self, c: F64) -> List<Composition> {
  samples = sample_set("day", count, c)
  baseline = mean(means_of_chunks(samples, 20))
  match self {
    :samples => samples
    :changes_from_a_mean => samples.map(sample => sample.subtract(baseline))
  }
}

// Times summaries of `size` values that are drawn with repeats.
fn micros_to_make(summary: Summary, size: Size, wholes: [Composition]) -> Int {
  var rng = random.new(1)
  micros_for(summary.name, () => {
    for _ in 0..4 * count / size {
      whole = summary.of(List.filled_by(size, _ => wholes[rng.below(wholes.size)]))
      if not whole.has("a") { return false }
    }

    true
  })
}

fn main() {
  var failures = 0
  for input in Input.all {
    (declared, typed) = (input.made_with(0.0), input.made_with(0.5))
    for summary in Summary.all {
      for size in [2, 10, 30, 100, 1000, count] {
        // The best of several tries is the one that other programs disturbed least.
        var with_zeros = Int.max_value(), without = Int.max_value()
        for _ in 0..5 {
          with_zeros = min(with_zeros, micros_to_make(summary, size, declared))
          without = min(without, micros_to_make(summary, size, typed))
        }

        overhead = F64(with_zeros) / F64(without)
        Console.print("{summary.name} of {size} {input.name}: {overhead.to_fixed(1)} times as long")
        if overhead > most_overhead { failures += 1 }
      }
    }
  }

  if failures > 0 { panic("{failures} cases failed") }
}
