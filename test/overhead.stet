// Makes each kind of summary, of few samples and of many, with zeros declared and then with their
// replacements typed in. Declaring them should make it take only a few times as long.

import composition { Composition, Trend, mean, weighted_mean }
import random
import ./jobs { cpu_micros }

const count = 10_000

// Most take about twice as long. The rest is room for a busy machine.
const most_overhead = 6.0

type Summary = plain_mean | weighted | trend
type Input = samples | changes_from_a_mean

fn Input.made_with(self, zero: F64) -> List<Composition> {
  samples = List.filled_by(count, at => {
    amounts = [("a", 1.0), ("b", 1.0 + F64(at % 97)), ("c", zero)]
    Composition.replacing_zeros(amounts, :amount(0.5), sample: "day {at}")
  })

  baseline = mean(samples.chunks(count / 20).map(chunk => mean(chunk)))
  match self {
    :samples => samples
    :changes_from_a_mean => samples.map(sample => sample.subtract(baseline))
  }
}

fn Summary.of(self, wholes: [Composition]) -> Composition {
  match self {
    :plain_mean => mean(wholes)
    :weighted => weighted_mean(numbered(wholes))
    :trend => Trend.fit(numbered(wholes)).at(F64(wholes.size) / 2.0)
  }
}

fn numbered(wholes: [Composition]) -> List<(F64, Composition)> {
  List.filled_by(wholes.size, at => (F64(at + 1), wholes[at]))
}

// Times summaries of `size` values that are drawn with repeats.
fn micros_for(summary: Summary, size: Size, wholes: [Composition]) -> Int {
  var rng = random.new(1)
  start = cpu_micros()
  for _ in 0..4 * count / size {
    whole = summary.of(List.filled_by(size, _ => wholes[rng.below(wholes.size)]))
    if not whole.has("a") { panic("a summary has its samples' parts") }
  }

  cpu_micros() - start
}

fn main() {
  var failures = 0
  for input in Input.all {
    (declared, typed) = (input.made_with(0.0), input.made_with(0.5))
    for summary in Summary.all {
      for size in [2, 10, 30, 100, 1000, count] {
        // The best of several tries is the one that other programs disturbed least.
        var with_zeros = Int.max_value(), without = Int.max_value()
        for _ in 0..5 {
          with_zeros = min(with_zeros, micros_for(summary, size, declared))
          without = min(without, micros_for(summary, size, typed))
        }

        overhead = F64(with_zeros) / F64(without)
        Console.print("{summary.name} of {size} {input.name}: {overhead.to_fixed(1)} times as long")
        if overhead > most_overhead { failures += 1 }
      }
    }
  }

  if failures > 0 { panic("{failures} cases failed") }
}
