// Applies each kind of summary to each of many samples, in each way, and then summarizes the
// results. Every sample had a zero, so every summary has many records. None of this should cost
// much more for that, and a case that paid for all the records on each call would need gigabytes.

import composition { Composition, Problem, Trend, mean, weighted_mean }
import tasks

const count = 10_000

type Summary =
  | plain_mean
  | weighted
  | forecast
  | mean_of_20_means
  | mean_of_50_means
  | running_average

type Use = change_from_one | move_between_two | shrink_toward_two | compare_two

fn group(name: Str) -> List<Composition> {
  List.filled_by(count, at => {
    amounts = [("a", 1.0), ("b", 1.0 + F64(at) / F64(count)), ("c", 0.0)]
    Composition.replacing_zeros(amounts, :amount(0.5), sample: "{name} {at}")
  })
}

fn numbered(samples: [Composition]) -> List<(F64, Composition)> {
  List.filled_by(samples.size, at => (F64(at + 1), samples[at]))
}

fn running_averages(samples: [Composition]) -> List<Composition> {
  var averages = List.filled(1, samples[0])
  for at, sample in samples { averages.push(averages[at].interpolate(sample, 0.1)) }
  averages
}

fn Summary.of(self, samples: [Composition]) -> Composition {
  match self {
    :plain_mean => mean(samples)
    :weighted => weighted_mean(numbered(samples))
    :forecast => Trend.fit(numbered(samples)).at(0.0)
    :mean_of_20_means => mean(samples.chunks(count / 20).map(chunk => mean(chunk)))
    :mean_of_50_means => mean(samples.chunks(count / 50).map(chunk => mean(chunk)))

    // A running average has to go through `mean` to be as cheap to use as the others.
    :running_average => mean([running_averages(samples)[samples.size]])
  }
}

fn Use.apply(self, sample: Composition, one: Composition, other: Composition) -> Composition {
  match self {
    :change_from_one => sample.subtract(one)
    :move_between_two => sample.subtract(one).add(other)
    :shrink_toward_two => weighted_mean([(8.0, sample), (1.0, one), (1.0, other)])
    :compare_two => one.interpolate(other, sample.share("a")).add(sample)
  }
}

fn has_every_record(summary: Summary, use: Use) -> Bool fails Problem {
  (one, other) = (summary.of(group("one")), summary.of(group("other")))
  results = group("own").map(sample => use.apply(sample, one, other))
  expected = if use is :change_from_one { 2 * count } else { 3 * count }
  [mean(results), running_averages(results)[count]].all(
    whole => whole.replacements().size == expected
  )
}

fn main() {
  limits = tasks.Limits { cpu: :total(20s), memory: 256 << 20 }
  var failures = 0
  for summary in Summary.all {
    for use in Use.all {
      verdict = (if tasks.isolated(limits, f: () => has_every_record(summary, use)) {
        "ok"
      } else {
        "wrong records"
      }) catch tasks.StopReport(report) {
        "{report}"
      }

      Console.print("{summary.name}, {use.name}: {verdict}")
      if verdict != "ok" { failures += 1 }
    }
  }

  if failures > 0 { panic("{failures} cases failed") }
}
