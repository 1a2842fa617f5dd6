// Declaring zeros mustn't make a job slow or large. Each job here has a limit on its time and its
// memory, which covers making its samples and listing its last result's records.

import composition { Composition, Problem, Trend, mean, weighted_mean }
import random
import tasks

// Returns whether the job kept to its limits, and had the right answer.
fn passes(
  what: Str,
  cpu: Duration,
  megabytes: Size,
  is_right: concurrent fn() -> Bool fails Problem,
) -> Bool {
  limits = tasks.Limits { cpu: :total(cpu), memory: megabytes * 1_000_000 }
  start = Clock.monotonic()
  has_passed = tasks.isolated(limits, f: () => is_right()) catch tasks.StopReport(report) {
    Console.print("{what}: {report}")
    return false
  }

  took = (Clock.monotonic() - start).ms()
  Console.print("{what}: {if has_passed { "{took} ms" } else { "wrong answer" }}")
  has_passed
}

fn sample_set(name: Str, count: Size) -> List<Composition> {
  List.filled_by(count, at => {
    amounts = [("a", 1.0), ("b", 1.0 + F64(at % 97)), ("c", 0.0)]
    Composition.replacing_zeros(amounts, :amount(0.5), sample: "{name} {at}")
  })
}

fn lists(whole: Composition, count: Int) -> Bool { whole.replacements().size == count }

fn means_of_sets(name: Str, count: Size, size: Size) -> List<Composition> {
  List.filled_by(count, at => mean(sample_set("{name} {at}", size)))
}

type Summary = weighted | plain_mean | trend

fn summaries_of_means(summary: Summary, count: Size) -> Bool fails Problem {
  means = means_of_sets("region", count, 100_000 / count)
  var last = means[0]
  for call in 0..1000 {
    numbered = List.filled_by(count, at => (1.0 + F64((at * 7 + call) % 13), means[at]))
    last = match summary {
      :weighted => weighted_mean(numbered)
      :plain_mean => mean(means)
      :trend => Trend.fit(numbered).at(0.0)
    }
  }

  lists(last, 100_000)
}

fn three_means_of_means() -> Bool fails Problem {
  wholes = ["x", "y", "z"].map(name => mean(means_of_sets(name, 24, 500)))
  var last = wholes[0]
  for call in 0..1000 {
    last = wholes[0].interpolate(wholes[1], F64(call) / 1000.0).add(wholes[2])
  }

  lists(last, 36_000)
}

fn running_average(samples: [Composition]) -> Composition {
  var average = samples[0]
  for at in 1..samples.size {
    average = weighted_mean([(F64(at), average), (1.0, samples[at])])
  }

  average
}

fn two_running_averages(size: Size) -> Bool fails Problem {
  one = mean([running_average(sample_set("one", size))])
  other = mean([running_average(sample_set("other", size))])
  var last = one
  for sample in sample_set("own", 10_000) { last = sample.subtract(one).add(other) }
  lists(last, 2 * size + 1)
}

fn using_means() -> List<Bool> {
  var verdicts = List<Bool>()
  for summary in Summary.all {
    for count in [25, 50, 200] {
      what = "{summary.name} of {count} means"
      verdicts.push(passes(what, 5s, 100, () => summaries_of_means(summary, count)))
    }
  }

  verdicts + [
    passes("three means of means", 5s, 50, () => three_means_of_means()),
    passes("running averages of 30,000", 5s, 50, () => two_running_averages(30_000)),
    passes("running averages of 6,000", 5s, 50, () => two_running_averages(6000)),
  ]
}

fn bootstrap() -> Bool fails Problem {
  samples = sample_set("own", 10_000)
  var rng = random.new(1), drawn = List<Int>(), last = samples[0]
  for _ in 0..1000 {
    drawn = List.filled_by(samples.size, _ => rng.below(samples.size))
    last = mean(drawn.map(at => samples[at]))
  }

  lists(last, Set.of(drawn).size)
}

fn moving_means() -> List<Composition> {
  hours = sample_set("hour", 8760)
  List.filled_by(8041, at => mean(hours[at..at + 720]))
}

fn round_and_round() -> Bool fails Problem {
  others = sample_set("other", 100)
  var whole = sample_set("own", 1)[0]
  for at in 0..1_000_000 { whole = whole.interpolate(others[at % 100], 0.1) }
  lists(whole, 101)
}

fn making_means() -> List<Bool> {
  [
    passes("a bootstrap", 5s, 50, () => bootstrap()),
    passes("moving means", 2s, 200, () => lists(moving_means()[8040], 720)),
    passes("listing each moving mean", 20s, 200, () => moving_means().all(one => lists(one, 720))),
    passes("round and round 100 samples", 5s, 50, () => round_and_round()),
  ]
}

fn main() {
  failures = (using_means() + making_means()).count(has_passed => not has_passed)
  if failures > 0 { panic("{failures} jobs failed") }
}
