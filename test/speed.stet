// Declaring zeros mustn't make a job slow or large. Each job here has a limit on its time and its
// memory, which covers making its samples and listing its last result's records.

import composition { Composition, Problem, mean }
import random
import tasks

// Returns whether the job kept to its limits, and had the right answer.
fn passes(
  what: Str,
  cpu: Duration,
  megabytes: Size,
  is_right: concurrent fn() -> Bool fails Problem,
) -> Bool {
  limits = tasks.Limits { cpu: :total(cpu), memory: megabytes * 1_000_000 }
  start = Clock.monotonic()
  has_passed = tasks.isolated(limits, f: () => is_right()) catch tasks.StopReport(report) {
    Console.print("{what}: {report}")
    return false
  }

  took = (Clock.monotonic() - start).ms()
  Console.print("{what}: {if has_passed { "{took} ms" } else { "wrong answer" }}")
  has_passed
}

fn sample_set(name: Str, count: Size) -> List<Composition> {
  List.filled_by(count, at => {
    amounts = [("a", 1.0), ("b", 1.0 + F64(at % 97)), ("c", 0.0)]
    Composition.replacing_zeros(amounts, :amount(0.5), sample: "{name} {at}")
  })
}

fn lists(whole: Composition, count: Int) -> Bool { whole.replacements().size == count }

fn bootstrap() -> Bool fails Problem {
  samples = sample_set("own", 10_000)
  var rng = random.new(1), drawn = List<Int>(), last = samples[0]
  for _ in 0..1000 {
    drawn = List.filled_by(samples.size, _ => rng.below(samples.size))
    last = mean(drawn.map(at => samples[at]))
  }

  lists(last, Set.of(drawn).size)
}

fn moving_means() -> List<Composition> {
  hours = sample_set("hour", 8760)
  List.filled_by(8041, at => mean(hours[at..at + 720]))
}

fn round_and_round() -> Bool fails Problem {
  others = sample_set("other", 100)
  var whole = sample_set("own", 1)[0]
  for at in 0..1_000_000 { whole = whole.interpolate(others[at % 100], 0.1) }
  lists(whole, 101)
}

fn making_means() -> List<Bool> {
  [
    passes("a bootstrap", 5s, 50, () => bootstrap()),
    passes("moving means", 2s, 200, () => lists(moving_means()[8040], 720)),
    passes("listing each moving mean", 20s, 200, () => moving_means().all(one => lists(one, 720))),
    passes("round and round 100 samples", 5s, 50, () => round_and_round()),
  ]
}

fn main() {
  failures = making_means().count(has_passed => not has_passed)
  if failures > 0 { panic("{failures} jobs failed") }
}
