// Guards that whole jobs with declared zeros take seconds at most, in the optimized build that
// test/speed.sh makes. Each job's limit covers making its samples and listing its last result's
// records.

import composition { Composition, Problem, mean, weighted_mean }
import random
import ../test/support/jobs { Loop, moving_means }
import ../test/support/samples { Summary, has_records, mean_of_set, sample_set }
import ../test/support/timing { check_time }

fn time_job(what: Str, limit: Duration, is_right: fn() -> Bool fails Problem) {
  took = check_time(what, limit, tries: 3, is_right: is_right)
  Console.print("{what}: {took / 1000} ms, of {limit.ms()}")
}

fn means_of_sets(name: Str, count: Size, size: Size) -> List<Composition> {
  List.filled_by(count, at => mean_of_set("{name} {at}", size))
}

fn summaries_of_means(summary: Summary, count: Size) -> Bool fails Problem {
  means = means_of_sets("region", count, 100_000 / count)
  var last = means[0]
  for call in 0..1000 {
    last = summary.of_numbered(means, at => 1 + (at * 7 + call) % 13)
  }

  has_records(last, 100_000)
}

fn three_means_of_means() -> Bool fails Problem {
  wholes = ["x", "y", "z"].map(name => mean(means_of_sets(name, 24, 500)))
  var last = wholes[0]
  for call in 0..1000 {
    last = wholes[0].interpolate(wholes[1], F64(call) / 1000.0).add(wholes[2])
  }

  has_records(last, 36_000)
}

fn running_average(samples: [Composition]) -> Composition {
  var average = samples[0]
  for at in 1..samples.size {
    average = weighted_mean([(F64(at), average), (1.0, samples[at])])
  }

  average
}

fn two_running_averages(size: Size) -> Bool fails Problem {
  one = mean([running_average(sample_set("one", size))])
  other = mean([running_average(sample_set("other", size))])
  var last = one
  for sample in sample_set("own", 10_000) { last = sample.subtract(one).add(other) }
  has_records(last, 2 * size + 1)
}

fn bootstrap() -> Bool fails Problem {
  samples = sample_set("own", 10_000)
  var rng = random.new(1), drawn = List<Int>(), last = samples[0]
  for _ in 0..1000 {
    drawn = List.filled_by(samples.size, _ => rng.below(samples.size))
    last = mean(drawn.map(at => samples[at]))
  }

  has_records(last, Set.of(drawn).size)
}

fn main() {
  for summary in Summary.all {
    for count in [25, 50, 200] {
      time_job("{summary.name} of {count} means", 5s, () => summaries_of_means(summary, count))
    }
  }

  time_job("three means of means", 5s, () => three_means_of_means())
  time_job("running averages of 30,000", 5s, () => two_running_averages(30_000))
  time_job("running averages of 6,000", 5s, () => two_running_averages(6000))
  time_job("a bootstrap", 5s, () => bootstrap())
  time_job("moving means", 2s, () => has_records(moving_means()[8040], 720))
  for job in Loop.all { time_job(job.name, 5s, () => job.is_right()) }
}
