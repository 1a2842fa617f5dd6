// Guards that using a mean or a trend takes no memory for each of its records, and loses none.
//
// It applies each kind of summary to each of many samples, in each way, and keeps the results. A
// case that paid for all the records on each call would need gigabytes.

import composition { Composition, Problem, mean }
import tasks
import ./support/isolation { check_within }
import ./support/samples { Summary, Use, has_records, means_of_chunks, sample_set }

const count = 10_000
const limits = tasks.Limits { cpu: :total(20s), memory: 256 << 20 }

// What a summary is made from.
type Source = samples | twenty_means | fifty_means | running_average

fn Source.values(self, name: Str) -> List<Composition> {
  samples = sample_set(name, count)
  match self {
    :samples => samples
    :twenty_means => means_of_chunks(samples, 20)
    :fifty_means => means_of_chunks(samples, 50)

    // A running average has to go through `mean` to be as cheap to use as the others.
    :running_average => [running_averages(samples)[count]]
  }
}

fn running_averages(samples: [Composition]) -> List<Composition> {
  var averages = List.filled(1, samples[0])
  for at, sample in samples { averages.push(averages[at].interpolate(sample, 0.1)) }
  averages
}

fn has_every_record(summary: Summary, source: Source, use: Use) -> Bool fails Problem {
  (one, other) = (summary.of(source.values("one")), summary.of(source.values("other")))
  results = sample_set("own", count).map(sample => use.apply(sample, one, other))
  expected = if use is :change_from_one { 2 * count } else { 3 * count }
  [mean(results), running_averages(results)[count]].all(whole => has_records(whole, expected))
}

const summaries: List<(Summary, Source)> = [
  (:plain_mean, :samples),
  (:weighted, :samples),
  (:trend, :samples),
  (:plain_mean, :twenty_means),
  (:plain_mean, :fifty_means),
  (:plain_mean, :running_average),
]

fn main() {
  for (summary, source) in summaries {
    for use in Use.all {
      what = "{use.name}, on {summary.name} of {source.name}"
      check_within(what, limits, () => has_every_record(summary, source, use))
    }
  }
}
