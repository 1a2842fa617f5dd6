// Guards that using a mean or a trend takes time for the values that the call is handed, and not
// for their records or how they were made.
//
// It builds means and trends in many shapes, and times each way of using them.

import composition { Composition, Problem, Trend, mean, weighted_mean }
import random
import ./support/samples { Use, mean_of_set, sample, sample_set }
import ./support/timing { check_time }

// A use takes a few microseconds, and one that united these values' records would take thousands.
const time_for_a_call = 200us
const time_for_each_value = 20us

fn check_quick(what: Str, value_count: Int, call: fn() -> Composition fails Problem) {
  limit = time_for_a_call + time_for_each_value * value_count
  _ = check_time(what, limit, tries: 20, is_right: () => call().has("a"))
}

fn check_uses(what: Str, one: Composition, other: Composition) {
  own = sample("own", 0)
  for use in Use.all {
    check_quick("{use.name}, on {what},", 3, () => use.apply(own, one, other))
  }
}

// Each is made from some of the earlier ones, so they overlap and nest in all sorts of ways.
fn drawn_summaries() {
  var rng = random.new(1), pool = List.filled_by(200, at => mean_of_set("set {at}", 1 + at * 5))
  for step in 0..300 {
    drawn = List.filled_by(2 + rng.below(1 << rng.below(9)), at => {
      (F64(at + 1), pool[rng.below(pool.size)])
    })

    what = "drawn summary {step}"
    check_quick(what, drawn.size, () => weighted_mean(drawn))
    summary = if step % 2 == 0 { weighted_mean(drawn) } else { Trend.fit(drawn).at(1.5) }
    check_uses(what, summary, pool[rng.below(pool.size)])
    pool.push(summary)
  }
}

fn running_averages(what: Str, count: Size, next: fn(Str, Int) -> Composition fails Problem) {
  var one = next("one", 0), other = next("other", 0)
  for at in 1..count {
    one = weighted_mean([(F64(at), one), (1.0, next("one", at))])
    other = weighted_mean([(F64(at), other), (1.0, next("other", at))])
    check_uses("running averages of {at + 1} {what}", one, other)
    check_uses("means of running averages of {at + 1} {what}", mean([copy one]), mean([copy other]))
  }
}

// A long chain of calls over the same samples is tidied now and then. README.md says what stays
// quick even so, wherever the chain is stopped.
fn chains_over_the_same_samples() {
  samples = sample_set("hour", 3000)
  (own, other) = (sample("own", 0), mean_of_set("other", 2000))
  extras = List.filled_by(50, at => mean_of_set("extra {at}", 32))
  var weighted = own, smoothed = own
  for at in 0..400 {
    window = mean(samples[at..at + 2000])
    weighted = weighted_mean([(9.0, weighted), (1.0, window)])
    smoothed = smoothed.interpolate(window, 0.1)
    check_quick("8 calls on a weighted mean of {at + 1} windows", 16, () => {
      var whole = weighted
      for extra in extras[..8] { whole = whole.interpolate(extra, 0.5) }
      whole
    })

    remedied = mean([copy smoothed])
    check_uses("the mean of a chain of {at + 1} windows", remedied, other)
    check_quick("50 means in a row, from the mean of a chain of {at + 1} windows", 50, () => {
      var whole = remedied
      for extra in extras { whole = mean([whole, extra]) }
      whole
    })
  }
}

fn main() {
  drawn_summaries()
  running_averages("samples", 30_000, (name, at) => sample(name, at))
  running_averages("means", 1000, (name, at) => mean_of_set("{name} {at}", 200))
  chains_over_the_same_samples()
}
