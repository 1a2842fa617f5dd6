// How the commonest failures read.

import composition { Composition, Problem, Trend, weighted_mean }
import ./helpers { of }

fn message_of<T>(call: fn() -> T fails Problem) -> Text {
  _ = call() catch problem { return "{problem}" }
  "it didn't fail"
}

expect message_of(() => of([1.0, 0.0]))
  == `the amount of "b" is zero, and no replacement is declared for it`

expect message_of(() => of([1.0, -1.0])) == `the amount of "b" is negative or isn't a finite number`

expect message_of(() => of([1.0, 1.0]).add(Composition([("a", 1.0), ("c", 1.0)])))
  == `the part "b" is in one whole and not in the other`

expect message_of(() => weighted_mean([(1.0, of([1.0, 1.0])), (-1.0, of([1.0, 2.0]))]))
  == "the weight at index 1 is negative or isn't a finite number"

expect message_of(() => Trend.fit([(2020.0, of([1.0, 1.0])), (2020.0, of([1.0, 2.0]))]))
  == "a trend needs samples from at least two different times"
