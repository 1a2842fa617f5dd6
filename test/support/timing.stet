// Measures the CPU time that a job takes.

import composition { Problem }
import runtime

// Panics if the job's answer is wrong.
pub fn micros_for(what: Str, is_right: fn() -> Bool fails Problem) -> Int {
  start = cpu_micros()
  if not is_right() { panic("wrong answer: {what}") }
  cpu_micros() - start
}

// Returns the microseconds that the job took. If it's slow it's tried again, since the machine may
// just have been busy.
pub fn check_time(
  what: Str,
  limit: Duration,
  tries: Int,
  is_right: fn() -> Bool fails Problem,
) -> Int {
  var took = 0
  for _ in 0..tries {
    took = micros_for(what, is_right)
    if took < limit.micros() { return took }
  }

  Console.print("{what} took {took} microseconds, of {limit.micros()}")
  panic("too slow: {what}")
}

fn cpu_micros() -> Int {
  runtime.read(:cpu_micros) else panic("a native program counts its time")
}
