// Stops a job that would run for too long, or fill the memory. A program that limits a job's memory
// runs more slowly, so the scripts that measure time don't use this.

import composition { Problem }
import tasks

pub fn check_within(
  what: Str,
  limits: tasks.Limits,
  is_right: concurrent fn() -> Bool fails Problem,
) {
  start = Clock.monotonic()
  has_passed = tasks.isolated(limits, f: () => is_right()) catch tasks.StopReport(report) {
    panic("{what}: {report}")
  }

  if not has_passed { panic("wrong answer: {what}") }
  Console.print("{what}: {(Clock.monotonic() - start).ms()} ms")
}
