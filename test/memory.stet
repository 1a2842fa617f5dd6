// Declaring zeros mustn't make a job large. This is apart from speed.stet, since a program that
// limits a job's memory runs more slowly.

import composition { Problem }
import tasks
import ./support/jobs { Loop, moving_means }
import ./support/samples { has_records }

fn check(what: Str, megabytes: Size, is_right: concurrent fn() -> Bool fails Problem) {
  limits = tasks.Limits { cpu: :total(60s), memory: megabytes * 1_000_000 }
  has_passed = tasks.isolated(limits, f: () => is_right()) catch tasks.StopReport(report) {
    panic("{what}: {report}")
  }

  if not has_passed { panic("wrong answer: {what}") }
  Console.print("{what}: under {megabytes} MB")
}

fn main() {
  check("moving means", 200, () => moving_means().all(whole => has_records(whole, 720)))
  for job in Loop.all { check(job.name, 50, () => job.is_right()) }
}
