// Guards that declaring zeros doesn't make many means large, or a long loop grow without end.

import tasks
import ./support/isolation { check_within }
import ./support/jobs { Loop, moving_means }
import ./support/samples { has_records }

fn megabytes(count: Size) -> tasks.Limits {
  tasks.Limits { cpu: :total(60s), memory: count * 1_000_000 }
}

fn main() {
  check_within("moving means", megabytes(200), () => {
    moving_means().all(whole => has_records(whole, 720))
  })

  for job in Loop.all { check_within(job.name, megabytes(50), () => job.is_right()) }
}
