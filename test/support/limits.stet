// Runs work under a limit on its memory.

import tasks

// Any failure but running out of memory is passed on.
pub fn fits<E: Copy>(limit: Int, work: concurrent fn() fails E) -> Bool {
  tasks.isolated(
    limits: tasks.Limits { memory: limit },
    () => work(),
  ) catch tasks.StopReport(stop) {
    if stop.reason is :memory { return false }
    fail stop
  }

  true
}
