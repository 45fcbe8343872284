// Limits on a call's time, which the lean network's scripts share.

import tasks

// Panics if the work takes longer. It goes by processor time, since scripts run side by side.
pub fn in_time<T: Copy + Owned, E: Copy>(name: Str, time: Duration, work: fn() -> T fails E) -> T {
  tasks.isolated(
    limits: tasks.Limits { cpu: :total(time) },
    () => work(),
  ) catch tasks.StopReport(_) {
    panic("{name} didn't finish in {time}")
  }
}
