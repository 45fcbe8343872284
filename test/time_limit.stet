// Limits on a call's time, which the lean network's scripts share.

import allpairs { Cover, Link }
import tasks

// Panics if the work takes longer. It goes by processor time, since scripts run side by side.
pub fn in_time<T: Copy + Owned, E: Copy>(name: Str, time: Duration, work: fn() -> T fails E) -> T {
  tasks.isolated(
    limits: tasks.Limits { cpu: :total(time) },
    () => work(),
  ) catch tasks.StopReport(_) {
    panic("{name} didn't finish in {time}")
  }
}

// Returns a lean network's new links, or panics if they take longer.
pub fn plan_in_time<d>(
  name: Str,
  time: Duration,
  cover: Cover<d>,
  stretch: F64,
  barred: [(Int, Int)] = [],
) -> List<Link> {
  in_time(name, time, () => copy cover.lean_network_with_bars(stretch, [], barred).new_links)
}
