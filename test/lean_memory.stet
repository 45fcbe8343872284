// Checks that lean networks fit in the memory that README.md says to allow, at stretch 2.

import allpairs { Cover, Link }
import tasks
import ../bench/lean/shapes

fn main() {
  expected = [(0, 1), (1, 2)] + List.filled_by(3997, at => (at + 1, at + 3))
  links = plan_in_allowance("the fork", shapes.fork(4000))
  if links.map(link => (link.from, link.to)).sorted() != expected.sorted() {
    panic("the fork has the wrong links")
  }
}

fn plan_in_allowance<d>(name: Str, points: [[F64; d]]) -> List<Link> {
  cover = Cover<d>.new(copy points, 1.0)
  memory = 1_000_000 + 1000 * cover.lean_network(2.0, []).new_links.size
  tasks.isolated(limits: tasks.Limits { memory }, () => {
    copy cover.lean_network(2.0, []).new_links
  }) catch tasks.StopReport(_) {
    panic("{name} didn't fit in {memory} bytes")
  }
}
