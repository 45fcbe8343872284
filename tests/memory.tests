import allpairs { Cover }
import tasks
import ./samples

// A server allows each request this much, unless it's told otherwise.
const request_memory = 256 << 20

test "a cover of 11 MB can be made in a server's request" {
  points = samples.scatter<2>(:uniform, 10_000, 1)
  limits = tasks.Limits { memory: request_memory }
  pair_count = tasks.isolated(limits: limits, () => Cover.new(copy points, 3.0).pair_count())
  expect pair_count == Cover.new(points, 3.0).pair_count() < 400_000
}
