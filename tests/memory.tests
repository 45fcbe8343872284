import allpairs { Cover }
import tasks
import ./samples { Layout, some_links }

// A server allows each request this much, unless it's told otherwise.
const request_memory = 256 << 20

// README.md tells a caller to allow this much.
const bytes_per_pair = 40
const bytes_per_link = 24
const lean_bytes_per_link = 1000
const working_bytes = 16_000_000
fn bytes_per_point(dimensions: Int) -> Int { 100 * (dimensions + 1) }

test "a cover of 11 MB can be made in a server's request" {
  points = samples.scatter<2>(:uniform, 10_000, 1)
  pair_count = with_memory(request_memory, () => Cover.new(copy points, 3.0).pair_count())
  expect pair_count == Cover.new(points, 3.0).pair_count() < 400_000
}

// These sizes go from a few workers to all of them.
test "every call fits in the memory that its points, pairs and links need" {
  set_time_limit(120s)
  (layout, scale) = (each(Layout.all), each(1, 2, 4, 8))
  check_memory(samples.scatter<1>(layout, 2000 * scale, 1), 6.0)
  check_memory(samples.scatter<2>(layout, 1000 * scale, 2), 2.5)
  check_memory(samples.scatter<5>(layout, 50 * scale, 3), 1.0)
}

test "so does each call when every two points are a cluster pair" {
  check_memory(samples.scatter<2>(:uniform, each(100, 362, 513, 725, 1500), 1), 1e9)
}

test "a lean network and a route fit in the memory that their links need" {
  set_time_limit(120s)
  cover =
    Cover.new(samples.scatter<2>(each(Layout.uniform, :lattice, :clumps, :line), 2000, 1), 1.0)
  link_count = cover.lean_network(2.0, []).new_links.size
  expect 0 < with_memory(1_000_000 + link_count * lean_bytes_per_link, () => {
    cover.lean_network(2.0, []).route(0, 1).points.size
  })
}

test "a barred pair takes no more memory than a link" {
  set_time_limit(120s)
  cover = Cover.new(samples.scatter<2>(:uniform, 500, 1), 1.0)
  links = Set.of(cover.lean_network(2.0, []).new_links.map(link => (link.from, link.to)))
  barred =
    some_links(500, each(500, 5000), 1).filter(((a, b)) => not links.has((min(a, b), max(a, b))))
  expect links.size
    == with_memory(1_000_000 + (links.size + barred.size) * lean_bytes_per_link, () => {
      cover.lean_network_with_bars(2.0, [], barred).new_links.size
    })
}

fn check_memory<d>(points: [[F64; d]], separation: F64) {
  cover = Cover<d>.new(copy points, separation)
  for_cover = working_bytes + points.size * bytes_per_point(d) + cover.pair_count() * bytes_per_pair
  expect count_nearby(cover)
    == with_memory(for_cover, () => count_nearby(Cover<d>.new(copy points, separation)))

  if separation <= 2.0 { return }

  link_count = cover.network().links.size
  expect link_count == with_memory(for_cover + link_count * bytes_per_link, () => {
    Cover<d>.new(copy points, separation).network().links.size
  })
}

// Asks each question but `network`.
fn count_nearby<d>(cover: Cover<d>) -> Int {
  (least, greatest) = (cover.closest_pair()?.distance else 0.0, cover.diameter()?.at_most else 0.0)
  cover.count_within(least + greatest / 3.0).at_most
}

// Fails if the work asks for more memory than this, even if it never writes to it.
fn with_memory<E: Copy>(bytes: Int, work: fn() -> Int fails E) -> Int {
  tasks.isolated(limits: tasks.Limits { memory: bytes }, () => work())
}
