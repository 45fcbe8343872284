// Boils a cover's answers down to one number, so that two runs can be compared.

import allpairs { Cover, Link }

// A hash of some numbers, which depends on their order.
type Digest { hash: u64 = 0 }

fn Digest.add(edit self, number: u64) {
  @hash = (@hash.rotate_left(23) ^ number) *% 0x9e37_79b9_7f4a_7c15
}

fn Digest.add_link(edit self, link: Link) {
  @add(u64(link.from))
  @add(u64(link.to))
  @add(link.distance.bits())
}

// Returns a hash of every answer for these points.
pub fn digest_of<d>(take points: List<[F64; d]>, separation: F64) -> u64 {
  cover = Cover.new(points, separation)
  var digest = Digest {}
  for at in 0..cover.pair_count() {
    pair = cover.pair(at)
    digest.add(u64((pair.left[0] << 32) + pair.left.size))
    digest.add(u64((pair.right[0] << 32) + pair.right.size))
    digest.add(pair.min_distance.bits())
    digest.add(pair.max_distance.bits())
  }

  for link in cover.network().links { digest.add_link(link) }
  digest.add_link(cover.closest_pair() else panic("there's no closest pair"))

  span = cover.diameter() else panic("there's no diameter")
  digest.add_link(span.far_pair)
  digest.add(span.at_most.bits())

  for halvings in 0..12 {
    bracket = cover.count_within(span.at_most.ldexp(-halvings))
    digest.add(u64(bracket.at_least))
    digest.add(u64(bracket.at_most))
  }

  digest.hash
}

// Returns a hash of a lean network's links, and of some of its routes.
pub fn lean_digest_of<d>(take points: List<[F64; d]>, existing: [(Int, Int)]) -> u64 {
  last = points.size - 1
  network = Cover.new(points, 1.0).lean_network(2.0, existing)
  var digest = Digest {}
  for link in network.existing_links + network.new_links { digest.add_link(link) }
  for from in 0..last by 997 {
    route = network.route(from, last - from)
    for point in route.points { digest.add(u64(point)) }
    digest.add(route.length.bits())
  }

  digest.hash
}
