// Runs the benchmark's surveys at full size, on real threads, and checks that every answer is the
// one that the package gave before it was tuned. Other tests run parallel loops in order.

import allpairs { Cover, Link }
import ../bench/surveys/loads

fn main() {
  check("towns", digest_of(loads.towns(200_000), 6.0), 14815596535730704957)
  check("scan", digest_of(loads.scan(100_000), 4.0), 12229852447059959751)
  check("cube", digest_of(loads.cube(20_000), 6.0), 15142733917960964951)
}

fn check(name: Str, found: u64, expected: u64) {
  if found != expected { panic("the digest of {name} is {found}, and not {expected}") }
}

// A hash of some numbers, which depends on their order.
type Digest { hash: u64 = 0 }

fn Digest.add(edit self, number: u64) {
  @hash = (@hash.rotate_left(23) ^ number) *% 0x9e37_79b9_7f4a_7c15
}

fn Digest.add_link(edit self, link: Link) {
  @add(u64(link.from))
  @add(u64(link.to))
  @add(link.distance.bits())
}

fn digest_of<d>(take points: List<[F64; d]>, separation: F64) -> u64 {
  cover = Cover.new(points, separation)
  var digest = Digest {}
  for at in 0..cover.pair_count() {
    pair = cover.pair(at)
    digest.add(u64((pair.left[0] << 32) + pair.left.size))
    digest.add(u64((pair.right[0] << 32) + pair.right.size))
    digest.add(pair.min_distance.bits())
    digest.add(pair.max_distance.bits())
  }

  for link in cover.network().links { digest.add_link(link) }
  digest.add_link(cover.closest_pair() else panic("there's no closest pair"))

  span = cover.diameter() else panic("there's no diameter")
  digest.add_link(span.far_pair)
  digest.add(span.at_most.bits())

  for halvings in 0..12 {
    bracket = cover.count_within(span.at_most.ldexp(-halvings))
    digest.add(u64(bracket.at_least))
    digest.add(u64(bracket.at_most))
  }

  digest.hash
}
