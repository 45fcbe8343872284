// Runs the benchmark's surveys at full size, on real threads, and checks that every answer is the
// one that the package gave before it was tuned. Other tests run parallel loops in order.

import ../bench/digests/digest { digest_of }
import ../bench/surveys/loads

fn main() {
  check("towns", digest_of(loads.towns(200_000), 6.0), 14815596535730704957)
  check("scan", digest_of(loads.scan(100_000), 4.0), 12229852447059959751)
  check("cube", digest_of(loads.cube(20_000), 6.0), 15142733917960964951)
}

fn check(name: Str, found: u64, expected: u64) {
  if found != expected { panic("the digest of {name} is {found}, and not {expected}") }
}
