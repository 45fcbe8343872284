// The pairs of points that mustn't get a new link.

import ./allpairs { BarProblem }

// A pair with its lower index first. A caller may bar millions, and Ints made that a tenth slower.
type Key = (u32, u32)

pub type Bars {
  // The pairs as the caller wrote them.
  pub readonly listed: [(Int, Int)],
  // Where each pair is first listed.
  firsts: Map<Key, Int>,
}
  claim every key, at in @firsts { is_first_listing(@listed, 0, at, key) }

pub fn Bars.new(listed: [(Int, Int)]) -> Bars {
  claim result.listed == listed, every pair in listed { result.has(pair.0, pair.1) }

  var firsts = Map<Key, Int>()
  firsts.reserve(listed.size)

  // An earlier listing overwrites a later one, which is quicker than looking before each write.
  for at, (a, b) in reverse listed {
    invariant every key, first in firsts { is_first_listing(listed, at, first, key) }
    invariant every done in at..listed.size { firsts.has(key_for(listed[done].0, listed[done].1)) }

    firsts[key_for(a, b)] = at
  }

  Bars { listed, firsts }
}

pub fn Bars.has(self, a: Int, b: Int) -> Bool { @firsts.has(key_for(a, b)) }

// Returns a stranded pair as it was first written.
pub fn Bars.as_written(self, a: Int, b: Int) -> (Int, Int) {
  claim result == (a, b) or result == (b, a)
  claim allpairs.are_first_written(@listed, [result])

  @listed[@firsts.get(key_for(a, b)) else panic("a pair that isn't barred has no route")]
}

pub fn Bars.refusal_for(self, stranded: (Int, Int)) -> BarProblem {
  (a, b) = @as_written(stranded.0, stranded.1)
  :no_detour(a, b)
}

// Of the pairs with a point at each of two positions, returns the first-ranked that isn't barred.
pub fn Bars.first_allowed(self, here: [Int], there: [Int]) -> (Int, Int)? {
  others = there.sorted()
  here.filter_map(a => in_order(a, try others.first_where(b => not @has(a, b)))).min()
}

pub spec fn Bars.allow(self, pairs: [(Int, Int)]) -> Bool {
  every pair in pairs { not @has(pair.0, pair.1) }
}

// The pair is listed there, and nowhere else between `start` and there.
spec fn is_first_listing(list: [(Int, Int)], start: Int, at: Int, key: Key) -> Bool {
  0 <= start <= at < list.size
    and key_for(list[at].0, list[at].1) == key
    and every earlier in start..at { key_for(list[earlier].0, list[earlier].1) != key }
}

fn in_order(a: Int, b: Int) -> (Int, Int) { (min(a, b), max(a, b)) }

fn key_for(a: Int, b: Int) -> Key { (u32(min(a, b)), u32(max(a, b))) }
