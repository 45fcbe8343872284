// The pairs of points that mustn't get a new link.

// Each pair has its lower index first.
pub type Bars { pub readonly pairs: Set<(Int, Int)> }

pub fn Bars.new(barred: [(Int, Int)]) -> Bars {
  claim every pair in barred { result.has(pair.0, pair.1) }

  Bars { pairs: Set.of(barred.map(((a, b)) => in_order(a, b))) }
}

pub fn Bars.has(self, a: Int, b: Int) -> Bool { @pairs.has(in_order(a, b)) }

// Of the pairs with a point at each of two positions, returns the first-ranked that isn't barred.
pub fn Bars.first_allowed(self, here: [Int], there: [Int]) -> (Int, Int)? {
  others = there.sorted()
  here.filter_map(a => in_order(a, try others.first_where(b => not @has(a, b)))).min()
}

pub spec fn Bars.allow(self, pairs: [(Int, Int)]) -> Bool {
  every pair in pairs { not @has(pair.0, pair.1) }
}

pub fn in_order(a: Int, b: Int) -> (Int, Int) { (min(a, b), max(a, b)) }
