// A network that's still growing, and whether it has a route that's short enough.

import graph { UnionFind }
import ./allpairs { Link }
import ./routing { Step }
import ./search { Search }
import ./shortcuts { Shortcuts }

// A search that reaches no more points than this is quick enough as it is. By fresh shortcuts, one
// along a road reaches no more than the second number.
const modest_effort = 200
const modest_effort_by_shortcuts = 50

// Shortcuts are made once the searches have gone beyond that by this much for each point, which
// takes longer than making them.
const excess_for_shortcuts = 30

const most_effort_for_a_glance = 500

pub type Detours {
  steps: List<List<Step>>,
  joined: UnionFind,
  // How many links have joined two parts that had no route between them.
  pub readonly join_count: Int = 0,
  pub readonly link_count: Int = 0,
  search: Search,
  shortcuts: Shortcuts? = none,
  // Each link that's added undoes some shortcuts, so it may pay to make them again.
  has_grown: Bool = false,
  excess_effort: Int = 0,
  // Shortcuts can't settle a route that's right at the limit, and those tend to come in runs.
  was_close: Bool = false,
}

pub fn Detours.new(point_count: Size) -> Detours {
  Detours {
    steps: List.filled(point_count, List<Step>()),
    joined: UnionFind.new(),
    search: Search.new(point_count),
  }
}

pub fn Detours.add(edit self, link: Link) {
  routing.add_steps(edit @steps, link)
  if edit @shortcuts is some(shortcuts) { shortcuts.add(link) }
  if @joined.union(link.from, link.to) { @join_count += 1 }
  @link_count += 1
  @has_grown = true
}

// If some route between two points is within the limit, returns a length that one doesn't exceed,
// but for rounding. Whether it's within goes by adding up its links from the start, with or without
// shortcuts.
pub fn Detours.find<d>(edit self, points: [[F64; d]], from: Int, to: Int, limit: F64) -> F64? {
  if @joined.find(from) != @joined.find(to) { return none }
  if limit == F64.infinity() { return limit }

  @renew_shortcuts()
  (surely_within, perhaps_within) = (limit / @doubt(), limit * @doubt())
  if not @was_close and perhaps_within.is_finite() and edit @shortcuts is some(shortcuts) {
    length = try shortcuts.find(edit @search, points, from, to, perhaps_within)
    if length <= surely_within { return length }
  }

  found = @search.run(points, @steps, from, to, limit)
  @was_close = found is some(length) and length > surely_within
  found
}

// The same, but it's always quick, and may return none though there's a route.
pub fn Detours.glance<d>(edit self, points: [[F64; d]], from: Int, to: Int, limit: F64) -> F64? {
  if @shortcuts is none or @was_close or limit == F64.infinity() { return none }

  // If the last search was too long for a glance, this one would most likely give up.
  if @search.effort() > most_effort_for_a_glance { return none }

  @renew_shortcuts()
  surely_within = limit / @doubt()
  edit shortcuts = try @shortcuts
  shortcuts.find(edit @search, points, from, to, surely_within, most_effort_for_a_glance)
}

// Adding up a route's links in another order changes its length by less than this factor.
fn Detours.doubt(self) -> F64 { 1.0 + 4.0 * F64(@steps.size) * F64.epsilon() }

// Counts the last search's effort, and makes new shortcuts if they're due.
fn Detours.renew_shortcuts(edit self) {
  modest = if @shortcuts is none { modest_effort } else { modest_effort_by_shortcuts }
  @excess_effort += max(@search.effort() - modest, 0)
  if not @has_grown or @excess_effort <= excess_for_shortcuts * @steps.size { return }

  // There isn't memory for the old ones beside the new.
  @shortcuts = none
  @shortcuts = Shortcuts.new(@steps)
  (@has_grown, @excess_effort) = (false, 0)
}
