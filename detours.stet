// A network that's still growing, and whether it has a route that's short enough.

import graph { UnionFind }
import ./allpairs { Link }
import ./routing { Step }
import ./search { Search }
import ./search_history { PastSearch, SearchHistory, most_effort_for_a_glance }
import ./shortcuts { Shortcuts }

pub type Detours {
  steps: List<List<Step>>,
  joined: UnionFind,
  // How many links have joined two parts that had no route between them.
  pub readonly join_count: Int = 0,
  pub readonly link_count: Int = 0,
  search: Search,
  shortcuts: Shortcuts? = none,
  history: SearchHistory,
}

pub fn Detours.new(point_count: Size) -> Detours {
  Detours {
    steps: List.filled(point_count, List<Step>()),
    joined: UnionFind.new(),
    search: Search.new(point_count),
    history: SearchHistory.new(),
  }
}

pub fn Detours.add(edit self, link: Link) {
  routing.add_steps(edit @steps, link)
  if edit @shortcuts is some(shortcuts) { shortcuts.add(link) }
  if @joined.union(link.from, link.to) { @join_count += 1 }
  @link_count += 1
  @history.note_link()
}

// If some route between two points is within the limit, returns a length that one doesn't exceed,
// but for rounding. Whether it's within goes by adding up its links from the start, with or without
// shortcuts.
pub fn Detours.find<d>(edit self, points: [[F64; d]], from: Int, to: Int, limit: F64) -> F64? {
  if @joined.find(from) != @joined.find(to) { return none }
  if limit == F64.infinity() { return limit }

  @renew_shortcuts_if_due()
  found = @search_fully(points, from, to, limit)
  @note_search(found, limit)
  found
}

// The same, but it's always quick, and may return none though there's a route.
pub fn Detours.glance<d>(edit self, points: [[F64; d]], from: Int, to: Int, limit: F64) -> F64? {
  if @shortcuts is none or limit == F64.infinity() or not @history.favors_a_glance() { return none }

  @renew_shortcuts_if_due()
  surely_within = limit / @doubt()
  edit shortcuts = try @shortcuts
  found = shortcuts.find(edit @search, points, from, to, surely_within, most_effort_for_a_glance)
  @note_search(found, limit)
  found
}

// Goes by the shortcuts if they can settle it, and otherwise by the links themselves.
fn Detours.search_fully<d>(edit self, points: [[F64; d]], from: Int, to: Int, limit: F64) -> F64? {
  perhaps_within = limit * @doubt()
  if @history.favors_shortcuts()
      and perhaps_within.is_finite()
      and edit @shortcuts is some(shortcuts) {
    length = try shortcuts.find(edit @search, points, from, to, perhaps_within)
    if not @is_close_call(length, limit) { return length }
  }

  @search.run(points, @steps, from, to, limit)
}

// Adding up a route's links in another order changes its length by less than this factor.
fn Detours.doubt(self) -> F64 { 1.0 + 4.0 * F64(@steps.size) * F64.epsilon() }

fn Detours.is_close_call(self, length: F64, limit: F64) -> Bool { length > limit / @doubt() }

fn Detours.note_search(edit self, found: F64?, limit: F64) {
  @history.note_search(PastSearch {
    effort: @search.effort(),
    had_shortcuts: @shortcuts is not none,
    was_close_call: found is some(length) and @is_close_call(length, limit),
  })
}

fn Detours.renew_shortcuts_if_due(edit self) {
  if not @history.calls_for_new_shortcuts(@steps.size) { return }

  // There isn't memory for the old ones beside the new.
  @shortcuts = none
  @shortcuts = Shortcuts.new(@steps)
  @history.note_new_shortcuts()
}
