// What the searches of a growing network have been like, and so how best to do the next. Its advice
// only affects the time that they take, and never which links are laid.

// A search's effort is the number of points that it reaches. One with no more than this is quick
// enough as it is. By fresh shortcuts, one along a road has no more than the second number.
const modest_effort = 200
const modest_effort_by_shortcuts = 50

// Shortcuts are made once the searches have gone beyond that by this much for each point, which
// takes longer than making them.
const excess_for_shortcuts = 30

// A glance that gives up is wasted, but one that gives up too soon misses a route. This is between
// the two: at 50, two roads took 40% longer, and at 2,000, a hollow surface took 70% longer.
pub const most_effort_for_a_glance = 500

pub type SearchHistory { last: PastSearch, since_shortcuts: Tally }

// A close call is a route so near its limit that rounding could decide it.
pub data PastSearch { effort: Int, had_shortcuts: Bool, was_close_call: Bool }

data Tally { link_count: Int = 0, excess_effort: Int = 0 }

pub fn SearchHistory.new() -> SearchHistory {
  last = PastSearch { effort: 0, had_shortcuts: false, was_close_call: false }
  SearchHistory { last, since_shortcuts: Tally {} }
}

pub fn SearchHistory.note_search(edit self, search: PastSearch) {
  modest = if search.had_shortcuts { modest_effort_by_shortcuts } else { modest_effort }
  @since_shortcuts.excess_effort += max(search.effort - modest, 0)
  @last = search
}

pub fn SearchHistory.note_link(edit self) { @since_shortcuts.link_count += 1 }

pub fn SearchHistory.note_new_shortcuts(edit self) { @since_shortcuts = Tally {} }

// Each link that's added undoes some shortcuts. With none, new ones would be no better.
pub fn SearchHistory.calls_for_new_shortcuts(self, point_count: Size) -> Bool {
  @since_shortcuts.link_count > 0
    and @since_shortcuts.excess_effort > excess_for_shortcuts * point_count
}

// Shortcuts can't settle a close call, and those tend to come in runs.
pub fn SearchHistory.favors_shortcuts(self) -> Bool { not @last.was_close_call }

// If the last search was too long for a glance, the next would most likely give up.
pub fn SearchHistory.favors_a_glance(self) -> Bool {
  @favors_shortcuts() and @last.effort <= most_effort_for_a_glance
}
