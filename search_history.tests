const long_search = PastSearch { effort: 5000, had_shortcuts: true, was_close_call: false }

test "new shortcuts are called for once there are both long searches and new links" {
  var history = SearchHistory.new()
  history.note_link()
  expect not history.calls_for_new_shortcuts(100)
  history.note_search(long_search)
  expect history.calls_for_new_shortcuts(100)

  history.note_new_shortcuts()
  history.note_search(long_search)
  expect not history.calls_for_new_shortcuts(100)
  history.note_link()
  expect history.calls_for_new_shortcuts(100)
}

test "only the last search decides how the next is done" {
  var history = SearchHistory.new()
  history.note_search(PastSearch { ..long_search, effort: 10, was_close_call: true })
  expect not history.favors_shortcuts() and not history.favors_a_glance()
  history.note_search(long_search)
  expect history.favors_shortcuts() and not history.favors_a_glance()
  history.note_search(PastSearch { ..long_search, effort: 10 })
  expect history.favors_a_glance()
}
