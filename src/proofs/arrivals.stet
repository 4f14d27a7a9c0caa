// What follows from adding one change to a history.
part of history

// It comes after all the changes of its session that were held.
pub proof fn arrival_ends_its_session(change: Change, before: History, after: History) {
  require adds_just(change, before, after)

  claim every tag, _ in before.changes {
    tag.session != change.tag.session or tag.number < change.tag.number
  } by {
    session_is_whole(before, tag)
  }
}

// The edits that it lists now have a replacement, and nothing else gains or loses one.
pub proof fn arrival_replaces_what_it_lists(change: Change, before: History, after: History) {
  require adds_just(change, before, after)

  claim every each: Change {
    after.has_replacement(each)
      == (before.has_replacement(each) or each.key == change.key and change.lists(each.tag))
  }
}
