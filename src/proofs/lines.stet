// How the line of changes that leads up to a point decides its identity.
part of history

// An identity is named after the last branch on the line that leads up to it.
pub proof fn last_branch_names(history: History, point: Point) {
  require history.reaches(point)
  decreases last_number(point)

  claim if history.identity_at(point).branch is some(first) { history.is_on_branch(point, first) }
  claim every first: Tag {
    if history.is_on_branch(point, first) {
      first.number < first_number(history.identity_at(point))
        or history.identity_at(point).branch == first
    }
  }

  if point is :after(tag) { last_branch_names(history, history.changes[tag].follows) }
}

// Two laptops that both reach a point have the same line up to it.
pub proof fn lines_agree(ours: History, theirs: History, point: Point) {
  require are_tags_unique(ours, theirs), ours.reaches(point), theirs.reaches(point)
  decreases last_number(point)

  claim ours.identity_at(point).origin == theirs.identity_at(point).origin
  claim every tag: Tag {
    precedes(ours.changes, tag, point) == precedes(theirs.changes, tag, point)
  }

  if point is :after(tag) { lines_agree(ours, theirs, ours.changes[tag].follows) }
}

// So they agree on what that line lists.
pub proof fn listings_agree(ours: History, theirs: History, point: Point) {
  require are_tags_unique(ours, theirs), ours.reaches(point), theirs.reaches(point)

  claim every change: Change {
    ours.is_listed_up_to(change, point) == theirs.is_listed_up_to(change, point)
  }

  lines_agree(ours, theirs, point)
}

// As a history grows, a point's identity changes exactly when its own branch turns out to fork.
pub proof fn only_own_forks_rename(before: History, after: History, point: Point) {
  require before.is_within(after), before.reaches(point)

  claim is_renamed_by_forks(before, after, point)

  lines_agree(before, after, point)
  last_branch_names(before, point)
  last_branch_names(after, point)
  if before.identity_at(point).branch is some(first) {
    forks_stay(before, after, before.changes[first].follows)
  }
}

// A history that grows keeps its forks.
pub proof fn forks_stay(before: History, after: History, point: Point) {
  require before.is_within(after), before.is_fork(point)

  claim after.is_fork(point)
}

// It gains none by a change at the end of a branch, or at a fork.
pub proof fn no_new_fork(change: Change, before: History, after: History) {
  require adds_just(change, before, after)
  require not before.followers.has(change.follows) or before.is_fork(change.follows)

  claim every point: Point { after.is_fork(point) == before.is_fork(point) } by {
    if before.is_fork(point) { forks_stay(before, after, point) }
  }
}

// Without a new fork, nothing is renamed.
pub proof fn only_forks_rename(before: History, after: History, point: Point) {
  require before.is_within(after), before.reaches(point)
  require every each: Point { after.is_fork(each) == before.is_fork(each) }
  decreases last_number(point)

  claim after.identity_at(point) == before.identity_at(point)

  if point is :after(tag) {
    follows = before.changes[tag].follows
    prove after.is_fork(follows) == before.is_fork(follows)
    only_forks_rename(before, after, follows)
  }
}

// A line has one origin, and uses each number once.
pub proof fn line_is_straight(history: History, point: Point) {
  require history.reaches(point)
  decreases last_number(point)

  claim every a: Tag {
    if precedes(history.changes, a, point) {
      history.labels[a].origin == history.identity_at(point).origin and every b: Tag {
        if precedes(history.changes, b, point) and a.number == b.number { a == b }
      }
    }
  }

  if point is :after(tag) { line_is_straight(history, history.changes[tag].follows) }
}

// A change that goes on from a line has all of that line before it.
pub proof fn line_goes_on(before: History, after: History, end: Point, change: Change) {
  require before.is_within(after), before.reaches(change.follows), after.holds(change)
  require if end is :after(last) { precedes(before.changes, last, change.follows) }

  claim every tag: Tag {
    if precedes(before.changes, tag, end) { precedes(after.changes, tag, :after(change.tag)) }
  }

  lines_agree(before, after, change.follows)
  if end is :after(last) { lines_join(before, last, change.follows) }
}

proof fn lines_join(history: History, middle: Tag, point: Point) {
  require precedes(history.changes, middle, point)
  decreases last_number(point)

  claim every tag: Tag {
    if precedes(history.changes, tag, :after(middle)) { precedes(history.changes, tag, point) }
  }

  if point is :after(last) and last != middle {
    lines_join(history, middle, history.changes[last].follows)
  }
}

// A session is held from its start, without gaps.
pub proof fn session_is_whole(history: History, last: Tag) {
  require history.changes.has(last)
  decreases last.number

  claim every tag: Tag {
    if tag.session == last.session and tag.number <= last.number { history.changes.has(tag) }
  }

  if history.changes[last].follows is :after(before) { session_is_whole(history, before) }
}

// Of two changes on one line, the one with the lower number leads up to the other.
pub proof fn line_is_ordered(history: History, point: Point, a: Tag, b: Tag) {
  require precedes(history.changes, a, point), precedes(history.changes, b, point)
  require a.number <= b.number
  decreases last_number(point)

  claim precedes(history.changes, a, :after(b))

  if point is :after(last) and last != b {
    line_is_ordered(history, history.changes[last].follows, a, b)
  }
}
