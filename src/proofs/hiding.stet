// How the hidden edits change as edits arrive.
part of disk

import ../contest { has_entered }

proof fn contests_keep_up(change: Change, was: Disk, history: History, contests: Contests) {
  require adds_just(change, was.history, history), contests.has(change.key)
  require has_entered(change, was.contests.get(change.key) else Contest(), contests[change.key])
  require every key: Text {
    key == change.key or identical(contests.get(key), was.contests.get(key))
  }

  claim every key, contest in contests { is_drawn_from(contest, key, history) }
  claim every tag, each in history.changes {
    contests.get(each.key) is some(contest)
      and contest.has_contender(tag) == not history.has_replacement(each)
  }

  prove every tag, _ in was.history.changes {
    tag.session != change.tag.session or tag.number < change.tag.number
  }

  prove every each: Change {
    history.has_replacement(each)
      == (was.history.has_replacement(each) or each.key == change.key and change.lists(each.tag))
  }

  prove every tag: Tag {
    (was.contests.get(change.key) else Contest()).replaced.covers(tag)
      == any _, later in was.history.changes {
        later.key == change.key and covers(later.replaces.value, tag)
      }
  }

  prove every _, tag in contests[change.key].contenders { contests[change.key].has_contender(tag) }
  prove every _, tag in contests[change.key].contenders {
    history.changes.get(tag)?.key == change.key
  }

  prove is_drawn_from(contests[change.key], change.key, history)
  prove every key, contest in was.contests {
    key == change.key or is_drawn_from(contest, key, history)
  }

  prove contests[change.key].has_contender(change.tag) == not history.has_replacement(change)
  prove every tag, each in was.history.changes {
    contests[each.key].has_contender(tag) == not history.has_replacement(each)
  } by {
    cases each.key == change.key
  }
}

// An edit becomes hidden only when an edit of its setting arrives.
pub proof fn only_rivals_hide(before: Disk, after: Disk, tag: Tag) {
  require before.history.is_within(after.history)

  claim if after.hides(tag) and not before.hides(tag) {
    any _, rival in after.history.changes {
      rival.key == after.history.changes[tag].key and not before.history.holds(rival)
    }
  }

  if after.hides(tag) {
    change = after.history.changes[tag]
    winner = after.settings.winners[change.key]
    if before.history.holds(change) and before.history.holds(winner) {
      prove after.history.holds(before.settings.winners[change.key])
      prove before.settings.winners[change.key].tag == winner.tag
      prove before.hides(tag)
    }
  }
}
