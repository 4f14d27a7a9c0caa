// How the hidden edits change as edits arrive.
part of disk

import ../contest { has_entered }
import ../settings { has_updated }

proof fn contests_keep_up(change: Change, was: Disk, history: History, trackers: Trackers) {
  require adds_just(change, was.history, history), trackers.has(change.key)
  require has_entered(
    change,
    was.trackers.get(change.key)?.contest else Contest(),
    trackers[change.key].contest,
  )
  require every key: Text {
    key == change.key or identical(trackers.get(key), was.trackers.get(key))
  }

  claim every key, tracker in trackers { is_drawn_from(tracker.contest, key, history) }
  claim every tag, each in history.changes {
    trackers.get(each.key) is some(tracker)
      and tracker.contest.contenders.has(tag) == not history.has_replacement(each)
  }

  prove every tag, _ in was.history.changes {
    tag.session != change.tag.session or tag.number < change.tag.number
  } by {
    session_is_whole(was.history, tag)
  }

  prove every each: Change {
    history.has_replacement(each)
      == (was.history.has_replacement(each) or each.key == change.key and change.lists(each.tag))
  }

  prove every tag: Tag {
    (was.trackers.get(change.key)?.contest else Contest()).replaced.covers(tag)
      == any _, later in was.history.changes {
        later.key == change.key and later.replaces.stands_for(tag)
      }
  }

  prove every tag: Tag {
    if trackers[change.key].contest.contenders.has(tag) {
      history.changes.get(tag)?.key == change.key
    }
  }

  prove is_drawn_from(trackers[change.key].contest, change.key, history)
  prove every key, tracker in was.trackers {
    if key != change.key { is_drawn_from(tracker.contest, key, history) }
  } by {
    other_contests_stay(change, tracker.contest, key, was.history, history)
  }

  prove trackers[change.key].contest.contenders.has(change.tag)
    == not history.has_replacement(change)
  prove every tag, each in was.history.changes {
    trackers[each.key].contest.contenders.has(tag) == not history.has_replacement(each)
  } by {
    cases each.key == change.key
  }
}

proof fn other_contests_stay(
  change: Change,
  contest: Contest,
  key: Text,
  before: History,
  after: History,
) {
  require adds_just(change, before, after), key != change.key, is_drawn_from(contest, key, before)

  claim is_drawn_from(contest, key, after)

  prove every _, later in before.changes { after.holds(later) }
}

proof fn winners_keep_up(
  change: Change,
  was: Disk,
  history: History,
  contest: Contest,
  settings: Settings,
) {
  require adds_just(change, was.history, history)
  require has_updated(change, contest, history, was.settings, settings)
  require every tag, each in history.changes {
    each.key != change.key or contest.contenders.has(tag) == not history.has_replacement(each)
  }

  claim every key, winner in settings.winners {
    winner.key == key and history.holds(winner) and not history.has_replacement(winner)
  }

  claim every _, each in history.changes { history.has_replacement(each) or settings.beats(each) }

  prove every each: Change {
    history.has_replacement(each)
      == (was.history.has_replacement(each) or each.key == change.key and change.lists(each.tag))
  }
}

// One laptop's winner is in the running on another, unless that has more edits of its setting.
proof fn winner_stands(ours: Disk, theirs: Disk, winner: Change) {
  require ours.settings.winners.get(winner.key) == winner, theirs.history.holds(winner)
  require every _, rival in theirs.history.changes {
    rival.key != winner.key or ours.history.holds(rival)
  }

  claim theirs.settings.beats(winner)

  prove not theirs.history.has_replacement(winner)
}

// An edit becomes hidden only when an edit of its setting arrives.
pub proof fn only_rivals_hide(before: Disk, after: Disk, tag: Tag) {
  require before.history.is_within(after.history)

  claim if after.hides(tag) and not before.hides(tag) {
    any _, rival in after.history.changes {
      rival.key == after.history.changes[tag].key and not before.history.holds(rival)
    }
  }

  if after.hides(tag) {
    change = after.history.changes[tag]
    winner = after.settings.winners[change.key]
    has_no_new_rival = every _, rival in after.history.changes {
      rival.key != change.key or before.history.holds(rival)
    }

    if has_no_new_rival {
      winner_stands(after, before, winner)
      winner_stands(before, after, before.settings.winners[change.key])
      prove before.settings.winners[change.key].tag == winner.tag
      prove before.hides(tag)
    }
  }
}

// A new edit is the only one of its setting that has no replacement.
proof fn edit_stands_alone(change: Change, was: Disk, history: History) {
  require adds_just(change, was.history, history), lists_all_held(change, was.history, history)
  require not was.is_replaced(change.tag, change.key)

  claim not history.has_replacement(change)
  claim every _, held in was.history.changes {
    held.key != change.key or history.has_replacement(held)
  }

  prove not change.lists(change.tag)
  prove every tag, later in was.history.changes {
    later.key != change.key or not later.lists(change.tag)
  } by {
    session_is_whole(was.history, tag)
    prove was.trackers.has(later.key)
  }
}
