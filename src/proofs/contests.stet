// Why a setting's contenders are just its edits that have no replacement, as edits arrive.
part of disk

import ../contest { has_entered }
import ../history { arrival_ends_its_session, arrival_replaces_what_it_lists }

proof fn contests_keep_up(change: Change, was: Disk, history: History, trackers: Trackers) {
  require adds_just(change, was.history, history), trackers.has(change.key)
  require has_entered(
    change,
    was.trackers.get(change.key)?.contest else Contest(),
    trackers[change.key].contest,
  )
  require every key: Text {
    key == change.key or identical(trackers.get(key), was.trackers.get(key))
  }

  claim every key, tracker in trackers { is_drawn_from(tracker.contest, key, history) }
  claim every tag, each in history.changes {
    trackers.get(each.key) is some(tracker)
      and tracker.contest.contenders.has(tag) == not history.has_replacement(each)
  }

  arrival_ends_its_session(change, was.history, history)
  arrival_replaces_what_it_lists(change, was.history, history)
  prove every tag: Tag {
    (was.trackers.get(change.key)?.contest else Contest()).replaced.covers(tag)
      == any _, later in was.history.changes {
        later.key == change.key and later.replaces.stands_for(tag)
      }
  }

  prove every tag: Tag {
    if trackers[change.key].contest.contenders.has(tag) {
      history.changes.get(tag)?.key == change.key
    }
  }

  prove is_drawn_from(trackers[change.key].contest, change.key, history)
  prove every key, tracker in was.trackers {
    if key != change.key { is_drawn_from(tracker.contest, key, history) }
  } by {
    other_contests_stay(change, tracker.contest, key, was.history, history)
  }

  prove trackers[change.key].contest.contenders.has(change.tag)
    == not history.has_replacement(change)
  prove every tag, each in was.history.changes {
    trackers[each.key].contest.contenders.has(tag) == not history.has_replacement(each)
  } by {
    cases each.key == change.key
  }
}

proof fn other_contests_stay(
  change: Change,
  contest: Contest,
  key: Text,
  before: History,
  after: History,
) {
  require adds_just(change, before, after), key != change.key, is_drawn_from(contest, key, before)

  claim is_drawn_from(contest, key, after)

  prove every _, later in before.changes { after.holds(later) }
}
