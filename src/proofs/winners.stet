// Why the right edit wins, on every laptop alike.
part of disk

import ../settings { has_updated }

// A setting never shows an older edit than one that nothing on the laptop replaces.
pub proof fn latest_unreplaced_edit_wins(disk: Disk, change: Change) {
  require disk.history.holds(change), not disk.history.has_replacement(change)

  claim disk.settings.winners[change.key].stamp >= change.stamp
}

// Laptops that hold the same changes show the same settings, whatever order they came in.
pub proof fn settings_agree(ours: Disk, theirs: Disk, key: Text) {
  require ours.history.changes == theirs.history.changes

  claim ours.settings.value(key) == theirs.settings.value(key)
  claim ours.settings.winners.get(key) == theirs.settings.winners.get(key)

  if ours.settings.winners.get(key) is some(winner) { winner_stands(ours, theirs, winner) }
  if theirs.settings.winners.get(key) is some(winner) { winner_stands(theirs, ours, winner) }
  prove ours.settings.winners.get(key)?.tag == theirs.settings.winners.get(key)?.tag
}

// One laptop's winner is in the running on another, unless that has more edits of its setting.
proof fn winner_stands(ours: Disk, theirs: Disk, winner: Change) {
  require ours.settings.winners.get(winner.key) == winner, theirs.history.holds(winner)
  require every _, rival in theirs.history.changes {
    rival.key != winner.key or ours.history.holds(rival)
  }

  claim theirs.settings.beats(winner)

  prove not theirs.history.has_replacement(winner)
}

proof fn winners_keep_up(
  change: Change,
  was: Disk,
  history: History,
  contest: Contest,
  settings: Settings,
) {
  require adds_just(change, was.history, history)
  require has_updated(change, contest, history, was.settings, settings)
  require every tag, each in history.changes {
    each.key != change.key or contest.contenders.has(tag) == not history.has_replacement(each)
  }

  claim every key, winner in settings.winners {
    winner.key == key and history.holds(winner) and not history.has_replacement(winner)
  }

  claim every _, each in history.changes { history.has_replacement(each) or settings.beats(each) }

  arrival_replaces_what_it_lists(change, was.history, history)
}

// A new edit is the only one of its setting that has no replacement.
proof fn edit_stands_alone(change: Change, was: Disk, history: History) {
  require adds_just(change, was.history, history), lists_all_held(change, was.history, history)
  require not was.is_replaced(change.tag, change.key)

  claim not history.has_replacement(change)
  claim every _, held in was.history.changes {
    held.key != change.key or history.has_replacement(held)
  }

  prove not change.lists(change.tag)
  prove every tag, later in was.history.changes {
    later.key != change.key or not later.lists(change.tag)
  } by {
    session_is_whole(was.history, tag)
    prove was.trackers.has(later.key)
  }
}
