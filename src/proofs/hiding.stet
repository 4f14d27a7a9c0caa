// How the hidden edits change as edits arrive, and why laptops agree on them.
part of disk

// An edit becomes hidden only when an edit of its setting arrives.
pub proof fn only_rivals_hide(before: Disk, after: Disk, tag: Tag) {
  require before.history.is_within(after.history)

  claim if after.hides(tag) and not before.hides(tag) {
    any _, rival in after.history.changes {
      rival.key == after.history.changes[tag].key and not before.history.holds(rival)
    }
  }

  if after.hides(tag) {
    change = after.history.changes[tag]
    winner = after.settings.winners[change.key]
    has_no_new_rival = every _, rival in after.history.changes {
      rival.key != change.key or before.history.holds(rival)
    }

    if has_no_new_rival {
      winner_stands(after, before, winner)
      winner_stands(before, after, before.settings.winners[change.key])
      prove before.settings.winners[change.key].tag == winner.tag
      prove before.hides(tag)
    }
  }
}

// Laptops that hold the same changes have the same conflicts.
pub proof fn conflicts_agree(ours: Disk, theirs: Disk, tag: Tag) {
  require ours.history.changes == theirs.history.changes, ours.hides(tag)

  claim theirs.hides(tag)

  settings_agree(ours, theirs, ours.history.changes[tag].key)
  prove every _, change in theirs.history.changes { ours.history.holds(change) }
}
