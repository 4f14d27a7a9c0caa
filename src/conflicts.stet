// Hidden edits as a user is told of them, each beside the edit that hides it.
import ./change { Change, Identity, Number, Tag }
import ./disk { Disk }
import ./settings { outranks }

// An edit, under the name that it now has.
pub data Side { label: Identity, number: Number, value: Text? }

pub data Conflict { key: Text, winner: Side, hidden: Side }

pub fn open_on(disk: Disk) -> List<Conflict> {
  // No edit loses silently.
  claim every _, change in disk.history.changes {
    change.value == disk.settings.value(change.key)
      or disk.history.has_replacement(change)
      or any conflict in result { tells_of(conflict, change, disk) }
  }

  claim every conflict in result {
    any tag, change in disk.history.changes { disk.hides(tag) and tells_of(conflict, change, disk) }
  }

  hidden = disk.hidden_edits(Set.of(disk.settings.winners.keys()))
  prove every tag, change in disk.history.changes {
    hidden.has(tag)
      or change.value == disk.settings.value(change.key)
      or disk.history.has_replacement(change)
  }

  list(disk, hidden)
}

// By key, and within a key from the edit that would win to the one that would lose.
pub fn list(disk: Disk, hidden: Set<Tag>) -> List<Conflict> {
  require hidden.all(tag => disk.history.changes.has(tag))

  claim result.size == hidden.size
  claim every tag in hidden {
    any conflict in result { tells_of(conflict, disk.history.changes[tag], disk) }
  }

  claim every conflict in result {
    any tag in hidden { tells_of(conflict, disk.history.changes[tag], disk) }
  }

  var changes = hidden.keys().map(tag => copy disk.history.changes[tag])
  changes.sort_with((a, b) => if a.key == b.key { outranks(a, b) } else { a.key < b.key })
  changes.map(change => conflict_over(disk, change))
}

spec fn tells_of(conflict: Conflict, hidden: Change, disk: Disk) -> Bool {
  conflict.key == hidden.key
    and names(conflict.hidden, hidden, disk)
    and disk.settings.winners.get(hidden.key) is some(winner)
    and names(conflict.winner, winner, disk)
}

spec fn names(side: Side, change: Change, disk: Disk) -> Bool {
  disk.history.labels.get(change.tag) == side.label
    and side.number == change.tag.number
    and side.value == change.value
}

fn conflict_over(disk: Disk, hidden: Change) -> Conflict {
  Conflict {
    key: hidden.key,
    winner: side(disk, disk.settings.winners[hidden.key]),
    hidden: side(disk, hidden),
  }
}

fn side(disk: Disk, change: Change) -> Side {
  Side { label: disk.history.labels[change.tag], number: change.tag.number, value: change.value }
}
