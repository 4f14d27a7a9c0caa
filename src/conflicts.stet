// Hidden edits as a user is told of them, each beside the edit that hides it.
import ./change { Change, Identity, Number, Tag }
import ./disk { Disk }
import ./settings { outranks }

// An edit, under the name that it now has.
pub data Side { label: Identity, number: Number, value: Text? }

pub data Conflict { key: Text, winner: Side, hidden: Side }

pub fn open_on(disk: Disk) -> List<Conflict> {
  list(disk, disk.hidden_edits(Set.of(disk.settings.winners.keys())))
}

// By key, and within a key from the edit that would win to the one that would lose.
pub fn list(disk: Disk, hidden: Set<Tag>) -> List<Conflict> {
  var changes = hidden.keys().map(tag => copy disk.history.changes[tag])
  changes.sort_with((a, b) => if a.key == b.key { outranks(a, b) } else { a.key < b.key })
  changes.map(change => conflict_over(disk, change))
}

fn conflict_over(disk: Disk, hidden: Change) -> Conflict {
  Conflict {
    key: hidden.key,
    winner: side(disk, disk.settings.winners[hidden.key]),
    hidden: side(disk, hidden),
  }
}

fn side(disk: Disk, change: Change) -> Side {
  Side { label: disk.history.labels[change.tag], number: change.tag.number, value: change.value }
}
