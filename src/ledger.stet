// What really happened in a simulation, which no laptop knows, and an audit of the laptops by it.
import ./change { Change, Identity, Point, Tag }
import ./disk { Disk }

pub data Ledger {
  edits: Map<Tag, Change> = Map(),  // Every edit, as its user made it.
  wiped: Set<Tag> = Set(),          // Those that a restore took off the last laptop to hold them.
  copied: Set<Text> = Set(),        // The origins whose disks were restored or cloned.
}

// What the audit reads of a disk. Unlike a Disk, it can break any rule, so the audit can be tested.
pub data Snapshot {
  changes: Map<Tag, Change>,
  labels: Map<Tag, Identity>,
  forks: List<Point>,
  winners: Map<Text, Change>,
}

pub fn Snapshot.new(disk: Disk) -> Snapshot {
  Snapshot {
    changes: disk.history.changes,
    labels: disk.history.labels,
    forks: disk.history.forks(),
    winners: disk.settings.winners,
  }
}

pub table Breach | message: Str {
  disagreement   | "the laptops disagree after meeting"
  lost_edit      | "an edit was lost that no restore wiped"
  invented_edit  | "a change was kept that no user made"
  false_fork     | "a fork was found with no restore or clone behind it"
  shared_label   | "two changes have the same identity and number"
}

// Audits the disk of a laptop that has met all the others, beside that of one peer.
pub fn Ledger.breaches(self, disk: Snapshot, peer: Snapshot) -> List<Breach> {
  Breach.all.filter(breach => @is_breached(breach, disk, peer))
}

fn Ledger.is_breached(self, breach: Breach, disk: Snapshot, peer: Snapshot) -> Bool {
  match breach {
    :disagreement => disk.labels != peer.labels or disk.winners != peer.winners
    :lost_edit => @edits.any((tag, _) => not disk.changes.has(tag) and not @wiped.has(tag))
    :invented_edit => disk.changes.any((tag, change) => @edits.get(tag) != change)
    :false_fork => disk.forks.any(fork => not @copied.has(match fork {
      :start(laptop) => laptop
      :after(tag) => disk.labels[tag].origin
    }))
    :shared_label => {
      Set.of(disk.labels.map((tag, label) => (label, tag.number))).size != disk.changes.size
    }
  }
}
