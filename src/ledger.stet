// What really happened in a simulation, which no laptop knows, and an audit of the laptops by it.
import ./change { Change, Tag }
import ./disk { Disk }

pub data Ledger {
  edits: Map<Tag, Change> = Map(),  // Every edit, as its user made it.
  wiped: Set<Tag> = Set(),          // Those that a restore took off the last laptop to hold them.
  copied: Set<Text> = Set(),        // The origins whose disks were restored or cloned.
}

pub table Breach | message: Str {
  disagreement   | "the laptops disagree after meeting"
  lost_edit      | "an edit was lost that no restore wiped"
  invented_edit  | "a change was kept that no user made"
  false_fork     | "a fork was found with no restore or clone behind it"
  shared_label   | "two changes have the same identity and number"
}

// Audits the disks of laptops that have all met.
pub fn Ledger.breaches(self, disks: [Disk]) -> List<Breach> {
  Breach.all.filter(breach => disks.any(disk => @is_breached(breach, disk, disks[0])))
}

fn Ledger.is_breached(self, breach: Breach, disk: Disk, peer: Disk) -> Bool {
  history = disk.history
  match breach {
    :disagreement => history.labels != peer.history.labels or disk.settings != peer.settings
    :lost_edit => @edits.any((tag, _) => not history.changes.has(tag) and not @wiped.has(tag))
    :invented_edit => history.changes.any((tag, change) => @edits.get(tag) != change)
    :false_fork => history.forks().any(fork => not @copied.has(history.identity_at(fork).origin))
    :shared_label => {
      Set.of(history.labels.map((tag, label) => (label, tag.number))).size != history.changes.size
    }
  }
}
