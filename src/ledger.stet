// What really happened in a simulation, which no laptop knows, and an audit of the laptops by it.
// The record comes from the users' steps and the messages that arrive, and never from a disk.
import bitset { BitSet }
import ./change { Change, Identity, Point, Tag }
import ./disk { Disk }

// What a user asked for, and the change that the node says it saved.
data Edit { key: Text, value: Text, saved: Change }

// What a disk should have on it.
data Contents {
  held: BitSet = BitSet(),  // Positions in the ledger's edits.
}

pub type Ledger {
  edits: List<Edit> = [],
  positions: Map<Tag, Size> = Map(),
  laptops: Map<Text, Contents> = Map(),
  backups: Map<Text, Contents> = Map(),
  pub copied: Set<Text> = Set(),  // The origins whose disks were restored or cloned.
}

pub fn Ledger.new() -> Ledger { Ledger {} }

pub fn Ledger.set_up(edit self, laptop: Str) { @laptops[laptop] = Contents {} }

pub fn Ledger.clone(edit self, laptop: Str, name: Str) { @laptops[name] = @laptops[laptop] }

pub fn Ledger.back_up(edit self, laptop: Str, backup: Str) { @backups[backup] = @laptops[laptop] }

pub fn Ledger.restore(edit self, laptop: Str, backup: Str) { @laptops[laptop] = @backups[backup] }

pub fn Ledger.set(edit self, laptop: Str, key: Str, value: Str, saved: Change) {
  @laptops[laptop].held.add(@edits.size)
  @positions[saved.tag] = @edits.size
  @edits.push(Edit { key, value, saved })
}

// A running laptop should keep each edit that reaches it, if it has the one before.
pub fn Ledger.deliver(edit self, laptop: Str, changes: [Change]) {
  edit held = @laptops[laptop].held
  for change in changes {
    at = @positions.get(change.tag) else continue
    if held.has(at) { continue }
    has_gap = @edits[at].saved.follows is :after(tag)
      and not (@positions.get(tag) is some(before) and held.has(before))
    if not has_gap { held.add(at) }
  }
}

pub fn Ledger.edit_count(self) -> Size { @edits.size }

// The edits that restores have taken off every laptop that had them.
pub fn Ledger.wiped_edits(self) -> List<Change> {
  @kept().complement(@edits.size).list().map(at => @edits[at].saved)
}

fn Ledger.kept(self) -> BitSet {
  var kept = BitSet()
  for _, contents in @laptops { kept.add_all(contents.held) }
  kept
}

// What the audit reads of a disk. Unlike a Disk, it can break any rule, so the audit can be tested.
pub data Snapshot {
  changes: Map<Tag, Change>,
  labels: Map<Tag, Identity>,
  forks: List<Point>,
  winners: Map<Text, Change>,
}

pub fn Snapshot.new(disk: Disk) -> Snapshot {
  Snapshot {
    changes: disk.history.changes,
    labels: disk.history.labels,
    forks: disk.history.forks(),
    winners: disk.settings.winners,
  }
}

pub table Breach | message: Str {
  disagreement   | "the laptops disagree after meeting"
  lost_edit      | "an edit was lost that no restore wiped"
  invented_edit  | "a change was kept that no user made"
  stray_edit     | "a laptop has an edit that was wiped from it, or never reached it"
  false_fork     | "a fork was found with no restore or clone behind it"
  shared_label   | "two changes have the same identity and number"
}

// Audits the disk of a laptop that has met all the others, beside that of one peer.
pub fn Ledger.breaches(self, laptop: Str, disk: Snapshot, peer: Snapshot) -> List<Breach> {
  held = @laptops[laptop].held
  Breach.all.filter(breach => match breach {
    :disagreement => disk.labels != peer.labels or disk.winners != peer.winners
    :lost_edit => @kept().list().any(at => not @edits[at].is_on(disk))
    :invented_edit => disk.changes.any((tag, _) => {
      not (@positions.get(tag) is some(at) and @edits[at].is_on(disk))
    })
    :stray_edit =>
      disk.changes.any((tag, _) => @positions.get(tag) is some(at) and not held.has(at))
    :false_fork => disk.forks.any(fork => not @copied.has(match fork {
      :start(origin) => origin
      :after(tag) => disk.labels[tag].origin
    }))
    :shared_label => {
      Set.of(disk.labels.map((tag, label) => (label, tag.number))).size != disk.changes.size
    }
  })
}

fn Edit.is_on(self, disk: Snapshot) -> Bool {
  disk.changes.get(@saved.tag) == @saved and @saved.key == @key and @saved.value == @value
}
