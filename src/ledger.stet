// What really happened in a simulation, which no laptop knows, and an audit of the laptops by it.
// The record comes from the users' steps and the messages that arrive, and never from a disk.
import bitset { BitSet }
import ./change { Change, Identity, Point, Tag }
import ./conflicts { Conflict }
import ./disk { Disk }

// Like a Point, but it names an edit by its position in the ledger, and not by a node's tag.
type Place = start(laptop: Text) | after(Size)

// What a user asked for, where it belongs, and the change that the node says it saved.
data Edit { key: Text, value: Text?, follows: Place, saved: Change }

// What a disk should have on it.
data Contents {
  held: BitSet = BitSet(),  // Positions in the ledger's edits.
  head: Place,              // Just after the last edit that was made on it.
}

pub type Ledger {
  edits: List<Edit> = [],
  positions: Map<Tag, Size> = Map(),
  followers: Map<Place, List<Size>> = Map(),
  laptops: Map<Text, Contents> = Map(),
  backups: Map<Text, Contents> = Map(),
  // The edits that last left a laptop when it was retired, and not by a restore, with its name.
  retired_with: Map<Size, Text> = Map(),
  has_false_report: Bool = false,
}

pub fn Ledger.new() -> Ledger { Ledger {} }

pub fn Ledger.set_up(edit self, laptop: Str) {
  @laptops[laptop] = Contents { head: :start(laptop) }
}

pub fn Ledger.clone(edit self, laptop: Str, name: Str) { @laptops[name] = @laptops[laptop] }

pub fn Ledger.back_up(edit self, laptop: Str, backup: Str) { @backups[backup] = @laptops[laptop] }

pub fn Ledger.restore(edit self, laptop: Str, backup: Str) {
  for at in @laptops[laptop].held.iter() { _ = @retired_with.swap_remove(at) }
  @laptops[laptop] = @backups[backup]
}

pub fn Ledger.retire(edit self, laptop: Str) {
  for at in @laptops[laptop].held.iter() { @retired_with[at] = laptop }
  _ = @laptops.swap_remove(laptop)
}

pub fn Ledger.set(edit self, laptop: Str, key: Str, value: Str?, saved: Change) {
  // It goes on past the edits that it has from another copy of its disk, as far as any fork.
  var follows = @laptops[laptop].head
  while @held_followers(laptop, follows) is [next] { follows = :after(next) }

  at = @edits.size
  @edits.push(Edit { key, value, follows, saved })
  @positions[saved.tag] = at
  @followers.get_or_insert(follows, []).push(at)
  @laptops[laptop].held.add(at)
  @laptops[laptop].head = :after(at)
}

fn Ledger.held_followers(self, laptop: Str, place: Place) -> List<Size> {
  held = @laptops[laptop].held
  followers = @followers.get(place) else return []
  followers.filter(at => held.has(at))
}

// A running laptop should keep each edit that reaches it, if it has the one before.
pub fn Ledger.deliver(edit self, laptop: Str, changes: [Change]) {
  edit held = @laptops[laptop].held
  for change in changes {
    at = @positions.get(change.tag) else continue
    if held.has(at) { continue }
    if @edits[at].follows is :after(before) and not held.has(before) { continue }
    held.add(at)
  }
}

// A fork is judged as it's reported, since a restore may wipe it before the end.
pub fn Ledger.report_fork(edit self, laptop: Str, point: Point) {
  if not @is_fork(laptop, point) { @has_false_report = true }
}

fn Ledger.is_fork(self, laptop: Str, point: Point) -> Bool {
  place: Place = match point {
    :start(origin) => :start(origin)
    :after(tag) => :after(@positions.get(tag) else return false)
  }

  @held_followers(laptop, place).size > 1
}

fn Ledger.fork_count(self, laptop: Str) -> Int {
  @followers.count((place, _) => @held_followers(laptop, place).size > 1)
}

pub fn Ledger.edit_count(self) -> Size { @edits.size }

// The edits that restores have taken off every laptop that had them.
pub fn Ledger.wiped_edits(self) -> List<Change> {
  @gone().filter(at => not @retired_with.has(at)).map(at => @edits[at].saved)
}

// Each laptop that was retired as the last to hold some edits, with the oldest of them.
pub fn Ledger.lost_by_retiring(self) -> Map<Text, Change> {
  var lost = Map<Text, Change>()
  for at in @gone() {
    if @retired_with.get(at) is some(laptop) and not lost.has(laptop) {
      lost[laptop] = @edits[at].saved
    }
  }

  lost
}

fn Ledger.gone(self) -> List<Size> { @kept().complement(@edits.size).list() }

// The edits that some laptop should have. This visits every laptop, so an audit calls it once.
pub fn Ledger.kept(self) -> BitSet {
  var kept = BitSet()
  for _, contents in @laptops { kept.add_all(contents.held) }
  kept
}

// What the audit reads of a disk. Unlike a Disk, it can break any rule, so the audit can be tested.
pub data Snapshot {
  changes: Map<Tag, Change>,
  labels: Map<Tag, Identity>,
  forks: List<Point>,
  winners: Map<Text, Change>,
  conflicts: List<Conflict>,
}

pub fn Snapshot.new(disk: Disk) -> Snapshot {
  Snapshot {
    changes: disk.history.changes,
    labels: disk.history.labels,
    forks: disk.history.forks(),
    winners: disk.settings.winners,
    conflicts: conflicts.open_on(disk),
  }
}

pub table Breach | message: Str {
  disagreement   | "the laptops disagree after meeting"
  lost_edit      | "an edit was lost that no restore wiped"
  invented_edit  | "a change was kept that no user made"
  stray_edit     | "a laptop has an edit that was wiped from it, or never reached it"
  false_fork     | "a fork was found with no restore or clone behind it"
  missed_fork    | "a number was used twice, and no fork was found"
  shared_label   | "two changes have the same identity and number"
}

// Audits the disk of a laptop that has met all the others, beside that of one peer.
pub fn Ledger.breaches(
  self,
  laptop: Str,
  disk: Snapshot,
  peer: Snapshot,
  kept: BitSet,
) -> List<Breach> {
  held = @laptops[laptop].held
  true_forks = disk.forks.count(fork => @is_fork(laptop, fork))
  Breach.all.filter(breach => match breach {
    :disagreement =>
      disk.labels != peer.labels or disk.winners != peer.winners or disk.conflicts != peer.conflicts
    :lost_edit => kept.list().any(at => not @edits[at].is_on(disk))
    :invented_edit => disk.changes.any((tag, _) => {
      not (@positions.get(tag) is some(at) and @edits[at].is_on(disk))
    })
    :stray_edit =>
      disk.changes.any((tag, _) => @positions.get(tag) is some(at) and not held.has(at))
    :false_fork => @has_false_report or true_forks < disk.forks.size
    :missed_fork => true_forks < @fork_count(laptop)
    :shared_label => {
      Set.of(disk.labels.map((tag, label) => (label, tag.number))).size != disk.changes.size
    }
  })
}

fn Edit.is_on(self, disk: Snapshot) -> Bool {
  disk.changes.get(@saved.tag) == @saved and @saved.key == @key and @saved.value == @value
}
