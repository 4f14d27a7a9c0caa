import random
import ./change { Identity }

test "both sides of a meeting find a restore's fork, and keep both edits" (is_ann_calling: Bool) {
  var ann = Node.boot(Disk("ann"), 1), bob = Node.boot(Disk("bob"), 2)
  last_shared = ann.set("theme", "dark", 1)
  backup = ann.disk
  _ = ann.set("font", "12", 2)
  expect meet(edit ann, edit bob).is_empty()

  ann = Node.boot(backup, 3)
  meanwhile = ann.set("volume", "3", 3)
  forks = if is_ann_calling { meet(edit ann, edit bob) } else { meet(edit bob, edit ann) }

  expect forks == [Point.after(last_shared.tag), :after(last_shared.tag)]
  expect ann.disk.identity() == Identity { origin: "ann", branch: meanwhile.tag }
  expect bob.disk.identity() == Identity { origin: "bob" }
  expect ann.disk.settings.value("font") == "12" and bob.disk.settings.value("volume") == "3"
  expect ann.disk.history.labels == bob.disk.history.labels
}

test "a backup's old setting doesn't come back, and the restore adds no edit" {
  var ann = Node.boot(Disk("ann"), 1), bob = Node.boot(Disk("bob"), 2)
  _ = ann.set("theme", "dark", 1)
  backup = ann.disk
  _ = meet(edit ann, edit bob)
  _ = bob.set("theme", "light", 2)

  ann = Node.boot(backup, 3)
  expect meet(edit ann, edit bob).is_empty()
  expect ann.disk.settings.value("theme") == "light"
  expect bob.disk.history.changes.size == 2
}

test "a restart and a repeated message aren't forks" {
  var ann = Node.boot(Disk("ann"), 1), bob = Node.boot(Disk("bob"), 2)
  first = ann.set("theme", "dark", 1)
  ann = Node.boot(ann.disk, 3)
  second = ann.set("theme", "light", 2)
  message = Message.delivery([first, second])

  expect bob.receive(message) == Receipt { added: [first.tag, second.tag] }
  expect bob.receive(message) == Receipt {}
}

test "an answer that was meant for the disk before a restore leaves no gap" {
  var ann = Node.boot(Disk("ann"), 1), bob = Node.boot(Disk("bob"), 2)
  backup = ann.disk
  _ = bob.set("theme", "dark", 1)
  _ = meet(edit ann, edit bob)
  _ = bob.set("font", "12", 2)
  late_answer = bob.receive(ann.hello()).reply else panic("a hello is always answered")

  ann = Node.boot(backup, 3)
  expect ann.receive(late_answer) == Receipt {}
  expect meet(edit ann, edit bob).is_empty()
  expect ann.disk.history.changes == bob.disk.history.changes
}

test "a fork renames the laptops on its branches, and not one that stopped short of it" {
  var ann = Node.boot(Disk("ann"), 1)
  _ = ann.set("theme", "dark", 1)
  var twin = Node.boot(ann.disk, 2), idle = Node.boot(ann.disk, 3)
  ours = ann.set("font", "12", 2)
  theirs = twin.set("font", "14", 3)
  news = Message.delivery([ours, theirs])

  expect ann.receive(news).forks == [ours.follows] and idle.receive(news).forks == [ours.follows]
  expect ann.disk.identity() == Identity { origin: "ann", branch: ours.tag }
  expect idle.disk.identity() == Identity { origin: "ann" }
}

test "a new winner can hide an edit that was already held, and a repeat hides nothing" {
  var ann = Node.boot(Disk("ann"), 1), bob = Node.boot(Disk("bob"), 2)
  ours = ann.set("theme", "dark", 1)
  expect ann.receive(:delivery([bob.set("theme", "dark", 2)])).hidden.is_empty()

  removal = Message.delivery([bob.set("theme", none, 3)])
  expect ann.receive(removal).hidden == Set.of([ours.tag])
  expect ann.receive(removal) == Receipt {}
}

test "what a meeting compares grows with the boots, and not with the edits" (seed: u64) {
  var rng = random.new(seed), boots = 3
  var nodes = ["ann", "ann", each("ann", "bob")].map(name => Node.boot(Disk(name), rng.next()))
  for time in 0..60 {
    at = rng.below(3)
    if rng.below(20) == 0 {
      nodes[at] = Node.boot(copy nodes[rng.below(3)].disk, rng.next())
      boots += 1
    }

    _ = nodes[at].set("key{rng.below(2)}", "{time}", time)
    for step in 1..3 {
      if rng.below(20) > 0 {
        _ = nodes.edit_two(at, (at + step) % 3, (a, b) => meet(edit a, edit b))
      }
    }

    :hello(summary) = nodes[at].hello() else panic("a meeting starts with a hello")
    expect summary.last_numbers.size <= boots
  }
}

test "the fleet that the proofs are about delivers edits, and forks once a disk is copied" {
  var fleet = Fleet {}
  fleet.set_up("ann", 1)
  last_shared = fleet.set(0, "theme", "dark", 1)
  fleet.clone(0, 2)
  fleet.restart(0, 3)
  _ = fleet.set(0, "font", "12", 2)
  _ = fleet.set(1, "volume", "3", 3)
  fleet.call(0)

  expect fleet.deliver(0, 1).is_empty()
  expect fleet.deliver(1, 0) == [Point.after(last_shared.tag)]
  expect fleet.deliver(1, 0).is_empty()
  expect fleet.nodes[0].disk.history.changes == fleet.edits.changes
}

// The rest of this file sets nodes against a hostile world: clocks jump both ways, and any message
// that was ever sent can reach any node at any time. The answers are worked out the slow way, from
// just the list of changes.

fn rivals(changes: [Change], point: Point) -> Int { changes.count(each => each.follows == point) }

// Walks back to the nearest fork, or else to the start.
fn plain_label(changes: [Change], change: Change) -> Identity {
  if rivals(changes, change.follows) > 1 {
    return Identity { origin: change.made_as.origin, branch: change.tag }
  }

  match change.follows {
    :start(laptop) => Identity { origin: laptop }
    :after(tag) => {
      plain_label(changes, changes.first_where(each => each.tag == tag) else panic("no gaps"))
    }
  }
}

fn Node.changes(self) -> List<Change> { @disk.history.changes.values() }

// Returns the reply, after checking what the message did.
fn Node.checked_receive(edit self, message: Message, made: [Change]) -> Message? {
  before = @changes()
  receipt = @receive(message)
  after = @changes()
  added = after.filter(change => not before.has(change))

  expect before.all(change => after.has(change)) and after.all(change => made.has(change))
  expect receipt.added == added.map(change => change.tag)
  expect Set.of(receipt.forks)
    == Set.of(added.map(change => copy change.follows).filter(point => rivals(after, point) > 1))
  receipt.reply
}

test "nodes keep the rules in a hostile world" (seed: u64, are_disks_copied: Bool) {
  var rng = random.new(seed), made = List<Change>(), sent = List<Message>()
  var nodes = ["ann", "bob", "cat"].map(name => Node.boot(Disk(name), rng.next()))
  var backups = nodes.map(node => copy node.disk)

  for _ in 0..120 {
    edit node = nodes[rng.below(3)]
    match rng.below(12) {
      0..=2 => {
        key = "key{rng.below(2)}"
        made.push(node.set(key, "{made.size}", rng.below(5)))
        expect node.disk.settings.value(key) == "{made.size - 1}"
      }
      3 => sent.push(node.hello())
      4 => backups.push(node.disk)
      5 => node = Node.boot(node.disk, rng.next())
      6 if are_disks_copied => node = Node.boot(backups[rng.below(backups.size)], rng.next())
      else => if rng.choice(sent) is some(message) {
        if node.checked_receive(message, made) is some(reply) { sent.push(reply) }
      }
    }
  }

  survivors = Set.of(nodes.flat_map(node => node.changes()))
  for peer in [1, 2, 1] { _ = nodes.edit_two(0, peer, (a, b) => meet(edit a, edit b)) }

  for node in nodes {
    changes = node.changes()
    expect Set.of(changes) == survivors
    expect node.disk.settings == nodes[0].disk.settings
    expect changes.all(each => node.disk.history.labels[each.tag] == plain_label(changes, each))
    if not are_disks_copied {
      expect changes.size == made.size and node.disk.history.forks().is_empty()
    }
  }
}
