import ./change { Identity }

// Holds a whole meeting, and returns the forks that either side found.
fn meet(edit caller: Node, edit peer: Node) -> List<Point> {
  answer = peer.receive(caller.hello()).reply else panic("a hello is always answered")
  receipt = caller.receive(answer)
  delivery = receipt.reply else return receipt.forks
  receipt.forks + peer.receive(delivery).forks
}

test "both sides of a meeting find a restore's fork, and keep both edits" (is_ann_calling: Bool) {
  var ann = Node.boot(Disk("ann"), 1), bob = Node.boot(Disk("bob"), 2)
  last_shared = ann.set("theme", "dark", 1)
  backup = ann.disk
  _ = ann.set("font", "12", 2)
  expect meet(edit ann, edit bob).is_empty()

  ann = Node.boot(backup, 3)
  meanwhile = ann.set("volume", "3", 3)
  forks = if is_ann_calling { meet(edit ann, edit bob) } else { meet(edit bob, edit ann) }

  expect forks == [Point.after(last_shared.tag), :after(last_shared.tag)]
  expect ann.disk.identity() == Identity { origin: "ann", branch: meanwhile.tag }
  expect bob.disk.identity() == Identity { origin: "bob" }
  expect ann.disk.settings.value("font") == "12" and bob.disk.settings.value("volume") == "3"
  expect ann.disk.history.labels == bob.disk.history.labels
}

test "a backup's old setting doesn't come back, and the restore adds no edit" {
  var ann = Node.boot(Disk("ann"), 1), bob = Node.boot(Disk("bob"), 2)
  _ = ann.set("theme", "dark", 1)
  backup = ann.disk
  _ = meet(edit ann, edit bob)
  _ = bob.set("theme", "light", 2)

  ann = Node.boot(backup, 3)
  expect meet(edit ann, edit bob).is_empty()
  expect ann.disk.settings.value("theme") == "light"
  expect bob.disk.history.changes.size == 2
}

test "a restart and a repeated message aren't forks" {
  var ann = Node.boot(Disk("ann"), 1), bob = Node.boot(Disk("bob"), 2)
  first = ann.set("theme", "dark", 1)
  ann = Node.boot(ann.disk, 3)
  second = ann.set("theme", "light", 2)
  message = Message.delivery([first, second])

  expect bob.receive(message) == Receipt { added: [first.tag, second.tag] }
  expect bob.receive(message) == Receipt {}
}

test "an answer that was meant for the disk before a restore leaves no gap" {
  var ann = Node.boot(Disk("ann"), 1), bob = Node.boot(Disk("bob"), 2)
  backup = ann.disk
  _ = bob.set("theme", "dark", 1)
  _ = meet(edit ann, edit bob)
  _ = bob.set("font", "12", 2)
  late_answer = bob.receive(ann.hello()).reply else panic("a hello is always answered")

  ann = Node.boot(backup, 3)
  expect ann.receive(late_answer) == Receipt {}
  expect meet(edit ann, edit bob).is_empty()
  expect ann.disk.history.changes == bob.disk.history.changes
}
