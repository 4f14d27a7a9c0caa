fn Ledger.audit(self, disk: Snapshot) -> List<Breach> { @breaches(disk, disk) }

test "the audit notices lost and invented edits, and laptops that disagree" {
  var ann = Disk("ann"), ledger = Ledger {}
  change = ann.set("theme", "dark", 1, 0)
  expect ledger.audit(Snapshot(ann)) == [Breach.invented_edit]

  ledger.edits[change.tag] = change
  expect ledger.audit(Snapshot(ann)).is_empty()
  expect ledger.breaches(Snapshot(Disk("bob")), Snapshot(ann)) == [Breach.disagreement, :lost_edit]

  ledger.wiped.add(change.tag)
  expect ledger.audit(Snapshot(Disk("bob"))).is_empty()
}

test "the audit accepts a fork only in a history that was copied" {
  var ann = Disk("ann"), twin = Disk("ann"), ledger = Ledger {}
  changes = [ann.set("theme", "dark", 1, 0), twin.set("theme", "light", 2, 0)]
  ledger.edits = Map.of(changes, change => (change.tag, change))
  expect ann.keep(changes[1])
  expect ledger.audit(Snapshot(ann)) == [Breach.false_fork]

  ledger.copied.add("ann")
  expect ledger.audit(Snapshot(ann)).is_empty()
}

test "the audit notices two changes with one label and number" {
  var ann = Disk("ann"), bob = Disk("bob")
  changes = [ann.set("theme", "dark", 1, 0), bob.set("theme", "light", 2, 0)]
  ledger = Ledger { edits: Map.of(changes, change => (change.tag, change)) }
  expect ann.keep(changes[1])

  var disk = Snapshot(ann)
  expect ledger.audit(disk).is_empty()
  disk.labels[changes[1].tag] = Identity { origin: "ann" }
  expect ledger.audit(disk) == [Breach.shared_label]
}
