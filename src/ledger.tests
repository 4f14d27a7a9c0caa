fn ledger_of(laptops: [Str]) -> Ledger {
  var ledger = Ledger()
  for laptop in laptops { ledger.set_up(laptop) }
  ledger
}

// Makes an edit on a laptop's disk, and records it.
fn Ledger.make(edit self, laptop: Str, edit disk: Disk, mark: u64) -> Change {
  change = disk.set("theme", "dark", mark, 0)
  @set(laptop, "theme", "dark", change)
  change
}

fn Ledger.audit(self, laptop: Str, disk: Disk) -> List<Breach> {
  @breaches(laptop, Snapshot(disk), Snapshot(disk), @kept())
}

test "the audit notices lost and invented edits, and laptops that disagree" {
  var ann = Disk("ann"), ledger = ledger_of(["ann", "bob"])
  ledger.back_up("ann", "blank")
  change = ann.set("theme", "dark", 1, 0)
  expect ledger.audit("ann", ann) == [Breach.invented_edit]

  ledger.set("ann", "theme", "dark", change)
  expect ledger.audit("ann", ann).is_empty()
  expect ledger.breaches("bob", Snapshot(Disk("bob")), Snapshot(ann), ledger.kept())
    == [Breach.disagreement, :lost_edit]
  unset = Snapshot { ..Snapshot(ann), winners: Map() }
  expect ledger.breaches("ann", Snapshot(ann), unset, ledger.kept()) == [Breach.disagreement]

  ledger.restore("ann", "blank")
  expect ledger.audit("bob", Disk("bob")).is_empty()
}

test "the audit goes by what the user asked for, whatever the node says that it saved" {
  var ann = Disk("ann"), ledger = ledger_of(["ann"])
  (key, value) = each(("theme", "light"), ("font", "dark"))
  ledger.set("ann", "theme", "dark", ann.set(key, value, 1, 0))

  expect ledger.audit("ann", ann) == [Breach.lost_edit, :invented_edit]
}

test "the audit notices an old edit that has been given a new stamp" {
  var ann = Disk("ann"), restamped = Disk("ann"), ledger = ledger_of(["ann"])
  expect restamped.keep(Change { ..ledger.make("ann", edit ann, 1), stamp: 9 })

  expect ledger.audit("ann", restamped) == [Breach.lost_edit, :invented_edit]
}

test "an edit isn't forgotten because a node gives its tag to another" {
  var ann = Disk("ann"), forgetful = Disk("ann"), ledger = ledger_of(["ann"])
  _ = ledger.make("ann", edit ann, 1)
  ledger.set("ann", "font", "12", forgetful.set("font", "12", 1, 0))

  expect ledger.audit("ann", forgetful) == [Breach.lost_edit]
}

test "a wiped edit is excused only until a message or a backup brings it back" {
  var ann = Disk("ann"), ledger = ledger_of(["ann"])
  ledger.back_up("ann", "blank")
  change = ledger.make("ann", edit ann, 1)
  ledger.back_up("ann", "edited")
  ledger.restore("ann", "blank")
  expect ledger.wiped_edits() == [change]
  expect ledger.audit("ann", ann) == [Breach.stray_edit]

  if each(true, false) { ledger.deliver("ann", [change]) } else { ledger.restore("ann", "edited") }
  expect ledger.wiped_edits().is_empty() and ledger.audit("ann", ann).is_empty()
  expect ledger.audit("ann", Disk("ann")) == [Breach.lost_edit]
}

test "the audit accepts a fork only between copies of a disk" {
  var ann = Disk("ann"), twin = Disk("ann"), ledger = ledger_of(["ann"])
  was_cloned = each(false, true)
  if was_cloned { ledger.clone("ann", "twin") }
  _ = ledger.make("ann", edit ann, 1)
  rival = ledger.make(if was_cloned { "twin" } else { "ann" }, edit twin, 2)
  ledger.deliver("ann", [rival])

  expect ann.keep(rival)
  expect ledger.audit("ann", ann) == if was_cloned { [] } else { [Breach.false_fork] }
}

test "an earlier restore or clone doesn't excuse a fork between one laptop's own edits" {
  var ann = Disk("ann"), restarted = Disk("ann"), ledger = ledger_of(["ann"])
  ledger.clone("ann", "twin")
  ledger.back_up("ann", "blank")
  ledger.restore("ann", "blank")
  _ = ledger.make("ann", edit ann, 1)

  expect ann.keep(ledger.make("ann", edit restarted, 2))
  expect ledger.audit("ann", ann) == [Breach.false_fork]
}

test "a clone that has caught up isn't excused a fork" {
  var ann = Disk("ann"), twin = Disk("ann"), ledger = ledger_of(["ann"])
  ledger.clone("ann", "twin")
  first = ledger.make("ann", edit ann, 1)
  ledger.deliver("twin", [first])
  _ = ledger.make("twin", edit twin, 2)

  expect twin.keep(first)
  expect ledger.audit("twin", twin) == [Breach.false_fork]
}

test "the audit notices a false fork that was reported, and is on no disk" {
  var ledger = ledger_of(["ann"])
  ledger.report_fork("ann", :start("ann"))

  expect ledger.audit("ann", Disk("ann")) == [Breach.false_fork]
}

test "the audit notices a fork that wasn't found" {
  var ann = Disk("ann"), twin = Disk("ann"), ledger = ledger_of(["ann"])
  ledger.clone("ann", "twin")
  _ = ledger.make("ann", edit ann, 1)
  rival = ledger.make("twin", edit twin, 2)
  ledger.deliver("ann", [rival])
  expect ann.keep(rival)

  disk = Snapshot { ..Snapshot(ann), forks: [] }
  expect ledger.breaches("ann", disk, disk, ledger.kept()) == [Breach.missed_fork]
}

test "the audit notices two changes with one label and number" {
  var ann = Disk("ann"), bob = Disk("bob"), ledger = ledger_of(["ann", "bob"])
  _ = ledger.make("ann", edit ann, 1)
  change = ledger.make("bob", edit bob, 2)
  ledger.deliver("ann", [change])
  expect ann.keep(change) and ledger.audit("ann", ann).is_empty()

  var disk = Snapshot(ann)
  disk.labels[change.tag] = Identity { origin: "ann" }
  expect ledger.breaches("ann", disk, disk, ledger.kept()) == [Breach.shared_label]
}

test "the audit notices laptops that list different conflicts" {
  var ann = Disk("ann"), bob = Disk("bob"), ledger = ledger_of(["ann", "bob"])
  _ = ledger.make("ann", edit ann, 1)
  removal = bob.set("theme", none, 2, 0)
  ledger.set("bob", "theme", none, removal)
  ledger.deliver("ann", [removal])
  expect ann.keep(removal) and ledger.audit("ann", ann).is_empty()

  silent = Snapshot { ..Snapshot(ann), conflicts: [] }
  expect ledger.breaches("ann", Snapshot(ann), silent, ledger.kept()) == [Breach.disagreement]
}
