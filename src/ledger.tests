test "the audit notices lost and invented edits, and laptops that disagree" {
  var ann = Disk("ann"), ledger = Ledger {}
  change = ann.set("theme", "dark", 1, 0)
  expect ledger.breaches([ann]) == [Breach.invented_edit]

  ledger.edits[change.tag] = change
  expect ledger.breaches([ann, ann]).is_empty()
  expect ledger.breaches([ann, Disk("bob")]) == [Breach.disagreement, :lost_edit]

  ledger.wiped.add(change.tag)
  expect ledger.breaches([Disk("bob")]).is_empty()
}

test "the audit accepts a fork only in a history that was copied" {
  var ann = Disk("ann"), twin = Disk("ann"), ledger = Ledger {}
  changes = [ann.set("theme", "dark", 1, 0), twin.set("theme", "light", 2, 0)]
  ledger.edits = Map.of(changes, change => (change.tag, change))
  expect ann.keep(changes[1])
  expect ledger.breaches([ann]) == [Breach.false_fork]

  ledger.copied.add("ann")
  expect ledger.breaches([ann]).is_empty()
}
