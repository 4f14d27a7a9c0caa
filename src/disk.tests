test "numbers go on across a restart, in a new session" {
  var disk = Disk("ann")
  tags = [1, 1, 2].map(mark => disk.set("theme", "dark", u64(mark), 0).tag)

  expect tags.map(tag => (tag.session.first, tag.number)) == [(1, 1), (1, 2), (3, 3)]
  expect disk.identity() == Identity { origin: "ann" }
}

test "a restored disk reuses a number, and gets a new identity when it learns so" {
  var disk = Disk("ann")
  _ = disk.set("theme", "dark", 1, 0)
  backup = disk
  before_restore = disk.set("font", "12", 1, 1)
  disk = copy backup
  after_restore = disk.set("volume", "3", 2, 2)
  expect before_restore.tag.number == after_restore.tag.number

  expect disk.keep(before_restore)
  expect disk.identity() == Identity { origin: "ann", branch: after_restore.tag }
  expect disk.settings.value("font") == "12" and disk.settings.value("volume") == "3"
  expect disk.set("volume", "4", 2, 3).made_as == disk.identity()
}

test "a restored disk that catches up before it edits doesn't fork" {
  var disk = Disk("ann")
  var restored = copy disk
  expect restored.keep(disk.set("theme", "dark", 1, 0))

  expect restored.set("font", "12", 2, 1).tag.number == 2
  expect restored.identity() == Identity { origin: "ann" }
}

test "a disk that's on neither branch of a fork starts a third with its next edit" {
  var disk = Disk("ann"), left = Disk("ann"), right = Disk("ann")
  expect disk.keep(left.set("theme", "dark", 1, 0))
  expect disk.keep(right.set("theme", "light", 2, 0))
  change = disk.set("theme", "blue", 3, 0)

  expect change.made_as == Identity { origin: "ann", branch: change.tag }
  expect disk.identity() == change.made_as
  expect disk.settings.value("theme") == "blue"
}

test "an edit goes on from the disk's own branch, even if the other is longer" {
  var disk = Disk("ann"), twin = Disk("ann")
  own = disk.set("theme", "dark", 1, 0)
  for value in ["light", "blue"] { expect disk.keep(twin.set("theme", value, 2, 0)) }
  change = disk.set("font", "12", 1, 0)

  expect change.follows == :after(own.tag)
  expect change.made_as == Identity { origin: "ann", branch: own.tag }
}

test "a removal keeps an older edit from showing, even one that arrives after it" {
  var ann = Disk("ann"), bob = Disk("bob")
  older = bob.set("proxy", "office", 2, 1)

  expect ann.set("proxy", none, 1, 2).tag.number == 1
  expect ann.keep(older) and ann.settings.value("proxy") is none
}
