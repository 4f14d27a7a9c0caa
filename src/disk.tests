import ./samples { disk_of }

test "numbers go on across a restart, in a new session" {
  var disk = Disk("ann")
  tags = [1, 1, 2].map(mark => disk.set("theme", "dark", u64(mark), 0).tag)

  expect tags.map(tag => (tag.session.first, tag.number)) == [(1, 1), (1, 2), (3, 3)]
  expect disk.identity() == Identity { origin: "ann" }
}

test "a restored disk reuses a number, and gets a new identity when it learns so" {
  var disk = Disk("ann")
  _ = disk.set("theme", "dark", 1, 0)
  backup = disk
  before_restore = disk.set("font", "12", 1, 1)
  disk = copy backup
  after_restore = disk.set("volume", "3", 2, 2)
  expect before_restore.tag.number == after_restore.tag.number

  expect disk.keep(before_restore)
  expect disk.identity() == Identity { origin: "ann", branch: after_restore.tag }
  expect disk.settings.value("font") == "12" and disk.settings.value("volume") == "3"
  expect disk.set("volume", "4", 2, 3).made_as == disk.identity()
}

test "a restored disk that catches up before it edits doesn't fork" {
  var disk = Disk("ann")
  var restored = copy disk
  expect restored.keep(disk.set("theme", "dark", 1, 0))

  expect restored.set("font", "12", 2, 1).tag.number == 2
  expect restored.identity() == Identity { origin: "ann" }
}

test "a disk that's on neither branch of a fork starts a third with its next edit" {
  var disk = Disk("ann"), left = Disk("ann"), right = Disk("ann")
  expect disk.keep(left.set("theme", "dark", 1, 0))
  expect disk.keep(right.set("theme", "light", 2, 0))
  change = disk.set("theme", "blue", 3, 0)

  expect change.made_as == Identity { origin: "ann", branch: change.tag }
  expect disk.identity() == change.made_as
  expect disk.settings.value("theme") == "blue"
}

test "an edit goes on from the disk's own branch, even if the other is longer" {
  var disk = Disk("ann"), twin = Disk("ann")
  own = disk.set("theme", "dark", 1, 0)
  for value in ["light", "blue"] { expect disk.keep(twin.set("theme", value, 2, 0)) }
  change = disk.set("font", "12", 1, 0)

  expect change.follows == :after(own.tag)
  expect change.made_as == Identity { origin: "ann", branch: own.tag }
}

test "a removal keeps an older edit from showing, even one that arrives after it" {
  var ann = Disk("ann"), bob = Disk("bob")
  older = bob.set("proxy", "office", 2, 1)

  expect ann.set("proxy", none, 1, 2).tag.number == 1
  expect ann.keep(older) and ann.settings.value("proxy") is none
}

fn Disk.hidden_themes(self) -> Set<Tag> { @hidden_edits(Set.of(["theme"])) }

test "an edit is hidden by one that never saw it, unless their values are the same" {
  values: List<Text?> = ["dark", "unset", none]
  (ours, theirs) = (each(0..3), each(0..3))
  var ann = Disk("ann"), bob = Disk("bob")
  loser = ann.set("theme", values[ours], 1, 1)
  expect ann.keep(bob.set("theme", values[theirs], 2, 2))
  expect ann.hidden_themes().keys() == if ours == theirs { [] } else { [loser.tag] }

  _ = ann.set("theme", values[theirs], 1, -5)
  expect ann.hidden_themes().is_empty()
}

test "an edit replaces all that its laptop held, in any order, and without those in between" {
  var ann = Disk("ann"), bob = Disk("bob"), cat = Disk("cat")
  first = ann.set("theme", "dark", 1, 30)
  expect bob.keep(first)
  second = bob.set("theme", "light", 2, 20)
  expect cat.keep(first) and cat.keep(second)
  third = cat.set("theme", none, 3, 10)

  for changes in [[first, third], [third, first]] {
    expect disk_of(changes).hidden_themes().is_empty()
    expect disk_of(changes).settings.value("theme") is none
  }
}

test "an edit doesn't replace one that its laptop knew of only as replaced" {
  var ann = Disk("ann"), bob = Disk("bob"), cat = Disk("cat")
  first = ann.set("theme", "dark", 1, 1)
  expect bob.keep(first)
  second = bob.set("theme", "light", 2, 2)
  expect cat.keep(second)
  third = cat.set("theme", "blue", 3, 3)

  expect disk_of([first, third]).hidden_themes() == Set.of([first.tag])
  expect disk_of([first, third, second]).hidden_themes().is_empty()
}

test "an edit keeps its clock's stamp, and beats what it replaces in either order" (now: Int) {
  var ann = Disk("ann"), bob = Disk("bob")
  first = ann.set("theme", "dark", 1, each(50, Int.max_value()))
  expect bob.keep(first)
  second = bob.set("theme", "light", 2, now)

  expect second.stamp == now and bob.settings.value("theme") == "light"
  expect disk_of([second, first]).settings.value("theme") == "light"
}

test "what an edit lists doesn't grow with the edits and restarts before it" {
  var ann = Disk("ann"), bob = Disk("bob")
  for mark in 1..50 {
    for _ in 0..3 { expect ann.keep(bob.set("theme", "light", 0, 0)) }
    expect ann.set("theme", "dark", u64(mark), 0).replaces.tags.size <= 2
  }

  expect disk_of(ann.history.changes.values()).hidden_themes().is_empty()
}
