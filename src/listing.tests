import random
import ./disk { Disk }

// Each of these laptops starts afresh, catches up and edits the theme.
fn edits_in_turn(count: Int) -> List<Change> {
  var changes = List<Change>()
  for at in 0..count {
    changes.push(disk_of(changes, "pc{at}").set("theme", "{at}", u64(at), 0))
  }

  changes
}

fn disk_of(changes: [Change], name: Str = "dan") -> Disk {
  var disk = Disk(name)
  for change in changes { expect disk.keep(change) }
  disk
}

test "an edit replaces all that its bases list, whichever edits arrive in any order" (seed: u64) {
  var rng = random.new(seed), changes = edits_in_turn(12)
  last = copy changes[11]
  expect last.replaces.tags.size == 1

  changes.retain(change => change == last or rng.below(2) == 0)
  rng.shuffle(edit changes)
  disk = disk_of(changes)
  expect disk.settings.value("theme") == "11" and disk.hidden_edits(Set.of(["theme"])).is_empty()
}

test "an edit doesn't build on a listing of one that its laptop lacks" {
  changes = edits_in_turn(8)
  lacked = changes[each(0..7)]
  held = changes.filter(change => change != lacked)
  own = disk_of(held).set("theme", "mine", 99, 1)

  expect Set.of(own.replaces.all_tags()) == Set.of(held.map(change => change.tag))
  expect disk_of([lacked, own]).hidden_edits(Set.of(["theme"])) == Set.of([lacked.tag])
}

test "a disk reads each base once, in whatever order the edits arrive" (seed: u64) {
  var rng = random.new(seed), changes = edits_in_turn(20), bases = Bases(), tags_read = 0
  rng.shuffle(edit changes)
  for change in changes {
    tags_read += change.replaces.unread_tags(bases).size
    change.replaces.mark_read(edit bases)
  }

  expect tags_read <= 2 * changes.sum(change => change.replaces.tags.size)
}
