import random
import ./disk { Disk }
import ./node { Node, meet }
import ./samples { disk_of }

// Each of these laptops starts afresh, catches up and edits the theme.
fn edits_in_turn(count: Int) -> List<Change> {
  var changes = List<Change>()
  for at in 0..count {
    changes.push(disk_of(changes, "pc{at}").set("theme", "{at}", u64(at), 0))
  }

  changes
}

test "an edit replaces all that its bases list, whichever edits arrive in any order" (seed: u64) {
  var rng = random.new(seed), changes = edits_in_turn(12)
  last = copy changes[11]
  expect last.replaces.tags.size == 1

  changes.retain(change => change == last or rng.below(2) == 0)
  rng.shuffle(edit changes)
  disk = disk_of(changes)
  expect disk.settings.value("theme") == "11" and disk.hidden_edits(Set.of(["theme"])).is_empty()
}

test "an edit doesn't build on a listing of one that its laptop lacks" {
  changes = edits_in_turn(8)
  lacked = changes[each(0..7)]
  held = changes.filter(change => change != lacked)
  own = disk_of(held).set("theme", "mine", 99, 1)

  expect Set.of(own.replaces.all_tags()) == Set.of(held.map(change => change.tag))
  expect disk_of([lacked, own]).hidden_edits(Set.of(["theme"])) == Set.of([lacked.tag])
}

test "a disk reads each base once, in whatever order the edits arrive" (seed: u64) {
  var rng = random.new(seed), changes = edits_in_turn(20), bases = Bases(), tags_read = 0
  rng.shuffle(edit changes)
  for change in changes {
    tags_read += change.replaces.unread_tags(bases).size
    change.replaces.mark_read(edit bases)
  }

  expect tags_read <= 2 * changes.sum(change => change.replaces.tags.size)
}

// Each laptop that catches up has to read the tags that the edits spell out.
test "edits spell out only a few tags each, however often a laptop starts afresh" (seed: u64) {
  var rng = random.new(seed), keeper = Node.boot(Disk("ann"), rng.next()), image = Disk("bob")
  (image_round, most_edits, keeper_odds) = (rng.below(20), rng.between(1, 3), rng.between(1, 9))
  is_replaced = rng.below(2) == 0
  for round in 0..120 {
    var node = Node.boot(if is_replaced { Disk("pc{round}") } else { image }, rng.next())
    if rng.below(4) == 0 { _ = node.set("font", "{round}", round) }
    _ = meet(edit node, edit keeper)
    for _ in 0..rng.between(1, most_edits) { _ = node.set("theme", "{round}", round) }
    if rng.below(keeper_odds) == 0 { _ = keeper.set("theme", none, round) }
    if round == image_round { image = node.disk }
    _ = meet(edit node, edit keeper)
    if is_replaced and rng.below(4) > 0 { keeper = node }
  }

  changes = keeper.disk.history.changes.values()
  expect changes.sum(change => change.replaces.tags.size) <= 8 * changes.size
}
