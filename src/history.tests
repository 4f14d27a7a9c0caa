import ./samples { change_after, first_change }

fn history_of(changes: [Change]) -> History {
  var history = History()
  for change in changes { expect history.add(change) }
  history
}

test "two changes with one number are both kept, and fork at the last shared change" {
  shared_change = first_change(1)
  before_restore = change_after(shared_change, 1)
  after_restore = change_after(shared_change, 2)
  history = history_of([shared_change, before_restore, after_restore])

  expect history.changes.values() == [shared_change, before_restore, after_restore]
  expect history.is_fork(:after(shared_change.tag))
  expect not history.is_fork(:start("ann"))
}

test "a history can fork before its first change" {
  expect history_of([first_change(1), first_change(2)]).is_fork(:start("ann"))
}

test "a new session or a repeated change isn't a fork" {
  one = first_change(1)
  two = change_after(one, 2)
  var history = history_of([one, two])

  expect not history.add(two)
  expect history == history_of([one, two])
  expect not history.is_fork(:after(one.tag))
}

test "a change isn't added before the one that it follows" {
  var history = History()
  expect not history.add(change_after(first_change(1), 1))
  expect history == History()
}

fn branch_of(first: Change) -> Identity { Identity { origin: "ann", branch: first.tag } }

test "a fork relabels both branches, and leaves what they share alone" {
  trunk = first_change(1)
  left = change_after(trunk, 1)
  left_end = change_after(left, 2)
  right = change_after(trunk, 3)
  history = history_of([trunk, left, left_end, right])

  expect history.labels.values()
    == [Identity { origin: "ann" }, branch_of(left), branch_of(left), branch_of(right)]
  expect history.changes.keys().map(tag => history.is_rescued(tag)) == [false, true, true, true]
}

test "forks within forks get the same labels in whichever order they're found" {
  trunk = first_change(1)
  middle = change_after(trunk, 1)
  end = change_after(middle, 1)
  early = change_after(trunk, 2)
  late = change_after(middle, 3)
  history = history_of([trunk, middle, end, late, early])

  expect history.labels == history_of([trunk, early, middle, late, end]).labels
  expect [middle, end, early, late].all(first => history.labels[first.tag] == branch_of(first))
}

test "a change made under its branch's new identity needs no rescue" {
  left = first_change(1)
  informed = Change { ..change_after(left, 1), made_as: branch_of(left) }

  expect not history_of([left, first_change(2), informed]).is_rescued(informed.tag)
  expect not history_of([left, informed]).is_rescued(informed.tag)
}

test "a change made on a known branch is rescued by a later fork, and not by an earlier one" {
  trunk = first_change(1)
  left = change_after(trunk, 1)
  informed = Change { ..change_after(left, 1), made_as: branch_of(left) }
  known = [trunk, left, change_after(trunk, 2), informed]

  expect not history_of(known + [first_change(3)]).is_rescued(informed.tag)
  expect history_of(known + [change_after(left, 3)]).is_rescued(informed.tag)
}

test "comparing summaries shows what each side lacks, even when their numbers match" {
  trunk = first_change(1)
  before_restore = change_after(trunk, 1)
  after_restore = change_after(trunk, 2)
  peer = history_of([trunk, before_restore])
  restored = history_of([trunk, after_restore])

  expect peer.missing_from(restored.boots.summary) == [before_restore]
  expect restored.missing_from(peer.boots.summary) == [after_restore]
  expect peer.missing_from(peer.boots.summary).is_empty()
}

test "what's missing comes in an order in which it can be added" {
  one = first_change(9)
  two = change_after(one, 3)
  three = change_after(two, 9)
  history = history_of([one, two, three, change_after(one, 9)])

  expect history_of(history.missing_from(Summary {})).changes == history.changes
}

test "a boot that took turns with another is sent just from where the peer stopped" {
  var line: List<Change> = [first_change(1)]
  for mark in [2, 1, 1, 2, 1] { line.push(change_after(line[line.size - 1], u64(mark))) }
  held = each(0..=6)

  expect history_of(line).missing_from(history_of(line[..held]).boots.summary) == line[held..]
}

test "changes with one number are sent in the order that their sessions were heard of" {
  one = first_change(1)
  two = change_after(one, 2)
  (early, late) = (change_after(two, 3), change_after(two, 1))
  (early_end, late_end) = (change_after(early, 3), change_after(late, 1))

  expect history_of([one, two, early, late, late_end, early_end]).missing_from(Summary {})
    == [one, two, early, late, early_end, late_end]
}
