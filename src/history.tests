import ./samples { change_after, first_change }

fn history_of(changes: [Change]) -> History {
  var history = History()
  for change in changes { expect history.add(change) }
  history
}

test "two changes with one number are both kept, and fork at the last shared change" {
  shared_change = first_change(1)
  before_restore = change_after(shared_change, 1)
  after_restore = change_after(shared_change, 2)
  history = history_of([shared_change, before_restore, after_restore])

  expect history.changes.values() == [shared_change, before_restore, after_restore]
  expect history.is_fork(:after(shared_change.tag))
  expect not history.is_fork(:start("ann"))
}

test "a history can fork before its first change" {
  expect history_of([first_change(1), first_change(2)]).is_fork(:start("ann"))
}

test "a new session or a repeated change isn't a fork" {
  one = first_change(1)
  two = change_after(one, 2)
  var history = history_of([one, two])

  expect not history.add(two)
  expect history == history_of([one, two])
  expect not history.is_fork(:after(one.tag))
}

test "a change isn't added before the one that it follows" {
  var history = History()
  expect not history.add(change_after(first_change(1), 1))
  expect history == History()
}
