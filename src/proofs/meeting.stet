// What a whole meeting achieves, between any two nodes.
part of node

// Holds a meeting in which no message is lost, and returns the forks that either side found.
pub fn meet(edit caller: Node, edit peer: Node) -> List<Point> {
  // Both keep every change that either had, whatever its number, and gain no other.
  claim if are_tags_unique(old caller.disk.history, old peer.disk.history) {
    every change: Change {
      was_held = (old caller.disk.history).holds(change) or (old peer.disk.history).holds(change)
      caller.disk.history.holds(change) == was_held and peer.disk.history.holds(change) == was_held
    }
  }

  answer = peer.receive(caller.hello()).reply else panic("a hello is always answered")
  prove can_follow(carried(answer), caller.disk.history)
  receipt = caller.receive(answer)
  prove answer is :answer(theirs, _)
    and every tag: Tag { theirs.covers(tag) == peer.disk.history.changes.has(tag) }

  prove every tag, change in caller.disk.history.changes {
    peer.disk.history.changes.has(tag) or carried(receipt.reply else :delivery([])).has(change)
  }

  delivery = receipt.reply else return receipt.forks
  prove can_follow(carried(delivery), peer.disk.history)
  receipt.forks + peer.receive(delivery).forks
}
