// What a whole meeting achieves, between any two nodes.
part of node

import ../history { is_summary_exact }

// In proofs/fleet, this is shown to hold of any two nodes.
pub spec fn are_compatible(ours: History, theirs: History) -> Bool {
  are_tags_unique(ours, theirs)
    and is_summary_exact(ours, theirs)
    and is_summary_exact(theirs, ours)
}

// Holds a meeting in which no message is lost, and returns the forks that either side found.
pub fn meet(edit caller: Node, edit peer: Node) -> List<Point> {
  spec is_sound = are_compatible((old caller).disk.history, (old peer).disk.history)

  // Both keep every change that either had, whatever its number, and gain no other.
  claim if is_sound {
    every change: Change {
      was_held = (old caller.disk.history).holds(change) or (old peer.disk.history).holds(change)
      caller.disk.history.holds(change) == was_held and peer.disk.history.holds(change) == was_held
    }
  }

  answer = peer.receive(caller.hello()).reply else panic("a hello is always answered")
  prove if is_sound { can_follow(carried(answer), caller.disk.history) }
  receipt = caller.receive(answer)
  prove answer is :answer(theirs, _) and theirs == peer.disk.history.boots.summary
  prove every tag, _ in peer.disk.history.changes { peer.disk.history.boots.summary.includes(tag) }
  prove if is_sound { is_summary_exact(peer.disk.history, caller.disk.history) }
  prove if is_sound {
    every tag, change in caller.disk.history.changes {
      peer.disk.history.changes.has(tag) or carried(receipt.reply else :delivery([])).has(change)
    }
  }

  delivery = receipt.reply else return receipt.forks
  prove if is_sound { can_follow(carried(delivery), peer.disk.history) }
  receipt.forks + peer.receive(delivery).forks
}
