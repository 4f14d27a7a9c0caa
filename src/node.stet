// The rules that each running laptop follows. They use no clock, network or randomness of their
// own. Whoever hosts a node saves its disk after each call, and then sends the message.
import ./boots { Summary }
import ./change { Change, Mark, Point, Tag }
import ./disk { Disk, goes_on_from, lists_all_held, only_rivals_hide }
import ./history { History, is_in_order, is_renamed_by_forks, only_own_forks_rename }

part proofs/fleet, proofs/meeting, proofs/renaming

// A meeting is these three messages in turn. Neither side remembers that it's in one, so any of
// them may be lost, repeated or late, or arrive after a crash or a restore.
pub type Message = hello(Summary) | answer(Summary, List<Change>) | delivery(List<Change>)

fn carried(message: Message) -> [Change] {
  match message {
    :hello(_) => []
    :answer(_, changes) | :delivery(changes) => changes
  }
}

// What came of receiving a message.
pub data Receipt {
  added: List<Tag> = [],
  forks: List<Point> = [],   // Each point where a branch was found that the node didn't know of.
  hidden: Set<Tag> = Set(),  // The edits that are hidden now, and weren't before.
  reply: Message? = none,
}

pub type Node { pub readonly disk: Disk, mark: Mark }
  claim every method { @mark == old @mark }

// A node can't tell a restart from a restore or a clone, so all three boot the same way.
pub fn Node.boot(take disk: Disk, fresh_mark: Mark) -> Node {
  claim identical(result.disk, old disk)  // So booting from a backup makes no edit.

  Node { disk, mark: fresh_mark }
}

// A crash or a shutdown leaves just the disk.
pub fn Node.stop(take self) -> Disk {
  claim identical(result, old @disk)

  take @disk
}

pub fn Node.set(edit self, key: Str, value: Str?, now: Int) -> Change {
  claim result.key == key and result.value == value and @disk.settings.value(key) == value
  claim not (old @disk.history).changes.has(result.tag) and @disk.history.holds(result)
  claim result.tag.session.mark == @mark and result.stamp == now
  claim is_merge(old @disk.history, @disk.history, [result])
  claim every point: Point {
    @disk.history.is_fork(point) == (old @disk.history).is_fork(point)
  }

  // It replaces all that the laptop held, and so settles the setting's conflicts.
  claim lists_all_held(result, old @disk.history, @disk.history)
  claim every tag, change in @disk.history.changes { change.key != key or not @disk.hides(tag) }

  claim goes_on_from(old @disk, result)
  claim @disk.head == :after(result.tag) and @disk.identity() == result.made_as

  @disk.set(key, value, @mark, now)
}

// The message that starts a meeting.
pub fn Node.hello(self) -> Message { :hello(@disk.history.boots.summary) }

pub fn Node.receive(edit self, message: Message) -> Receipt {
  claim is_merge(old @disk.history, @disk.history, carried(message))
  claim are_new_changes(result.added, old @disk.history, @disk.history)
  claim are_new_forks(result.forks, old @disk.history, @disk.history)
  claim every tag: Tag {
    result.hidden.has(tag) == (@disk.hides(tag) and not (old @disk).hides(tag))
  } by {
    only_rivals_hide(old @disk, @disk, tag)
  }

  claim if can_follow(carried(message), old @disk.history) {
    every change in carried(message) { @disk.history.changes.has(change.tag) }
  }

  // A laptop that learns of a fork in its own branch takes a new identity, and any other keeps the
  // one that it had.
  claim @disk.head == old @disk.head
  claim is_renamed_by_forks(old @disk.history, @disk.history, @disk.head) by {
    only_own_forks_rename(old @disk.history, @disk.history, @disk.head)
  }

  // So it's never renamed without being told of a fork.
  claim if result.forks.is_empty() { @disk.identity() == (old @disk).identity() } by {
    renaming_is_reported(result.forks, old @disk.history, @disk.history, @disk.head)
  }

  // A repeat changes nothing, and reports nothing.
  claim if every change in carried(message) { (old @disk.history).holds(change) } {
    identical(self, old self) and result.added.is_empty() and result.forks.is_empty()
  }

  // A node passes changes on just as they were made.
  claim if result.reply is some(reply) {
    every change in carried(reply) { @disk.history.holds(change) }
  }

  // It sends all that the peer lacks.
  claim match message {
    :hello(theirs) => result.reply is some(:answer(ours, changes))
      and ours == @disk.history.boots.summary
      and catches_up(changes, theirs, @disk.history)
    :answer(theirs, _) =>
      catches_up(carried(result.reply else :delivery([])), theirs, @disk.history)
    :delivery(_) => result.reply is none
  }

  // Conflicts are judged after the whole message, since one of its edits may replace another.
  var keys = Set<Text>()
  for change in carried(message) { keys.add(change.key) }
  was_hidden = @disk.hidden_edits(keys)

  var receipt = match message {
    :hello(theirs) => Receipt {
      reply: :answer(@disk.history.boots.summary, @disk.history.missing_from(theirs)),
    }
    :answer(theirs, changes) => {
      var merged = @merge(changes)
      missing = @disk.history.missing_from(theirs)
      if not missing.is_empty() { merged.reply = :delivery(missing) }
      merged
    }
    :delivery(changes) => @merge(changes)
  }

  receipt.hidden = @disk.hidden_edits(keys).difference(was_hidden)
  receipt
}

fn Node.merge(edit self, changes: [Change]) -> Receipt {
  claim is_merge(old @disk.history, @disk.history, changes)
  claim are_new_changes(result.added, old @disk.history, @disk.history)
  claim are_new_forks(result.forks, old @disk.history, @disk.history)
  claim if every change in changes { (old @disk.history).holds(change) } {
    identical(self, old self) and result.added.is_empty() and result.forks.is_empty()
  }

  claim if can_follow(changes, old @disk.history) {
    every change in changes { @disk.history.changes.has(change.tag) }
  }

  claim result.reply is none and @disk.head == old @disk.head

  var receipt = Receipt {}
  for at, change in changes {
    invariant is_merge(old @disk.history, @disk.history, changes)
    invariant are_new_changes(receipt.added, old @disk.history, @disk.history)
    invariant are_new_forks(receipt.forks, old @disk.history, @disk.history)
    invariant if every each in changes { (old @disk.history).holds(each) } {
      identical(self, old self) and receipt.added.is_empty() and receipt.forks.is_empty()
    }

    invariant if can_follow(changes, old @disk.history) {
      every i in 0..at { @disk.history.changes.has(changes[i].tag) }
    }

    invariant receipt.reply is none and @disk.head == old @disk.head

    if not @disk.keep(change) { continue }
    receipt.added.push(change.tag)
    if @disk.history.is_fork(change.follows) { receipt.forks.push_unique(change.follows) }
  }

  receipt
}

// The rest of this file defines the terms that the claims use. None of it runs.

// Nothing is dropped or altered, and nothing is added but what arrived.
spec fn is_merge(before: History, after: History, arrived: [Change]) -> Bool {
  (every _, change in before.changes { after.holds(change) })
    and every _, change in after.changes { before.holds(change) or arrived.has(change) }
}

spec fn are_new_changes(tags: [Tag], before: History, after: History) -> Bool {
  every tag: Tag {
    tags.has(tag) == (after.changes.has(tag) and not before.changes.has(tag))
  }
}

// These are exactly the forks that have gained a branch.
spec fn are_new_forks(forks: [Point], before: History, after: History) -> Bool {
  (every point in forks {
    after.is_fork(point) and any tag, change in after.changes {
      change.follows == point and not before.changes.has(tag)
    }
  })
    and every tag, change in after.changes {
      before.changes.has(tag) or not after.is_fork(change.follows) or forks.has(change.follows)
    }
}

// Each change follows one that's in the history, or that comes before it.
spec fn can_follow(changes: [Change], history: History) -> Bool {
  is_in_order(changes) and every change in changes {
    history.reaches(change.follows)
      or any before in changes { change.follows == :after(before.tag) }
  }
}

// The changes include all of the history that this summary lacks.
spec fn catches_up(changes: [Change], theirs: Summary, history: History) -> Bool {
  is_in_order(changes)
    and every tag, change in history.changes { theirs.includes(tag) or changes.has(change) }
}
