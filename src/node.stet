// The rules that each running laptop follows. They use no clock, network or randomness of their
// own. Whoever hosts a node saves its disk after each call, and then sends the message.
import ./change { Change, Mark, Point, Tag }
import ./disk { Disk }
import ./sessions { Sessions }

// A meeting is these three messages in turn. Neither side remembers that it's in one, so any of
// them may be lost, repeated or late, or arrive after a crash or a restore.
pub type Message = hello(Sessions) | answer(Sessions, List<Change>) | delivery(List<Change>)

// What came of receiving a message.
pub data Receipt {
  added: List<Tag> = [],
  forks: List<Point> = [],  // Each point where a branch was found that the node didn't know of.
  reply: Message? = none,
}

pub type Node { pub readonly disk: Disk, mark: Mark }

// A node can't tell a restart from a restore or a clone, so all three boot the same way.
pub fn Node.boot(take disk: Disk, fresh_mark: Mark) -> Node { Node { disk, mark: fresh_mark } }

// A crash or a shutdown leaves just the disk.
pub fn Node.stop(take self) -> Disk { take @disk }

pub fn Node.set(edit self, key: Str, value: Str, now: Int) -> Change {
  @disk.set(key, value, @mark, now)
}

// The message that starts a meeting.
pub fn Node.hello(self) -> Message { :hello(@disk.history.sessions) }

pub fn Node.receive(edit self, message: Message) -> Receipt {
  match message {
    :hello(theirs) => Receipt {
      reply: :answer(@disk.history.sessions, @disk.history.missing_from(theirs)),
    }
    :answer(theirs, changes) => {
      var receipt = @merge(changes)
      missing = @disk.history.missing_from(theirs)
      if not missing.is_empty() { receipt.reply = :delivery(missing) }
      receipt
    }
    :delivery(changes) => @merge(changes)
  }
}

fn Node.merge(edit self, changes: [Change]) -> Receipt {
  var receipt = Receipt {}
  for change in changes {
    if not @disk.keep(change) { continue }
    receipt.added.push(change.tag)
    if @disk.history.is_fork(change.follows) { receipt.forks.push_unique(change.follows) }
  }

  receipt
}
