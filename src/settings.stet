// The value that each setting shows. Ranks never depend on identities or on when a change arrived,
// so relabeling or resending an old change can't make it win.
import ./change { Change, Tag }
import ./contest { Contest }
import ./history { History }

// A removal stays among the winners, or the edits that it beat could come back.
pub type Settings { pub readonly winners: Map<Text, Change> = Map() }

pub fn Settings.new() -> Settings { Settings {} }

pub fn Settings.value(self, key: Str) -> Text? { @winners.get(key)?.value }

// Takes in an edit that has just entered its setting's contest. Only a contender can win, so if the
// edit replaces the winner with an earlier stamp, all the contenders are ranked again.
pub fn Settings.update(edit self, change: Change, contest: Contest, history: History) {
  proved require history.holds(change)
  proved require every tag: Tag {
    if contest.contenders.has(tag) { history.changes.get(tag)?.key == change.key }
  }

  claim has_updated(change, contest, history, old self, self)

  if contest.contenders.has(change.tag) { @apply(change) }
  if @winners.get(change.key) is some(winner) and not contest.contenders.has(winner.tag) {
    _ = @winners.swap_remove(change.key)
    for session, number in contest.contenders.numbers {
      invariant every key: Text {
        key == change.key or @winners.get(key) == (old @winners).get(key)
      }

      invariant if @winners.get(change.key) is some(best) {
        best.key == change.key and history.holds(best) and contest.contenders.has(best.tag)
      }

      invariant every rival: Tag {
        if contest.contenders.has(rival) {
          _rest.has(rival.session) or @beats(history.changes[rival])
        }
      }

      @apply(history.changes[Tag { session, number }])
    }
  }
}

// The winner of this edit's setting ranks at least as high as it does.
pub spec fn Settings.beats(self, change: Change) -> Bool {
  @winners.get(change.key) is some(winner) and not outranks(change, winner)
}

// The winner is a contender, and it beats the new edit and any contender that the old winner beat.
pub spec fn has_updated(
  change: Change,
  contest: Contest,
  history: History,
  before: Settings,
  after: Settings,
) -> Bool {
  (every key: Text {
    key == change.key or after.winners.get(key) == before.winners.get(key)
  })
    and (if after.winners.get(change.key) is some(winner) {
      contest.contenders.has(winner.tag)
        and (before.winners.get(change.key) == winner
          or winner.key == change.key and history.holds(winner))
    } else {
      true
    })
    and every tag, rival in history.changes {
      if contest.contenders.has(tag) and (rival == change or before.beats(rival)) {
        after.beats(rival)
      }
    }
}

fn Settings.apply(edit self, change: Change) {
  if @winners.get(change.key) is some(winner) and not outranks(change, winner) { return }
  @winners[change.key] = change
}

// The later stamp wins. Tags break a tie, so that every laptop breaks it the same way.
pub fn outranks(a: Change, b: Change) -> Bool { rank(a) > rank(b) }

fn rank(change: Change) -> (Int, Int, u64, Int) {
  (change.stamp, change.tag.number, change.tag.session.mark, change.tag.session.first)
}
