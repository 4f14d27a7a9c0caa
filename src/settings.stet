// The value that each setting shows. Ranks never depend on identities or on when a change arrived,
// so relabeling or resending an old change can't make it win.
import ./change { Change }

// A removal stays among the winners, or the edits that it beat could come back.
pub type Settings { pub readonly winners: Map<Text, Change> = Map() }

pub fn Settings.new() -> Settings { Settings {} }

pub fn Settings.value(self, key: Str) -> Text? { @winners.get(key)?.value }

// The stamp for a new edit. It beats the value that's showing, even if the clock has gone back.
pub fn Settings.next_stamp(self, key: Str, now: Int) -> Int {
  if @winners.get(key) is some(winner) { max(now, winner.stamp + 1) } else { now }
}

pub fn Settings.apply(edit self, change: Change) {
  if @winners.get(change.key) is some(winner) and not outranks(change, winner) { return }
  @winners[change.key] = change
}

// The later stamp wins. Tags break a tie, so that every laptop breaks it the same way.
pub fn outranks(a: Change, b: Change) -> Bool { rank(a) > rank(b) }

fn rank(change: Change) -> (Int, Int, u64, Int) {
  (change.stamp, change.tag.number, change.tag.session.mark, change.tag.session.first)
}
