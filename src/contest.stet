// Which of one setting's edits have been replaced, as far as a disk knows. A session is held
// without gaps, and its edits of a setting replace each other in turn, so the last can stand for
// them all.
import ./change { Change, Session, Tag }
import ./sessions { Sessions }

pub data Contest {
  // The edits that are held, and that no held edit replaces. The winner is one of them.
  contenders: Map<Session, Tag> = Map(),
  // This covers edits that aren't held too, since one can arrive after the edit that replaces it.
  replaced: Sessions = Sessions {},
  // What the disk has gained since it last edited the setting, for its next edit to list.
  unlisted: Map<Session, Tag> = Map(),
}

// Takes in an edit of this setting that has just been added to the history.
pub fn Contest.enter(edit self, change: Change) {
  for last in change.replaces.value {
    if @replaced.covers(last) { continue }
    @replaced.last_numbers[last.session] = last.number
    if @contenders.get(last.session) is some(tag) and tag.number <= last.number {
      _ = @contenders.swap_remove(last.session)
    }
  }

  if not @replaced.covers(change.tag) { @contenders[change.tag.session] = change.tag }
  @unlisted[change.tag.session] = change.tag
}
