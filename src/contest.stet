// Which of one setting's edits have been replaced, as far as a disk knows. A session is held
// without gaps, and its edits of a setting replace each other in turn, so the last stands for all.
import ./change { Change, Session, Tag, covers }
import ./listing { Bases, Listing, was_read }
import ./sessions { Sessions }

pub type Contest {
  // The edits that are held, and that no held edit replaces.
  pub readonly contenders: Map<Session, Tag> = Map(),
  // This covers edits that aren't held too, since one can arrive after the edit that replaces it.
  pub readonly replaced: Sessions = Sessions {},
  // What the disk has gained since it last edited the setting, for its next edit to list.
  pub readonly unlisted: Map<Session, Tag> = Map(),
  // The broadest listing among those edits, for that one to build on.
  pub readonly broadest: Frozen<Listing>? = none,
  bases: Bases = Map(),
}
  claim every tag: Tag {
    if was_read(@bases, tag) { @replaced.covers(tag) }
  }
  claim every session, tag in @contenders { tag.session == session and not @replaced.covers(tag) }

pub fn Contest.new() -> Contest { Contest {} }

pub fn Contest.has_contender(self, tag: Tag) -> Bool { @contenders.get(tag.session) == tag }

// Takes in an edit of this setting that has just been added to the history.
pub fn Contest.enter(edit self, change: Change) {
  claim has_entered(change, old self, self)
  claim every session: Session {
    @unlisted.get(session)
      == if session == change.tag.session { change.tag } else { (old @unlisted).get(session) }
  }

  lasts = change.replaces.unread_tags(@bases)
  change.replaces.mark_read(edit @bases)
  for at, last in lasts {
    invariant every tag: Tag {
      @replaced.covers(tag) == ((old @replaced).covers(tag) or covers(lasts[..at], tag))
    }

    invariant every tag: Tag {
      (@contenders.get(tag.session) == tag)
        == ((old self).has_contender(tag) and not @replaced.covers(tag))
    }

    invariant every session, tag in @contenders { tag.session == session }

    if @replaced.covers(last) { continue }
    @replaced.last_numbers[last.session] = last.number
    if @contenders.get(last.session) is some(tag) and tag.number <= last.number {
      _ = @contenders.swap_remove(last.session)
    }
  }

  prove every tag: Tag {
    if covers(lasts, tag) { change.replaces.covers(tag) }
  }

  prove every last: Tag {
    if change.replaces.has(last) { @replaced.covers(last) }
  }

  if not @replaced.covers(change.tag) { @contenders[change.tag.session] = change.tag }
  @unlisted[change.tag.session] = change.tag
  if change.replaces.breadth >= (@broadest?.breadth else 1) { @broadest = change.replaces }
}

// The disk has made this edit, which lists all that it had gained.
pub fn Contest.start_over(edit self, own: Tag) {
  @unlisted = Map.of_pairs([(own.session, own)])
  @broadest = none
}

// What the edit lists is now replaced. Unless the edit is too, it takes over as its session's
// contender.
pub spec fn has_entered(change: Change, before: Contest, after: Contest) -> Bool {
  (every tag: Tag {
    after.replaced.covers(tag) == (before.replaced.covers(tag) or change.replaces.covers(tag))
  })
    and every tag: Tag {
      is_displaced = tag.session == change.tag.session and not after.replaced.covers(change.tag)
      after.has_contender(tag)
        == (not after.replaced.covers(tag)
          and (tag == change.tag or before.has_contender(tag) and not is_displaced))
    }
}
