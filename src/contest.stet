// Which of one setting's edits have been replaced, as far as a disk knows. A session is held
// without gaps, and its edits of a setting replace each other in turn, so the last stands for all.
import ./change { Change, Session, Tag }
import ./last_edits { LastEdits }
import ./listing { Bases, Listing, was_read }

pub type Contest {
  // The edits that are held, and that no held edit replaces.
  pub readonly contenders: LastEdits = LastEdits(),
  // This covers edits that aren't held too, since one can arrive after the edit that replaces it.
  pub readonly replaced: LastEdits = LastEdits(),
  // What the disk has gained since it last edited the setting, for its next edit to list.
  pub readonly unlisted: LastEdits = LastEdits(),
  // The broadest listing among those edits, for that one to build on.
  pub readonly broadest: Frozen<Listing>? = none,
  bases: Bases = Map(),
}
  claim every tag: Tag {
    if was_read(@bases, tag) { @replaced.covers(tag) }
  }
  claim every tag: Tag { not (@contenders.has(tag) and @replaced.covers(tag)) }

pub fn Contest.new() -> Contest { Contest {} }

// Takes in an edit of this setting that has just been added to the history.
pub fn Contest.enter(edit self, change: Change) {
  claim has_entered(change, old self, self)
  claim every session: Session {
    @unlisted.numbers.get(session)
      == if session == change.tag.session {
        change.tag.number
      } else {
        (old @unlisted).numbers.get(session)
      }
  }

  lasts = change.replaces.unread_tags(@bases)
  change.replaces.mark_read(edit @bases)
  for at, last in lasts {
    invariant every tag: Tag {
      @replaced.covers(tag)
        == ((old @replaced).covers(tag) or any each in lasts[..at] { each.stands_for(tag) })
    }

    invariant every tag: Tag {
      @contenders.has(tag) == ((old self).contenders.has(tag) and not @replaced.covers(tag))
    }

    if @replaced.covers(last) { continue }
    @replaced.put(last)
    @contenders.remove_up_to(last)
  }

  prove every tag: Tag {
    if lasts.any(last => last.stands_for(tag)) { change.replaces.stands_for(tag) }
  }

  prove every last: Tag {
    if change.replaces.has(last) { @replaced.covers(last) }
  }

  if not @replaced.covers(change.tag) { @contenders.put(change.tag) }
  @unlisted.put(change.tag)
  if change.replaces.breadth >= (@broadest?.breadth else 1) { @broadest = change.replaces }
}

// The disk has made this edit, which lists all that it had gained.
pub fn Contest.start_over(edit self, own: Tag) {
  @unlisted = LastEdits()
  @unlisted.put(own)
  @broadest = none
}

// What the edit lists is now replaced. Unless the edit is too, it takes over as its session's
// contender.
pub spec fn has_entered(change: Change, before: Contest, after: Contest) -> Bool {
  (every tag: Tag {
    after.replaced.covers(tag) == (before.replaced.covers(tag) or change.replaces.stands_for(tag))
  })
    and every tag: Tag {
      is_displaced = tag.session == change.tag.session and not after.replaced.covers(change.tag)
      after.contenders.has(tag)
        == (not after.replaced.covers(tag)
          and (tag == change.tag or before.contenders.has(tag) and not is_displaced))
    }
}
