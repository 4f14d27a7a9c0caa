// Which of one setting's edits still stand, and which have been replaced, as far as a disk knows. A
// session's edits of a setting replace each other in turn, so at most its last is a contender.
import ./change { Change, Tag }
import ./last_edits { LastEdits }
import ./listing { Bases, was_read }

pub type Contest {
  // The edits that are held, and that no held edit replaces.
  pub readonly contenders: LastEdits = LastEdits(),
  // This covers edits that aren't held too, since one can arrive after the edit that replaces it.
  pub readonly replaced: LastEdits = LastEdits(),
  bases: Bases = Map(),  // The shared parts of listings that `replaced` has already taken in.
}
  claim every tag: Tag {
    if was_read(@bases, tag) { @replaced.covers(tag) }
  }
  claim every tag: Tag { not (@contenders.has(tag) and @replaced.covers(tag)) }

pub fn Contest.new() -> Contest { Contest {} }

// Takes in an edit of this setting that has just been added to the history.
pub fn Contest.enter(edit self, change: Change) {
  claim has_entered(change, old self, self)

  lasts = change.replaces.unread_tags(@bases)
  change.replaces.mark_read(edit @bases)
  for at, last in lasts {
    invariant every tag: Tag {
      @replaced.covers(tag)
        == ((old @replaced).covers(tag) or any each in lasts[..at] { each.stands_for(tag) })
    }

    invariant every tag: Tag {
      @contenders.has(tag) == ((old self).contenders.has(tag) and not @replaced.covers(tag))
    }

    if @replaced.covers(last) { continue }
    @replaced.put(last)
    @contenders.remove_up_to(last)
  }

  prove every tag: Tag {
    if lasts.any(last => last.stands_for(tag)) { change.replaces.stands_for(tag) }
  }

  prove every last: Tag {
    if change.replaces.has(last) { @replaced.covers(last) }
  }

  if not @replaced.covers(change.tag) { @contenders.put(change.tag) }
}

// What the edit lists is now replaced. Unless the edit is too, it takes over as its session's
// contender.
pub spec fn has_entered(change: Change, before: Contest, after: Contest) -> Bool {
  (every tag: Tag {
    after.replaced.covers(tag) == (before.replaced.covers(tag) or change.replaces.stands_for(tag))
  })
    and every tag: Tag {
      is_displaced = tag.session == change.tag.session and not after.replaced.covers(change.tag)
      after.contenders.has(tag)
        == (not after.replaced.covers(tag)
          and (tag == change.tag or before.contenders.has(tag) and not is_displaced))
    }
}
