// What a disk's next edit of one setting has to list: the edits of it that the disk has gained
// since it last made one. Its earlier edits have listed the rest.
import ./change { Change, Session, Tag }
import ./last_edits { LastEdits }
import ./listing { Listing }

pub type Backlog {
  pub readonly unlisted: LastEdits = LastEdits(),
  // The broadest listing among those edits, for the next one to build on.
  broadest: Frozen<Listing>? = none,
}

pub fn Backlog.new() -> Backlog { Backlog {} }

// Takes in an edit of this setting that has just been added to the history.
pub fn Backlog.add(edit self, change: Change) {
  claim every session: Session {
    @unlisted.numbers.get(session)
      == if session == change.tag.session {
        change.tag.number
      } else {
        (old @unlisted).numbers.get(session)
      }
  }

  @unlisted.put(change.tag)

  // An empty listing is nothing to build on. Of two as broad, the newer is likelier to be up to
  // date.
  breadth = change.replaces.breadth
  if breadth > 0 and breadth >= (@broadest?.breadth else 0) { @broadest = change.replaces }
}

// The listing for the disk's next edit, which will have this tag.
pub fn Backlog.listing_for(self, tag: Tag, held: Map<Tag, Change>) -> Listing {
  Listing(tag, @unlisted.tags(), @broadest, held)
}

// The disk has made this edit, which lists all that it had gained.
pub fn Backlog.start_over(edit self, own: Tag) {
  @unlisted = LastEdits()
  @unlisted.put(own)
  @broadest = none
}
