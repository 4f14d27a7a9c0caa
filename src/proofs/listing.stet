// Why an edit needn't list what its disk's earlier edits did.
part of disk

import ../history { line_goes_on, listings_agree, session_is_whole }

// Each edit has been listed on the disk's own line, or will be by its next edit of that setting.
spec fn misses_no_edit(trackers: Trackers, history: History, head: Point) -> Bool {
  opaque
  (every key: Text, tag: Tag {
    if last_unlisted(trackers, key, tag.session) == tag.number { history.changes.has(tag) }
  })
    and every tag, change in history.changes {
      history.is_listed_up_to(change, head)
        or last_unlisted(trackers, change.key, tag.session) is some(last) and tag.number <= last
    }
}

// The number of the last edit from this session that's in the setting's backlog.
spec fn last_unlisted(trackers: Trackers, key: Text, session: Session) -> Int? {
  (try trackers.get(key)).backlog.unlisted.numbers.get(session)
}

// It has all that the disk has yet to list for this setting, and nothing that the disk lacks.
spec fn lists_unlisted(listing: Listing, key: Text, disk: Disk) -> Bool {
  opaque
  (every last: Tag {
    if listing.has(last) { disk.history.changes.has(last) }
  })
    and every last: Tag {
      if last_unlisted(disk.trackers, key, last.session) == last.number { listing.has(last) }
    }
}

proof fn arrival_is_noted(change: Change, was: Disk, history: History, trackers: Trackers) {
  require adds_just(change, was.history, history)
  require every key: Text, session: Session {
    last_unlisted(trackers, key, session)
      == if key == change.key and session == change.tag.session {
        change.tag.number
      } else {
        last_unlisted(was.trackers, key, session)
      }
  }

  claim misses_no_edit(trackers, history, was.head)

  listings_agree(was.history, history, was.head)
  arrival_ends_its_session(change, was.history, history)
}

proof fn edit_lists_the_rest(change: Change, was: Disk, history: History, trackers: Trackers) {
  require adds_just(change, was.history, history), was.history.reaches(change.follows)
  require if was.head is :after(last) { precedes(was.history.changes, last, change.follows) }
  require lists_unlisted(change.replaces.value, change.key, was)
  require every key: Text, session: Session {
    last_unlisted(trackers, key, session)
      == if key != change.key {
        last_unlisted(was.trackers, key, session)
      } else if session == change.tag.session {
        change.tag.number
      } else {
        none
      }
  }

  claim misses_no_edit(trackers, history, :after(change.tag))
  claim lists_all_held(change, was.history, history)

  line_goes_on(was.history, history, was.head, change)
  prove precedes(history.changes, change.tag, :after(change.tag))
  prove every last, _ in was.history.changes {
    every tag: Tag {
      if tag.session == last.session and tag.number <= last.number { was.history.changes.has(tag) }
    }
  } by {
    session_is_whole(was.history, last)
  }

  prove every tag: Tag {
    was.history.changes.has(tag) or not change.replaces.stands_for(tag)
  }

  prove every _, held in was.history.changes {
    if was.history.is_listed_up_to(held, was.head) {
      history.is_listed_up_to(held, :after(change.tag))
    }
  }

  prove every _, held in was.history.changes {
    if held.key == change.key {
      was.history.is_listed_up_to(held, was.head) or change.lists(held.tag)
    }
  } by {
    session = held.tag.session
    if last_unlisted(was.trackers, change.key, session) is some(number)
        and held.tag.number <= number {
      prove change.replaces.has(Tag { session, number })
    }
  }
}
