// All that a laptop saves, and so all that a backup or a clone copies.
import ./backlog { Backlog }
import ./change { Change, Identity, Mark, Point, Session, Tag, last_number }
import ./contest { Contest }
import ./history { History, adds_just, no_new_fork, only_forks_rename, precedes }
import ./listing { Listing }
import ./settings { Settings }

part proofs/contests, proofs/hiding, proofs/listing, proofs/winners

// What a disk keeps track of for one setting. One map holds both parts, since every edit updates
// both.
data Tracker { contest: Contest = Contest(), backlog: Backlog = Backlog() }

type Trackers = Map<Text, Tracker>

pub type Disk {
  pub readonly history: History = History(),
  pub readonly settings: Settings = Settings(),
  pub readonly head: Point,  // Just after the last edit that was made on this disk.
  trackers: Trackers = Map(),
}
  claim @history.reaches(@head)
  // Of a setting's edits that have no replacement, the one that ranks highest is showing.
  claim every key, winner in @settings.winners {
    winner.key == key and @history.holds(winner) and not @history.has_replacement(winner)
  }
  claim every _, change in @history.changes {
    @history.has_replacement(change) or @settings.beats(change)
  }
  // A setting's contenders are exactly its edits that have no replacement.
  claim every tag, change in @history.changes {
    @trackers.get(change.key) is some(tracker)
      and tracker.contest.contenders.has(tag) == not @history.has_replacement(change)
  }
  claim every key, tracker in @trackers { is_drawn_from(tracker.contest, key, @history) }
  claim misses_no_edit(@trackers, @history, @head)

// Each laptop that's set up from scratch needs a name of its own.
pub fn Disk.new(name: Str) -> Disk { Disk { head: :start(name) } }

// The identity follows the label of the laptop's own last edit, so a fork gives it a new one.
pub fn Disk.identity(self) -> Identity { @history.identity_at(@head) }

// Makes an edit during the boot that drew this mark. With no value, it removes the setting.
pub fn Disk.set(edit self, key: Str, value: Str?, mark: Mark, now: Int) -> Change {
  claim result.key == key and result.value == value and result.stamp == now
  claim @settings.value(key) == value and @settings.winners.get(key) == result
  claim not (old @history).changes.has(result.tag) and @history.holds(result)
  claim every tag: Tag {
    tag == result.tag or @history.changes.get(tag) == (old @history).changes.get(tag)
  }

  // It replaces just the edits that the disk held.
  claim lists_all_held(result, old @history, @history)

  // A laptop never forks a history that it knows of.
  claim every point: Point { @history.is_fork(point) == (old @history).is_fork(point) }

  claim @identity() == result.made_as by {
    only_forks_rename(old @history, @history, result.follows)
  }

  claim goes_on_from(old self, result) and @head == :after(result.tag)
  claim result.tag.session.mark == mark

  // Another copy of this disk may have gone on from the head. Skip the numbers known to be used.
  follows = @history.end_of_branch(@head)
  tag = next_tag(follows, mark)
  change = Change {
    tag,
    follows,
    made_as: @history.label_for(tag, follows),
    stamp: now,
    key,
    value,
    replaces: Frozen.of(@listing_for(tag, key)),
  }

  // Only a repeated mark can give a new edit a tag that's already replaced or held. An edit with a
  // replaced tag wouldn't show, so the proof that it does (edit_stands_alone) relies on this test.
  if @is_replaced(tag, key) or not @keep(change) { panic("two boots drew the same session mark") }
  proof no_new_fork(change, old @history, @history)
  prove @history.is_fork(change.follows) == (old @history).followers.has(change.follows)
  @head = :after(tag)
  @trackers[key].backlog.start_over(tag)
  proof edit_lists_the_rest(change, old self, @history, @trackers)
  proof edit_stands_alone(change, old self, @history)
  change
}

// Whether a held edit of this setting lists the tag, which needn't be held itself.
fn Disk.is_replaced(self, tag: Tag, key: Str) -> Bool {
  @trackers.get(key) is some(tracker) and tracker.contest.replaced.covers(tag)
}

fn Disk.listing_for(self, tag: Tag, key: Str) -> Listing {
  claim lists_unlisted(result, key, self)

  tracker = @trackers.get(key) else return Listing { owner: tag }
  tracker.backlog.listing_for(tag, @history.changes)
}

// A session goes on for as long as one boot's changes directly follow each other.
fn next_tag(follows: Point, mark: Mark) -> Tag {
  number = last_number(follows) + 1
  if follows is :after(last) and last.session.mark == mark {
    Tag { session: last.session, number }
  } else {
    Tag { session: Session { mark, first: number }, number }
  }
}

// Returns whether the change was added to the history.
pub fn Disk.keep(edit self, change: Change) -> Bool {
  claim result
    == (not (old @history).changes.has(change.tag) and (old @history).reaches(change.follows))
  claim if result { @history.holds(change) } else { identical(self, old self) }
  claim every tag: Tag {
    tag == change.tag or @history.changes.get(tag) == (old @history).changes.get(tag)
  }

  claim every key: Text {
    key == change.key or identical(@trackers.get(key), (old @trackers).get(key))
  }

  claim @head == old @head

  if not @history.add(change) { return false }
  edit tracker = @trackers.get_or_insert(change.key, Tracker {})
  tracker.contest.enter(change)
  tracker.backlog.add(change)
  proof contests_keep_up(change, old self, @history, @trackers)
  @settings.update(change, tracker.contest, @history)
  proof winners_keep_up(change, old self, @history, @trackers[change.key].contest, @settings)
  proof arrival_is_noted(change, old self, @history, @trackers)
  true
}

pub fn Disk.hidden_edits(self, keys: Set<Text>) -> Set<Tag> {
  claim every tag: Tag {
    result.has(tag) == (@hides(tag) and keys.has(@history.changes[tag].key))
  }

  var hidden = Set<Tag>()
  for key in keys {
    invariant every tag: Tag {
      hidden.has(tag)
        == (@hides(tag)
          and keys.has(@history.changes[tag].key)
          and not _rest.has(@history.changes[tag].key))
    }

    spec earlier = hidden
    tracker = @trackers.get(key) else continue
    winner = @settings.winners.get(key) else continue
    for session, number in tracker.contest.contenders.numbers {
      invariant every each: Tag {
        hidden.has(each)
          == (earlier.has(each)
            or @hides(each) and @history.changes[each].key == key and not _rest.has(each.session))
      }

      tag = Tag { session, number }
      if @history.changes[tag].value != winner.value { hidden.add(tag) }
    }
  }

  hidden
}

// The rest of this file defines the terms that the claims use. None of it runs.

spec fn is_drawn_from(contest: Contest, key: Text, history: History) -> Bool {
  (every tag: Tag {
    if contest.contenders.has(tag) { history.changes.get(tag)?.key == key }
  })
    and every tag: Tag {
      contest.replaced.covers(tag)
        == any _, later in history.changes { later.key == key and later.replaces.stands_for(tag) }
    }
}

// The edit is held, nothing here replaces it, and its value isn't the winner's.
pub spec fn Disk.hides(self, tag: Tag) -> Bool {
  opaque
  @history.changes.get(tag) is some(change)
    and not @history.has_replacement(change)
    and change.value != @settings.value(change.key)
}

// The edit lists only what was held before it. Each earlier edit of its setting is listed by it, or
// by an edit that leads up to it.
pub spec fn lists_all_held(change: Change, before: History, after: History) -> Bool {
  opaque
  (every tag: Tag { before.changes.has(tag) or not change.lists(tag) })
    and every _, held in before.changes {
      held.key != change.key or after.is_listed_up_to(held, :after(change.tag))
    }
}

// An edit goes on from the disk's own last edit, under the identity that the disk had. If that
// branch has since forked, the edit starts another, and names it.
pub spec fn goes_on_from(disk: Disk, change: Change) -> Bool {
  history = disk.history
  new_branch = Identity { origin: disk.identity().origin, branch: change.tag }

  history.reaches(change.follows)
    and history.identity_at(change.follows) == disk.identity()
    and (if disk.head is :after(last) {
      precedes(history.changes, last, change.follows)
    } else {
      true
    })
    and change.made_as == if history.is_fork(change.follows) { new_branch } else { disk.identity() }
}
