// All that a laptop saves, and so all that a backup or a clone copies.
import ./change { Change, Identity, Mark, Point, Session, Tag, last_number }
import ./contest { Contest }
import ./history { History, precedes }
import ./settings { Settings, outranks }

pub type Disk {
  pub readonly history: History = History(),
  pub readonly settings: Settings = Settings(),
  pub readonly head: Point,  // Just after the last edit that was made on this disk.
  contests: Map<Text, Contest> = Map(),
}
  claim @history.reaches(@head)
  // Each setting shows the change to it that ranks highest in the history.
  claim every key, winner in @settings.winners { winner.key == key and @history.holds(winner) }
  claim every _, change in @history.changes {
    @settings.winners.get(change.key) is some(winner) and not outranks(change, winner)
  }

// Each laptop that's set up from scratch needs a name of its own.
pub fn Disk.new(name: Str) -> Disk { Disk { head: :start(name) } }

// The identity follows the label of the laptop's own last edit, so a fork gives it a new one.
pub fn Disk.identity(self) -> Identity { @history.identity_at(@head) }

// Makes an edit during the boot that drew this mark. With no value, it removes the setting.
pub fn Disk.set(edit self, key: Str, value: Str?, mark: Mark, now: Int) -> Change {
  claim result.key == key and result.value == value and result.stamp >= now
  claim @settings.value(key) == value and @settings.winners.get(key) == result
  claim not (old @history).changes.has(result.tag) and @history.holds(result)
  claim every tag: Tag {
    tag == result.tag or @history.changes.get(tag) == (old @history).changes.get(tag)
  }

  // It's stamped ahead of the clock only as far as it must be, or it could beat later edits.
  claim result.stamp == now
    or (old @settings).winners.get(key) is some(shown) and result.stamp - 1 == shown.stamp

  // A laptop never forks a history that it knows of.
  claim every point: Point { @history.is_fork(point) == (old @history).is_fork(point) }
  claim @identity() == result.made_as
  claim goes_on_from(old self, result) and @head == :after(result.tag)
  claim result.tag.session.mark == mark

  // Another copy of this disk may have gone on from the head. Skip the numbers known to be used.
  follows = @history.end_of_branch(@head)
  tag = next_tag(follows, mark)
  change = Change {
    tag,
    follows,
    made_as: @history.label_for(tag, follows),
    stamp: @settings.next_stamp(key, now),
    key,
    value,
    replaces: Frozen.of(@contests.get(key)?.unlisted.values() else []),
  }

  if not @keep(change) { panic("two boots drew the same session mark") }
  @head = :after(tag)
  @contests[key].unlisted = Map.of_pairs([(tag.session, tag)])
  change
}

// An edit goes on from the disk's own last edit, under the identity that the disk had. If that
// branch has since forked, the edit starts another, and names it.
pub spec fn goes_on_from(disk: Disk, change: Change) -> Bool {
  history = disk.history
  new_branch = Identity { origin: disk.identity().origin, branch: change.tag }

  history.reaches(change.follows)
    and history.identity_at(change.follows) == disk.identity()
    and (if disk.head is :after(last) {
      precedes(history.changes, last, change.follows)
    } else {
      true
    })
    and change.made_as == if history.is_fork(change.follows) { new_branch } else { disk.identity() }
}

// A session goes on for as long as one boot's changes directly follow each other.
fn next_tag(follows: Point, mark: Mark) -> Tag {
  number = last_number(follows) + 1
  if follows is :after(last) and last.session.mark == mark {
    Tag { session: last.session, number }
  } else {
    Tag { session: Session { mark, first: number }, number }
  }
}

// Returns whether the change was added to the history.
pub fn Disk.keep(edit self, change: Change) -> Bool {
  if not @history.add(change) { return false }
  @settings.apply(change)
  @contests.get_or_insert(change.key, Contest {}).enter(change)
  true
}

// The edits of these settings that nothing here replaces, and whose values aren't the winners'.
pub fn Disk.hidden_edits(self, keys: Set<Text>) -> Set<Tag> {
  var hidden = Set<Tag>()
  for key in keys {
    contest = @contests.get(key) else continue
    winner = @settings.winners[key]
    for _, tag in contest.contenders {
      if @history.changes[tag].value != winner.value { hidden.add(tag) }
    }
  }

  hidden
}

// A setting never shows an older edit than one that the laptop holds for it.
pub proof fn old_edits_stay_old(disk: Disk, change: Change) {
  require disk.history.holds(change)

  claim disk.settings.winners[change.key].stamp >= change.stamp
}

// Laptops that hold the same changes show the same settings, whatever order they came in.
pub proof fn settings_agree(ours: Disk, theirs: Disk, key: Text) {
  require ours.history.changes == theirs.history.changes

  claim ours.settings.value(key) == theirs.settings.value(key)
}
