// Every change that a laptop knows of. Each change follows another, so one laptop's changes form a
// line, until a restore or a clone makes it fork into a tree.
import ./boots { Boots, Summary }
import ./change { Change, Identity, Point, Tag, last_number }

part proofs/arrivals, proofs/labels, proofs/lines, proofs/rescues

pub type History {
  pub readonly changes: Map<Tag, Change> = Map(),
  // The changes that directly follow each point. More than one is a fork.
  pub readonly followers: Map<Point, List<Tag>> = Map(),
  // The identity that each change is filed under now. Only this is touched by relabeling.
  pub readonly labels: Map<Tag, Identity> = Map(),
  pub readonly boots: Boots = Boots(),
}
  claim has_no_gaps(@changes)
  claim lists_followers(@followers, @changes)
  claim every _, change in @changes { is_labeled(change, @labels, @followers) }
  claim every tag: Tag { @boots.has(tag) == @changes.has(tag) }

pub fn History.new() -> History { History {} }

// Whether the history holds everything that leads up to this point.
pub fn History.reaches(self, point: Point) -> Bool {
  match point {
    :start(_) => true
    :after(tag) => @changes.has(tag)
  }
}

pub fn History.is_fork(self, point: Point) -> Bool {
  // A fork is exactly a point that two different changes directly follow.
  claim result == any a, first in @changes {
    any b, second in @changes {
      a != b and first.follows == point and second.follows == point
    }
  }

  @followers.get(point) is some(tags) and tags.size > 1
}

pub fn History.forks(self) -> List<Point> {
  claim every point: Point {
    result.count_of(point) == if @is_fork(point) { 1 } else { 0 }
  }

  @followers.keys().filter(point => @is_fork(point))
}

pub fn History.branches_at(self, fork: Point) -> List<Identity> {
  require @is_fork(fork)

  @followers[fork].map(first => @labels[first])
}

// Follows a branch from this point to where it stops or forks.
pub fn History.end_of_branch(self, from: Point) -> Point {
  claim if @reaches(from) { @reaches(result) }
  claim not @followers.has(result) or @is_fork(result)
  claim if @reaches(from) { @identity_at(result) == @identity_at(from) }
  claim if @reaches(from) and from is :after(tag) { precedes(@changes, tag, result) }

  var point = from
  while only_follower(@followers, point) is some(next) {
    invariant if @reaches(from) {
      @reaches(point) and @identity_at(point) == @identity_at(from)
    }

    invariant if @reaches(from) and from is :after(tag) { precedes(@changes, tag, point) }

    point = :after(next)
  }

  point
}

// The identity that leads up to this point.
pub fn History.identity_at(self, point: Point) -> Identity {
  require @reaches(point)

  match point {
    :start(laptop) => Identity { origin: laptop }
    :after(tag) => @labels[tag]
  }
}

// The identity that a new change would get. If its number is taken, it starts a branch.
pub fn History.label_for(self, tag: Tag, follows: Point) -> Identity {
  require @reaches(follows)

  trunk = @identity_at(follows)
  if @followers.has(follows) { Identity { origin: trunk.origin, branch: tag } } else { trunk }
}

// Whether a change was made past a fork that its laptop didn't know of, so that it needed a new
// label to keep from being mistaken for another change.
pub fn History.is_rescued(self, tag: Tag) -> Bool {
  require @changes.has(tag)

  claim result == any first: Tag {
    @is_on_branch(:after(tag), first) and first.number > first_number(@changes[tag].made_as)
  } by {
    last_branch_names(self, :after(tag))
  }

  claim if result { @labels[tag] != @changes[tag].made_as }

  first_number(@labels[tag]) > first_number(@changes[tag].made_as)
}

fn first_number(identity: Identity) -> Int { identity.branch?.number else 0 }

// The changes that a laptop with this summary lacks, each after the one that it follows. Those with
// one number come in the order that their sessions were first heard of.
pub fn History.missing_from(self, theirs: Summary) -> List<Change> {
  claim every change in result { @holds(change) and not theirs.includes(change.tag) }
  claim every tag, change in @changes { theirs.includes(tag) or result.has(change) }
  claim is_in_order(result)

  var missing = @boots.beyond(theirs).map(tag => (tag, @session_position(tag)))
  missing.sort_by(((tag, position)) => (tag.number, position))
  missing.map(((tag, _)) => @changes[tag])
}

fn History.session_position(self, tag: Tag) -> Int {
  first = Tag { session: tag.session, number: tag.session.first }
  @changes.position(first) else panic("a session is held from its start")
}

// Returns whether the change was added. A repeat isn't, and nor is one that has come before the
// change that it follows, which the next meeting will bring again.
pub fn History.add(edit self, change: Change) -> Bool {
  claim result == (not (old @changes).has(change.tag) and (old self).reaches(change.follows))
  claim if result { @holds(change) } else { identical(self, old self) }
  claim every tag: Tag {
    tag == change.tag or @changes.get(tag) == (old @changes).get(tag)
  }

  if @changes.has(change.tag) or not @reaches(change.follows) { return false }

  label = @label_for(change.tag, change.follows)
  rival = only_follower(@followers, change.follows)
  @changes[change.tag] = change
  @labels[change.tag] = label
  @followers.get_or_insert(change.follows, []).push(change.tag)
  @boots.add(change.tag)

  if rival is some(first) {
    // Relabel the other branch up to its end, or to a later fork, whose branches keep their own.
    identity = Identity { origin: label.origin, branch: first }
    var tag = first
    loop {
      invariant @changes.has(tag)
      invariant every other, each in @changes {
        other == tag or is_labeled(each, @labels, @followers)
      }

      invariant @labels.has(tag) and @labels[tag].origin == identity.origin
      invariant due_label(@changes[tag], @labels, @followers) == identity

      @labels[tag] = identity
      tag = only_follower(@followers, :after(tag)) else break
    }
  }

  true
}

fn only_follower(followers: Map<Point, List<Tag>>, point: Point) -> Tag? {
  tags = try followers.get(point)
  if tags.size == 1 { tags[0] } else { none }
}

// The rest of this file defines the terms that the claims use. None of it runs.

spec fn leads_to(changes: Map<Tag, Change>, point: Point) -> Bool {
  if point is :after(tag) { changes.has(tag) } else { true }
}

spec fn has_no_gaps(changes: Map<Tag, Change>) -> Bool {
  every tag, change in changes { change.tag == tag and leads_to(changes, change.follows) }
}

// Each change is listed once, under the point that it follows, and nothing else is.
spec fn lists_followers(followers: Map<Point, List<Tag>>, changes: Map<Tag, Change>) -> Bool {
  (every tag, change in changes {
    followers.has(change.follows) and followers[change.follows].has(tag)
  })
    and every point, tags in followers {
      tags.size > 0
        and (every tag in tags { changes.has(tag) and changes[tag].follows == point })
        and every i in 1..tags.size { tags[i] != tags[0] }
    }
}

// A change that starts a branch names it, and any other is labeled like the change before it.
spec fn due_label(
  change: Change,
  labels: Map<Tag, Identity>,
  followers: Map<Point, List<Tag>>,
) -> Identity? {
  trunk = match change.follows {
    :start(laptop) => Identity { origin: laptop }
    :after(tag) => try labels.get(tag)
  }

  starts_branch = followers.get(change.follows) is some(tags) and tags.size > 1
  if starts_branch { Identity { origin: trunk.origin, branch: change.tag } } else { trunk }
}

spec fn is_labeled(
  change: Change,
  labels: Map<Tag, Identity>,
  followers: Map<Point, List<Tag>>,
) -> Bool {
  labels.has(change.tag) and due_label(change, labels, followers) == labels[change.tag]
}

pub spec fn is_in_order(changes: [Change]) -> Bool {
  every j in 0..changes.size {
    every i in 0..j { changes[i].tag.number <= changes[j].tag.number }
  }
}

pub spec fn History.holds(self, change: Change) -> Bool { @changes.get(change.tag) == change }

// Whether this change is on the line of those that lead up to the point.
pub spec fn precedes(changes: Map<Tag, Change>, tag: Tag, point: Point) -> Bool {
  decreases last_number(point)

  claim if result { changes.has(tag) and tag.number <= last_number(point) }

  :after(last) = point else return false
  change = changes.get(last) else return false
  change.tag == last and (last == tag or precedes(changes, tag, change.follows))
}

// A change here lists this one. In proofs/fleet, that's shown to mean just that one replaces it.
pub spec fn History.has_replacement(self, change: Change) -> Bool {
  any _, later in @changes { later.key == change.key and later.lists(change.tag) }
}

// A change on the line up to this point lists this one.
pub spec fn History.is_listed_up_to(self, change: Change, point: Point) -> Bool {
  any tag, later in @changes {
    precedes(@changes, tag, point) and later.key == change.key and later.lists(change.tag)
  }
}

// Whether this point is past a fork, on the branch that starts with `first`.
pub spec fn History.is_on_branch(self, point: Point, first: Tag) -> Bool {
  precedes(@changes, first, point) and @is_fork(@changes[first].follows)
}

pub spec fn History.is_within(self, larger: History) -> Bool {
  every _, change in @changes { larger.holds(change) }
}

pub spec fn adds_just(change: Change, before: History, after: History) -> Bool {
  not before.changes.has(change.tag) and after.holds(change) and every tag: Tag {
    tag == change.tag or after.changes.get(tag) == before.changes.get(tag)
  }
}

// Fresh session marks see to this.
pub spec fn are_tags_unique(ours: History, theirs: History) -> Bool {
  every tag, change in ours.changes { not theirs.changes.has(tag) or theirs.holds(change) }
}

// Our summary tells them just which of their changes we hold. Fresh marks see to this too.
pub spec fn is_summary_exact(ours: History, theirs: History) -> Bool {
  every tag, _ in theirs.changes { ours.boots.summary.includes(tag) == ours.changes.has(tag) }
}

// The point has a new identity exactly if it's now on a branch that starts after its old identity
// did. The new one has the same origin, and is named after a branch that it's newly on.
pub spec fn is_renamed_by_forks(before: History, after: History, point: Point) -> Bool {
  if not before.reaches(point) or not after.reaches(point) { return false }
  was = before.identity_at(point)
  now = after.identity_at(point)
  has_forked = any first: Tag {
    after.is_on_branch(point, first) and first.number > first_number(was)
  }

  if not has_forked { return now == was }
  now != was
    and now.origin == was.origin
    and now.branch is some(first)
    and after.is_on_branch(point, first)
    and not before.is_on_branch(point, first)
}
