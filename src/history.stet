// Every change that a laptop knows of. Each change follows another, so one laptop's changes form a
// line, until a restore or a clone makes it fork into a tree.
import ./change { Change, Point, Tag }

pub type History {
  pub readonly changes: Map<Tag, Change> = Map(),
  // The changes that directly follow each point. More than one is a fork.
  pub readonly followers: Map<Point, List<Tag>> = Map(),
}

pub fn History.new() -> History { History {} }

// Whether the history holds everything that leads up to this point.
pub fn History.reaches(self, point: Point) -> Bool {
  match point {
    :start(_) => true
    :after(tag) => @changes.has(tag)
  }
}

pub fn History.is_fork(self, point: Point) -> Bool {
  @followers.get(point) is some(tags) and tags.size > 1
}

// Returns whether the change was added. A repeat isn't, and nor is one that has come before the
// change that it follows, which the next meeting will bring again.
pub fn History.add(edit self, change: Change) -> Bool {
  if @changes.has(change.tag) or not @reaches(change.follows) { return false }

  @changes[change.tag] = change
  @followers.get_or_insert(change.follows, []).push(change.tag)
  true
}
