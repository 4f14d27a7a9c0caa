// A change to one setting, and the names that place it in a laptop's history.
import ./listing { Listing }

// Drawn at random on every boot, and kept only in memory, so that a restored or cloned disk can't
// bring an old one back.
pub type Mark = u64

pub type Number = Int where it >= 1

// A run of consecutive changes that one boot of one laptop made, starting with the number `first`.
pub data Session { mark: Mark, first: Number }

// Names one change for good. A number alone doesn't, since a restored laptop uses it again.
pub data Tag { session: Session, number: Number } where session.first <= number

// A place where a change can be added: the start of a newly set up laptop's history, or just after
// another change.
pub type Point = start(laptop: Text) | after(Tag)

// Whose numbers a change is counted in. A laptop begins with just its name. Past a fork, each
// branch is known by its own first change.
pub data Identity { origin: Text, branch: Tag? = none }

// A change is never altered once it's made, not even when its branch is relabeled.
pub data Change {
  tag: Tag,
  follows: Point,
  made_as: Identity,  // The identity that its laptop had at the time.
  stamp: Int,         // What its laptop's clock read.
  key: Text,
  value: Text?,  // A removal has none.
  // It replaces every edit of its setting that its laptop held. To stay small, it need only list
  // the last from each session, and not what its disk's earlier edits listed. Those lead up to
  // it, so every laptop that holds it has them too, which isn't so of another laptop's edits.
  replaces: Frozen<Listing>,
} where is_next(tag, follows)

// In a list of the last edits from each session, a tag stands for its session up to that number.
pub spec fn Tag.stands_for(self, tag: Tag) -> Bool {
  @session == tag.session and tag.number <= @number
}

// Whether a change shows, by itself, that its laptop held another.
pub spec fn Change.lists(self, tag: Tag) -> Bool {
  @replaces.stands_for(tag) or tag.session == @tag.session and tag.number < @tag.number
}

// Numbers count up by one, and a session has no gaps.
fn is_next(tag: Tag, point: Point) -> Bool {
  tag.number - 1 == last_number(point)
    and (tag.number == tag.session.first or point is :after(last) and last.session == tag.session)
}

// The number of the last change before this point, or 0 at the start.
pub fn last_number(point: Point) -> Int {
  match point {
    :start(_) => 0
    :after(tag) => tag.number
  }
}
