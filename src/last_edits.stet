// The last edit from each of some sessions. A session has no gaps, so one entry can stand for all
// of its edits up to that one.
import ./change { Number, Session, Tag }

pub type LastEdits { pub readonly numbers: Map<Session, Number> = Map() }
  claim every session, number in @numbers { session.first <= number }

pub fn LastEdits.new() -> LastEdits { LastEdits {} }

// Whether this very edit is its session's entry.
pub fn LastEdits.has(self, tag: Tag) -> Bool { @numbers.get(tag.session) == tag.number }

// Whether this edit is its session's entry, or came before it.
pub fn LastEdits.covers(self, tag: Tag) -> Bool {
  @numbers.get(tag.session) is some(last) and tag.number <= last
}

pub fn LastEdits.tags(self) -> List<Tag> {
  claim every tag: Tag { result.has(tag) == @has(tag) }

  @numbers.map((session, number) => Tag { session, number })
}

// Makes this edit its session's entry, in place of any other.
pub fn LastEdits.put(edit self, tag: Tag) { @numbers[tag.session] = tag.number }

// Removes the entry of this edit's session, unless that's a later edit.
pub fn LastEdits.remove_up_to(edit self, tag: Tag) {
  if @numbers.get(tag.session) is some(last) and last <= tag.number {
    _ = @numbers.swap_remove(tag.session)
  }
}
