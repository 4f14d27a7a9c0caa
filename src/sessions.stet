// The session history that laptops compare when they meet. It says exactly which changes a laptop
// holds, in one entry for each session.
import ./change { Number, Session, Tag }

// The number of the last change that's held from each session.
pub data Sessions { last_numbers: Map<Session, Number> = Map() }

pub fn Sessions.covers(self, tag: Tag) -> Bool {
  @last_numbers.get(tag.session) is some(last) and tag.number <= last
}

// The changes that these sessions cover and the other's don't.
pub fn Sessions.beyond(self, other: Sessions) -> List<Tag> {
  claim every tag: Tag { result.has(tag) == (@covers(tag) and not other.covers(tag)) }

  var tags = List<Tag>()
  for session, last in @last_numbers {
    invariant every tag: Tag {
      tags.has(tag) == (not _rest.has(tag.session) and @covers(tag) and not other.covers(tag))
    }

    spec earlier = tags
    last_shared = max(other.last_numbers.get(session) else 0, session.first - 1)
    for before in last_shared..last {
      invariant every tag: Tag {
        tags.has(tag)
          == (earlier.has(tag) or tag.session == session and last_shared < tag.number <= before)
      }

      tags.push(Tag { session, number: before + 1 })
    }
  }

  tags
}
