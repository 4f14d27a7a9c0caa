// Some changes from the start of each of several sessions, in one entry for each.
import ./change { Number, Session, Tag }

pub data Sessions { last_numbers: Map<Session, Number> = Map() }

pub fn Sessions.covers(self, tag: Tag) -> Bool {
  @last_numbers.get(tag.session) is some(last) and tag.number <= last
}
