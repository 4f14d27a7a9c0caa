// The changes that a laptop holds, by the boot that made them, and the summary of those that
// laptops compare when they meet. A boot starts a new session each time that it goes on from
// another copy's edits, but all its changes lie on one line. So a laptop that holds one holds the
// earlier ones too, and one entry for each boot says exactly what it holds.
import ./change { Mark, Number, Tag }

part proofs/summaries

// The number of the last change that's held from each boot.
pub data Summary { last_numbers: Map<Mark, Number> = Map() }

pub type Boots { pub readonly summary: Summary = Summary {}, tags: Map<Mark, List<Tag>> = Map() }
  claim every mark: Mark {
    @summary.last_numbers.get(mark) == @tags.get(mark)?.last()?.number
  }
  claim every mark, tags in @tags { is_run_of(mark, tags) }

pub fn Boots.new() -> Boots { Boots {} }

pub fn Boots.add(edit self, tag: Tag) {
  claim every each: Tag { @has(each) == (each == tag or (old self).has(each)) }

  edit tags = @tags.get_or_insert(tag.session.mark, [])
  tags.insert(count_up_to(tags, tag.number), tag)
  @summary.last_numbers[tag.session.mark] = tags[tags.size - 1].number
}

// The changes that are held here, and that another laptop's summary doesn't include.
pub fn Boots.beyond(self, theirs: Summary) -> List<Tag> {
  claim every tag: Tag { result.has(tag) == (@has(tag) and not theirs.includes(tag)) }

  var missing = List<Tag>()
  for mark, last in @summary.last_numbers {
    invariant every tag: Tag {
      missing.has(tag)
        == (not _rest.has(tag.session.mark) and @has(tag) and not theirs.includes(tag))
    }

    last_shared = theirs.last_numbers.get(mark) else 0
    if last <= last_shared { continue }
    tags = @tags[mark]
    missing.extend(tags[count_up_to(tags, last_shared)..])
  }

  missing
}

// This searches from the end, since that's where changes are added and what peers lack.
fn count_up_to(tags: [Tag], number: Int) -> Int {
  if tags.find_last_where(tag => tag.number <= number) is some(at) { at + 1 } else { 0 }
}

// The rest of this file defines the terms that the claims use. None of it runs.

pub spec fn Summary.includes(self, tag: Tag) -> Bool {
  @last_numbers.get(tag.session.mark) is some(last) and tag.number <= last
}

spec fn is_run_of(mark: Mark, tags: [Tag]) -> Bool {
  every j in 0..tags.size {
    tags[j].session.mark == mark and every i in 0..j { tags[i].number <= tags[j].number }
  }
}

pub spec fn Boots.has(self, tag: Tag) -> Bool {
  @tags.get(tag.session.mark) is some(tags) and tags.has(tag)
}
