// What a summary says of the changes that a laptop holds.
part of boots

// A summary includes just the changes that are held, and those that their boots made before them.
pub proof fn summary_is_of_held(boots: Boots, tag: Tag) {
  claim boots.summary.includes(tag) == any last: Tag {
    boots.has(last) and last.session.mark == tag.session.mark and tag.number <= last.number
  }
}
