// Which edits count as rescued, in terms of what their laptops knew.
part of history

// An edit is rescued exactly when it's past a fork that comes after all those that its laptop knew
// it was past. `maker` is that laptop's history, just after the edit.
pub proof fn unknown_forks_rescue(maker: History, holder: History, change: Change) {
  require are_tags_unique(maker, holder), maker.holds(change), holder.holds(change)
  require maker.labels[change.tag] == change.made_as

  claim holder.is_rescued(change.tag) == any first: Tag {
    holder.is_on_branch(:after(change.tag), first) and every known: Tag {
      if maker.is_on_branch(:after(change.tag), known) { known.number < first.number }
    }
  }

  last_branch_names(maker, :after(change.tag))
}

// A change was made under its own origin, and under no branch but one that leads up to it.
pub spec fn History.is_truly_named(self, change: Change) -> Bool {
  @holds(change)
    and change.made_as.origin == @labels[change.tag].origin
    and if change.made_as.branch is some(first) { precedes(@changes, first, :after(change.tag)) }
}

pub proof fn names_agree(ours: History, theirs: History, change: Change) {
  require are_tags_unique(ours, theirs), ours.is_truly_named(change), theirs.holds(change)

  claim theirs.is_truly_named(change)

  lines_agree(ours, theirs, :after(change.tag))
}

// Two different edits that were made under one identity and number are both rescued.
pub proof fn namesakes_are_rescued(history: History, a: Change, b: Change) {
  require history.is_truly_named(a), history.is_truly_named(b)
  require a != b, a.made_as == b.made_as, a.tag.number == b.tag.number

  claim history.is_rescued(a.tag) and history.is_rescued(b.tag)

  lines_part(history, a.tag, b.tag)
  lines_part(history, b.tag, a.tag)
}

// If one origin's number was used twice, there's a fork after all that the two lines share.
proof fn lines_part(history: History, a: Tag, b: Tag) {
  require history.changes.has(a), history.changes.has(b)
  require a != b, a.number == b.number, history.labels[a].origin == history.labels[b].origin
  decreases a.number

  claim 0 < first_number(history.labels[a]) <= a.number
  claim every common: Tag {
    if precedes(history.changes, common, :after(a))
        and precedes(history.changes, common, :after(b)) {
      common.number < first_number(history.labels[a])
    }
  }

  if history.changes[a].follows is :after(before_a)
      and history.changes[b].follows is :after(before_b)
      and before_a != before_b {
    lines_part(history, before_a, before_b)
  }
}
