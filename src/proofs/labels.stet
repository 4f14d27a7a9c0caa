// What relabeling achieves, for every history.
part of history

// Each branch of a fork has a new identity, named after its own first change.
pub proof fn forks_are_relabeled(history: History, tag: Tag) {
  require history.changes.has(tag), history.is_fork(history.changes[tag].follows)

  claim history.labels[tag].branch == tag
}

// Without a fork, a change keeps the identity that leads up to it.
pub proof fn only_forks_are_relabeled(history: History, tag: Tag) {
  require history.changes.has(tag), not history.is_fork(history.changes[tag].follows)

  claim history.labels[tag] == history.identity_at(history.changes[tag].follows)
}

// An identity and a number name only one change.
pub proof fn labels_are_unique(history: History, a: Tag, b: Tag) {
  require history.changes.has(a), history.changes.has(b)
  require history.labels[a] == history.labels[b], a.number == b.number
  decreases a.number

  claim a == b

  if history.changes[a].follows is :after(before_a)
      and history.changes[b].follows is :after(before_b) {
    branch_starts_no_later(history, before_a)
    branch_starts_no_later(history, before_b)
    if history.labels[before_a] == history.labels[before_b] {
      labels_are_unique(history, before_a, before_b)
    }
  }
}

proof fn branch_starts_no_later(history: History, tag: Tag) {
  require history.changes.has(tag)
  decreases tag.number

  claim if history.labels[tag].branch is some(first) { first.number <= tag.number }

  if history.changes[tag].follows is :after(before) { branch_starts_no_later(history, before) }
}

// Laptops that hold the same changes give them the same labels, whatever order they came in.
pub proof fn labels_agree(ours: History, theirs: History, tag: Tag) {
  require ours.changes == theirs.changes, ours.changes.has(tag)
  decreases tag.number

  claim ours.labels[tag] == theirs.labels[tag]

  point = ours.changes[tag].follows
  prove ours.is_fork(point) == theirs.is_fork(point)
  if point is :after(before) { labels_agree(ours, theirs, before) }
}
