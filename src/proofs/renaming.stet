// Why a message that reports no fork renames nobody.
part of node

import ../history { lines_agree }

proof fn renaming_is_reported(forks: [Point], before: History, after: History, point: Point) {
  require is_renamed_by_forks(before, after, point), before.is_within(after)
  require are_new_forks(forks, before, after), forks.is_empty()

  claim after.identity_at(point) == before.identity_at(point)

  lines_agree(before, after, point)
  if after.identity_at(point).branch is some(first) and after.is_on_branch(point, first) {
    fork = after.changes[first].follows
    rivals = after.followers[fork]
    prove before.holds(after.changes[rivals[0]]) and before.holds(after.changes[rivals[1]])
    prove before.is_fork(fork)
  }
}
