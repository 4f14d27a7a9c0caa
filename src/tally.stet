// Counts the forks that a run tells of. Restores can wipe a fork and start another at its place, so
// a fork is known by its branches. Two count as one if they share a branch, even through others.
import graph { UnionFind }
import ./change { Point, Tag }
import ./history { History }

pub type Tally {
  pub readonly count: Int = 0,
  branches: Map<Tag, Size> = Map(),  // Each branch's first change, with its number in `forks`.
  forks: UnionFind = UnionFind(),
}

pub fn Tally.new() -> Tally { Tally {} }

pub fn Tally.add(edit self, history: History, fork: Point) {
  require history.is_fork(fork)

  // A new branch counts as a fork of its own, until it's joined to the others.
  known = @branches.size
  numbers = history.followers[fork].map(first => @branches.get_or_insert(first, @branches.size))
  @count += @branches.size - known
  for number in numbers {
    if @forks.union(numbers[0], number) { @count -= 1 }
  }
}
