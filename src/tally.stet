// Counts the forks that a run tells of. Restores can wipe a fork and start another at its place, so
// a fork is known by its branches. Two count as one if they share a branch, even through others.
import graph { UnionFind }
import ./change { Point, Tag }
import ./history { History }

pub type Tally {
  pub readonly found: Int = 0,
  pub readonly wiped: Int = 0,       // Those that were found and are gone, as of `finish`.
  branches: Map<Tag, Size> = Map(),  // Each branch's first change, with its number in `forks`.
  forks: UnionFind = UnionFind(),
}

pub fn Tally.new() -> Tally { Tally {} }

// Counts a fork that a laptop with this history reports.
pub fn Tally.add(edit self, history: History, fork: Point) {
  require history.is_fork(fork)

  // A new branch counts as a fork of its own, until it's joined to the others.
  known = @branches.size
  numbers = history.followers[fork].map(first => @branches.get_or_insert(first, @branches.size))
  @found += @branches.size - known
  for number in numbers {
    if @forks.union(numbers[0], number) { @found -= 1 }
  }
}

// Ends the count with the history that every laptop is left with. Its forks are added too, since a
// laptop's own edit can start a branch that no message tells of.
pub fn Tally.finish(edit self, history: History) {
  listed = history.forks()
  for fork in listed { @add(history, fork) }
  @wiped = @found - listed.size
}
