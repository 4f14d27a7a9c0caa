// What holds of a whole fleet, after any number of steps in any order.
part of node

import ../boots { summary_is_of_held }
import ../history {
  adds_just, are_tags_unique, forks_stay, last_branch_names, line_goes_on, line_is_ordered,
  line_is_straight, listings_agree, names_agree, namesakes_are_rescued, precedes,
}

// Nodes on the worst network that doesn't lie: any message that was ever sent can reach any node,
// any number of times or never. A crash is a wait until the restart. A backup is a copy that takes
// no step, and a restore is a copy of that, after which the old node takes none. Nor does a node
// that has been retired.
pub type Fleet {
  pub readonly nodes: List<Node> = [],
  pub readonly sent: List<Message> = [],
  pub readonly edits: History = History(),  // Every edit that a user has made.
  pub readonly copied: Set<Text> = Set(),   // The origins whose disks have been copied.
  drawn_by: Map<Mark, Size> = Map(),        // The node that drew each mark.
  // The history that each edit's laptop had just before it.
  made_over: Map<Tag, History> = Map(),
  positions: Map<Tag, Size> = Map(),  // How many edits were made before each.
}
  // Nodes and messages hold only what users made, just as they made it. No other step is an edit.
  claim every node in @nodes { node.disk.history.is_within(@edits) }
  claim every message in @sent {
    every change in carried(message) { @edits.holds(change) }
  }
  claim every method except [set] {
    identical(@edits, old @edits) and identical(@made_over, old @made_over)
  }
  claim every _, change in @edits.changes { @edits.is_truly_named(change) }
  claim every tag, change in @edits.changes {
    @made_over.get(tag) is some(before) and was_made_over(change, before, @edits)
  }
  claim are_made_in_order(@positions, @made_over, @edits)
  // The edits that one node has made, in all of its boots, lie on one line.
  claim every at, node in @nodes { @drawn_by.get(node.mark) == at }
  claim every tag, _ in @edits.changes {
    @drawn_by.get(tag.session.mark) is some(at) and at < @nodes.size and @nodes[at].is_past(tag)
  }
  // Only copies share an origin, and a restart isn't a copy.
  claim every method except [clone] { identical(@copied, old @copied) }
  claim every method except [set_up, clone] { @nodes.size == old @nodes.size }
  claim every j in 0..@nodes.size {
    every i in 0..j {
      @nodes[i].origin() != @nodes[j].origin() or @copied.has(@nodes[j].origin())
    }
  }

fn Node.origin(self) -> Text { @disk.identity().origin }

spec fn Node.is_past(self, tag: Tag) -> Bool { precedes(@disk.history.changes, tag, @disk.head) }

pub fn Fleet.set_up(edit self, name: Str, mark: Mark) {
  require not @drawn_by.has(mark), every node in @nodes { node.origin() != name }

  @drawn_by[mark] = @nodes.size
  @nodes.push(Node.boot(Disk(name), mark))
}

pub fn Fleet.clone(edit self, at: Size, mark: Mark) {
  require at < @nodes.size, not @drawn_by.has(mark)

  @copied.add(@nodes[at].origin())
  @drawn_by[mark] = @nodes.size
  @nodes.push(Node.boot(@nodes[at].disk, mark))
}

pub fn Fleet.restart(edit self, at: Size, mark: Mark) {
  require at < @nodes.size, not @drawn_by.has(mark)

  @drawn_by[mark] = at
  @nodes[at] = Node.boot(copy @nodes[at].disk, mark)
}

pub fn Fleet.set(edit self, at: Size, key: Str, value: Str?, now: Int) -> Change {
  require at < @nodes.size

  claim result.key == key and result.value == value and result.stamp == now
  claim is_merge(old @edits, @edits, [result])
  claim identical(@made_over[result.tag], (old @nodes)[at].disk.history)
  claim every tag, _ in (old @edits).changes { identical(@made_over[tag], (old @made_over)[tag]) }

  spec was = @nodes[at].disk
  held = copy @nodes[at].disk.history
  change = @nodes[at].set(key, value, now)
  proof line_goes_on(was.history, @nodes[at].disk.history, was.head, change)
  prove not @edits.changes.has(change.tag) and @edits.reaches(change.follows)
  _ = @edits.add(change)
  proof last_branch_names(@nodes[at].disk.history, :after(change.tag))
  proof names_agree(@nodes[at].disk.history, @edits, change)
  prove every _, each in (old @edits).changes { @edits.is_truly_named(each) } by {
    names_agree(old @edits, @edits, each)
  }

  @made_over[change.tag] = held
  @positions[change.tag] = @positions.size
  proof order_goes_on(change, old self, @positions, @made_over, @edits)
  proof listings_agree(@nodes[at].disk.history, @edits, :after(change.tag))
  prove was_made_over(change, was.history, @edits)
  prove every tag, each in (old @edits).changes {
    was_made_over(each, (old @made_over)[tag], @edits)
  } by {
    replacements_stay(each, (old @made_over)[tag], old @edits, @edits)
  }

  change
}

// Each edit was made after all those that its laptop held.
spec fn are_made_in_order(
  positions: Map<Tag, Size>,
  made_over: Map<Tag, History>,
  edits: History,
) -> Bool {
  opaque
  (every tag, position in positions { edits.changes.has(tag) and position < positions.size })
    and every tag, _ in edits.changes {
      positions.get(tag) is some(position)
        and made_over.get(tag) is some(before)
        and every held, _ in before.changes {
          positions.get(held) is some(earlier) and earlier < position
        }
    }
}

proof fn order_goes_on(
  change: Change,
  was: Fleet,
  positions: Map<Tag, Size>,
  made_over: Map<Tag, History>,
  edits: History,
) {
  require adds_just(change, was.edits, edits)
  require made_over.get(change.tag) is some(before) and before.is_within(was.edits)
  require positions.get(change.tag) == was.positions.size
  require was.positions.has(change.tag) or positions.size == was.positions.size + 1
  require every tag: Tag {
    tag == change.tag
      or positions.get(tag) == was.positions.get(tag)
        and identical(made_over.get(tag), was.made_over.get(tag))
  }

  claim are_made_in_order(positions, made_over, edits)
}

spec fn was_made_over(change: Change, before: History, edits: History) -> Bool {
  opaque
  before.is_within(edits) and lists_all_held(change, before, edits)
}

proof fn replacements_stay(change: Change, before: History, edits: History, more: History) {
  require was_made_over(change, before, edits), edits.holds(change), edits.is_within(more)

  claim was_made_over(change, before, more)

  listings_agree(edits, more, :after(change.tag))
}

pub fn Fleet.call(edit self, at: Size) {
  require at < @nodes.size

  @sent.push(@nodes[at].hello())
}

// Delivers one of the messages that have been sent, and returns the forks that are reported.
pub fn Fleet.deliver(edit self, message: Size, to: Size) -> List<Point> {
  require message < @sent.size, to < @nodes.size

  claim are_new_forks(result, (old @nodes)[to].disk.history, @nodes[to].disk.history)

  // The node gets the message, and answers a hello. A fleet that stood still would prove nothing.
  claim if can_follow(carried((old @sent)[message]), (old @nodes)[to].disk.history) {
    every change in carried((old @sent)[message]) { @nodes[to].disk.history.holds(change) }
  }

  claim if (old @sent)[message] is :hello(_) {
    @sent.size == old @sent.size + 1 and @sent.last() is some(:answer(_, _))
  }

  // Restarts and faulty links never make a node report a fork. That takes a restore or a clone.
  claim every point in result {
    @edits.is_fork(point) and @copied.has(@edits.identity_at(point).origin)
  }

  spec was = @nodes[to].disk
  receipt = @nodes[to].receive(@sent[message])
  if receipt.reply is some(reply) { @sent.push(reply) }
  proof lines_agree(was.history, @nodes[to].disk.history, was.head)
  prove every point in receipt.forks {
    @edits.is_fork(point) and @copied.has(@edits.identity_at(point).origin)
  } by {
    forks_stay(@nodes[to].disk.history, @edits, point)
    only_copies_fork(
      self,
      @edits.changes[@edits.followers[point][0]],
      @edits.changes[@edits.followers[point][1]],
    )
  }

  receipt.forks
}

// Any two branches of a fork were started on different copies of one disk. So a laptop never forks
// from its own edits, even if it has been restored or cloned before.
pub proof fn only_copies_fork(fleet: Fleet, a: Change, b: Change) {
  require fleet.edits.holds(a), fleet.edits.holds(b), a != b, a.follows == b.follows

  claim fleet.drawn_by[a.tag.session.mark] != fleet.drawn_by[b.tag.session.mark]
  claim fleet.copied.has(fleet.edits.identity_at(a.follows).origin)

  ours = fleet.nodes[fleet.drawn_by[a.tag.session.mark]].disk
  theirs = fleet.nodes[fleet.drawn_by[b.tag.session.mark]].disk
  lines_agree(ours.history, fleet.edits, ours.head)
  lines_agree(theirs.history, fleet.edits, theirs.head)
  line_is_straight(fleet.edits, ours.head)
  line_is_straight(fleet.edits, theirs.head)
}

// So what `meet` claims holds of any two nodes in a fleet.
pub proof fn nodes_are_compatible(fleet: Fleet, a: Size, b: Size) {
  require a < fleet.nodes.size, b < fleet.nodes.size

  claim are_compatible(fleet.nodes[a].disk.history, fleet.nodes[b].disk.history)

  ours = fleet.nodes[a].disk.history
  theirs = fleet.nodes[b].disk.history
  prove is_summary_exact(ours, theirs) by { summaries_are_exact(fleet, a) }
  prove is_summary_exact(theirs, ours) by { summaries_are_exact(fleet, b) }
}

// A node's summary includes every edit that it holds, and no other that was ever made.
pub proof fn summaries_are_exact(fleet: Fleet, at: Size) {
  require at < fleet.nodes.size

  spec history = fleet.nodes[at].disk.history
  claim every tag, _ in fleet.edits.changes {
    history.boots.summary.includes(tag) == history.changes.has(tag)
  } by {
    summary_is_of_held(history.boots, tag)
    prove every last, _ in history.changes {
      if last.session.mark == tag.session.mark and tag.number <= last.number {
        history.changes.has(tag)
      }
    } by {
      prove fleet.edits.changes.has(last)
      maker = fleet.nodes[fleet.drawn_by[tag.session.mark]].disk
      lines_agree(maker.history, fleet.edits, maker.head)
      line_is_ordered(fleet.edits, maker.head, tag, last)
      lines_agree(history, fleet.edits, :after(last))
    }
  }
}

// If two different edits were made under one identity and number, every node that gets both
// rescues both.
pub proof fn every_namesake_is_rescued(fleet: Fleet, at: Size, a: Change, b: Change) {
  require at < fleet.nodes.size
  require fleet.nodes[at].disk.history.holds(a), fleet.nodes[at].disk.history.holds(b)
  require a != b, a.made_as == b.made_as, a.tag.number == b.tag.number

  claim fleet.nodes[at].disk.history.is_rescued(a.tag)
  claim fleet.nodes[at].disk.history.is_rescued(b.tag)

  history = fleet.nodes[at].disk.history
  names_agree(fleet.edits, history, a)
  names_agree(fleet.edits, history, b)  // Both are as truly named here as in the fleet's record.
  namesakes_are_rescued(history, a, b)
}

// An edit replaces every edit of its setting that its laptop held when it was made.
pub spec fn Fleet.replaces(self, later: Change, change: Change) -> Bool {
  later.key == change.key and @made_over.get(later.tag) is some(before) and before.holds(change)
}

// So what a node works out from the edits' short lists is the truth, whichever edits it lacks.
pub proof fn replacements_are_exact(fleet: Fleet, at: Size, change: Change) {
  require at < fleet.nodes.size, fleet.nodes[at].disk.history.holds(change)

  spec history = fleet.nodes[at].disk.history
  claim history.has_replacement(change)
    == any _, later in history.changes { fleet.replaces(later, change) }

  prove every tag, later in history.changes {
    if later.key == change.key and later.lists(change.tag) { fleet.replaces(later, change) }
  } by {
    prove was_made_over(later, fleet.made_over[tag], fleet.edits)
  }

  prove every tag, later in history.changes {
    if fleet.replaces(later, change) { history.has_replacement(change) }
  } by {
    prove was_made_over(later, fleet.made_over[tag], fleet.edits)
    listings_agree(fleet.edits, history, :after(tag))
    prove history.is_listed_up_to(change, :after(tag))
  }
}

// Edits never replace each other in a circle, so each setting that has an edit has a winner.
pub proof fn every_setting_has_a_winner(fleet: Fleet, at: Size, change: Change) {
  require at < fleet.nodes.size, fleet.nodes[at].disk.history.holds(change)
  decreases fleet.positions.size - (fleet.positions.get(change.tag) else 0)

  claim fleet.nodes[at].disk.settings.winners.has(change.key)

  history = fleet.nodes[at].disk.history
  replacements_are_exact(fleet, at, change)
  prove every tag, later in history.changes {
    if fleet.replaces(later, change) { fleet.nodes[at].disk.settings.winners.has(change.key) }
  } by {
    prove fleet.edits.holds(later)
    prove fleet.positions[change.tag] < fleet.positions[tag] < fleet.positions.size
    every_setting_has_a_winner(fleet, at, later)
  }
}

// An edit never beats or conflicts with one that replaces it, whatever the clocks say. It's on
// neither side of a conflict, since it's neither the winner nor hidden.
pub proof fn replaced_edits_stay_out(fleet: Fleet, at: Size, later: Change, change: Change) {
  require at < fleet.nodes.size
  require fleet.nodes[at].disk.history.holds(later), fleet.replaces(later, change)

  spec disk = fleet.nodes[at].disk
  claim disk.settings.winners[change.key] != change and not disk.hides(change.tag)

  every_setting_has_a_winner(fleet, at, later)
  prove was_made_over(later, fleet.made_over[later.tag], fleet.edits)
  if disk.history.holds(change) { replacements_are_exact(fleet, at, change) }
}
