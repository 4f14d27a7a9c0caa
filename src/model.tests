// A slow, plain model of a whole run, which writes all that the program should print. It has no
// sessions, tags or stored labels, and calls none of the program's code. It draws the same random
// numbers in the same order, so that its links fail in the same way.
import random
import ./network { Faults, Traffic }
import ./step { Step }

// An edit is known by its position in time. A line lists the edits from an origin's start.
data Line { origin: Text, edits: List<Int> = [] }
data Edit { line: Line, mark: Text, stamp: Int, key: Text, value: Text?, known: Set<Int> }
data Drive { own: Line, heard: Set<Int> = Set() }
data Laptop { disk: Drive, mark: Text, is_on: Bool = true }

type Turn = hello | answer | delivery
data Letter { from: Text, to: Text, turn: Turn, heard: Set<Int>, edits: List<Int> = [] }

type Model {
  link_rng: random.Rng,
  mark_rng: random.Rng,
  marks: Set<Text> = Set(),
  edits: List<Edit> = [],
  laptops: Map<Text, Laptop> = Map(),
  backups: Map<Text, Drive> = Map(),
  now: Int = 0,
  offsets: Map<Text, Int> = Map(),
  faults: Faults = Faults {},
  cuts: List<(Text, Text)> = [],
  post: List<(Int, Letter)> = [],  // With the time that each is due.
  traffic: Traffic = Traffic {},
  news: List<Text> = [],
  // The `branch_starts` of each fork that has been in the news.
  found: List<Set<Int>> = [],
  dropped_at: Map<Int, Int> = Map(),  // The last step that left no laptop with each edit.
}

// The lines that each step prints, then those of the last meetings, and the report's.
// None of them is printed if there's a mistake.
pub data Told {
  timeline: List<List<Text>>,
  sections: Map<Text, List<Text>>,
  totals: Text,
  mistake: (Int, Text)? = none,  // The position of its step, and the reason.
}

pub fn play(steps: [Step], seed: u64) -> Told {
  var model = Model { link_rng: random.stream(seed, 1), mark_rng: random.stream(seed, 2) }
  var timeline = List<List<Text>>()
  for position, step in steps {
    had = model.kept()
    model.apply(step)
    for at in had.difference(model.kept()) { model.dropped_at[at] = position }
    for _ in 0..if step is :wait(ticks) { Int(ticks) } else { 1 } { model.tick() }
    timeline.push(replace(edit model.news, []))
  }

  model.settle()
  timeline.push(model.news)
  Told { ..model.report(timeline), mistake: model.first_loss(steps) }
}

fn Line.before_last(self) -> Line { Line { origin: @origin, edits: @edits[..@edits.size - 1] } }

fn Edit.setting(self) -> Text { @key + (@value.map(value => " = {value}") else " unset") }

fn Model.next_edits(self, line: Line, heard: Set<Int>) -> List<Int> {
  heard.keys().filter(at => {
    next = @edits[at].line
    next.edits.size == line.edits.size + 1 and next.before_last() == line
  })
}

fn Model.starts_branch(self, at: Int, heard: Set<Int>) -> Bool {
  @next_edits(@edits[at].line.before_last(), heard).size > 1
}

fn Model.identity(self, line: Line, heard: Set<Int>) -> Text {
  at = line.edits.last_where(each => @starts_branch(each, heard)) else return line.origin
  "{line.origin}@{@edits[at].line.edits.size}.{@edits[at].mark}"
}

// Its laptop didn't know of the last fork that it's past. One that it did know of still counts as
// the last, even if the other branch has since been wiped.
fn Model.is_rescued(self, at: Int, heard: Set<Int>) -> Bool {
  made = @edits[at]
  last = made.line.edits.last_where(
    each => @starts_branch(each, heard) or @starts_branch(each, made.known)
  )
  last is some(first) and not @starts_branch(first, made.known)
}

fn Model.numbered(self, line: Line, heard: Set<Int>) -> Text {
  "{@identity(line, heard)}#{line.edits.size}"
}

fn Model.as_made(self, at: Int) -> Text {
  made = @edits[at]
  "{@numbered(made.line, made.known)} ({made.setting()})"
}

fn Model.rescues(self, among: [Int], heard: Set<Int>) -> List<Text> {
  among
    .filter(at => @is_rescued(at, heard))
    .map(at => { "{@as_made(at)} as {@numbered(@edits[at].line, heard)}" })
}

// The lines from which these edits start a branch.
fn Model.trunks(self, among: [Int], heard: Set<Int>) -> Set<Line> {
  firsts = among.filter(at => @starts_branch(at, heard))
  Set.of(firsts.map(at => @edits[at].line.before_last()))
}

// For each of those forks, the edits that start all its branches.
fn Model.branch_starts(self, among: [Int], heard: Set<Int>) -> List<Set<Int>> {
  @trunks(among, heard).map(trunk => Set.of(@next_edits(trunk, heard)))
}

// Forks count as one if they share a branch, directly or through others.
fn distinct_forks(forks: [Set<Int>]) -> List<Set<Int>> {
  var distinct = List<Set<Int>>()
  for fork in forks {
    sharing = distinct.filter(other => other.has_any(fork))
    distinct.retain(other => not other.has_any(fork))
    distinct.push(fork.union(Set.of(sharing.flat_map(other => other.keys()))))
  }

  distinct
}

fn Model.forks(self, among: [Int], heard: Set<Int>) -> List<Text> {
  @trunks(among, heard).map(trunk => {
    branches = @next_edits(trunk, heard).map(at => @identity(@edits[at].line, heard))
    place = if trunk.edits.is_empty() {
      "before {trunk.origin}'s first change"
    } else {
      "after {@numbered(trunk, heard)}"
    }

    "{place}, into {branches.sorted().join(" and ")}"
  })
}

// The later by its own clock wins, then the higher number, and then the higher mark.
fn Edit.rank(self) -> (Int, Int, Text) { (@stamp, @line.edits.size, @mark) }

// A setting's edits that nothing here replaces, from the one that wins to the one that loses.
fn Model.ranked(self, key: Str, heard: Set<Int>) -> List<Int> {
  edits = heard.keys().filter(at => @edits[at].key == key)
  standing = edits.filter(at => not edits.any(later => @replaces(later, at)))
  standing.sorted_by(at => @edits[at].rank()).reversed()
}

fn Model.keys(self, heard: Set<Int>) -> List<Text> {
  Set.of(heard.map(at => copy @edits[at].key)).keys().sorted()
}

fn Model.settings(self, heard: Set<Int>) -> List<Text> {
  winners = @keys(heard).map(key => @ranked(key, heard)[0])
  winners.filter(at => @edits[at].value is not none).map(at => @edits[at].setting())
}

fn Model.replaces(self, later: Int, at: Int) -> Bool {
  later != at and @edits[later].key == @edits[at].key and @edits[later].known.has(at)
}

// In the order that conflicts are listed.
fn Model.hidden(self, heard: Set<Int>) -> List<Int> {
  @keys(heard).flat_map(key => {
    ranked = @ranked(key, heard)
    ranked.filter(at => @edits[at].value != @edits[ranked[0]].value)
  })
}

fn Model.conflict(self, hidden: Int, heard: Set<Int>) -> Text {
  [@ranked(@edits[hidden].key, heard)[0], hidden]
    .map(at => "{@numbered(@edits[at].line, heard)} ({@edits[at].setting()})")
    .join(" hides ")
}

fn Model.conflicts(self, heard: Set<Int>) -> List<Text> {
  @hidden(heard).map(at => @conflict(at, heard))
}

fn Model.identity_of(self, name: Str) -> Text {
  @identity(@laptops[name].disk.own, @laptops[name].disk.heard)
}

fn Model.apply(edit self, step: Step) {
  match step {
    :laptop(name) => @boot(name, Drive { own: Line { origin: name } })
    :set(name, key, value) => @set(name, key, value)
    :unset(name, key) => @set(name, key, none)
    :sync(name, peer) => @call(name, peer)
    :backup(name, backup) => @backups[backup] = @laptops[name].disk
    :restore(name, backup) => @boot(name, @backups[backup])
    :clone(name, twin) => @boot(twin, @laptops[name].disk)
    :crash(name) => @laptops[name].is_on = false
    :restart(name) => @boot(name, @laptops[name].disk)
    :retire(name) => @laptops.retain((each, _) => each != name)
    :clock(name, offset) => @offsets[name] = offset
    :cut(name, peer) => @cuts.append([(name, peer), (peer, name)])
    :mend(name, peer) =>
      @cuts.retain(((a, b)) => not (a == name and b == peer or a == peer and b == name))
    :links(faults) => @faults = faults
    :wait(_) => {}
    :show(name) => {
      settings = @settings(@laptops[name].disk.heard)
      shown = if settings.is_empty() { "no settings" } else { settings.join(", ") }
      @news.push("{name} is {@identity_of(name)}, with {shown}")
      for conflict in @conflicts(@laptops[name].disk.heard) {
        @news.push("{name} has a conflict: {conflict}")
      }
    }
  }
}

fn Model.boot(edit self, name: Str, take disk: Drive) {
  mark: Text = @mark_rng.next().hex(16)[..6]
  if @marks.add(mark) { @laptops[name] = Laptop { disk, mark } } else { @boot(name, disk) }
}

fn Model.set(edit self, name: Str, key: Str, value: Str?) {
  was = @identity_of(name)
  disk = copy @laptops[name].disk

  // The longest line that goes on from the laptop's own, and takes no side in a fork.
  onward = disk.heard.map(at => copy @edits[at].line).filter(each => {
    each.origin == disk.own.origin
      and each.edits.first_items(disk.own.edits.size) == disk.own.edits
      and not each.edits[disk.own.edits.size..].any(at => @starts_branch(at, disk.heard))
  })

  var line = copy onward.max_by(each => each.edits.size) else disk.own
  line.edits.push(@edits.size)
  known = disk.heard.union(Set.of([Int(@edits.size)]))
  stamp = @now + (@offsets.get(name) else 0)
  @edits.push(Edit { line, mark: @laptops[name].mark, stamp, key, value, known })
  @laptops[name].disk = Drive { own: line, heard: known }
  @news.push("{name} saves {@numbered(line, known)}")
  @tell_if_renamed(name, was)
}

fn Model.tell_if_renamed(edit self, name: Str, was: Str) {
  identity = @identity_of(name)
  if identity != was { @news.push("{name} takes the new identity {identity}") }
}

fn Model.call(edit self, from: Str, to: Str) {
  @send(Letter { from, to, turn: :hello, heard: @laptops[from].disk.heard })
}

fn Model.send(edit self, letter: Letter) {
  @traffic.sent += 1
  if @cuts.has((letter.from, letter.to)) or @link_rng.below(100) < @faults.loss {
    @traffic.lost += 1
    return @news.push("{letter.from} sends {letter.to} a message that's lost")
  }

  repeats = if @link_rng.below(100) < @faults.repeat { 1 } else { 0 }
  @traffic.repeated += repeats
  for _ in 0..=repeats {
    @post.push((@now + @link_rng.between(0, @faults.delay), letter))
  }
}

fn Model.tick(edit self) {
  while @post.find_where(((due, _)) => due == @now) is some(at) { @receive(@post.remove(at).1) }
  @now += 1
}

fn Model.receive(edit self, letter: Letter) {
  name = letter.to
  if not @laptops.has(name) {
    return @news.push("{name} is retired, and misses a message from {letter.from}")
  }

  if not @laptops[name].is_on {
    return @news.push("{name} is off, and misses a message from {letter.from}")
  }

  was = @identity_of(name)
  had = copy @laptops[name].disk.heard
  added = letter.edits.filter(at => {
    not had.has(at) and @edits[at].line.edits.all(each => had.has(each) or letter.edits.has(each))
  })

  heard = had.union(Set.of(added))
  @laptops[name].disk.heard = heard
  if not added.is_empty() {
    @news.push("{name} gets {added.size.with_noun("change")} from {letter.from}")
  }

  @found.append(@branch_starts(added, heard))
  for fork in @forks(added, heard) { @news.push("{name} finds a fork {fork}") }
  for rescue in @rescues(added, heard) { @news.push("{name} rescues {rescue}") }
  @tell_if_renamed(name, was)
  was_hidden = @hidden(had)
  for at in @hidden(heard) {
    if not was_hidden.has(at) {
      @news.push("{name} finds a conflict: {@conflict(at, heard)}")
    }
  }

  edits = heard.difference(letter.heard).keys()
  if letter.turn == :hello {
    @send(Letter { from: name, to: letter.from, turn: :answer, heard, edits })
  } else if letter.turn == :answer and not edits.is_empty() {
    @send(Letter { from: name, to: letter.from, turn: :delivery, heard, edits })
  }
}

fn Model.settle(edit self) {
  names = @laptops.keys()
  (@faults, @cuts) = (Faults {}, [])
  for name in names {
    if not @laptops[name].is_on { @apply(:restart(name)) }
  }

  while not @post.is_empty() { @tick() }
  for peer in names + names {
    if peer != names[0] { @call(names[0], peer) }
    @tick()
  }
}

fn Model.kept(self) -> Set<Int> {
  Set.of(@laptops.values().flat_map(laptop => laptop.disk.heard.keys()))
}

// Only a restore may be the step that loses an edit for good.
fn Model.first_loss(self, steps: [Step]) -> (Int, Text)? {
  kept = @kept()
  lost = @dropped_at.keys().filter(at => {
    not kept.has(at) and steps[@dropped_at[at]] is not :restore(_, _)
  })

  first = try lost.min_by(at => (@dropped_at[at], at))
  :retire(name) = steps[@dropped_at[first]] else panic("no other step drops an edit")
  (@dropped_at[first], "retiring {name} would lose {@as_made(first)}, which no other laptop has")
}

fn Model.report(self, timeline: [List<Text>]) -> Told {
  kept = @kept()
  wiped = List.filled_by(@edits.size, at => Int(at)).filter(at => not kept.has(at))
  forks = @forks(kept.keys(), kept)
  rescues = @rescues(kept.keys(), kept)

  var sections = Map<Text, List<Text>>()
  sections["Forks"] = forks
  sections["Rescued edits"] = rescues
  sections["Edits wiped by a restore"] = wiped.map(at => @as_made(at))
  sections["Laptops"] = @laptops.map((name, each) => "{name} is {@identity(each.disk.own, kept)}")
  sections["Settings"] = @settings(kept)
  sections["Conflicts"] = @conflicts(kept)
  sections.retain((_, lines) => not lines.is_empty())

  found = distinct_forks(@found + @branch_starts(kept.keys(), kept))
  gone = found.filter(fork => fork.intersection(kept).size < 2)
  aside = if gone.is_empty() { "" } else { ", {gone.size} wiped by a restore" }
  totals = "Edits: {@edits.size} made, {kept.size} kept, {wiped.size} wiped by a restore\n"
    + "Forks: {found.size} found{aside}\nRescued edits: {rescues.size}\n"
    + "Conflicts: {@hidden(kept).size} open\n"
    + "Messages: {@traffic.sent} sent, {@traffic.lost} lost, {@traffic.repeated} repeated\n"
  Told { timeline, sections, totals }
}
