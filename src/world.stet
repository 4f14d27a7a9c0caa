// Simulated laptops, their backups and the network between them. The same seed and steps always
// give the same events.
import random
import ./change { Identity }
import ./conflicts
import ./disk { Disk }
import ./events { Event, News, news_of }
import ./ledger { Breach, Ledger, Snapshot }
import ./marks { Marks }
import ./network { Network, Packet }
import ./node { Node }
import ./step { Mistake, Offset, Step }
import ./tally { Tally }
import ./words

// A retired laptop keeps just its name, so that no other can take it.
type Machine = running(Node) | off(Disk) | retired

pub type World {
  pub readonly now: Int = 0,
  pub readonly network: Network,
  pub readonly ledger: Ledger = Ledger(),
  pub readonly forks: Tally = Tally(),  // The count is complete once the world has settled.
  machines: Map<Text, Machine> = Map(),
  retired_count: Int = 0,  // Kept so that a `retire` needn't visit every machine to count them.
  backups: Map<Text, Disk> = Map(),
  clocks: Map<Text, Offset> = Map(),  // A laptop that isn't here has the true time.
  marks: Marks,
  events: List<Event> = [],  // Those of the step that's being taken.
}
  claim @retired_count == @machines.count((_, machine) => machine is :retired)
  // Nothing boots a retired laptop, or gives its name to another.
  claim every method {
    every name: Text {
      if (old self).is_retired(name) { @is_retired(name) }
    }
  }

pub fn World.new(seed: u64) -> World {
  World { network: Network(random.stream(seed, 1)), marks: Marks(random.stream(seed, 2)) }
}

// The laptops that are left, in the order that they were set up.
pub fn World.names(self) -> List<Text> { @machines.keys().filter(name => not @is_retired(name)) }

fn World.is_retired(self, laptop: Str) -> Bool { @machines.get(laptop) is some(:retired) }

pub fn World.disk(self, laptop: Str) -> read Disk {
  require @machines.has(laptop)

  match @machines[laptop] {
    :running(node) => node.disk
    :off(disk) => disk
    :retired => panic("a retired laptop has no disk")
  }
}

// Once the world has settled, any laptop's disk stands for them all. A script may set up no laptop.
pub fn World.settled_disk(self) -> read Disk? {
  for name, machine in @machines {
    if machine is not :retired { return @disk(name) }
  }

  none
}

// The rules that were broken, once the world has settled.
pub fn World.audit(self) -> List<Breach> {
  peer = Snapshot(@settled_disk() else return [])
  kept = @ledger.kept()
  found = @names().flat_map(name => @ledger.breaches(name, Snapshot(@disk(name)), peer, kept))
  Breach.all.filter(breach => found.has(breach))
}

// Takes a step, which lasts one tick unless it's a wait, and delivers the messages that fall due.
pub fn World.run(edit self, step: Step) -> List<Event> {
  // A retire that goes ahead retires its laptop, and no other step retires any.
  claim if succeeds {
    every name: Text {
      @is_retired(name) == ((old self).is_retired(name) or step == :retire(name))
    }
  }

  claim never uses Network.send except [World.send]
  claim never uses Node.receive except [World.deliver]

  @apply(step)
  @deliver_until(@now + if step is :wait(ticks) { Int(ticks) } else { 1 })
  replace(edit @events, [])
}

// Ends every fault, boots the laptops that are off, has everyone meet, and finishes counting forks.
pub fn World.settle(edit self) -> List<Event> {
  claim never uses Network.send except [World.send]
  claim never uses Node.receive except [World.deliver]

  names = @names()
  @network.heal()
  for name in names {
    if @machines[name] is :off(_) { @boot(name, @remove_disk(name)) }
  }

  while @network.next_due() is some(due) { @deliver_until(due + 1) }

  // The first laptop gathers every change in one round, and hands them all out in the next.
  for _ in 0..2 {
    for peer in 1..names.size {
      @call(names[0], names[peer]) catch _ { panic("every laptop is running") }
      @deliver_until(@now + 1)
    }
  }

  if names.first() is some(first) {
    :running(node) = @machines[first] else panic("every laptop is running")
    @forks.finish(node.disk.history)
  }

  replace(edit @events, [])
}

fn World.apply(edit self, step: Step) {
  claim every name: Text {
    @is_retired(name) == ((old self).is_retired(name) or succeeds and step == :retire(name))
  }

  match step {
    :laptop(name) => {
      @add_laptop(name, Disk(name))
      @ledger.set_up(name)
    }
    :set(laptop, key, value) => @set(laptop, key, value)
    :unset(laptop, key) => @set(laptop, key, none)
    :sync(laptop, peer) => {
      @check_link(laptop, peer)
      @call(laptop, peer)
    }
    :backup(laptop, backup) => {
      @backups[backup] = @copy_disk(laptop)
      @ledger.back_up(laptop, backup)
    }
    :restore(laptop, backup) => @restore(laptop, backup)
    :clone(laptop, name) => {
      @add_laptop(name, @copy_disk(laptop))
      @ledger.clone(laptop, name)
    }
    :crash(laptop) => {
      @check_laptop(laptop)
      @machines[laptop] = :off(@remove_disk(laptop))
    }
    :restart(laptop) => {
      @check_laptop(laptop)
      @boot(laptop, @remove_disk(laptop))
    }
    :retire(laptop) => @retire(laptop)
    :clock(laptop, offset) => {
      @check_laptop(laptop)
      @clocks[laptop] = offset
    }
    :cut(laptop, peer) => {
      @check_link(laptop, peer)
      @network.cut(laptop, peer)
    }
    :mend(laptop, peer) => {
      @check_link(laptop, peer)
      @network.mend(laptop, peer)
    }
    :links(faults) => @network.faults = faults
    :wait(_) => {}
    :show(laptop) => {
      @check_laptop(laptop)
      @tell(laptop, :showed(@disk(laptop).identity(), @disk(laptop).settings.winners))
      for conflict in conflicts.open_on(@disk(laptop)) { @tell(laptop, :has_conflict(conflict)) }
    }
  }
}

fn World.check_laptop(self, laptop: Str) {
  if not @machines.has(laptop) { fail Mistake.no_laptop(laptop) }
  if @is_retired(laptop) { fail Mistake.is_retired(laptop) }
}

fn World.check_link(self, laptop: Str, peer: Str) {
  @check_laptop(laptop)
  @check_laptop(peer)
  if laptop == peer { fail Mistake.own_peer(laptop) }
}

fn World.copy_disk(self, laptop: Str) -> Disk {
  @check_laptop(laptop)
  @disk(laptop)
}

// Stops a laptop and leaves it a blank disk, so that the real one can be put back without a copy.
fn World.remove_disk(edit self, laptop: Str) -> Disk {
  proved require not @is_retired(laptop)

  match replace(edit @machines[laptop], :off(Disk(laptop))) {
    :running(node) => node.stop()
    :off(disk) => disk
    :retired => panic("a retired laptop has no disk")
  }
}

fn World.add_laptop(edit self, name: Str, take disk: Disk) {
  if @is_retired(name) { fail Mistake.is_retired(name) }
  if @machines.has(name) { fail Mistake.name_taken(name) }
  if words.looks_like_branch(name) { fail Mistake.branch_name(name) }
  @boot(name, disk)
}

fn World.boot(edit self, laptop: Str, take disk: Disk) {
  proved require not @is_retired(laptop)

  @machines[laptop] = :running(Node.boot(disk, @marks.draw()))
}

fn World.restore(edit self, laptop: Str, backup: Str) {
  @check_laptop(laptop)
  saved = @backups.get(backup) else fail Mistake.no_backup(backup)
  @boot(laptop, saved)
  @ledger.restore(laptop, backup)
}

fn World.retire(edit self, laptop: Str) {
  @check_laptop(laptop)
  if @machines.size - @retired_count == 1 { fail Mistake.last_laptop(laptop) }
  @machines[laptop] = :retired
  @retired_count += 1
  @ledger.retire(laptop)
}

fn World.set(edit self, laptop: Str, key: Str, value: Str?) {
  @check_laptop(laptop)
  :running(node) = edit @machines[laptop] else fail Mistake.is_off(laptop)
  identity = node.disk.identity()
  change = node.set(key, value, @now + (@clocks.get(laptop) else 0))
  @ledger.set(laptop, key, value, change)
  @tell_if_renamed(laptop, identity)
  @tell(laptop, :saved(change))
}

fn World.call(edit self, laptop: Str, peer: Str) {
  :running(node) = @machines[laptop] else fail Mistake.is_off(laptop)
  @send(Packet { from: laptop, to: peer, message: node.hello() })
}

fn World.send(edit self, take packet: Packet) {
  proved require not @is_retired(packet.from)

  loss = Event { laptop: packet.from, news: :lost_message(packet.to) }
  if not @network.send(packet, @now) { @events.push(loss) }
}

// Moves the clock to `end`, delivering what's due before then, and any replies that are too.
fn World.deliver_until(edit self, end: Int) {
  claim every name: Text { @is_retired(name) == (old self).is_retired(name) }

  while @network.next_due() is some(due) and due < end {
    @now = due
    @deliver(@network.take_next())
  }

  @now = end
}

fn World.deliver(edit self, packet: Packet) {
  claim every name: Text { @is_retired(name) == (old self).is_retired(name) }

  // A retired laptop takes nothing in, and doesn't reply.
  claim if (old self).is_retired(packet.to) {
    Node.receive never called and identical(self, World { ..old self, events: @events })
  }

  laptop = packet.to
  if @is_retired(laptop) { return @tell(laptop, :missed_while_retired(packet.from)) }
  :running(node) = edit @machines[laptop] else return @tell(laptop, :missed_while_off(packet.from))
  identity = node.disk.identity()
  receipt = node.receive(packet.message)
  if packet.message is :answer(_, changes) | :delivery(changes) { @ledger.deliver(laptop, changes) }
  for point in receipt.forks {
    @ledger.report_fork(laptop, point)
    @forks.add(node.disk.history, point)
  }

  @events.append(news_of(receipt, node.disk, packet.from).map(news => Event { laptop, news }))
  @tell_if_renamed(laptop, identity)
  for conflict in conflicts.list(@disk(laptop), receipt.hidden) {
    @tell(laptop, :found_conflict(conflict))
  }

  if take receipt.reply is some(message) {
    @send(Packet { from: laptop, to: packet.from, message })
  }
}

fn World.tell_if_renamed(edit self, laptop: Str, old_identity: Identity) {
  identity = @disk(laptop).identity()
  if identity != old_identity { @tell(laptop, :renamed(identity)) }
}

fn World.tell(edit self, laptop: Str, take news: News) { @events.push(Event { laptop, news }) }
