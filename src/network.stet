// A simulated network, whose links can lose, repeat, delay and so reorder messages, or be cut.
import random
import ./node { Message }

pub type Percent = Int where 0 <= it <= 100

pub data Faults {
  loss: Percent = 0,
  repeat: Percent = 0,
  delay: u32 = 0,  // Each copy of a message takes from 0 to this many ticks.
}

pub data Packet { from: Text, to: Text, message: Message }

pub data Traffic { sent: Int = 0, lost: Int = 0, repeated: Int = 0 }

// `order` keeps packets that are due together in the order that they were sent.
type Flight { due: Int, order: Int, packet: Packet }

pub type Network {
  pub faults: Faults = Faults {},
  pub readonly traffic: Traffic = Traffic {},
  cuts: Set<(Text, Text)> = Set(),
  flights: Heap<Flight> = Heap(),
  launched: Int = 0,
  rng: random.Rng,
}

pub fn Network.new(rng: random.Rng) -> Network { Network { rng } }

pub fn Network.cut(edit self, a: Str, b: Str) { @cuts.add(link(a, b)) }

pub fn Network.mend(edit self, a: Str, b: Str) { @cuts.swap_remove(link(a, b)) }

// Ends every fault. Packets that are on their way still arrive when they're due.
pub fn Network.heal(edit self) {
  @faults = Faults {}
  @cuts.clear()
}

fn link(a: Str, b: Str) -> (Text, Text) {
  if a < b { (a, b) } else { (b, a) }
}

// Returns false if the packet is lost.
pub fn Network.send(edit self, take packet: Packet, now: Int) -> Bool {
  @traffic.sent += 1
  if @cuts.has(link(packet.from, packet.to)) or @rng.below(100) < @faults.loss {
    @traffic.lost += 1
    return false
  }

  if @rng.below(100) < @faults.repeat {
    @traffic.repeated += 1
    @launch(packet, now)
  }

  @launch(packet, now)
  true
}

fn Network.launch(edit self, take packet: Packet, now: Int) {
  due = now + @rng.between(0, @faults.delay)
  @launched += 1
  @flights.push(Flight { due, order: @launched, packet }, arrives_before)
}

// When the next packet arrives, if any is on its way.
pub fn Network.next_due(self) -> Int? { @flights.peek()?.due }

pub fn Network.take_next(edit self) -> Packet {
  (@flights.pop(arrives_before) else panic("a packet is on its way")).packet
}

fn arrives_before(a: Flight, b: Flight) -> Bool { (a.due, a.order) < (b.due, b.order) }
