// Makes up a script, with the chosen number of each kind of event in a random order.
import cli
import random
import ./network { Faults, Percent }
import ./step { Step }

type LaptopCount = u32 where it >= 2, "it takes two laptops to sync"

pub data Mix {
  laptops: LaptopCount = 3,  // how many laptops to start with
  edits: u32 = 30,           // how many times a setting is changed
  unsets: u32 = 0,           // how many times a setting is removed, besides the edits
  syncs: u32 = 30,           // how many meetings are started
  restores: u32 = 3,         // how many times a laptop is restored from one of its backups
  clones: u32 = 1,           // how many laptops are added by cloning
  crashes: u32 = 2,          // how many times a laptop crashes
  cuts: u32 = 1,             // how many times a link is cut for a while
  loss: Percent = 10,        // the percentage of messages that are lost
  repeat: Percent = 10,      // the percentage of messages that arrive twice
  delay: u32 = 3,            // the most ticks that a message takes
  skew: u32 = 0,             // the most ticks that a clock is wrong by
}

pub Mix is cli.Cli

type Kind = change | unset | sync | backup | restore | clone | crash | cut | mend

type Laptop { name: Text, backups_made: Int = 0, is_off: Bool = false }

type Writer {
  rng: random.Rng,
  steps: List<Step> = [],
  laptops: List<Laptop> = [],
  cuts: Deque<(Text, Text)> = Deque(),  // The links that are down.
  cuts_left: Int,
  skew: u32,
}

const names: List<Text> = ["ann", "bob", "cat", "dan", "eve", "fay", "gus", "hal"]
const keys: List<Text> = ["brightness", "font", "key-repeat", "sleep-after", "volume", "zoom"]

pub fn make_up(mix: Mix, seed: u64) -> List<Step> {
  var writer = Writer { rng: random.new(seed), cuts_left: mix.cuts, skew: mix.skew }
  writer.steps.push(:links(Faults { loss: mix.loss, repeat: mix.repeat, delay: mix.delay }))
  for _ in 0..mix.laptops { writer.add_laptop(none) }

  var kinds = Kind.all.flat_map(kind => List.filled(mix.count(kind), kind))
  writer.rng.shuffle(edit kinds)
  for kind in kinds { writer.add(kind) }
  take writer.steps
}

fn Mix.count(self, kind: Kind) -> u32 {
  match kind {
    :change => @edits
    :unset => @unsets
    :sync => @syncs
    :backup | :restore => @restores
    :clone => @clones
    :crash => @crashes
    :cut | :mend => @cuts
  }
}

fn Writer.add(edit self, kind: Kind) {
  at = @rng.below(@laptops.size)
  name = copy @laptops[at].name
  match kind {
    :change => {
      @wake(at)
      @steps.push(:set(name, keys[@rng.below(keys.size)], "{@rng.below(100)}"))
    }
    :unset => {
      @wake(at)
      @steps.push(:unset(name, keys[@rng.below(keys.size)]))
    }
    :sync => {
      @wake(at)
      @steps.push(:sync(name, @peer_of(at)))
    }
    :backup => @back_up(at)
    :restore => {
      @steps.push(:restore(name, backup_name(name, @rng.below(@laptops[at].backups_made))))
      @skew_clock(name)
      @laptops[at].is_off = false
    }
    :clone => @add_laptop(name)
    :crash => {
      @wake(at)
      @steps.push(:crash(name))
      @laptops[at].is_off = true
    }
    // These come in any order, so one that can't happen trades places with the other.
    :cut => if @cuts_left > 0 { @cut_or_mend(name, @peer_of(at)) } else { @mend() }
    :mend => if @cuts.is_empty() { @cut_or_mend(name, @peer_of(at)) } else { @mend() }
  }
}

// Cuts this link, or mends one if it's already down.
fn Writer.cut_or_mend(edit self, laptop: Str, peer: Str) {
  is_down = @cuts.any(((a, b)) => a == laptop and b == peer or a == peer and b == laptop)
  if is_down { return @mend() }

  @steps.push(:cut(laptop, peer))
  @cuts.push_back((laptop, peer))
  @cuts_left -= 1
}

fn Writer.mend(edit self) {
  (laptop, peer) = @cuts.pop_front() else panic("there are just two turns for each cut")
  @steps.push(:mend(laptop, peer))
}

fn Writer.add_laptop(edit self, original: Text?) {
  at = @laptops.size
  name: Text = if at < names.size { names[at] } else { "pc{at + 1}" }
  @steps.push(if original is some(source) { :clone(source, name) } else { :laptop(name) })
  @skew_clock(name)
  @laptops.push(Laptop { name })
  @back_up(at)
}

fn Writer.skew_clock(edit self, laptop: Str) {
  if @skew > 0 {
    @steps.push(:clock(laptop, @rng.between(-Int(@skew), @skew)))
  }
}

fn Writer.back_up(edit self, at: Int) {
  edit laptop = @laptops[at]
  @steps.push(:backup(laptop.name, backup_name(laptop.name, laptop.backups_made)))
  laptop.backups_made += 1
}

// Each laptop rotates three backups, since every one that's kept is a whole copy of a disk.
fn backup_name(laptop: Str, index: Int) -> Text { "{laptop}-{index % 3 + 1}" }

// A laptop that has crashed stays off, and misses messages, until its user next needs it.
fn Writer.wake(edit self, at: Int) {
  if replace(edit @laptops[at].is_off, false) { @steps.push(:restart(@laptops[at].name)) }
}

fn Writer.peer_of(edit self, at: Int) -> Text {
  @laptops[(at + @rng.between(1, @laptops.size - 1)) % @laptops.size].name
}
