// The things that can happen in a simulation, and the mistakes in asking for them.
import ./change { Change }
import ./network { Faults }

// How many ticks a clock is ahead of the true time.
pub type Offset = Int where -4_294_967_295 <= it <= 4_294_967_295

pub type Step =
  | laptop(name: Text)
  | set(laptop: Text, key: Text, value: Text)
  | unset(laptop: Text, key: Text)
  | sync(laptop: Text, peer: Text)
  | backup(laptop: Text, backup: Text)
  | restore(laptop: Text, backup: Text)
  | clone(laptop: Text, name: Text)
  | crash(laptop: Text)
  | restart(laptop: Text)
  | retire(laptop: Text)
  | clock(laptop: Text, offset: Offset)
  | cut(laptop: Text, peer: Text)
  | mend(laptop: Text, peer: Text)
  | links(Faults)
  | wait(ticks: u32)
  | show(laptop: Text)

// Why a step can't be taken. words.stet says how each is written.
pub type Mistake =
  | no_laptop(Text)
  | no_backup(Text)
  | name_taken(Text)
  | branch_name(Text)
  | is_off(Text)
  | own_peer(Text)
  | is_retired(Text)
  | last_laptop(Text)
  | would_lose(laptop: Text, Change)
