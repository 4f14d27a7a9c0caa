// Draws the simulator's session marks. An identity is printed with just the start of its mark, so
// two marks that started alike would give two branches one name.
import random
import ./change { Mark }

pub const prefix_digits = 6  // In hexadecimal.
const prefix_count = 1 << (4 * prefix_digits)

pub fn prefix(mark: Mark) -> u64 {
  claim result <= 0xff_ffff

  mark >> (64 - 4 * prefix_digits)
}

pub type Marks { rng: random.Rng, prefixes: Set<u64> = Set() }

pub fn Marks.new(rng: random.Rng) -> Marks { Marks { rng } }

pub fn Marks.draw(edit self) -> Mark {
  // No prefix is drawn twice, until all that six digits can show have been used.
  claim @prefixes.has(prefix(result)) and @prefixes.size <= old @prefixes.size + 1
  claim if old @prefixes.size < 0x100_0000 {
    not (old @prefixes).has(prefix(result)) and @prefixes.has_all(old @prefixes)
  }

  if @prefixes.size >= prefix_count { @prefixes.clear() }
  loop {
    mark = @rng.next()
    if @prefixes.add(prefix(mark)) { return mark }
  }
}
