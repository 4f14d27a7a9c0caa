test "a story has as many of each event as was asked for" (seed: u64) {
  mix = Mix { laptops: 9, edits: 7, syncs: 6, restores: 5, clones: 4, crashes: 3, cuts: 2 }
  steps = make_up(Mix { ..mix, unsets: 8 }, seed)

  expect steps.count(step => step is :laptop(_)) == 9
  expect steps.count(step => step is :set(_, _, _)) == 7
  expect steps.count(step => step is :unset(_, _)) == 8
  expect steps.count(step => step is :sync(_, _)) == 6
  expect steps.count(step => step is :restore(_, _)) == 5
  expect steps.count(step => step is :clone(_, _)) == 4
  expect steps.count(step => step is :crash(_)) == 3
  expect steps.count(step => step is :cut(_, _)) == 2
  expect not steps.any(step => step is :retire(_))
}

test "the usual story mends the link that it cuts" {
  expect make_up(Mix {}, 2).any(step => step is :mend(_, _))
}

test "each cut takes down a link that's up, until it's mended" (seed: u64, cuts: u8, more: u8) {
  var down = Set<List<Text>>(), outages = 0
  for step in make_up(Mix { laptops: 2 + more % 4, cuts }, seed) {
    if step is :cut(a, b) { expect down.add([a, b].sorted()) }
    if step is :mend(a, b) {
      expect down.swap_remove([a, b].sorted())
      outages += 1
    }
  }

  expect down.is_empty() and outages == cuts
}

test "with a skew, a clock is set just after each laptop, clone and restore" (
  seed: u64,
  skew: u32,
) {
  steps = make_up(Mix { skew }, seed)
  expect steps.count(step => step is :clock(_, _)) == if skew == 0 { 0 } else { 3 + 1 + 3 }

  for at, step in steps {
    :clock(name, offset) = step else continue
    expect offset.abs() <= skew
    expect steps[at - 1] is :laptop(booted) | :clone(_, booted) | :restore(booted, _)
      and booted == name
  }
}

test "clocks are drawn from the whole range" {
  steps = make_up(Mix { skew: 1, restores: 50 }, 1)
  expect [-1, 0, 1].all(wanted => steps.any(step => step is :clock(_, offset) and offset == wanted))
}
