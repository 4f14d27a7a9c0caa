test "a story has as many of each event as was asked for" (seed: u64) {
  mix = Mix { laptops: 9, edits: 7, syncs: 6, restores: 5, clones: 4, crashes: 3, cuts: 2 }
  steps = make_up(mix, seed)

  expect steps.count(step => step is :laptop(_)) == 9
  expect steps.count(step => step is :set(_, _, _)) == 7
  expect steps.count(step => step is :sync(_, _)) == 6
  expect steps.count(step => step is :restore(_, _)) == 5
  expect steps.count(step => step is :clone(_, _)) == 4
  expect steps.count(step => step is :crash(_)) == 3
  expect steps.count(step => step is :cut(_, _)) == 2
}

test "the usual story mends the link that it cuts" {
  expect make_up(Mix {}, 2).any(step => step is :mend(_, _))
}
