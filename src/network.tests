fn packet_to(name: Str) -> Packet { Packet { from: "ann", to: name, message: :delivery([]) } }

// Sends a packet to each name at tick 10, and returns when and where they arrive.
fn Network.arrivals(edit self, names: [Text]) -> List<(Int, Text)> {
  for name in names { _ = @send(packet_to(name), 10) }
  var arrivals = List<(Int, Text)>()
  while @next_due() is some(due) { arrivals.push((due, @take_next().to)) }
  arrivals
}

fn network_with(faults: Faults) -> Network { Network { faults, rng: random.new(1) } }

test "a sound link delivers once, at once and in order" {
  var network = network_with(Faults {})
  expect network.arrivals(["c", "a", "b"]) == [(10, "c"), (10, "a"), (10, "b")]
}

test "a faulty link loses and repeats" {
  var losing = network_with(Faults { loss: 100 }), repeating = network_with(Faults { repeat: 100 })

  expect losing.arrivals(["bob"]).is_empty()
  expect losing.traffic == Traffic { sent: 1, lost: 1 }
  expect repeating.arrivals(["bob"]) == [(10, "bob"), (10, "bob")]
  expect repeating.traffic == Traffic { sent: 1, repeated: 1 }
}

test "a slow link reorders, within its delay" {
  var network = network_with(Faults { delay: 3 })
  names = List.filled_by(50, i => i.zero_pad(2))
  arrivals = network.arrivals(names)
  arrived = arrivals.map(((_, name)) => copy name)

  expect Set.of(arrivals.map(((due, _)) => due)) == Set.of([10, 11, 12, 13])
  expect arrived != names and arrived.sorted() == names
}

test "a cut stops one link until it's mended, whichever end is named first" {
  var network = network_with(Faults {})
  network.cut("bob", "ann")
  expect network.arrivals(["bob", "cat"]) == [(10, "cat")]

  network.mend("ann", "bob")
  expect network.arrivals(["bob"]) == [(10, "bob")]
}
