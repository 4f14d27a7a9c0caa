import ./network { Faults, Percent }

fn World.play(edit self, steps: [Step]) -> List<Event> { steps.flat_map(step => @run(step)) }

fn ann_and_bob() -> World {
  var world = World(1)
  _ = world.play([:laptop("ann"), :laptop("bob"), :set("ann", "theme", "dark")])
  world
}

fn fork_finders(events: [Event]) -> List<Text> {
  events.filter(event => event.news is :found_fork(_, _, _)).map(event => copy event.laptop)
}

test "a peer finds a clone's fork before the two copies have met" {
  var world = ann_and_bob()
  events = world.play([
    :clone("ann", "twin"),
    :set("ann", "font", "12"),
    :set("twin", "volume", "3"),
    :sync("ann", "bob"),
    :sync("twin", "bob"),
  ])

  expect fork_finders(events) == ["twin", "bob"]
  expect world.disk("ann").identity() == Identity { origin: "ann" }
  expect fork_finders(world.settle()) == ["ann"]
  expect Set.of(world.names().map(name => world.disk(name).identity())).size == 3
}

test "a laptop that has crashed misses messages, and keeps its disk" {
  var world = ann_and_bob()
  expect world.play([:crash("ann"), :sync("bob", "ann")])
    == [Event { laptop: "ann", news: :missed_while_off("bob") }]
  expect world.play([:restart("ann"), :sync("bob", "ann")])
    == [Event { laptop: "bob", news: :received("ann", 1) }]
}

fn World.stamp_of_edit(edit self, laptop: Str, key: Str) -> Int {
  _ = @run(:set(laptop, key, "1"))
  @disk(laptop).settings.winners[key].stamp
}

test "a clock stays with its laptop, and doesn't go with a copy of its disk" {
  var world = ann_and_bob()
  _ = world.play([:clock("ann", 500), :backup("ann", "fast"), :crash("ann"), :clock("ann", -100)])
  _ = world.play([:restart("ann"), :restore("ann", "fast"), :restore("bob", "fast")])
  _ = world.run(:clone("ann", "twin"))

  expect world.now == 11 and world.disk("ann").settings.winners["theme"].stamp == 2
  expect world.stamp_of_edit("ann", "font") == 11 - 100
  expect world.stamp_of_edit("bob", "font") == 12
  expect world.stamp_of_edit("twin", "font") == 13
}

test "a slow meeting goes on during a wait" {
  var world = ann_and_bob()
  expect world.play([:links(Faults { delay: 1000 }), :sync("ann", "bob")]).is_empty()
  expect world.run(:wait(3000)) == [Event { laptop: "bob", news: :received("ann", 1) }]
}

test "settling reaches a laptop that's off behind a cut link" {
  var world = ann_and_bob()
  expect world.play([:cut("ann", "bob"), :sync("ann", "bob"), :crash("bob")])
    == [Event { laptop: "ann", news: :lost_message("bob") }]
  _ = world.settle()
  expect world.disk("bob").settings.value("theme") == "dark"
}

test "retiring takes a tick, and leaves the rest in the order that they were set up" {
  var world = ann_and_bob()
  _ = world.play([:laptop("cat"), :laptop("dan"), :crash("cat")])
  expect world.run(:retire("bob")).is_empty() and world.now == 7
  expect world.names() == ["ann", "cat", "dan"]
  expect world.settle() == [
    Event { laptop: "cat", news: :received("ann", 1) },
    Event { laptop: "dan", news: :received("ann", 1) },
  ]
}

test "the audit looks at every laptop" {
  var world = ann_and_bob()
  _ = world.play([:sync("ann", "bob"), :laptop("cat")])
  expect world.audit() == [Breach.disagreement, :lost_edit]

  _ = world.settle()
  expect world.audit().is_empty()
}

test "a false fork fails the audit, even after restores have wiped it" {
  var world = World(1)
  _ = world.play([:laptop("ann"), :laptop("bob"), :backup("bob", "blank")])
  _ = world.play([:set("ann", "theme", "dark"), :sync("ann", "bob")])
  world.boot("ann", Disk("ann"))  // As if a restart had lost its place.
  expect fork_finders(world.play([:set("ann", "font", "12"), :sync("ann", "bob")]))
    == ["ann", "bob"]

  _ = world.play([:restore("ann", "blank"), :restore("bob", "blank")])
  _ = world.settle()
  expect world.audit() == [Breach.false_fork]
}

test "a step that can't happen is refused" {
  var world = ann_and_bob()
  _ = world.run(:crash("bob"))

  expect world.run(:show("cat")) fails :no_laptop("cat")
  expect world.run(:clock("cat", 5)) fails :no_laptop("cat")
  expect world.run(:restore("ann", "monday")) fails :no_backup("monday")
  expect world.run(:clone("ann", "bob")) fails :name_taken("bob")
  expect world.run(:set("bob", "theme", "light")) fails :is_off("bob")
  expect world.run(:unset("bob", "theme")) fails :is_off("bob")
  expect world.run(:sync("bob", "ann")) fails :is_off("bob")
  expect world.run(:sync("ann", "ann")) fails :own_peer("ann")
}

// The model knows nothing of numbers or sessions. A laptop is the set of edits that it has heard
// of, and the value of each edit is its position in time.
type Pc = ann | bob | cat
type Knob = font | volume
type Action = set(Pc, Knob) | sync(Pc, Pc) | backup(Pc) | restore(Pc, from: Pc) | restart(Pc)

test "over links that only repeat, each laptop shows the latest edits that it has heard of" (
  actions: List<Action>,
  repeat: Percent,
) {
  var world = World(1), knobs = List<Knob>()
  var heard = List.filled(3, Set<Int>()), backups = List.filled(3, Set<Int>())
  _ = world.run(:links(Faults { repeat }))
  for pc in Pc.all {
    _ = world.play([:laptop(pc.name), :backup(pc.name, pc.name)])
  }

  for action in actions {
    match action {
      :set(pc, knob) => {
        _ = world.run(:set(pc.name, knob.name, "{knobs.size}"))
        heard[Int(pc)].add(knobs.size)
        knobs.push(knob)
      }
      :sync(pc, peer) => if pc != peer {
        _ = world.run(:sync(pc.name, peer.name))
        both = heard[Int(pc)].union(heard[Int(peer)])
        heard[Int(pc)] = both
        heard[Int(peer)] = both
      }
      :backup(pc) => {
        _ = world.run(:backup(pc.name, pc.name))
        backups[Int(pc)] = heard[Int(pc)]
      }
      :restore(pc, from) => {
        _ = world.run(:restore(pc.name, from.name))
        heard[Int(pc)] = backups[Int(from)]
      }
      :restart(pc) => expect world.play([:crash(pc.name), :restart(pc.name)]).is_empty()
    }

    for pc in Pc.all {
      disk = world.disk(pc.name)
      edits = heard[Int(pc)].keys()
      expect disk.history.changes.map((_, change) => copy change.value else "unset").sorted()
        == edits.map(time => "{time}").sorted()
      for knob in Knob.all {
        latest = edits.filter(time => knobs[time] == knob).max()
        expect disk.settings.value(knob.name) == latest.map(time => "{time}")
      }
    }
  }

  _ = world.settle()
  expect world.audit().is_empty()
}
