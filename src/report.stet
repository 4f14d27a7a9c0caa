// Sums up a world whose laptops have all met.
import ./change { Tag }
import ./conflicts
import ./disk { Disk }
import ./history { History }
import ./words
import ./world { World }

pub fn details(world: World) -> Text {
  disk = world.settled_disk() else return ""
  history = disk.history
  laptops = world.names().map(name => "{name} is {words.identity(world.disk(name).identity())}")
  rescues = rescued(history).map(tag => words.rescue(history.changes[tag], history.labels[tag]))
  forks = history.forks().map(point => {
    words.fork(point, history.identity_at(point), history.branches_at(point))
  })

  section("Forks", forks)
    + section("Rescued edits", rescues)
    + section(
      "Edits wiped by a restore",
      world.ledger.wiped_edits().map(change => words.edit_made(change)),
    )
    + section("Laptops", laptops)
    + section("Settings", words.settings(disk.settings.winners))
    + section("Conflicts", conflicts.open_on(disk).map(conflict => words.conflict(conflict)))
}

// What the laptops are left with.
data Kept { edits: Int = 0, rescues: Int = 0, conflicts: Int = 0 }

fn kept_on(disk: Disk) -> Kept {
  Kept {
    edits: disk.history.changes.size,
    rescues: rescued(disk.history).size,
    conflicts: conflicts.open_on(disk).size,
  }
}

pub fn totals(world: World) -> Text {
  kept = if world.settled_disk() is some(disk) { kept_on(disk) } else { Kept {} }
  made = world.ledger.edit_count()
  wiped = world.ledger.wiped_edits().size
  forks = world.forks
  aside = if forks.wiped == 0 { "" } else { ", {forks.wiped} wiped by a restore" }
  traffic = world.network.traffic

  "Edits: {made} made, {kept.edits} kept, {wiped} wiped by a restore\n"
    + "Forks: {forks.found} found{aside}\n"
    + "Rescued edits: {kept.rescues}\n"
    + "Conflicts: {kept.conflicts} open\n"
    + "Messages: {traffic.sent} sent, {traffic.lost} lost, {traffic.repeated} repeated\n"
}

fn rescued(history: History) -> List<Tag> {
  // Each rescued edit is listed once, and no other is.
  claim every tag: Tag {
    result.count_of(tag) == if history.changes.has(tag) and history.is_rescued(tag) { 1 } else { 0 }
  }

  history.changes.keys().filter(tag => history.is_rescued(tag))
}

fn section(title: Str, lines: [Text]) -> Text {
  if lines.is_empty() { return "" }
  "{title}\n{lines.map(line => "    {line}\n").join("")}\n"
}
