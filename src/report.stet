// Sums up a world whose laptops have all met.
import ./change { Tag }
import ./conflicts
import ./disk { Disk }
import ./history { History }
import ./words
import ./world { World }

pub fn details(world: World) -> Text {
  names = world.names()
  disk = world.disk(names.first() else return "")
  history = disk.history
  laptops = names.map(name => "{name} is {words.identity(world.disk(name).identity())}")
  rescues = rescued(history).map(tag => words.rescue(history.changes[tag], history.labels[tag]))
  forks = history.forks().map(point => {
    words.fork(point, history.identity_at(point), history.branches_at(point))
  })

  section("Forks", forks)
    + section("Rescued edits", rescues)
    + section(
      "Edits wiped by a restore",
      world.ledger.wiped_edits().map(change => words.edit_made(change)),
    )
    + section("Laptops", laptops)
    + section("Settings", words.settings(disk.settings.winners))
    + section("Conflicts", conflicts.open_on(disk).map(conflict => words.conflict(conflict)))
}

pub fn totals(world: World) -> Text {
  disk = if world.names().first() is some(name) { world.disk(name) } else { Disk("") }
  history = disk.history
  traffic = world.network.traffic
  made = world.ledger.edit_count()
  wiped = world.ledger.wiped_edits().size
  rescues = rescued(history).size

  // A listed fork can have a branch that no message told of, if its laptop's own edit started it.
  listed = history.forks()
  var found = copy world.found_forks
  for point in listed { found.add(history, point) }
  wiped_forks = found.count - listed.size
  aside = if wiped_forks == 0 { "" } else { ", {wiped_forks} wiped by a restore" }

  "Edits: {made} made, {history.changes.size} kept, {wiped} wiped by a restore\n"
    + "Forks: {found.count} found{aside}\n"
    + "Rescued edits: {rescues}\n"
    + "Conflicts: {conflicts.open_on(disk).size} open\n"
    + "Messages: {traffic.sent} sent, {traffic.lost} lost, {traffic.repeated} repeated\n"
}

fn rescued(history: History) -> List<Tag> {
  // Each rescued edit is listed once, and no other is.
  claim every tag: Tag {
    result.count_of(tag) == if history.changes.has(tag) and history.is_rescued(tag) { 1 } else { 0 }
  }

  history.changes.keys().filter(tag => history.is_rescued(tag))
}

fn section(title: Str, lines: [Text]) -> Text {
  if lines.is_empty() { return "" }
  "{title}\n{lines.map(line => "    {line}\n").join("")}\n"
}
