// How identities, changes, events and mistakes are written for the user.
import ./change { Change, Identity, Point, last_number }
import ./conflicts { Conflict, Side }
import ./events { Event }
import ./marks { prefix, prefix_digits }
import ./step { Mistake }

// As in ann@2.9f3a10: the branch of ann's history that starts at change 2, in the session whose
// mark starts with 9f3a10.
pub fn identity(identity: Identity) -> Text {
  first = identity.branch else return identity.origin
  "{identity.origin}@{first.number}.{prefix(first.session.mark).hex(prefix_digits)}"
}

// Whether a name ends as the identity of a branch does.
pub fn looks_like_branch(name: Str) -> Bool {
  (_, some(branch)) = name.cut_last('@') else return false
  (number, some(digits)) = branch.cut('.') else return false
  number.to_u64() is not none
    and digits.size == prefix_digits
    and digits.parse_digits(16) is not none
}

pub fn numbered(label: Identity, number: Int) -> Text { "{identity(label)}#{number}" }

fn setting(key: Str, value: Str?) -> Text {
  if value is some(text) { "{key} = {text}" } else { "{key} unset" }
}

// An edit by the name that it was made under.
pub fn edit_made(change: Change) -> Text {
  "{numbered(change.made_as, change.tag.number)} ({setting(change.key, change.value)})"
}

pub fn rescue(change: Change, label: Identity) -> Text {
  "{edit_made(change)} as {numbered(label, change.tag.number)}"
}

pub fn conflict(conflict: Conflict) -> Text {
  "{side(conflict.key, conflict.winner)} hides {side(conflict.key, conflict.hidden)}"
}

fn side(key: Str, side: Side) -> Text {
  "{numbered(side.label, side.number)} ({setting(key, side.value)})"
}

pub fn fork(point: Point, trunk: Identity, branches: [Identity]) -> Text {
  place = match point {
    :start(laptop) => "before {laptop}'s first change"
    :after(_) => "after {numbered(trunk, last_number(point))}"
  }

  "{place}, into {branches.map(branch => identity(branch)).sorted().join(" and ")}"
}

// Leaves out those that have been removed.
pub fn settings(winners: Map<Text, Change>) -> List<Text> {
  winners.keys()
    .filter(key => winners[key].value is not none)
    .sorted()
    .map(key => setting(key, winners[key].value))
}

pub fn event(event: Event) -> Text {
  news = match event.news {
    :saved(change) => "saves {numbered(change.made_as, change.tag.number)}"
    :received(from, count) => "gets {count.with_noun("change")} from {from}"
    :found_fork(point, trunk, branches) => "finds a fork {fork(point, trunk, branches)}"
    :renamed(label) => "takes the new identity {identity(label)}"
    :rescued(change, label) => "rescues {rescue(change, label)}"
    :found_conflict(found) => "finds a conflict: {conflict(found)}"
    :has_conflict(open) => "has a conflict: {conflict(open)}"
    :lost_message(to) => "sends {to} a message that's lost"
    :missed_while_off(from) => "is off, and misses a message from {from}"
    :missed_while_retired(from) => "is retired, and misses a message from {from}"
    :showed(label, winners) => {
      values = settings(winners)
      shown = if values.is_empty() { "no settings" } else { values.join(", ") }
      "is {identity(label)}, with {shown}"
    }
  }

  "{event.laptop} {news}"
}

pub fn mistake(mistake: Mistake) -> Text {
  match mistake {
    :no_laptop(name) => "there's no laptop called {name}"
    :no_backup(name) => "there's no backup called {name}"
    :name_taken(name) => "there's already a laptop called {name}"
    :branch_name(name) => "{name} could be mistaken for a branch's identity"
    :is_off(name) => "{name} has crashed, and needs a restart first"
    :own_peer(name) => "{name} has no link to itself"
    :is_retired(name) => "{name} has been retired"
    :last_laptop(name) => "{name} is the last laptop"
    :would_lose(name, change) =>
      "retiring {name} would lose {edit_made(change)}, which no other laptop has"
  }
}
