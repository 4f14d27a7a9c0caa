// Changes and disks for the tests to build on.
import ./change { Change, Identity, Mark, Point, Session, Tag, last_number }
import ./disk { Disk }
import ./listing { Listing }

// The change that a boot with this mark makes at a point in ann's history.
pub fn change_at(point: Point, mark: Mark, stamp: Int = 0, value: Str = "dark") -> Change {
  number = last_number(point) + 1
  session = match point {
    :after(last) if last.session.mark == mark => last.session
    else => Session { mark, first: number }
  }

  tag = Tag { session, number }
  Change {
    tag,
    follows: point,
    made_as: Identity { origin: "ann" },
    stamp,
    key: "theme",
    value,
    replaces: Frozen.of(Listing { owner: tag }),
  }
}

pub fn first_change(mark: Mark) -> Change { change_at(:start("ann"), mark) }

pub fn change_after(last: Change, mark: Mark) -> Change { change_at(:after(last.tag), mark) }

// A new laptop's disk, once it has kept all of these changes.
pub fn disk_of(changes: [Change], name: Str = "dan") -> Disk {
  var disk = Disk(name)
  for change in changes { expect disk.keep(change) }
  disk
}
