// What really happened in a simulation, which no laptop knows.
import ./change { Change, Tag }

pub data Ledger {
  edits: Map<Tag, Change> = Map(),  // Every edit, as its user made it.
}
