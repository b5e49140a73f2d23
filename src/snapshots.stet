// Keeps track of the revisions that running calls describe. A write copies the rows around those
// that it changes, and the old ones can't be freed while a call has a snapshot from before it.
import ./state { database, State }

locked port Readers = Revisions { add, remove, is_any_before }

default Readers = Revisions {}

type Revisions { by_id: Map<Int, Int> = Map(), last_id: Int = 0 }

fn Revisions.add(edit self, revision: Int) -> Int {
  @last_id += 1
  @by_id[@last_id] = revision
  @last_id
}

fn Revisions.remove(edit self, id: Int) { @by_id.swap_remove(id) }

fn Revisions.is_any_before(self, revision: Int) -> Bool { @by_id.any((_, held) => held < revision) }

// A call has one of these for as long as it reads the pack, if it may wait meanwhile.
pub unique type Snapshot { pub readonly state: Frozen<State>, id: Int } cleanup Readers.remove(id)

pub fn Snapshot.new() -> Snapshot {
  state = database.state()
  Snapshot { id: Readers.add(state.revision), state }
}

pub fn is_any_outdated() -> Bool { Readers.is_any_before(database.state().revision) }
