// The saved pack. A write edits a draft of it, which is discarded if the write is refused.
import server/saved_state
import server/store
import ./changes { Change }
import ./mods { Mod }
import ./names { Name }
import ./orders { Choice, Order }
import ./records { Status, Step }
import ./refusal { Refusal }

const max_mods = 4_000

// A call works on one record at a time, so this is what bounds its memory.
const max_record_bytes = 1 << 20

pub data ModSummary { records: Size, changes: Size }

// A patch's key is its record and then its mod, so a record's patches are next to each other.
type PatchKey = (Name, Name)
data SavedPatch { changes: List<Change>, bytes: Size }
data PatchIndexes { mod: store.Index<Name> }

PatchIndexes is store.Indexes<PatchKey, SavedPatch> {
  fn add_keys(edit self, key: PatchKey, _patch: SavedPatch) { @mod.add(key.1) }
}

// There's one for each record that has a patch.
pub data RecordSummary { bytes: Size = 0 }

pub type State {
  // The number of writes so far. Each reply says which revision it describes.
  pub readonly revision: Int = 0,
  pub readonly saved_order: List<Name> = [],
  pub readonly mods: store.Table<Name, ModSummary> = store.Table(),
  patches: store.Table<PatchKey, SavedPatch, store.InMemory, PatchIndexes> = store.Table(),
  records: store.Table<Name, RecordSummary> = store.Table(),
  // A copy of the patches' ADDs and DELETEs, so that following a reference doesn't read the rest.
  adds_and_deletes: store.Table<PatchKey, Change> = store.Table(),
}

pub State is store.Tables

pub const database = saved_state.Database<State>.new()

// A write touches only its own mod's rows. This is room to replace the largest mod with another.
pub const store_options = saved_state.Options { max_change_bytes: 256 << 20 }

pub State is saved_state.Stored {
  // This runs after every write, and nothing is saved if a rule is broken.
  fn rules(_before: State, after: State, edit tx: saved_state.Tx) {
    order = after.saved_order
    tx.guard_rule("the saved order has only the pack's mods", order.all(mod => after.mods.has(mod)))
    tx.guard_rule("the saved order has no mod twice", Set.of(order).size == order.size)
  }
}

pub fn State.new() -> State { State {} }

// ## Reads

pub fn State.order(self, choice: Choice) -> List<Name> {
  :proposed(order) = choice else return @saved_order
  for mod in order { @check_has_mod(mod) }
  order
}

// Walks the records that any mod has a patch for, from the start if `record` is none.
pub fn State.records_after(self, record: Name?) -> store.Iter<Name, RecordSummary> {
  @records.all().after(record)
}

// Returns the loaded mods' changes to a record, in the order that they load.
pub fn State.history(self, record: Name, order: Order) -> List<Step> {
  var steps = List<Step>()
  for row in @patches.all().under(record) {
    mod = row.key().1
    for change in row.value().changes { steps.push(Step { mod, change }) }
  }

  order.arrange(steps)
}

pub fn State.status(self, record: Name, order: Order) -> Status {
  steps =
    @adds_and_deletes.all().under(record).map(row => Step { mod: row.key().1, change: row.value() })
  records.resolve(order.arrange(steps)).status
}

fn State.check_has_mod(self, mod: Name) {
  if not @mods.has(mod) {
    fail Refusal { code: :unknown, message: "there's no mod named {mod}" }
  }
}

// ## Writes

// Adds a mod at the end of the saved order, or replaces all of the one that has its name.
pub fn State.upload(edit self, name: Name, mod: Mod) {
  if @mods.has(name) {
    @remove_patches(name)
  } else if @mods.size() >= max_mods {
    fail Refusal { code: :limit, message: "the pack has {max_mods} mods" }
  } else {
    @saved_order.push(name)
  }

  var change_count: Size = 0
  for record, patch in mod.patches {
    saved = SavedPatch { changes: patch.changes(), bytes: patch.bytes }
    change_count += saved.changes.size
    @add_patch(record, name, saved)
  }

  @mods.put(name, ModSummary { records: mod.patches.size, changes: change_count })
  @revision += 1
}

pub fn State.drop(edit self, mod: Name) {
  @check_has_mod(mod)
  @remove_patches(mod)
  @mods.remove(mod)
  @saved_order.retain(other => other != mod)
  @revision += 1
}

// With `expected_revision`, one organizer can't undo another's work without having seen it.
pub fn State.reorder(edit self, choice: Choice, expected_revision: Int?) {
  if expected_revision is some(expected) and expected != @revision {
    fail Refusal { code: :stale, message: "the pack is at revision {@revision}" }
  }

  @saved_order = @order(choice)
  @revision += 1
}

fn State.add_patch(edit self, record: Name, mod: Name, take patch: SavedPatch) {
  var summary = @records.get(record) else RecordSummary {}
  summary.bytes += patch.bytes
  if summary.bytes > max_record_bytes {
    fail Refusal { code: :limit, message: "the pack's lines about {record} would be over 1 MiB" }
  }

  for change in patch.changes {
    if change is :add | :delete { @adds_and_deletes.insert((record, mod), change) }
  }

  @records.put(record, summary)
  @patches.insert((record, mod), patch)
}

fn State.remove_patches(edit self, mod: Name) {
  for ((record, _), patch) in @patches.remove_range_by(it => it.mod, :exactly(mod)) {
    @adds_and_deletes.remove((record, mod))
    var summary = @records.get(record) else panic("a record with a patch has a summary")
    summary.bytes -= patch.bytes
    if summary.bytes == 0 { @records.remove(record) } else { @records.put(record, summary) }
  }
}
