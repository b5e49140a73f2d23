// The saved pack. A write edits a draft of it, which is discarded if the write is refused.
import server/saved_state
import server/store
import ./changes { Change }
import ./mods { Mod }
import ./names { Name }
import ./refusal { Refusal }

const max_mods = 4_000

// A call works on one record at a time, so this is what bounds its memory.
const max_record_bytes = 1 << 20

pub data ModSummary { records: Size, changes: Size }

// A patch's key is its record and then its mod, so a record's patches are next to each other.
type PatchKey = (Name, Name)
data SavedPatch { changes: List<Change>, bytes: Size }
data PatchIndexes { mod: store.Index<Name> }

PatchIndexes is store.Indexes<PatchKey, SavedPatch> {
  fn add_keys(edit self, key: PatchKey, _patch: SavedPatch) { @mod.add(key.1) }
}

// There's one for each record that has a patch.
data RecordSummary { bytes: Size = 0 }

pub type State {
  // The number of writes so far. Each reply says which revision it describes.
  pub readonly revision: Int = 0,
  pub readonly mods: store.Table<Name, ModSummary> = store.Table(),
  patches: store.Table<PatchKey, SavedPatch, store.InMemory, PatchIndexes> = store.Table(),
  records: store.Table<Name, RecordSummary> = store.Table(),
}

pub State is store.Tables

pub const database = saved_state.Database<State>.new()

pub State is saved_state.Stored {
  fn rules(_before: State, _after: State, edit _tx: saved_state.Tx) {}
}

pub fn State.new() -> State { State {} }

// ## Writes

// Adds a mod, or replaces all of the one that has its name.
pub fn State.upload(edit self, name: Name, mod: Mod) {
  if @mods.has(name) {
    @remove_patches(name)
  } else if @mods.size() >= max_mods {
    fail Refusal { code: :limit, message: "the pack has {max_mods} mods" }
  }

  var change_count: Size = 0
  for record, patch in mod.patches {
    saved = SavedPatch { changes: patch.changes(), bytes: patch.bytes }
    change_count += saved.changes.size
    @add_patch(record, name, saved)
  }

  @mods.put(name, ModSummary { records: mod.patches.size, changes: change_count })
  @revision += 1
}

fn State.add_patch(edit self, record: Name, mod: Name, take patch: SavedPatch) {
  var summary = @records.get(record) else RecordSummary {}
  summary.bytes += patch.bytes
  if summary.bytes > max_record_bytes {
    fail Refusal { code: :limit, message: "the pack's lines about {record} would be over 1 MiB" }
  }

  @records.put(record, summary)
  @patches.insert((record, mod), patch)
}

fn State.remove_patches(edit self, mod: Name) {
  for ((record, _), patch) in @patches.remove_range_by(it => it.mod, :exactly(mod)) {
    var summary = @records.get(record) else panic("a record with a patch has a summary")
    summary.bytes -= patch.bytes
    if summary.bytes == 0 { @records.remove(record) } else { @records.put(record, summary) }
  }
}
