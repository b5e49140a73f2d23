// A mod, put together from the lines of its upload. It's a description and not a script, so the
// order of its lines doesn't matter, and lines that contradict each other are refused.
import ./changes { Change, Slot }
import ./names { Name }
import ./refusal { bad }

// All that one mod does to one record.
pub type Patch {
  whole: Change? = none,  // its ADD or DELETE
  by_slot: Map<Slot, Change> = Map(),
  pub readonly bytes: Size = 0,  // the size of its lines, which counts toward the record's quota
}

pub type Mod { pub readonly patches: Map<Name, Patch> = Map() }

pub fn Mod.new() -> Mod { Mod {} }

pub fn Mod.add_line(edit self, line: Str) {
  (record, change) = changes.parse(line)
  edit patch = @patches.get_or_insert(record, Patch {})
  if patch.contradicts(change) { fail bad("it contradicts an earlier line about {record}") }

  if change.slot() is some(slot) { patch.by_slot[slot] = change } else { patch.whole = change }
  patch.bytes += line.size
}

fn Patch.contradicts(self, change: Change) -> Bool {
  match change.slot() {
    some(slot) => @whole is some(:delete) or (@by_slot.get(slot) is some(other) and other != change)
    none => (@whole is some(other) and other != change) or (change is :delete and @by_slot.size > 0)
  }
}

// Returns the changes in the order that they're applied. An ADD is first, since it clears the
// record.
pub fn Patch.changes(self) -> List<Change> {
  var all = @by_slot.values()
  if @whole is some(change) { all.insert(0, change) }
  all
}
