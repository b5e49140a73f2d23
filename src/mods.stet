// A mod, put together from the lines of its upload. It's a description and not a script, so the
// order of its lines doesn't matter, and lines that contradict each other are refused.
import ./changes { Change, Slot }
import ./names { Name }
import ./refusal { bad }

// All that one mod does to one record.
pub type Patch {
  whole: Change? = none,  // its ADD or DELETE
  by_slot: Map<Slot, Change> = Map(),
  pub readonly bytes: Size = 0,  // the size of its lines, which counts toward the record's quota
}
  claim @whole is none | some(:add | :delete)
  claim every slot, change in @by_slot { change.slot() == slot }
  claim if @whole is some(:delete) { @by_slot.size == 0 }

pub type Mod { pub readonly patches: Map<Name, Patch> = Map() }
  claim every _, patch in @patches { patch.bytes > 0 }

pub fn Mod.new() -> Mod { Mod {} }

// The size of its records' names.
pub fn Mod.name_bytes(self) -> Size { Size(@patches.keys().sum(record => record.size)) }

pub fn Mod.add_line(edit self, line: Str) {
  // A line that can be read is refused exactly when it clashes with an earlier one.
  claim if changes.parse(line) returns (record, change) {
    fails == any other: Change { (old self).has(record, other) and clash(other, change) }
  }

  // Otherwise the mod gains that change, and no other comes or goes.
  claim if succeeds and changes.parse(line) returns added {
    every record: Name, change: Change {
      @has(record, change) == ((old self).has(record, change) or (record, change) == added)
    }
  }

  (record, change) = changes.parse(line)
  edit patch = @patches.get_or_insert(record, Patch {})
  if patch.contradicts(change) { fail bad("it contradicts an earlier line about {record}") }

  if change.slot() is some(slot) { patch.by_slot[slot] = change } else { patch.whole = change }
  patch.bytes += line.size
}

fn Patch.contradicts(self, change: Change) -> Bool {
  claim result == any other: Change { @has(other) and clash(other, change) }

  // This shows the prover that the ADD or DELETE is one of the changes that it may clash with.
  prove if @whole is some(other) { @has(other) }

  match change.slot() {
    some(slot) => @whole is some(:delete) or (@by_slot.get(slot) is some(other) and other != change)
    none => (@whole is some(other) and other != change) or (change is :delete and @by_slot.size > 0)
  }
}

// Returns the changes in the order that they're applied. An ADD is first, since it clears the
// record.
pub fn Patch.changes(self) -> List<Change> {
  claim changes.is_consistent(result)
  claim every change: Change { result.has(change) == @has(change) }

  var all = @by_slot.values()
  if @whole is some(change) { all.insert(0, change) }
  all
}

// ## What's proved

pub spec fn Mod.has(self, record: Name, change: Change) -> Bool {
  @patches.get(record) is some(patch) and patch.has(change)
}

pub spec fn Patch.has(self, change: Change) -> Bool {
  if change.slot() is some(slot) { @by_slot.get(slot) == change } else { @whole == change }
}

// Nothing else goes with a DELETE, and a slot can only be left one way.
spec fn clash(first: Change, second: Change) -> Bool {
  first != second and (first is :delete or second is :delete or first.slot() == second.slot())
}
