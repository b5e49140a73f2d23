// The longer steps of the proofs about the pack.
part of state

proof fn one_patch_changes_one_total(before: State, after: State, key: PatchKey) {
  require after.patches.differs_only_at(before.patches, key)

  spec growth = after.bytes_at(key) - before.bytes_at(key)
  claim every record: Name {
    after.bytes_about(record)
      == before.bytes_about(record) + if record == key.0 { growth } else { 0 }
  }
}

proof fn total_covers_each_patch(state: State, record: Name) {
  claim every mod: Name { state.bytes_at((record, mod)) <= state.bytes_about(record) }
}

proof fn last_add_or_delete_decides(state: State, record: Name, mods: [Name]) {
  claim if state.is_valid() {
    records.status_after(state.history_under(record, mods))
      == match mods.filter(mod => state.adds_and_deletes.row((record, mod)) is not none).last() {
        none => :original
        some(mod) => if state.adds_and_deletes.row((record, mod)) is some(:add) {
          :added(mod)
        } else {
          :deleted(mod)
        }
      }
  }

  if mods.last() is some(mod) {
    earlier = mods[..mods.size - 1]
    last_add_or_delete_decides(state, record, earlier)
    prove state.history_under(record, mods)
      == state.history_under(record, earlier) + state.steps(record, mod)
    records.status_after_a_patch(state.history_under(record, earlier), state.steps(record, mod))
  }
}

pub proof fn State.status_is_from_a_loaded_mod(self, record: Name, mods: [Name]) {
  claim if @is_valid() {
    (records.status_after(@history_under(record, mods)) is :original)
      == every mod in mods { not @adds(mod, record) and not @deletes(mod, record) }
  }

  last_add_or_delete_decides(self, record, mods)
}

// If any mod adds a record, one of them is the first.
pub spec fn State.first_adder(self, record: Name) -> Name? {
  claim if @is_valid() {
    match result {
      some(first) => @is_first_to_add(first, record)
      none => every mod: Name { not @adds(mod, record) }
    }
  }

  entries = @mods.entries()
  entries[try entries.find_where(((mod, _)) => @adds(mod, record))].0
}

proof fn histories_are_consistent(state: State, record: Name, mods: [Name]) {
  spec history = state.history_under(record, mods)
  claim every step in history { mods.has(step.mod) }
  claim if state.is_valid() and has_no_repeats(mods) { losses.no_mod_contradicts_itself(history) }

  if mods.last() is some(mod) {
    earlier = mods[..mods.size - 1]
    histories_are_consistent(state, record, earlier)
    prove history == state.history_under(record, earlier) + state.steps(record, mod)
    prove if state.is_valid() { losses.no_mod_contradicts_itself(state.steps(record, mod)) }
  }
}
