// Finds whether each record that's referred to is there. That reads all of the record's ADDs and
// DELETEs, so a scan remembers the answer if there are many, and doesn't pay for every reference.
import ./names { Name }
import ./orders { Order }
import ./records
import ./state { State }

// Remembering records that have no more than this would take much memory, and save little time.
const few_rows = 4

// Why a record isn't there. A missing one is added by the mod `unloaded`.
pub type Absence = deleted(by: Name) | missing(unloaded: Name)

pub fn Absence.mod(self) -> read Name {
  match self {
    :deleted(mod) | :missing(mod) => mod
  }
}

// Why records are absent from one pack, under one order, or none for those that are there.
pub type Known { absences: Map<Name, Absence?> = Map() }

pub fn Known.new() -> Known {
  claim result.is_empty()

  Known {}
}

pub fn Known.add_all(edit self, more: Known) {
  claim every record, absence in @absences {
    (old self).absences.get(record) == some(absence) or more.absences.get(record) == some(absence)
  }

  for record, absence in more.absences { @absences[record] = absence }
}

// What's learned is kept apart from what was known, so that a batch needn't copy all of that.
pub type Finder { known: read Known, pub readonly learned: Known }

pub fn Finder.new(known: Known) -> Finder {
  claim identical(result.known, known) and result.learned.is_empty()

  Finder { known, learned: Known() }
}

pub fn Finder.absence(edit self, state: State, order: Order, record: Name) -> Absence? {
  // This is all that reads what's remembered, so nothing from another pack or order is ever used.
  proved require @fits(state, order)
  claim @fits(state, order)
  claim if state.is_valid() { is_right(result, state, order, record) }

  if @known.absences.get(record) is some(absence) { return absence }
  if @learned.absences.get(record) is some(absence) { return absence }

  found = state.look_up(record, order)
  proof missing_is_original(state, order, record)
  absence: Absence? = match found.status {
    :added(_) => none
    :deleted(by) => :deleted(by)
    :original => found.first_to_add.map(mod => Absence.missing(mod))
  }

  if found.rows_read > few_rows { @learned.absences[record] = absence }
  absence
}

// ## What's proved

pub spec fn status_of(state: State, order: Order, record: Name) -> records.Status {
  records.status_after(state.history_under(record, order.mods()))
}

// No loaded mod adds or deletes the record, but a mod that isn't loaded adds it.
pub spec fn is_missing(state: State, order: Order, record: Name) -> Bool {
  (every mod in order.mods() {
    not state.adds(mod, record) and not state.deletes(mod, record)
  }) and any mod: Name { state.adds(mod, record) and not order.mods().has(mod) }
}

// When every mod in the pack is loaded, nothing is missing.
pub proof fn nothing_is_missing_from_the_whole_pack(state: State, order: Order, record: Name) {
  require state.is_valid()
  require every mod: Name {
    if state.mods.row(mod) is not none { order.mods().has(mod) }
  }

  claim not is_missing(state, order, record)
}

// A record is missing exactly when it passes for the game's, and some mod adds it.
pub proof fn missing_is_original(state: State, order: Order, record: Name) {
  claim if state.is_valid() {
    is_missing(state, order, record)
      == (status_of(state, order, record) is :original
        and any mod: Name { state.adds(mod, record) })
  }

  state.status_is_from_a_loaded_mod(record, order.mods())
}

pub spec fn is_absent(state: State, order: Order, record: Name, absence: Absence) -> Bool {
  match absence {
    :deleted(by) => status_of(state, order, record) == :deleted(by)
    :missing(mod) => is_missing(state, order, record) and state.is_first_to_add(mod, record)
  }
}

spec fn is_right(answer: Absence?, state: State, order: Order, record: Name) -> Bool {
  every absence: Absence {
    (answer == absence) == is_absent(state, order, record, absence)
  }
}

pub spec fn Known.is_empty(self) -> Bool { @absences.size == 0 }

// This says nothing about a pack that isn't valid.
pub spec fn Known.is_true_of(self, state: State, order: Order) -> Bool {
  if state.is_valid() {
    every record, absence in @absences { is_right(absence, state, order, record) }
  }
}

// All that's remembered is true of this pack, under this order.
pub spec fn Finder.fits(self, state: State, order: Order) -> Bool {
  @known.is_true_of(state, order) and @learned.is_true_of(state, order)
}
