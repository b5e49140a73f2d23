// Finds the status of each record that's referred to. That reads all of the record's ADDs and
// DELETEs, so a scan remembers the answer if there are many, and doesn't pay for every reference.
import ./names { Name }
import ./orders { Order }
import ./records { Status }
import ./state { State }

// Remembering records that have no more than this would take much memory, and save little time.
const few_rows = 4

// Statuses in one pack, under one order.
pub type Known { statuses: Map<Name, Status> = Map() }

pub fn Known.new() -> Known {
  claim result.is_empty()

  Known {}
}

pub fn Known.add_all(edit self, more: Known) {
  claim every record, status in @statuses {
    (old self).statuses.get(record) == status or more.statuses.get(record) == status
  }

  for record, status in more.statuses { @statuses[record] = status }
}

// What's learned is kept apart from what was known, so that a batch needn't copy all of that.
pub type Finder { known: read Known, pub readonly learned: Known }

pub fn Finder.new(known: Known) -> Finder {
  claim identical(result.known, known) and result.learned.is_empty()

  Finder { known, learned: Known() }
}

pub fn Finder.status(edit self, state: State, order: Order, record: Name) -> Status {
  claim if (old self).fits(state, order) {
    @fits(state, order) and result == status_of(state, order, record)
  }

  if (@known.statuses.get(record) else @learned.statuses.get(record)) is some(status) {
    return status
  }

  status = state.status(record, order)
  if state.count_adds_and_deletes(record) > few_rows { @learned.statuses[record] = status }
  status
}

// ## What's proved

pub spec fn status_of(state: State, order: Order, record: Name) -> Status {
  records.status_after(state.history_under(record, order.mods()))
}

// No loaded mod adds or deletes the record, but a mod that isn't loaded adds it.
pub spec fn is_missing(state: State, order: Order, record: Name) -> Bool {
  (every mod in order.mods() {
    not state.adds(mod, record) and not state.deletes(mod, record)
  }) and any mod: Name { state.adds(mod, record) and not order.mods().has(mod) }
}

pub spec fn Known.is_empty(self) -> Bool { @statuses.size == 0 }

pub spec fn Known.is_true_of(self, state: State, order: Order) -> Bool {
  every record, status in @statuses { status == status_of(state, order, record) }
}

// The pack is valid, and all that's remembered is true of it.
pub spec fn Finder.fits(self, state: State, order: Order) -> Bool {
  state.is_valid() and @known.is_true_of(state, order) and @learned.is_true_of(state, order)
}
