// Works out a record's final state from its history, which is the loaded mods' changes to it, in
// the order that they load.
import ./changes { Change, Slot }
import ./names { Name }

pub data Step { mod: Name, change: Change }

// The last mod to add or delete a record decides whether it exists. If none does, it's taken for
// the game's.
pub type Status = original | added(by: Name) | deleted(by: Name)

pub data Record {
  status: Status = :original,
  winners: Map<Slot, Step> = Map(),  // the change that each slot is left with
}

pub fn resolve(history: [Step]) -> Record {
  claim result.status == status_after(history)
  claim every slot: Slot { result.winners.get(slot) == winner_after(history, slot) }

  var record = Record {}
  for at, step in history {
    invariant record.status == status_after(history[..at])
    invariant every slot: Slot {
      record.winners.get(slot) == winner_after(history[..at], slot)
    }

    if step.change.slot() is some(slot) {
      if record.status is not :deleted(_) { record.winners[slot] = step }
    } else {
      record.status = if step.change is :add { :added(step.mod) } else { :deleted(step.mod) }
      record.winners.clear()
    }
  }

  record
}

// ## What's proved

pub spec fn Record.is_outcome_of(self, history: [Step]) -> Bool {
  @status == status_after(history)
    and every slot: Slot { @winners.get(slot) == winner_after(history, slot) }
}

pub spec fn status_after(history: [Step]) -> Status {
  last = history.last() else return :original
  match last.change {
    :add => :added(last.mod)
    :delete => :deleted(last.mod)
    :set(_, _) | :append(_, _) | :remove(_, _) => status_after(history[..history.size - 1])
  }
}

// A slot is won by its last change since the record was added, and a deleted record has none.
pub spec fn winner_after(history: [Step], slot: Slot) -> Step? {
  last = history.last() else return none
  if last.change is :add | :delete or status_after(history) is :deleted(_) { return none }
  if touches(last.change, slot) { last } else { winner_after(history[..history.size - 1], slot) }
}

pub spec fn touches(change: Change, slot: Slot) -> Bool {
  match change {
    :add | :delete => false
    :set(name, _) => slot is :field(field) and field == name
    :append(name, value) | :remove(name, value) =>
      slot is :item(list, item) and list == name and item == value
  }
}

// Every final value names a mod that supplied exactly that value, and that no later mod overrode.
pub proof fn winner_supplied_it(history: [Step], slot: Slot) {
  claim if winner_after(history, slot) is some(winner) {
    any at in 0..history.size {
      history[at] == winner
        and touches(winner.change, slot)
        and every later in at + 1..history.size {
          not touches(history[later].change, slot) and history[later].change is not :add | :delete
        }
    }
  }

  if history.size > 0 { winner_supplied_it(history[..history.size - 1], slot) }
}

// The mod that's named as having added or deleted a record did so.
pub proof fn status_has_a_source(history: [Step]) {
  claim match status_after(history) {
    :original => every step in history { step.change is not :add | :delete }
    :added(by) => any step in history { step.mod == by and step.change is :add }
    :deleted(by) => any step in history { step.mod == by and step.change is :delete }
  }

  if history.size > 0 { status_has_a_source(history[..history.size - 1]) }
}

// If a slot was changed and has no winner, the record is deleted, or was added after that change.
pub proof fn only_a_reset_leaves_no_winner(history: [Step], slot: Slot, at: Size) {
  require at < history.size, touches(history[at].change, slot)

  claim if winner_after(history, slot) is none {
    match status_after(history) {
      :original => false
      :added(by) => any later in at + 1..history.size {
        history[later].mod == by and history[later].change is :add
      }
      :deleted(_) => true
    }
  }

  if at < history.size - 1 {
    only_a_reset_leaves_no_winner(history[..history.size - 1], slot, at)
  }
}

// That mod was the last to add or delete the record.
pub proof fn status_is_from_the_last_reset(history: [Step]) {
  claim match status_after(history) {
    :original => true
    :added(by) => any at in 0..history.size {
      history[at].mod == by and history[at].change is :add and is_last_reset(history, at)
    }
    :deleted(by) => any at in 0..history.size {
      history[at].mod == by and history[at].change is :delete and is_last_reset(history, at)
    }
  }

  if history.size > 0 { status_is_from_the_last_reset(history[..history.size - 1]) }
}

pub spec fn is_last_reset(history: [Step], at: Int) -> Bool {
  every later in 0..history.size { later <= at or history[later].change is not :add | :delete }
}

// If a record exists and a slot has no winner, nothing has changed it since the record was added.
pub proof fn no_winner_since_the_reset(history: [Step], slot: Slot) {
  claim if status_after(history) is :deleted(_) { winner_after(history, slot) is none }
  claim if winner_after(history, slot) is none and status_after(history) is not :deleted(_) {
    every at in 0..history.size {
      not (touches(history[at].change, slot) and is_last_reset(history, at))
    }
  }

  if history.size > 0 { no_winner_since_the_reset(history[..history.size - 1], slot) }
}

// If only the first of some further steps may add or delete the record, the rest don't matter.
pub proof fn status_after_a_patch(history: [Step], steps: [Step]) {
  claim if every at in 1..steps.size { steps[at].change is not :add | :delete } {
    status_after(history + steps) == status_after(history + steps[..min(steps.size, 1)])
  }

  if steps.size > 1 { status_after_a_patch(history, steps[..steps.size - 1]) }
}
