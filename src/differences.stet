// Compares one record's final states under two orders. Only what a player would see counts, so a
// value that's the same is no difference, even if another mod supplies it.
import ./changes { Slot, Value }
import ./records { Record, Status, status_after, Step, winner_after }

pub data Differences { in_status: Bool, slots: List<Slot> }

pub fn between(first: Record, second: Record) -> Differences? {
  // The answer is none exactly when the records are the same.
  claim (result is none)
    == (same_status(first.status, second.status)
      and every slot: Slot { same_contents(first, second, slot) })

  // It lists only slots that differ, and every one of those that a mod has changed.
  claim if result is some(found) {
    found.in_status != same_status(first.status, second.status) and every slot: Slot {
      found.slots.has(slot)
        == (not same_contents(first, second, slot)
          and (first.winners.has(slot) or second.winners.has(slot)))
    }
  }

  in_status = (first.status, second.status) is not (:original, :original)
    | (:added(_), :added(_))
    | (:deleted(_), :deleted(_))
  changed = first.winners.keys() + second.winners.keys().filter(slot => not first.winners.has(slot))
  slots = changed.filter(slot => contents(first, slot) != contents(second, slot))
  if in_status or not slots.is_empty() { Differences { in_status, slots } } else { none }
}

// `from_game` is whatever the game's own record has there, which the server doesn't know.
type Contents = from_game | empty | holds(Value)

fn contents(record: Record, slot: Slot) -> Contents {
  match record.winners.get(slot)?.change {
    some(:set(_, value) | :append(_, value)) => :holds(value)
    some(:remove(_, _) | :add | :delete) => :empty
    none => if record.status is :original { :from_game } else { :empty }
  }
}

// ## What's proved

// A player couldn't tell what these two histories make of a record apart.
pub spec fn end_alike(first: [Step], second: [Step]) -> Bool {
  same_status(status_after(first), status_after(second)) and every slot: Slot {
    value_from(winner_after(first, slot)) == value_from(winner_after(second, slot))
      and (status_after(first) is not :original
        or (winner_after(first, slot) is none) == (winner_after(second, slot) is none))
  }
}

spec fn same_status(first: Status, second: Status) -> Bool {
  (first is :original) == (second is :original)
    and (first is :deleted(_)) == (second is :deleted(_))
}

spec fn same_contents(first: Record, second: Record, slot: Slot) -> Bool {
  supplied(first, slot) == supplied(second, slot)
    and is_untouched(first, slot) == is_untouched(second, slot)
}

spec fn supplied(record: Record, slot: Slot) -> Value? { value_from(record.winners.get(slot)) }

spec fn value_from(winner: Step?) -> Value? {
  if winner?.change is some(:set(_, value) | :append(_, value)) { value } else { none }
}

spec fn is_untouched(record: Record, slot: Slot) -> Bool {
  record.status is :original and not record.winners.has(slot)
}
