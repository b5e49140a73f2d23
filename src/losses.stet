// Decides whether a mod's change is lost. Only the outcome counts: a change is kept if the record
// ends up as the mod asked, whichever mod had the last word.
import ./changes { Change, Slot }
import ./names { Name }
import ./records { Record, Step, status_after, touches, winner_after }

pub type Cause =
  | overridden  // Another mod made the opposite change, or set another value.
  | deleted     // Another mod deleted the record.
  | replaced    // Another mod added the record afresh, without this change.

pub data Loss { cause: Cause, by: Name }

// `change` has to be from the history that `record` was resolved from.
pub fn find(record: Record, change: Change) -> Loss? {
  proved require can_judge(record, change)
  claim never panics

  if change.slot() is some(slot) and record.winners.get(slot) is some(winner) {
    return if winner.change == change { none } else { Loss { cause: :overridden, by: winner.mod } }
  }

  match (change, record.status) {
    (_, :original) => panic("the change isn't from this record's history")
    (:add, :added(_)) | (:delete, :deleted(_)) => none
    (:remove(_, _), _) => none  // The item is gone, with the rest of the old record.
    (:delete, :added(by)) => Loss { cause: :overridden, by }
    (_, :added(by)) => Loss { cause: :replaced, by }
    (_, :deleted(by)) => Loss { cause: :deleted, by }
  }
}

// ## What's proved

pub spec fn can_judge(record: Record, change: Change) -> Bool {
  record.status is not :original or (change.slot() is some(slot) and record.winners.has(slot))
}

// Every change in a history can be judged, so no pack makes `find` panic.
pub proof fn has_a_verdict(history: [Step], at: Size) {
  require at < history.size

  claim if records.resolve(history) returns record { can_judge(record, history[at].change) }

  if history[at].change.slot() is some(slot) {
    records.only_a_reset_leaves_no_winner(history, slot, at)
  }
}

// A change is reported as lost exactly when the record doesn't end up as it asked.
pub proof fn lost_unless_it_holds(history: [Step], at: Size) {
  require at < history.size

  spec change = history[at].change
  claim if records.resolve(history) returns record {
    (find(record, change) is none) == holds_after(history, change)
  }

  has_a_verdict(history, at)
  if change.slot() is some(slot) { records.winner_supplied_it(history, slot) }
}

pub spec fn holds_after(history: [Step], change: Change) -> Bool {
  match change {
    :add => status_after(history) is :added(_)
    :delete => status_after(history) is :deleted(_)
    :set(field, value) =>
      winner_after(history, :field(field))?.change is some(:set(_, final)) and final == value
    :append(list, item) => winner_after(history, :item(list, item))?.change is some(:append(_, _))
    :remove(list, item) =>
      winner_after(history, :item(list, item))?.change is not some(:append(_, _))
  }
}

// A lost change is blamed on the mod that has the last word, for what that mod did.
pub proof fn blames_the_last_word(history: [Step], at: Size) {
  require at < history.size

  claim if find(records.resolve(history), history[at].change) is some(loss) {
    is_fair_blame(history, at, loss)
  }

  has_a_verdict(history, at)
  records.status_is_from_the_last_reset(history)
  if history[at].change.slot() is some(slot) {
    records.winner_supplied_it(history, slot)
    records.no_winner_since_the_reset(history, slot)
  }
}

// Only a deletion can cost a mod that loads after it a change.
pub spec fn is_fair_blame(history: [Step], at: Int, loss: Loss) -> Bool {
  0 <= at < history.size and any blamed in 0..history.size {
    history[blamed].mod == loss.by
      and undoes(history[blamed].change, history[at].change, loss.cause)
      and has_last_word(history, blamed, history[at].change)
      and (at < blamed or loss.cause is :deleted)
  }
}

pub proof fn only_one_blame_is_fair(history: [Step], at: Int, one: Loss, other: Loss) {
  claim if is_fair_blame(history, at, one) and is_fair_blame(history, at, other) { one == other }
}

spec fn undoes(theirs: Change, ours: Change, cause: Cause) -> Bool {
  match (ours, theirs) {
    (:add | :set(_, _) | :append(_, _), :delete) => cause is :deleted
    (:set(_, _) | :append(_, _), :add) => cause is :replaced
    (:delete, :add) => cause is :overridden
    else => cause is :overridden and compete(ours, theirs) and ours != theirs
  }
}

spec fn compete(first: Change, second: Change) -> Bool {
  first.slot() is some(slot) and touches(second, slot)
}

// The step at `at` took effect, and no later one had any on what `change` is about.
spec fn has_last_word(history: [Step], at: Int, change: Change) -> Bool {
  0 <= at < history.size
    and (history[at].change is :delete) == (status_after(history) is :deleted(_))
    and every later in at + 1..history.size {
      history[later].change is not :add | :delete
        and (history[at].change is :delete or not compete(change, history[later].change))
    }
}

// A change is never reported as lost to a mod that made the same change.
pub proof fn agreeing_mods_never_conflict(history: [Step], ours: Size, theirs: Size) {
  require ours < history.size, theirs < history.size, history[ours].change == history[theirs].change
  require no_mod_contradicts_itself(history)

  claim if find(records.resolve(history), history[ours].change) is some(loss) {
    loss.by != history[theirs].mod
  }

  records.status_has_a_source(history)
  if history[ours].change.slot() is some(slot) {
    records.winner_supplied_it(history, slot)
    records.only_a_reset_leaves_no_winner(history, slot, theirs)
  }
}

// Each mod's patch is a lone DELETE, or changes each slot once, after its ADD if it has one.
pub spec fn no_mod_contradicts_itself(history: [Step]) -> Bool {
  every second in 0..history.size {
    every first in 0..second {
      if history[first].mod == history[second].mod {
        history[first].change is not :delete
          and history[second].change is not :add | :delete
          and history[first].change.slot() != history[second].change.slot()
      }
    }
  }
}
