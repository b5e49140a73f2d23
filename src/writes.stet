// Saves changes to the pack.
import error
import tasks
import server/rules as access
import server/slots
import ./accepting { Search }
import ./memory
import ./mods { Mod }
import ./names { Name }
import ./orders { Choice }
import ./refusal { Refusal }
import ./reply { Reply }
import ./room { Permit }
import ./rules { Preference }
import ./state { database, State }
import ./work { give_way, work_out }

// ## Writes that may overlap
// These return the pack's new revision.

// `bytes` is the size of the mod's lines.
pub fn upload(name: Name, mod: Mod, bytes: Size) -> Int {
  with_others(() => room.for_upload(name, mod, bytes, permit => {
    save(permit, state => state.upload(name, mod))
  }))
}

pub fn drop(mod: Name) -> Int {
  with_others(() => room.for_drop(mod, permit => save(permit, state => state.drop(mod))))
}

pub fn reorder(order: Choice, expected_revision: Int?) -> Int {
  with_others(() => room.for_reorder(permit => {
    save(permit, state => state.reorder(order, expected_revision))
  }))
}

pub fn prefer(preference: Preference) -> Int {
  with_others(() => room.for_prefer(preference.losers.size, permit => {
    save(permit, state => state.prefer(preference))
  }))
}

pub fn unprefer(preference: Preference) -> Int {
  with_others(() => room.for_unprefer(preference.losers.size, permit => {
    save(permit, state => state.unprefer(preference))
  }))
}

// ## Accepting an order

// Finds the open pairs a batch at a time, and saves their rules.
pub fn accept(tag: Name, order: Choice, expected_revision: Int?) -> Reply {
  alone(() => {
    pack = database.state()
    var search = work_out(() => Search(pack, order, expected_revision))
    while not search.is_done() {
      memory.when_free(memory.to_sweep(search.next_bytes()), () => search_one_batch(edit search))
      give_way()
    }

    // The reply is made first, so that a write that was saved can't then be refused.
    (plan, answer) = memory.when_free(memory.to_list(search.size()), () => work_out(() => {
      planned = search.plan()
      (planned, reply.accepted(tag, planned))
    }))

    _ = room.for_accept(plan.rules, permit => save(permit, state => plan.apply(edit state)))
    answer
  })
}

fn search_one_batch(edit search: Search) {
  found = work_out(() => search.find_next())
  search.add(found)
}

// ## Saving

// Applies `write` to a draft of the pack, waits until that's on disk, and returns its revision.
fn save(permit: Permit, write: pure fn(edit State) fails Refusal uses nothing) -> Int {
  // Large writes are saved one at a time, so that each sees the memory that the last one kept.
  slots.run_when_free_by_size("saves", max(permit.bytes, 1), memory.small, forever, () => {
    last_refusal = permit.refusal_for_queries()
    commit(state => {
      permit.apply(edit state, write)
      if last_refusal is some(refusal) { fail refusal }
    })
  }) else fail not_saved(true)
}

// Runs `work` while nothing is being saved, unless it's canceled first.
pub fn while_paused<E>(work: fn() fails E) {
  _ = slots.run_when_free_by_size("saves", memory.small, memory.small, forever, work)
}

fn commit(write: pure fn(edit State) fails Refusal uses nothing) -> Int {
  // It's isolated so that the client is still answered if the write runs out of memory.
  tasks.isolated(() => database.change(access.no_caller(), (state, _) => {
    write(edit state)
    state.revision
  })) catch failure {
    match failure {
      Refusal(refusal) => fail refusal
      error.Error(cause) => {
        Log.line("can't save a write: {cause}")
        fail not_saved(cause.had_no_effect())
      }
      tasks.StopReport(report) => fail not_saved(not report.had_side_effect)
    }
  }
}

fn not_saved(is_certain: Bool) -> Refusal {
  if is_certain {
    Refusal { code: :unsaved, message: "the write couldn't be saved, so nothing has changed" }
  } else {
    Refusal { code: :unconfirmed, message: "the write may or may not have been saved" }
  }
}

// ## The writers' lock
// An ACCEPT is planned on a snapshot, so it keeps other writes out until it's been saved. Take the
// lock before waiting for memory, or two writes could each hold what the other is waiting for.

const all_shares = 1 << 40

fn with_others<R, E>(write: fn() -> R fails E) -> R { with_shares(1, write) }

fn alone<R, E>(write: fn() -> R fails E) -> R { with_shares(all_shares, write) }

fn with_shares<R, E>(shares: Size, write: fn() -> R fails E) -> R {
  slots.run_when_free_by_size("writes", shares, all_shares, forever, write)
    else fail not_saved(true)
}
