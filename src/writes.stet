// Saves changes to the pack.
import error
import tasks
import server/config
import server/rules as access
import server/slots
import ./accepting { Plan }
import ./memory
import ./names { Name }
import ./refusal { Refusal }
import ./rules { Preference }
import ./snapshots
import ./state { database, State }

// Applies `write` to a draft of the pack, waits until that's on disk, and returns its revision.
// `bytes` is the memory that it takes.
pub fn save(bytes: Size, write: pure fn(edit State) fails Refusal uses nothing) -> Int {
  // Large writes are saved one at a time, so that each sees the memory that the last one kept.
  slots.run_when_free_by_size("saves", max(bytes, 1), memory.small, forever, () => {
    has_room = bytes == 0 or has_room_to_copy(bytes)
    commit(state => {
      write(edit state)  // Its refusals come first.
      if not has_room {
        fail Refusal { code: :unsaved, message: "running calls hold the memory that this needs" }
      }
    })
  }) else fail not_saved(true)
}

// Runs `work` while nothing is being saved, unless it's canceled first.
pub fn while_paused<E>(work: fn() fails E) {
  _ = slots.run_when_free_by_size("saves", memory.small, memory.small, forever, work)
}

// There's always room for the rows that one write replaces. But those that pile up for older
// snapshots leave gaps that are never given back, so they count as growth of the pack.
fn has_room_to_copy(bytes: Size) -> Bool {
  not snapshots.is_any_outdated()
    or memory.has_room_to_keep(bytes, database.state().memory_to_drop_any())
}

fn commit(write: pure fn(edit State) fails Refusal uses nothing) -> Int {
  // It's isolated so that the client is still answered if the write runs out of memory.
  tasks.isolated(() => database.change(access.no_caller(), (state, _) => {
    write(edit state)
    state.revision
  })) catch failure {
    match failure {
      Refusal(refusal) => fail refusal
      error.Error(cause) => {
        Log.line("can't save a write: {cause}")
        fail not_saved(cause.had_no_effect())
      }
      tasks.StopReport(report) => fail not_saved(not report.had_side_effect)
    }
  }
}

fn not_saved(is_certain: Bool) -> Refusal {
  if is_certain {
    Refusal { code: :unsaved, message: "the write couldn't be saved, so nothing has changed" }
  } else {
    Refusal { code: :unconfirmed, message: "the write may or may not have been saved" }
  }
}

// ## Taking turns
// An ACCEPT is planned on a snapshot, so it keeps other writes out until it's been saved. Take a
// turn before waiting for memory, or two writes could each hold what the other is waiting for.

const all_writers = 1 << 40

pub fn with_others<R, E>(write: fn() -> R fails E) -> R { take_turn(1, write) }

pub fn alone<R, E>(write: fn() -> R fails E) -> R { take_turn(all_writers, write) }

fn take_turn<R, E>(share: Size, write: fn() -> R fails E) -> R {
  slots.run_when_free_by_size("writes", share, all_writers, forever, write)
    else fail not_saved(true)
}

// ## Mods

locked port Sizes = Peak { note, largest }

default Sizes = Peak {}

type Peak { size: Size = 0 }

fn Peak.note(edit self, size: Size) { @size = max(@size, size) }

fn Peak.largest(self) -> Size { @size }

// Call this before the pack may shrink. It can then be refilled up to its `largest_size`.
pub fn note_size() { Sizes.note(database.state().size()) }

pub fn largest_size() -> Size { Sizes.largest() }

pub fn drop(mod: Name) -> Int {
  bytes = database.state().memory_to_drop(mod)
  memory.when_free(bytes, () => {
    note_size()
    save(bytes, state => state.drop(mod))
  })
}

// ## Rules

// New rules leave as much memory free as an upload does.
pub fn prefer(preference: Preference) -> Int {
  bytes = memory.to_change_rules(preference.losers.size)
  memory.when_free(bytes, () => {
    has_room = memory.has_room_to_keep(bytes, database.state().memory_to_drop_any() + bytes)
    save(bytes, state => {
      count = state.saved_rules.size()
      state.prefer(preference)  // Its refusals come first.
      if state.saved_rules.size() > count and not has_room { fail no_room() }
    })
  })
}

pub fn unprefer(preference: Preference) -> Int {
  bytes = memory.to_change_rules(preference.losers.size)
  memory.when_free(bytes, () => save(bytes, state => state.unprefer(preference)))
}

pub fn accept(plan: Plan) {
  count = plan.rules.size
  bytes = memory.to_add_rules(count, Size(plan.rules.sum(key => key.0.size + key.1.size)))
  memory.when_free(bytes, () => {
    // Any one mod gains at most a rule with each of the others.
    pack = database.state()
    to_drop_any = pack.memory_to_drop_any() + memory.to_change_rules(min(count, pack.mods.size()))
    has_room =
      config.has_memory_for_growth(bytes) and memory.has_room_to_keep(bytes / 4, to_drop_any)
    if count > 0 and not has_room { fail no_room() }
    _ = save(bytes, state => plan.apply(edit state))
  })
}

fn no_room() -> Refusal {
  Refusal { code: :unsaved, message: "the server doesn't have the memory for these rules" }
}
