// Saves changes to the pack.
import error
import server/rules
import ./refusal { Refusal }
import ./state { database, State }

// Applies `write` to a draft of the pack, waits until that's on disk, and returns its revision.
pub fn save(write: pure fn(edit State) fails Refusal uses nothing) -> Int {
  database.change(rules.no_caller(), (state, _) => {
    write(edit state)
    state.revision
  }) catch error.Error(failure) {
    Log.line("can't save a write: {failure}")
    fail if failure.had_no_effect() {
      Refusal { code: :unsaved, message: "the write couldn't be saved, so nothing has changed" }
    } else {
      Refusal { code: :unconfirmed, message: "the write may or may not have been saved" }
    }
  }
}
