// Saves changes to the pack.
import error
import tasks
import server/rules
import ./refusal { Refusal }
import ./state { database, State }

// Applies `write` to a draft of the pack, waits until that's on disk, and returns its revision.
pub fn save(write: pure fn(edit State) fails Refusal uses nothing) -> Int {
  // It's isolated so that the client is still answered if the write runs out of memory.
  tasks.isolated(() => database.change(rules.no_caller(), (state, _) => {
    write(edit state)
    state.revision
  })) catch failure {
    match failure {
      Refusal(refusal) => fail refusal
      error.Error(cause) => {
        Log.line("can't save a write: {cause}")
        fail not_saved(cause.had_no_effect())
      }
      tasks.StopReport(report) => fail not_saved(not report.had_side_effect)
    }
  }
}

fn not_saved(is_certain: Bool) -> Refusal {
  if is_certain {
    Refusal { code: :unsaved, message: "the write couldn't be saved, so nothing has changed" }
  } else {
    Refusal { code: :unconfirmed, message: "the write may or may not have been saved" }
  }
}
