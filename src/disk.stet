// Keeps the data folder in proportion to the pack. The store rewrites its log by itself, but only a
// little with each write, and a series of large writes can outrun that for good.
import io
import tasks
import ./state { database }
import ./writes

// The folder is rewritten once it's over this many times the pack, plus an allowance.
const max_ratio = 4

// With this allowance, a small pack is seldom rewritten.
pub const default_allowance = 64 << 20

// Looks at the folder after each write, until it's canceled.
pub fn keep_small(folder: Path, allowance: Size) {
  var left_over = 0
  while tasks.sleep(50ms) is :woke {
    revision = database.state().revision
    rewrite_if_over(folder, allowance, edit left_over) catch e {
      Log.line("can't measure the data folder: {e}")
    }

    news = database.watch(state => state.revision != revision) catch _ { continue }
    _ = news.key.wait_until(forever, () => news.is_due())
  }
}

// `left_over` is what the last rewrite couldn't remove, such as someone else's file. It isn't
// counted, or it would start another at once.
fn rewrite_if_over(folder: Path, allowance: Size, edit left_over: Int) {
  excess = size_of(folder) - allowance - left_over
  if excess <= 0 or excess <= max_ratio * database.state().size() { return }

  writes.while_paused(() => {
    database.erase_removed_data() catch e { Log.line("can't rewrite the data folder: {e}") }

    // Whatever is left, the folder can grow by the pack's size and the allowance before the next.
    left_over = max(size_of(folder) - (max_ratio - 1) * database.state().size(), 0)
  })
}

fn size_of(folder: Path) -> Int {
  io.list_names(folder).sum(name => io.stat("{folder}/{name}")?.size else 0)
}
