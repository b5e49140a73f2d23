// Accepts an order's open pairs. Finding them takes as long as a PAIRS, which is too long for a
// write, so the rules are planned on a snapshot, and then saved.
import ./names { Name }
import ./orders { Choice }
import ./queries { Batch, Progress, Sweep }
import ./refusal { Refusal }
import ./state { State }

// Runs the sweep of a PAIRS, and keeps just the pairs that it would list as OPEN.
pub type Search {
  sweep: Sweep,
  progress: Progress = Progress {},
  pub readonly is_done: Bool = false,
  open: Set<(Size, Size)> = Set(),  // the numbers of the blamed mod and the maker
}

pub fn Search.new(take state: Frozen<State>, tag: Name, order: Choice, revision: Int?) -> Search {
  state.check_revision(revision)
  Search { sweep: queries.find_pairs(state, tag, order) }
}

pub fn Search.size(self) -> Size { @open.size }

pub fn Search.next_bytes(self) -> Size { @sweep.bytes_after(@progress) }

pub fn Search.next_batch(self, max_bytes: Size = queries.batch_bytes) -> Batch {
  @sweep.batch_after(@progress, max_bytes)
}

pub fn Search.add(edit self, batch: Batch) {
  for pair in batch.pairs {
    if pair.standing(@sweep.ranking()) is :open { @open.add((pair.blamed, pair.maker)) }
  }

  @sweep.remember(batch.learned)
  if batch.next is some(next) { @progress = next } else { @is_done = true }

  // There may be millions, so this doesn't wait for the last.
  @sweep.state.check_rule_limit(@open.size)
}

// The rules to add to the pack at one revision, in byte order of the winner and then the loser.
pub type Plan { pub readonly revision: Int, pub readonly rules: List<(Name, Name)> }

pub fn Search.plan(self) -> Plan {
  ranking = @sweep.ranking()
  rules = @open.map(((blamed, maker)) => (copy ranking.name(blamed), copy ranking.name(maker)))
  Plan { revision: @sweep.state.revision, rules: rules.sorted() }
}

pub fn Plan.apply(self, edit state: State) {
  // Other writes wait for an ACCEPT, but one that was left unconfirmed may still come first.
  if state.revision != @revision {
    fail Refusal { code: :busy, message: "another write was still being saved" }
  }

  state.add_rules(@rules)
}
