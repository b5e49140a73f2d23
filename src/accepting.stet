// Accepts an order's open pairs. Finding them takes as long as a PAIRS, which is too long for a
// write, so the rules are planned on a snapshot, and then saved.
import ./chains { outranks }
import ./findings
import ./names { Name }
import ./orders { Choice, has_no_repeats }
import ./queries { Batch, Progress, Sweep }
import ./refusal { Refusal }
import ./rules { is_saved, Rules }
import ./settling { Key }
import ./state { State }

// Runs the sweep of a PAIRS, and keeps just the pairs that it would list as OPEN.
pub type Search {
  sweep: Sweep,
  progress: Progress = Progress {},
  pub readonly is_done: Bool = false,
  open: Set<(Size, Size)> = Set(),  // the numbers of the blamed mod and the maker
}
  claim @sweep.has_listing()
  claim if @sweep.state.is_valid() {
    every blamed: Name, maker: Name {
      has_pair(@open, @sweep, blamed, maker)
        == (is_unranked(@sweep.state.saved_rules, blamed, maker) and any name: Name {
          @sweep.has_loss(name, blamed, maker) and (@is_done or not @progress.is_before(name))
        })
    }
  }

pub fn Search.new(take state: Frozen<State>, tag: Name, order: Choice, revision: Int?) -> Search {
  claim if succeeds {
    identical(result.sweep.state, old state)
      and (revision is none or revision == (old state).revision)
      and if has_no_repeats((old state).chosen(order)) {
        result.sweep.paired_mods() == (old state).chosen(order)
      }
  }

  state.check_revision(revision)
  Search { sweep: queries.find_pairs(state, tag, order) }
}

pub fn Search.size(self) -> Size { @open.size }

pub fn Search.next_bytes(self) -> Size { @sweep.bytes_after(@progress) }

pub fn Search.next_batch(self, max_bytes: Size = queries.batch_bytes) -> Batch {
  claim @is_next(result)

  @sweep.batch_after(@progress, max_bytes)
}

pub fn Search.add(edit self, batch: Batch) {
  require not @is_done
  proved require @is_next(batch)

  for done, pair in batch.pairs {
    invariant every blamed: Name, maker: Name {
      has_pair(@open, @sweep, blamed, maker)
        == (has_pair(old @open, @sweep, blamed, maker)
          or (is_unranked(@sweep.state.saved_rules, blamed, maker)
            and @sweep.lists(batch.pairs[..done], blamed, maker)))
    }

    if pair.standing(@sweep.ranking()) is :open { @open.add((pair.blamed, pair.maker)) }
  }

  spec before = @sweep
  prove batch.pairs[..batch.pairs.size] == batch.pairs
  prove every name: Name {
    if batch.next is some(next) and next.is_before(name) { @progress.is_before(name) }
  }

  prove if before.state.is_valid() {
    every blamed: Name, maker: Name {
      before.lists(batch.pairs, blamed, maker) == any name: Name {
        before.has_loss(name, blamed, maker) and queries.is_between(name, @progress, batch.next)
      }
    }
  }

  @sweep.remember(batch.learned)
  prove every name: Name, blamed: Name, maker: Name {
    @sweep.has_loss(name, blamed, maker) == before.has_loss(name, blamed, maker)
  }

  prove every blamed: Name, maker: Name {
    has_pair(@open, @sweep, blamed, maker) == has_pair(@open, before, blamed, maker)
  }

  if batch.next is some(next) { @progress = next } else { @is_done = true }

  // There may be millions, so this doesn't wait for the last.
  @sweep.state.check_rule_limit(@open.size)
}

// What to do with the pack's open pairs at one revision. Each list is in byte order of the blamed
// mod and then the maker.
pub type Plan {
  pub readonly revision: Int,
  pub readonly rules: List<Key>,
  pub readonly skipped: List<Key>,
  pack: ProofOnly<State>,
  mods: ProofOnly<List<Name>>,
}
  claim @revision == @pack.revision
  claim settling.is_fair(@pack.saved_rules, @rules, @skipped)
  claim if @pack.is_valid() {
    every blamed: Name, maker: Name {
      (@rules.has((blamed, maker)) or @skipped.has((blamed, maker)))
        == is_open(@pack, @mods, blamed, maker)
    }
  }

pub fn Search.plan(self) -> Plan {
  require @is_done
  claim identical(result.pack, @sweep.state) and result.mods == @sweep.paired_mods()

  ranking = @sweep.ranking()
  var open = @open.map(((blamed, maker)) => (copy ranking.name(blamed), copy ranking.name(maker)))
  open.sort()
  prove every blamed: Name, maker: Name {
    open.has((blamed, maker)) == has_pair(@open, @sweep, blamed, maker)
  }

  prove every name: Name, blamed: Name, maker: Name {
    @sweep.has_loss(name, blamed, maker)
      == findings.has_loss(@sweep.state.history_under(name, @sweep.paired_mods()), blamed, maker)
  }

  prove if @sweep.state.is_valid() {
    every blamed: Name, maker: Name {
      open.has((blamed, maker)) == is_open(@sweep.state, @sweep.paired_mods(), blamed, maker)
    }
  }

  // Where there's a loop, the pairs that agree with the order are the ones to keep.
  order = @sweep.paired_order()
  in_turn = open.filter(pair => order.loads_after(pair.0, pair.1))
    + open.filter(pair => not order.loads_after(pair.0, pair.1))
  prove every pair: Key { in_turn.has(pair) == open.has(pair) }

  (rules, skipped) = settling.settle(ranking, in_turn)
  Plan {
    revision: @sweep.state.revision,
    rules,
    skipped,
    pack: proof_only(@sweep.state),
    mods: proof_only(@sweep.paired_mods()),
  }
}

pub fn Plan.apply(self, edit state: State) {
  // It adds exactly its rules, and removes none.
  claim if succeeds {
    every winner: Name, loser: Name {
      is_saved(state.saved_rules, winner, loser)
        == (is_saved(old state.saved_rules, winner, loser) or @rules.has((winner, loser)))
    }
  }

  claim if succeeds {
    state.revision == @revision + 1 and state.saved_order == old state.saved_order
  }

  // No pair is left open. That a revision is always the same pack rests on the store.
  claim if succeeds and identical(old state, @pack) and @pack.is_valid() {
    every blamed: Name, maker: Name { not is_open(state, @mods, blamed, maker) }
  }

  // A pair is only skipped if its rule would make a mod outrank itself.
  claim if succeeds and identical(old state, @pack) {
    every (blamed, maker) in @skipped { outranks(state.saved_rules, maker, blamed) }
  }

  // No loop among the pairs gets it refused.
  claim if identical(old state, @pack) and @pack.has_sound_rules() {
    never (fails Refusal { code: :cycle, .. })
  }

  // Other writes wait for an ACCEPT, but one that was left unconfirmed may still come first.
  if state.revision != @revision {
    fail Refusal { code: :busy, message: "another write was still being saved" }
  }

  spec before = state
  state.add_rules(@rules)
  proof saving_settles(before, state, @mods)
}

// ## What's proved

// With these mods loaded, a change of the maker's is lost to the blamed mod, and neither outranks
// the other.
spec fn is_open(state: State, mods: [Name], blamed: Name, maker: Name) -> Bool {
  is_unranked(state.saved_rules, blamed, maker) and any name: Name {
    findings.has_loss(state.history_under(name, mods), blamed, maker)
  }
}

spec fn is_unranked(rules: Rules, one: Name, other: Name) -> Bool {
  not outranks(rules, one, other) and not outranks(rules, other, one)
}

spec fn has_pair(numbers: Set<(Size, Size)>, sweep: Sweep, blamed: Name, maker: Name) -> Bool {
  sweep.numbers_of(blamed, maker) is some(pair) and numbers.has(pair)
}

spec fn Search.is_next(self, batch: Batch) -> Bool {
  opaque
  @sweep.can_rely_on(batch.learned)
    and @sweep.finds_pairs(@progress, batch.next, batch.pairs)
    and if batch.next is some(next) { next.last_record is some(last) and @progress.is_before(last) }
}

proof fn saving_settles(before: State, after: State, mods: [Name]) {
  require after.has_patches_of(before)
  require every winner: Name, loser: Name {
    if is_saved(before.saved_rules, winner, loser) { is_saved(after.saved_rules, winner, loser) }
  }

  claim every blamed: Name, maker: Name {
    if is_open(after, mods, blamed, maker) {
      is_open(before, mods, blamed, maker) and not is_saved(after.saved_rules, blamed, maker)
    }
  }

  prove every upper: Name, lower: Name {
    if outranks(before.saved_rules, upper, lower) or is_saved(after.saved_rules, upper, lower) {
      outranks(after.saved_rules, upper, lower)
    }
  } by {
    if is_saved(after.saved_rules, upper, lower) {
      chains.chain_outranks(after.saved_rules, [upper, lower], upper, lower)
    }
  }
}
