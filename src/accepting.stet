// Accepts an order's open pairs. Finding them takes as long as a PAIRS, which is too long for a
// write, so the rules are planned on a snapshot, and then saved.
import ./batches { batch_bytes, Place }
import ./chains { outranks }
import ./findings
import ./names { Name }
import ./orders { Choice }
import ./pairs { Found, Pairing }
import ./ranking { Ranking }
import ./refusal { Refusal }
import ./rules { is_saved, ModPair, Rules }
import ./settling
import ./state { State }

// Goes through the records as a PAIRS does, and keeps just the pairs that it would list as OPEN.
pub type Search {
  pairing: Pairing,
  place: Place = :start,
  open: Set<(Size, Size)> = Set(),  // the numbers of the blamed mod and the maker
}
  claim if @pairing.state.is_valid() {
    every blamed: Name, maker: Name {
      has_pair(@open, @pairing.ranking, blamed, maker)
        == (is_unranked(@pairing.state.saved_rules, blamed, maker) and any name: Name {
          @pairing.has_loss(name, blamed, maker) and not @place.is_before(name)
        })
    }
  }

pub fn Search.new(take state: Frozen<State>, order: Choice, revision: Int?) -> Search {
  claim if succeeds {
    identical(result.pairing.state, old state)
      and (revision is none or revision == (old state).revision)
      and result.pairing.order.is_for((old state).chosen(order))
  }

  state.check_revision(revision)
  Search { pairing: Pairing(state, order) }
}

pub fn Search.size(self) -> Size { @open.size }

pub fn Search.is_done(self) -> Bool { @place is :end }

pub fn Search.next_bytes(self) -> Size { batches.bytes_from(@pairing.state, @place) }

pub fn Search.find_next(self, max_bytes: Size = batch_bytes) -> Found {
  claim @pairing.finds(@place, result)

  @pairing.find(@place, max_bytes)
}

pub fn Search.add(edit self, found: Found) {
  require not @is_done()
  proved require @pairing.finds(@place, found)

  for done, pair in found.pairs {
    invariant every blamed: Name, maker: Name {
      has_pair(@open, @pairing.ranking, blamed, maker)
        == (has_pair(old @open, @pairing.ranking, blamed, maker)
          or (is_unranked(@pairing.state.saved_rules, blamed, maker)
            and pairs.lists(found.pairs[..done], @pairing.ranking, blamed, maker)))
    }

    if pair.standing(@pairing.ranking) is :open { @open.add((pair.blamed, pair.maker)) }
  }

  @place = found.next

  // There may be millions, so this doesn't wait for the last.
  @pairing.state.check_rule_limit(@open.size)
}

// What to do with the pack's open pairs at one revision. Each list is in byte order of the blamed
// mod and then the maker.
pub type Plan {
  pub readonly revision: Int,
  pub readonly rules: List<ModPair>,
  pub readonly skipped: List<ModPair>,
  pack: ProofOnly<State>,
  mods: ProofOnly<List<Name>>,
}
  claim @revision == @pack.revision
  claim settling.is_fair(@pack.saved_rules, @rules, @skipped)
  claim if @pack.is_valid() {
    every blamed: Name, maker: Name {
      (@rules.has((blamed, maker)) or @skipped.has((blamed, maker)))
        == is_open(@pack, @mods, blamed, maker)
    }
  }

pub fn Search.plan(self) -> Plan {
  require @is_done()
  claim identical(result.pack, @pairing.state) and result.mods == @pairing.order.mods()

  Pairing { state, order, ranking } = @pairing
  var open = @open.map(((blamed, maker)) => (copy ranking.name(blamed), copy ranking.name(maker)))
  open.sort()
  prove every blamed: Name, maker: Name {
    open.has((blamed, maker)) == has_pair(@open, ranking, blamed, maker)
  }

  prove every name: Name, blamed: Name, maker: Name {
    @pairing.has_loss(name, blamed, maker)
      == findings.has_loss(state.history_under(name, order.mods()), blamed, maker)
  }

  prove if state.is_valid() {
    every blamed: Name, maker: Name {
      open.has((blamed, maker)) == is_open(state, order.mods(), blamed, maker)
    }
  }

  // Where there's a loop, the pairs that agree with the order are the ones to keep.
  in_turn = open.filter(pair => order.loads_after(pair.0, pair.1))
    + open.filter(pair => not order.loads_after(pair.0, pair.1))
  prove every pair: ModPair { in_turn.has(pair) == open.has(pair) }

  (rules, skipped) = settling.settle(ranking, in_turn)
  Plan {
    revision: state.revision,
    rules,
    skipped,
    pack: proof_only(state),
    mods: proof_only(order.mods()),
  }
}

pub fn Plan.apply(self, edit state: State) {
  // It adds exactly its rules, and removes none.
  claim if succeeds {
    every winner: Name, loser: Name {
      is_saved(state.saved_rules, winner, loser)
        == (is_saved(old state.saved_rules, winner, loser) or @rules.has((winner, loser)))
    }
  }

  claim if succeeds {
    state.revision == @revision + 1 and state.saved_order == old state.saved_order
  }

  // No pair is left open. That a revision is always the same pack rests on the store.
  claim if succeeds and identical(old state, @pack) and @pack.is_valid() {
    every blamed: Name, maker: Name { not is_open(state, @mods, blamed, maker) }
  }

  // A pair is only skipped if its rule would make a mod outrank itself.
  claim if succeeds and identical(old state, @pack) {
    every (blamed, maker) in @skipped { outranks(state.saved_rules, maker, blamed) }
  }

  // No loop among the pairs gets it refused.
  claim if identical(old state, @pack) and @pack.has_sound_rules() {
    never (fails Refusal { code: :cycle, .. })
  }

  // Other writes wait for an ACCEPT, but one that was left unconfirmed may still come first.
  if state.revision != @revision {
    fail Refusal { code: :busy, message: "another write was still being saved" }
  }

  spec before = state
  state.add_rules(@rules)
  proof saving_settles(before, state, @mods)
}

// ## What's proved

// With these mods loaded, a change of the maker's is lost to the blamed mod, and neither outranks
// the other.
spec fn is_open(state: State, mods: [Name], blamed: Name, maker: Name) -> Bool {
  is_unranked(state.saved_rules, blamed, maker) and any name: Name {
    findings.has_loss(state.history_under(name, mods), blamed, maker)
  }
}

spec fn is_unranked(rules: Rules, one: Name, other: Name) -> Bool {
  not outranks(rules, one, other) and not outranks(rules, other, one)
}

spec fn has_pair(numbers: Set<(Size, Size)>, ranking: Ranking, blamed: Name, maker: Name) -> Bool {
  ranking.numbers_of(blamed, maker) is some(pair) and numbers.has(pair)
}

proof fn saving_settles(before: State, after: State, mods: [Name]) {
  require after.has_patches_of(before)
  require every winner: Name, loser: Name {
    if is_saved(before.saved_rules, winner, loser) { is_saved(after.saved_rules, winner, loser) }
  }

  claim every blamed: Name, maker: Name {
    if is_open(after, mods, blamed, maker) {
      is_open(before, mods, blamed, maker) and not is_saved(after.saved_rules, blamed, maker)
    }
  }

  prove every upper: Name, lower: Name {
    if outranks(before.saved_rules, upper, lower) or is_saved(after.saved_rules, upper, lower) {
      outranks(after.saved_rules, upper, lower)
    }
  } by {
    if is_saved(after.saved_rules, upper, lower) {
      chains.chain_outranks(after.saved_rules, [upper, lower], upper, lower)
    }
  }
}
