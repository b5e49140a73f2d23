// Gives rules to as many of an ACCEPT's pairs, in turn, as can have one without a cycle.
import ./chains { has_no_cycle, is_chain, outranks }
import ./names { Name }
import ./ranking { Ranking }
import ./rules { is_saved, ModPair, Rules }

// Returns the pairs that get a rule and those that are skipped, each in byte order.
pub fn settle(saved: Ranking, pairs: [ModPair]) -> (List<ModPair>, List<ModPair>) {
  proved require saved.is_true_of(saved.rules)
  claim every pair: ModPair {
    pairs.has(pair) == (result.0.has(pair) or result.1.has(pair))
  }

  claim is_fair(saved.rules, result.0, result.1)

  var ranking = copy saved, taken = List<ModPair>(), skipped = List<ModPair>()
  proof saved_ranking_is_right(saved, saved.rules)
  for done, (blamed, maker) in pairs {
    // Each pair so far has been taken or skipped.
    invariant every pair: ModPair {
      pairs[..done].has(pair) == (taken.has(pair) or skipped.has(pair))
    }

    // The ranking is just what the saved rules and those taken so far would give.
    invariant misses_nothing(ranking, saved.rules, taken)
    invariant invents_nothing(ranking, saved.rules, taken)
    invariant every pair in skipped { ranking.is_over(pair.1, pair.0) }

    if blamed == maker { panic("no mod loses a change to itself") }
    if ranking.outranks(maker, blamed) {
      skipped.push((blamed, maker))
    } else {
      spec before = ranking
      ranking.add_rule(blamed, maker)
      proof one_more_rule(before, ranking, saved.rules, taken, blamed, maker)
      taken.push((blamed, maker))
    }
  }

  spec in_turn = taken
  spec skipped_in_turn = skipped
  taken.sort()
  skipped.sort()
  prove every pair: ModPair {
    taken.has(pair) == in_turn.has(pair) and skipped.has(pair) == skipped_in_turn.has(pair)
  }

  prove every after: Rules {
    if adds(saved.rules, after, taken) { has_just_cause(saved.rules, after, skipped) }
  } by {
    ranking_decides(ranking, saved.rules, after, in_turn)
    prove includes(after, saved.rules, in_turn)
  }

  (taken, skipped)
}

// ## What's proved

// Saving the `taken` rules makes no cycle, and after that, any of the `skipped` ones would.
pub spec fn is_fair(saved: Rules, taken: [ModPair], skipped: [ModPair]) -> Bool {
  every after: Rules {
    if adds(saved, after, taken) { has_just_cause(saved, after, skipped) }
  }
}

pub spec fn has_just_cause(saved: Rules, after: Rules, skipped: [ModPair]) -> Bool {
  (if has_no_cycle(saved) { has_no_cycle(after) })
    and every pair in skipped { outranks(after, pair.1, pair.0) }
}

pub spec fn adds(saved: Rules, after: Rules, taken: [ModPair]) -> Bool {
  every winner: Name, loser: Name {
    is_saved(after, winner, loser) == (is_saved(saved, winner, loser) or taken.has((winner, loser)))
  }
}

spec fn includes(after: Rules, saved: Rules, taken: [ModPair]) -> Bool {
  every winner: Name, loser: Name {
    if is_saved(saved, winner, loser) or taken.has((winner, loser)) {
      is_saved(after, winner, loser)
    }
  }
}

// The ranking has every rule of the mods that it covers, and every chain of those, yet no cycle.
spec fn misses_nothing(ranking: Ranking, saved: Rules, taken: [ModPair]) -> Bool {
  opaque
  (every winner: Name, loser: Name {
    if taken.has((winner, loser)) or (ranking.has(winner) and is_saved(saved, winner, loser)) {
      ranking.is_over(winner, loser)
    }
  })
    and (every top: Name, middle: Name, bottom: Name {
      if ranking.is_over(top, middle) and ranking.is_over(middle, bottom) {
        ranking.is_over(top, bottom)
      }
    })
    and if has_no_cycle(saved) {
      every mod: Name { not ranking.is_over(mod, mod) }
    }
}

// All that the ranking says follows from the rules.
spec fn invents_nothing(ranking: Ranking, saved: Rules, taken: [ModPair]) -> Bool {
  opaque
  every after: Rules, upper: Name, lower: Name {
    if includes(after, saved, taken) and ranking.is_over(upper, lower) {
      outranks(after, upper, lower)
    }
  }
}

proof fn saved_ranking_is_right(ranking: Ranking, saved: Rules) {
  require ranking.is_true_of(saved)
  claim misses_nothing(ranking, saved, []) and invents_nothing(ranking, saved, [])

  prove every upper: Name, lower: Name {
    ranking.is_over(upper, lower) == (ranking.has(upper) and outranks(saved, upper, lower))
  }

  prove every winner: Name, loser: Name {
    if is_saved(saved, winner, loser) { outranks(saved, winner, loser) }
  } by {
    chains.chain_outranks(saved, [winner, loser], winner, loser)
  }

  prove every top: Name, middle: Name, bottom: Name {
    if ranking.is_over(top, middle) and ranking.is_over(middle, bottom) {
      ranking.is_over(top, bottom)
    }
  } by {
    chains.chains_join(saved, top, middle, bottom)
  }
}

proof fn one_more_rule(
  before: Ranking,
  ranking: Ranking,
  saved: Rules,
  taken: [ModPair],
  winner: Name,
  loser: Name,
) {
  require misses_nothing(before, saved, taken), invents_nothing(before, saved, taken)
  require winner != loser, not before.is_over(loser, winner)
  require ranking.has_added(before, winner, loser)
  claim misses_nothing(ranking, saved, taken + [(winner, loser)])
  claim invents_nothing(ranking, saved, taken + [(winner, loser)])

  prove every upper: Name, lower: Name {
    ranking.is_over(upper, lower)
      == (before.is_over(upper, lower)
        or ((upper == winner or before.is_over(upper, winner))
          and (lower == loser or before.is_over(loser, lower))))
  }

  prove every after: Rules, upper: Name, lower: Name {
    if includes(after, saved, taken + [(winner, loser)]) and ranking.is_over(upper, lower) {
      outranks(after, upper, lower)
    }
  } by {
    prove includes(after, saved, taken)
    chains.chain_outranks(after, [winner, loser], winner, loser)
    chains.chains_join(after, upper, winner, loser)
    chains.chains_join(after, upper, loser, lower)
  }
}

proof fn ranking_decides(ranking: Ranking, saved: Rules, after: Rules, taken: [ModPair]) {
  require misses_nothing(ranking, saved, taken), adds(saved, after, taken)
  claim if has_no_cycle(saved) { has_no_cycle(after) }

  prove every mod: Name {
    if has_no_cycle(saved) { not outranks(after, mod, mod) }
  } by {
    prove every chain: chains.Chain { not is_chain(after, chain.mods, mod, mod) } by {
      if is_chain(after, chain.mods, mod, mod) {
        chains_are_known(ranking, saved, after, taken, chain.mods, mod, mod)
      }
    }
  }
}

// A chain that reaches a ranked mod stays among those, and any other was there before.
proof fn chains_are_known(
  ranking: Ranking,
  saved: Rules,
  after: Rules,
  taken: [ModPair],
  mods: [Name],
  top: Name,
  bottom: Name,
) {
  require misses_nothing(ranking, saved, taken), adds(saved, after, taken)
  require is_chain(after, mods, top, bottom)
  decreases mods.size
  claim if ranking.has(top) { ranking.is_over(top, bottom) }
  claim ranking.has(bottom) or outranks(saved, top, bottom)

  next = mods[1]
  if mods.size > 2 {
    chains_are_known(ranking, saved, after, taken, mods[1..], next, bottom)
  }

  if is_saved(saved, top, next) { chains.chain_outranks(saved, [top, next], top, next) }
  chains.chains_join(saved, top, next, bottom)
}
