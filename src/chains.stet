// What it means for a mod to outrank another, and the facts about that which proofs use.
import ./names { Name }
import ./rules { is_saved, Rules }

pub spec data Chain { mods: List<Name> }

// Each of these mods has a rule over the next.
pub spec fn is_chain(rules: Rules, mods: [Name], top: Name, bottom: Name) -> Bool {
  mods.size >= 2
    and mods[0] == top
    and mods[mods.size - 1] == bottom
    and every at in 1..mods.size { is_saved(rules, mods[at - 1], mods[at]) }
}

pub spec fn outranks(rules: Rules, upper: Name, lower: Name) -> Bool {
  opaque
  any chain: Chain { is_chain(rules, chain.mods, upper, lower) }
}

pub spec fn has_no_cycle(rules: Rules) -> Bool {
  every mod: Name { not outranks(rules, mod, mod) }
}

pub proof fn chain_outranks(rules: Rules, mods: [Name], top: Name, bottom: Name) {
  require is_chain(rules, mods, top, bottom)
  claim outranks(rules, top, bottom)
}

// A mod outranks its losers, all that they outrank, and no others.
pub proof fn outranks_through_a_loser(rules: Rules, upper: Name, lower: Name) {
  claim outranks(rules, upper, lower) == any loser: Name { leads_to(rules, upper, loser, lower) }

  prove every chain: Chain {
    if is_chain(rules, chain.mods, upper, lower) { leads_to(rules, upper, chain.mods[1], lower) }
  } by {
    if chain.mods.size > 2 { chain_outranks(rules, chain.mods[1..], chain.mods[1], lower) }
  }

  prove every loser: Name {
    if leads_to(rules, upper, loser, lower) { outranks(rules, upper, lower) }
  } by {
    chain_outranks(rules, [upper, loser], upper, loser)
    chains_join(rules, upper, loser, lower)
  }
}

pub spec fn leads_to(rules: Rules, upper: Name, loser: Name, lower: Name) -> Bool {
  is_saved(rules, upper, loser) and reaches(rules, loser, lower)
}

pub spec fn reaches(rules: Rules, upper: Name, lower: Name) -> Bool {
  upper == lower or outranks(rules, upper, lower)
}

pub proof fn chains_join(rules: Rules, top: Name, middle: Name, bottom: Name) {
  claim if outranks(rules, top, middle) and outranks(rules, middle, bottom) {
    outranks(rules, top, bottom)
  }

  prove every first: Chain, second: Chain {
    if is_chain(rules, first.mods, top, middle) and is_chain(rules, second.mods, middle, bottom) {
      outranks(rules, top, bottom)
    }
  } by {
    chain_outranks(rules, first.mods + second.mods[1..], top, bottom)
  }
}

pub proof fn outranked_mods_are_losers(rules: Rules, upper: Name, lower: Name) {
  claim if outranks(rules, upper, lower) {
    any winner: Name { is_saved(rules, winner, lower) }
  }
}

pub proof fn removing_makes_no_cycle(before: Rules, after: Rules) {
  require every winner: Name, loser: Name {
    if is_saved(after, winner, loser) { is_saved(before, winner, loser) }
  }

  claim if has_no_cycle(before) { has_no_cycle(after) }
}

// Each rule's winner has a higher place than its loser.
pub spec fn all_descend(rules: Rules, places: Map<Name, Int>) -> Bool {
  every winner: Name, loser: Name {
    if is_saved(rules, winner, loser) { (places.get(winner) else 0) > (places.get(loser) else 0) }
  }
}

pub proof fn descending_makes_no_cycle(rules: Rules, places: Map<Name, Int>) {
  require all_descend(rules, places)
  claim has_no_cycle(rules)

  prove every mod: Name { not outranks(rules, mod, mod) } by {
    prove every chain: Chain { not is_chain(rules, chain.mods, mod, mod) } by {
      chains_descend(rules, places, chain.mods, mod, mod)
    }
  }
}

proof fn chains_descend(
  rules: Rules,
  places: Map<Name, Int>,
  mods: [Name],
  top: Name,
  bottom: Name,
) {
  require all_descend(rules, places)
  decreases mods.size
  claim if is_chain(rules, mods, top, bottom) {
    (places.get(top) else 0) > (places.get(bottom) else 0)
  }

  if mods.size > 2 { chains_descend(rules, places, mods[1..], mods[1], bottom) }
}

// New rules that have one winner make a cycle only if one of their losers reached it already.
pub proof fn adding_makes_no_cycle(before: Rules, after: Rules, winner: Name) {
  require adds_safely(before, after, winner)
  claim if has_no_cycle(before) { has_no_cycle(after) }

  prove every mod: Name {
    if outranks(after, mod, mod) { outranks(before, mod, mod) }
  } by {
    prove every chain: Chain {
      if is_chain(after, chain.mods, mod, mod) { outranks(before, mod, mod) }
    } by {
      new_chains_leave_the_winner(before, after, winner, chain.mods, mod, mod)
    }
  }
}

pub spec fn adds_safely(before: Rules, after: Rules, winner: Name) -> Bool {
  every upper: Name, lower: Name {
    if is_saved(after, upper, lower) and not is_saved(before, upper, lower) {
      upper == winner and not reaches(before, lower, winner)
    }
  }
}

// A new chain leads from a mod that reaches the winner to one that doesn't, so it can't be a cycle.
proof fn new_chains_leave_the_winner(
  before: Rules,
  after: Rules,
  winner: Name,
  mods: [Name],
  top: Name,
  bottom: Name,
) {
  require adds_safely(before, after, winner), is_chain(after, mods, top, bottom)
  decreases mods.size
  claim outranks(before, top, bottom)
    or (reaches(before, top, winner) and not reaches(before, bottom, winner))

  next = mods[1]
  if mods.size > 2 {
    new_chains_leave_the_winner(before, after, winner, mods[1..], next, bottom)
  }

  if is_saved(before, top, next) { chain_outranks(before, [top, next], top, next) }
  chains_join(before, top, next, bottom)
}
