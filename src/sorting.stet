// Proposes an order in which each mod loads after all that it outranks.
import bitset { BitSet }
import ./chains { has_no_cycle, outranks }
import ./names { Name }
import ./orders { has_no_repeats }
import ./ranking { Ranking }
import ./rules { Rules }

// `mod` was before one that it outranks. `after` is the last of those that it outranks now.
pub data Move { mod: Name, after: Name }

pub data Proposal { order: List<Name>, moves: List<Move> }

pub fn propose(rules: Rules, order: [Name]) -> Proposal {
  claim result.order.size == order.size
    and every mod: Name { result.order.has(mod) == order.has(mod) }
  claim if has_no_repeats(order) { has_no_repeats(result.order) and keeps(rules, result.order) }
  claim if has_no_repeats(order) and has_no_cycle(rules) and keeps(rules, order) {
    result.order == order
  }

  // The steps may compare every mod with every other, so they work on the ranking's numbers.
  ranking = Ranking(rules, order)
  given = order.map(mod => ranking.number(mod))
  prove every at in 0..order.size { ranking.is_number_of(given[at], order[at]) }

  prove if has_no_repeats(order) { has_no_repeats(given) }

  placed = place(ranking, given)
  sorted: List<Name> = placed.map(number => ranking.name(number))
  prove every one in 0..sorted.size {
    every other in 0..sorted.size {
      ranking.is_above(placed[one], placed[other]) == outranks(rules, sorted[one], sorted[other])
    }
  } by {
    ranking.numbers_agree(rules, placed[one], sorted[one], placed[other], sorted[other])
  }

  prove every at in 0..order.size { placed.has(given[at]) and sorted.has(order[at]) }
  prove every at in 0..sorted.size { given.has(placed[at]) and order.has(sorted[at]) }

  Proposal { order: sorted, moves: find_moves(ranking, given, placed) }
}

// Each place takes the earliest unplaced mod that outranks no unplaced one.
fn place(ranking: Ranking, given: [Size]) -> List<Size> {
  claim result.size == given.size and every mod: Size { result.has(mod) == given.has(mod) }
  claim if has_no_repeats(given) { has_no_repeats(result) and is_settled(ranking, result) }
  claim if is_settled(ranking, given) and has_no_repeats(given) { result == given }

  var placed = List<Size>(), waiting = copy given, unplaced = BitSet.of(given)
  while not waiting.is_empty() {
    invariant placed.size + waiting.size == given.size
    invariant every mod: Size { given.has(mod) == (placed.has(mod) or waiting.has(mod)) }
    invariant if has_no_repeats(given) {
      has_no_repeats(placed)
        and has_no_repeats(waiting)
        and every mod in placed { not waiting.has(mod) }
    }

    invariant if has_no_repeats(given) {
      every mod: Int {
        unplaced.has(mod) == any other in waiting { other == mod }
      }
    }

    invariant if has_no_repeats(given) {
      is_settled(ranking, placed) and every mod in placed {
        every other in waiting { not ranking.is_above(mod, other) }
      }
    }

    invariant if is_settled(ranking, given) and has_no_repeats(given) {
      placed == given[..placed.size] and waiting == given[placed.size..]
    }

    at = waiting.find_where(mod => not ranking.below(mod).has_any(unplaced))
      else panic("no mod outranks itself")
    mod = waiting.remove(at)
    unplaced.remove(mod)
    placed.push(mod)
  }

  placed
}

fn find_moves(ranking: Ranking, given: [Size], placed: [Size]) -> List<Move> {
  var too_early = BitSet(), later = BitSet()
  for mod in reverse given {
    if ranking.below(mod).has_any(later) { too_early.add(mod) }
    later.add(mod)
  }

  placed.filter(mod => too_early.has(mod)).map(mod => {
    below = ranking.below(mod)
    last = placed.last_where(other => below.has(other)) else panic("it outranks a mod of the order")
    Move { mod: ranking.name(mod), after: ranking.name(last) }
  })
}

// ## What's proved

// No mod is before one that it outranks.
spec fn keeps(rules: Rules, order: [Name]) -> Bool {
  every second in 0..order.size {
    every first in 0..second { not outranks(rules, order[first], order[second]) }
  }
}

spec fn is_settled(ranking: Ranking, mods: [Size]) -> Bool {
  every second in 0..mods.size {
    every first in 0..=second { not ranking.is_above(mods[first], mods[second]) }
  }
}
