// Proposes an order in which each mod loads after all that it outranks.
import bitset { BitSet }
import ./names { Name }
import ./ranking { Ranking }
import ./rules { Rules }

// `mod` was before one that it outranks. `after` is the last of those that it outranks now.
pub data Move { mod: Name, after: Name }

pub data Proposal { order: List<Name>, moves: List<Move> }

pub fn propose(rules: Rules, order: [Name]) -> Proposal {
  // The steps may compare every mod with every other, so they work on the ranking's numbers.
  ranking = Ranking(rules, order)
  given = order.map(mod => ranking.number(mod))
  placed = place(ranking, given)
  Proposal {
    order: placed.map(number => ranking.name(number)),
    moves: find_moves(ranking, given, placed),
  }
}

// Each place takes the earliest unplaced mod that outranks no unplaced one.
fn place(ranking: Ranking, given: [Size]) -> List<Size> {
  var placed = List<Size>(), waiting = copy given, unplaced = BitSet.of(given)
  while not waiting.is_empty() {
    at = waiting.find_where(mod => not ranking.below(mod).has_any(unplaced))
      else panic("no mod outranks itself")
    mod = waiting.remove(at)
    unplaced.remove(mod)
    placed.push(mod)
  }

  placed
}

fn find_moves(ranking: Ranking, given: [Size], placed: [Size]) -> List<Move> {
  var too_early = BitSet(), later = BitSet()
  for mod in reverse given {
    if ranking.below(mod).has_any(later) { too_early.add(mod) }
    later.add(mod)
  }

  placed.filter(mod => too_early.has(mod)).map(mod => {
    below = ranking.below(mod)
    last = placed.last_where(other => below.has(other)) else panic("it outranks a mod of the order")
    Move { mod: ranking.name(mod), after: ranking.name(last) }
  })
}
