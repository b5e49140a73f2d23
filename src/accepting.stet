// Works out the rules that would accept an order's open pairs.
import ./findings
import ./names { Name }
import ./orders { Order }
import ./pairs
import ./ranking { Ranking }
import ./state { State }
import ./statuses { Finder, Known }

// Returns the blamed mod and the maker of each pair that PAIRS would list as OPEN, in byte order.
// There may be millions, so it's refused as soon as their rules wouldn't fit in the pack.
pub fn open_pairs(state: State, mods: [Name]) -> List<(Name, Name)> {
  (order, ranking, known) = (Order(mods), Ranking(state.saved_rules, mods), Known())
  var finder = Finder(known), open = Set<(Size, Size)>()
  for row in state.records_after(none) {
    found = findings.inspect(state, order, row.key(), edit finder)
    for pair in pairs.in_record(ranking, found.verdicts) {
      if pair.standing(ranking) is :open { open.add((pair.blamed, pair.maker)) }
    }

    state.check_rule_limit(open.size)
  }

  open.map(((blamed, maker)) => (copy ranking.name(blamed), copy ranking.name(maker))).sorted()
}
