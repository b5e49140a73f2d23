// Accepts an order's open pairs. Finding them takes as long as a scan, which is too long for a
// write, so the rules are planned on a snapshot, and then saved.
import ./findings
import ./names { Name }
import ./orders { Choice, Order }
import ./pairs
import ./ranking { Ranking }
import ./refusal { Refusal }
import ./state { State }
import ./statuses { Finder, Known }

// The rules to add to the pack at one revision, each as its winner and its loser.
pub type Plan { pub readonly revision: Int, pub readonly rules: List<(Name, Name)> }

pub fn Plan.new(state: State, order: Choice, expected_revision: Int?) -> Plan {
  state.check_revision(expected_revision)
  Plan { revision: state.revision, rules: open_pairs(state, state.order(order)) }
}

pub fn Plan.apply(self, edit state: State) {
  // Other writes wait for an ACCEPT, but one that was left unconfirmed may still come first.
  if state.revision != @revision {
    fail Refusal { code: :busy, message: "another write was still being saved" }
  }

  state.add_rules(@rules)
}

// Returns the blamed mod and the maker of each pair that PAIRS would list as OPEN, in byte order.
// There may be millions, so it's refused as soon as their rules wouldn't fit in the pack.
fn open_pairs(state: State, mods: [Name]) -> List<(Name, Name)> {
  (order, ranking, known) = (Order(mods), Ranking(state.saved_rules, mods), Known())
  var finder = Finder(known), open = Set<(Size, Size)>()
  for row in state.records_after(none) {
    found = findings.inspect(state, order, row.key(), edit finder)
    for pair in pairs.in_record(ranking, found.verdicts) {
      if pair.standing(ranking) is :open { open.add((pair.blamed, pair.maker)) }
    }

    state.check_rule_limit(open.size)
  }

  open.map(((blamed, maker)) => (copy ranking.name(blamed), copy ranking.name(maker))).sorted()
}
