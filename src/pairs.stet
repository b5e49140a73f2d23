// Finds a scan's lost changes by pair of mods, which are the one that's blamed and the one that
// made them. PAIRS and ACCEPT both begin with this. A pack may have millions of such pairs, so mods
// go by their numbers in a ranking.
import ./batches { is_between, Place }
import ./findings { Verdict }
import ./names { Name }
import ./orders { Choice, Order }
import ./ranking { Ranking }
import ./state { State }

pub data Count { changes: Size = 0, records: Size = 0 }
pub data Pair { blamed: Size, maker: Size, count: Count }

pub table Standing | word: Str {
  accepted         | "ACCEPTED"
  against          | "AGAINST"
  open             | "OPEN"
}

pub fn Pair.standing(self, ranking: Ranking) -> Standing {
  claim (result is :open)
    == not (ranking.is_above(@blamed, @maker) or ranking.is_above(@maker, @blamed))

  if ranking.below(@blamed).has(@maker) { return :accepted }
  if ranking.below(@maker).has(@blamed) { :against } else { :open }
}

// One order of one snapshot, and the ranking that gives its mods their numbers.
pub type Pairing {
  pub readonly state: Frozen<State>,
  pub readonly order: Order,
  pub readonly ranking: Ranking,
}
  claim @ranking.is_of(@state.saved_rules)

pub fn Pairing.new(take state: Frozen<State>, order: Choice) -> Pairing {
  claim if succeeds {
    identical(result.state, old state) and result.order.is_for((old state).chosen(order))
  }

  mods = state.order(order)
  Pairing { order: Order(mods), ranking: Ranking(state.saved_rules, mods), state }
}

// One batch's pairs. Each is listed once for each record in which it has a lost change.
pub data Found { pairs: List<Pair>, next: Place }

pub fn Pairing.find(self, place: Place, max_bytes: Size) -> Found {
  claim @finds(place, result)

  // A record that isn't in the table has no changes to lose.
  prove every name: Name, blamed: Name, maker: Name {
    if @state.is_valid() and @has_loss(name, blamed, maker) { @state.has_record(name) }
  }

  batch = batches.batch_from(@state, place, max_bytes)
  var found = List<Pair>()
  for done, record in batch.records {
    invariant every blamed: Name, maker: Name {
      lists(found, @ranking, blamed, maker)
        == any name in batch.records[..done] { @has_loss(name, blamed, maker) }
    }

    found.append(in_record(@ranking, findings.verdicts_on(@state, @order, record)))
  }

  Found { pairs: found, next: batch.next }
}

// `verdicts` are those of one record.
fn in_record(ranking: Ranking, verdicts: [Verdict]) -> List<Pair> {
  claim every blamed: Name, maker: Name {
    lists(result, ranking, blamed, maker)
      == any verdict in verdicts { verdict.blames(blamed, maker) }
  }

  var lost = Map<(Size, Size), Int>()
  for done, verdict in verdicts {
    invariant every blamed: Name, maker: Name {
      (ranking.numbers_of(blamed, maker) is some(key) and lost.has(key))
        == any earlier in verdicts[..done] { earlier.blames(blamed, maker) }
    }

    loss = verdict.loss else continue
    lost.increment((ranking.number(loss.by), ranking.number(verdict.step.mod)))
  }

  lost.map(((blamed, maker), changes) => Pair {
    blamed,
    maker,
    count: Count { changes: Size(changes), records: 1 },
  })
}

// ## What's proved

// These are exactly the pairs of mods that have a lost change in a record from `place` to where the
// next batch begins.
pub spec fn Pairing.finds(self, place: Place, found: Found) -> Bool {
  place.leads_to(found.next)
    and if @state.is_valid() {
      every blamed: Name, maker: Name {
        lists(found.pairs, @ranking, blamed, maker) == any name: Name {
          @has_loss(name, blamed, maker) and is_between(name, place, found.next)
        }
      }
    }
}

pub spec fn Pairing.has_loss(self, name: Name, blamed: Name, maker: Name) -> Bool {
  opaque
  findings.has_loss(@state.history_under(name, @order.mods()), blamed, maker)
}

pub spec fn lists(pairs: [Pair], ranking: Ranking, blamed: Name, maker: Name) -> Bool {
  any pair in pairs {
    ranking.numbers_of(blamed, maker) == (pair.blamed, pair.maker)
  }
}
