// Sums up a scan's lost changes, by the mod that's blamed and the mod that made them. A pack may
// have millions of such pairs, so mods go by their numbers in a ranking.
import ./findings { Verdict }
import ./names { Name }
import ./ranking { Ranking }

pub data Count { changes: Size = 0, records: Size = 0 }
pub data Pair { blamed: Size, maker: Size, count: Count }

pub table Standing | word: Str {
  accepted         | "ACCEPTED"
  against          | "AGAINST"
  open             | "OPEN"
}

pub fn Pair.standing(self, ranking: Ranking) -> Standing {
  claim (result is :open)
    == not (ranking.is_above(@blamed, @maker) or ranking.is_above(@maker, @blamed))

  if ranking.below(@blamed).has(@maker) { return :accepted }
  if ranking.below(@maker).has(@blamed) { :against } else { :open }
}

// `verdicts` are those of one record.
pub fn in_record(ranking: Ranking, verdicts: [Verdict]) -> List<Pair> {
  claim every blamed: Name, maker: Name {
    lists(result, ranking, blamed, maker)
      == any verdict in verdicts { verdict.blames(blamed, maker) }
  }

  var lost = Map<(Size, Size), Int>()
  for done, verdict in verdicts {
    invariant every blamed: Name, maker: Name {
      (ranking.numbers_of(blamed, maker) is some(key) and lost.has(key))
        == any earlier in verdicts[..done] { earlier.blames(blamed, maker) }
    }

    loss = verdict.loss else continue
    lost.increment((ranking.number(loss.by), ranking.number(verdict.step.mod)))
  }

  lost.map(((blamed, maker), changes) => Pair {
    blamed,
    maker,
    count: Count { changes: Size(changes), records: 1 },
  })
}

// Each blamed mod has a map of its own, so that no map is slow or costly to grow.
pub type Tally { by_blamed: Map<Size, Map<Size, Count>> = Map(), pub readonly size: Size = 0 }

pub fn Tally.new() -> Tally { Tally {} }

pub fn Tally.add(edit self, pairs: [Pair]) {
  for pair in pairs {
    edit total = @by_blamed.get_or_insert(pair.blamed, Map()).get_or_insert(pair.maker, Count {})
    if total.records == 0 { @size += 1 }
    total.changes += pair.count.changes
    total.records += pair.count.records
  }
}

// Most changes come first, with ties in byte order of the blamed mod and then the maker.
pub fn Tally.sorted(self, ranking: Ranking) -> List<Pair> {
  by_name = List.filled_by(ranking.size(), mod => Size(mod)).sorted_by(mod => ranking.name(mod))
  var places = List.filled(by_name.size, 0)
  for place, mod in by_name { places[mod] = place }

  var pairs = List<Pair>()
  pairs.reserve(@size)
  for blamed in by_name {
    makers = @by_blamed.get(blamed) else continue
    var its_pairs = makers.map((maker, count) => Pair { blamed, maker, count })
    its_pairs.sort_by_int(pair => places[pair.maker])
    pairs.append(its_pairs)
  }

  pairs.sort_by_int(pair => -pair.count.changes)
  pairs
}

// ## What's proved

pub spec fn lists(pairs: [Pair], ranking: Ranking, blamed: Name, maker: Name) -> Bool {
  any pair in pairs {
    ranking.numbers_of(blamed, maker) == (pair.blamed, pair.maker)
  }
}
