// Works out which mods outrank which. A mod outranks every mod that a chain of rules leads down to.
import bitset { BitSet }
import ./names { Name }
import ./rules { losers_to, Rules }

// Some mods, and all that they outrank. A mod's number is its position in the map, and its set has
// the numbers of those that it outranks. That's 2 MB at most, however long the chains are.
pub type Ranking { mods: Map<Name, BitSet> = Map() }

pub fn Ranking.new(rules: Rules, mods: [Name]) -> Ranking {
  var ranking = Ranking {}
  for mod in mods { _ = ranking.add(rules, mod) }

  ranking
}

// Returns the mod's number. Each rule is followed once, and no chain is longer than the pack.
fn Ranking.add(edit self, rules: Rules, mod: Name) -> Size {
  if @mods.position(mod) is some(number) { return Size(number) }

  var outranked = BitSet()
  for loser in losers_to(rules, mod) {
    number = @add(rules, loser)
    outranked.add(number)
    outranked.add_all(@mods.value_at(number))
  }

  Size(@mods.position_or_insert(mod, outranked))
}

// `upper` has to be one of the mods that were ranked.
pub fn Ranking.outranks(self, upper: Name, lower: Name) -> Bool {
  @mods.position(lower) is some(number) and @mods[upper].has(number)
}

pub fn Ranking.size(self) -> Size { @mods.size }

pub fn Ranking.number(self, mod: Name) -> Size {
  Size(@mods.position(mod) else panic("the mod was ranked"))
}

pub fn Ranking.name(self, number: Size) -> read Name { @mods.key_at(number) }

// The numbers of the mods that this one outranks.
pub fn Ranking.below(self, number: Size) -> read BitSet { @mods.value_at(number) }

// Returns the mods of a chain that leads down to `bottom`, from the first of `tops` that has one.
pub fn find_chain(rules: Rules, tops: [Name], bottom: Name) -> List<Name>? {
  // Otherwise, saving a long chain from the bottom up would go through all of it at each rule.
  if rules.count_by(it => it.loser, bottom) == 0 { return none }

  ranking = Ranking(rules, tops)
  var mod = copy try tops.first_where(top => ranking.outranks(top, bottom))
  var chain: List<Name> = [mod]
  while not rules.has((mod, bottom)) {
    losers = losers_to(rules, mod)
    mod = losers.first_where(loser => ranking.outranks(loser, bottom))
      else panic("the chain goes on")
    chain.push(mod)
  }

  chain + [bottom]
}
