// Works out which mods outrank which. A mod outranks every mod that a chain of rules leads down to.
import bitset { BitSet }
import graph
import ./chains { has_no_cycle, is_chain, outranks, reaches }
import ./names { Name }
import ./rules { is_saved, losers_to, Rules }

// Some mods, and all that they outrank. A mod's number is its position in the map, and its set has
// the numbers of those that it outranks. That's 2 MB at most, however long the chains are.
pub type Ranking { mods: Map<Name, BitSet> = Map(), pub readonly rules: ProofOnly<Rules> }

pub fn Ranking.new(rules: Rules, mods: [Name]) -> Ranking {
  claim result.is_of(rules) and result.covers(mods)

  var ranking = Ranking { rules: proof_only(rules) }
  for done, mod in mods {
    invariant ranking.is_true_of(rules) and ranking.covers(mods[..done])

    _ = ranking.add(rules, mod)
  }

  ranking
}

// Returns the mod's number. Each rule is followed once.
fn Ranking.add(edit self, rules: Rules, mod: Name) -> Size {
  proved require @is_true_of(rules)
  claim @is_true_of(rules)
  claim @extends(old self)
  claim result < @mods.size and @mods.key_at(result) == mod

  if @mods.position(mod) is some(number) { return Size(number) }

  var outranked = BitSet()
  losers = losers_to(rules, mod)
  for done, loser in losers {
    invariant @is_true_of(rules)
    invariant @extends(old self)
    invariant @has_numbers(outranked)
    invariant every lower: Name {
      @is_in(outranked, lower) == any at in 0..done { reaches(rules, losers[at], lower) }
    }

    // allow(may-not-terminate): saved rules have no cycle, so no chain is longer than the pack.
    number = @add(rules, loser)
    outranked.add(number)
    outranked.add_all(@mods.value_at(number))
  }

  prove every lower: Name { @is_in(outranked, lower) == outranks(rules, mod, lower) } by {
    chains.outranks_through_a_loser(rules, mod, lower)
  }

  Size(@mods.position_or_insert(mod, outranked))
}

// Ranks the same mods as if this rule were saved too. Both of its mods have to be among them.
pub fn Ranking.add_rule(edit self, winner: Name, loser: Name) {
  claim @has_added(old self, winner, loser)

  (high, low) = (@number(winner), @number(loser))
  var gained = copy @below(low)
  gained.add(low)
  spec before = self
  for number in 0..@mods.size {
    invariant @mods.size == before.mods.size and @extends(before)
    invariant every at in 0..@mods.size {
      every other: Int {
        @mods.value_at(at).has(other)
          == (before.mods.value_at(at).has(other)
            or (at < number
              and gained.has(other)
              and before.gains(before.mods.key_at(at), winner, loser)))
      }
    }

    // A mod that's over the loser has nothing to gain, so two mods never cost a second union.
    edit outranked = @mods.value_at(number)
    if (number == high or outranked.has(high)) and not outranked.has(low) {
      outranked.add_all(gained)
    }
  }

  prove every mod: Name { @mods.position(mod) == before.mods.position(mod) }
}

// `upper` has to be one of the mods that were ranked.
pub fn Ranking.outranks(self, upper: Name, lower: Name) -> Bool {
  claim if @is_true_of(@rules) { result == outranks(@rules, upper, lower) }
  claim result == @is_over(upper, lower)

  outranked = @mods.get(upper) else panic("the mod was ranked")
  @mods.position(lower) is some(number) and outranked.has(number)
}

pub fn Ranking.size(self) -> Size { @mods.size }

pub fn Ranking.number(self, mod: Name) -> Size {
  Size(@mods.position(mod) else panic("the mod was ranked"))
}

pub fn Ranking.name(self, number: Size) -> read Name { @mods.key_at(number) }

// The numbers of the mods that this one outranks.
pub fn Ranking.below(self, number: Size) -> read BitSet { @mods.value_at(number) }

// Returns the mods of a chain that leads down to `bottom`, from the first of `tops` that has one.
pub fn find_chain(rules: Rules, tops: [Name], bottom: Name) -> List<Name>? {
  claim (result is none) == every top in tops { not outranks(rules, top, bottom) }
  claim if result is some(chain) {
    chain.size > 0 and tops.has(chain[0]) and is_chain(rules, chain, chain[0], bottom)
  }

  prove every top in tops {
    if outranks(rules, top, bottom) {
      any winner: Name { is_saved(rules, winner, bottom) }
    }
  } by {
    // A chain ends in a rule over its bottom, so the early return below misses none.
    chains.outranked_mods_are_losers(rules, top, bottom)
  }

  // Otherwise, saving a long chain from the bottom up would go through all of it at each rule.
  if rules.count_by(it => it.loser, bottom) == 0 { return none }

  ranking = Ranking(rules, tops)
  var mod = copy try tops.first_where(top => ranking.outranks(top, bottom))
  var chain: List<Name> = [mod]
  while not rules.has((mod, bottom)) {
    invariant chain.size > 0 and tops.has(chain[0]) and chain[chain.size - 1] == mod
    invariant every at in 1..chain.size { is_saved(rules, chain[at - 1], chain[at]) }

    losers = losers_to(rules, mod)
    mod = losers.first_where(loser => ranking.outranks(loser, bottom))
      else panic("the chain goes on")
    chain.push(mod)
  }

  chain + [bottom]
}

// Returns the mods of a chain that leads from a mod back to itself. Unlike a Ranking, this is for
// rules that aren't saved yet, and so may have one. `State.add_rules` says why it's needed.
pub fn find_cycle(rules: Rules) -> List<Name>? {
  claim (result is none) == has_no_cycle(rules)
  claim if result is some(chain) {
    chain.size > 0 and is_chain(rules, chain, chain[0], chain[0])
  }

  // The library's answer isn't proved, so either kind is checked.
  keys = rules.all().keys()
  match graph.dependency_order(keys.map(key => copy key.0), keys) {
    :sorted(mods) => {
      var places = Map<Name, Int>()
      for place, mod in mods { places[mod] = place }
      if keys.any(key => places[key.0] <= places[key.1]) { panic("the order keeps the rules") }
      proof chains.descending_makes_no_cycle(rules, places)
      none
    }
    :cycle(mods) => {
      chain = mods + [mods[0]]
      for at in 1..chain.size {
        if not rules.has((chain[at - 1], chain[at])) { panic("the cycle follows the rules") }
      }

      proof chains.chain_outranks(rules, chain, chain[0], chain[0])
      chain
    }
  }
}

// ## What's proved

pub spec fn Ranking.is_of(self, rules: Rules) -> Bool {
  identical(@rules, rules) and @is_true_of(@rules)
}

// Each mod's set has exactly the mods that it outranks.
pub spec fn Ranking.is_true_of(self, rules: Rules) -> Bool {
  every upper, outranked in @mods {
    @has_numbers(outranked)
      and every lower: Name { @is_in(outranked, lower) == outranks(rules, upper, lower) }
  }
}

pub spec fn Ranking.has(self, mod: Name) -> Bool { @mods.has(mod) }

pub spec fn Ranking.is_over(self, upper: Name, lower: Name) -> Bool {
  @mods.get(upper) is some(outranked) and @is_in(outranked, lower)
}

pub spec fn Ranking.has_added(self, before: Ranking, winner: Name, loser: Name) -> Bool {
  (every mod: Name { @has(mod) == before.has(mod) }) and every upper: Name, lower: Name {
    @is_over(upper, lower)
      == (before.is_over(upper, lower)
        or (before.gains(upper, winner, loser)
          and (lower == loser or before.is_over(loser, lower))))
  }
}

// Whether a rule that puts `winner` over `loser` is news to `mod`.
spec fn Ranking.gains(self, mod: Name, winner: Name, loser: Name) -> Bool {
  (mod == winner or @is_over(mod, winner)) and not @is_over(mod, loser)
}

pub spec fn Ranking.covers(self, mods: [Name]) -> Bool {
  every mod in mods { @has(mod) }
}

pub spec fn Ranking.is_number_of(self, number: Int, mod: Name) -> Bool {
  @mods.position(mod) == number
}

pub spec fn Ranking.numbers_of(self, one: Name, other: Name) -> (Size, Size)? {
  (Size(try @mods.position(one)), Size(try @mods.position(other)))
}

pub spec fn Ranking.is_above(self, upper: Size, lower: Size) -> Bool {
  upper < @mods.size and @mods.value_at(upper).has(lower)
}

pub proof fn Ranking.numbers_agree(
  self,
  rules: Rules,
  high: Size,
  upper: Name,
  low: Size,
  lower: Name,
) {
  require @is_of(rules), @is_number_of(high, upper), @is_number_of(low, lower)
  claim @is_above(high, low) == outranks(rules, upper, lower)
}

spec fn Ranking.is_in(self, numbers: BitSet, mod: Name) -> Bool {
  @mods.position(mod) is some(number) and numbers.has(number)
}

spec fn Ranking.has_numbers(self, numbers: BitSet) -> Bool {
  every number: Int {
    if numbers.has(number) { number < @mods.size }
  }
}

spec fn Ranking.extends(self, before: Ranking) -> Bool {
  before.mods.size <= @mods.size
    and every number in 0..before.mods.size { @mods.key_at(number) == before.mods.key_at(number) }
}
