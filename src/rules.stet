// A rule says that one mod, the winner, should win over another, the loser.
import server/store
import ./names { Name }
import ./refusal { bad, parse_name }

// One mod over another: a rule's winner and its loser, or a lost change's blamed mod and its maker.
pub type ModPair = (Name, Name)

// A rule is all in its key.
pub type Rules = store.Table<ModPair, Rule, store.InMemory, RuleIndexes>
pub data Rule {}
pub data RuleIndexes { loser: store.Index<Name> }

pub RuleIndexes is store.Indexes<ModPair, Rule> {
  fn add_keys(edit self, key: ModPair, _rule: Rule) { @loser.add(key.1) }
}

// The rules that a PREFER or an UNPREFER names, which are one for each loser.
pub type Preference { pub readonly winner: Name, pub readonly losers: List<Name> }
  claim not @losers.has(@winner)

pub fn losers_to(rules: Rules, winner: Name) -> List<Name> {
  claim every loser: Name { result.has(loser) == is_saved(rules, winner, loser) }

  rules.all().under(winner).keys().map(key => key.1)
}

// The losers are names with commas between them.
pub fn parse(winner_word: Str, losers_word: Str) -> Preference {
  winner = parse_name(winner_word, "a mod")
  var losers = Set<Name>()
  for part in losers_word.split(',') {
    loser = parse_name(part, "a mod")
    if loser == winner or not losers.add(loser) { fail bad("{loser} is named twice") }
  }

  Preference { winner, losers: losers.keys() }
}

// ## What's proved

pub spec fn is_saved(rules: Rules, winner: Name, loser: Name) -> Bool {
  rules.row((winner, loser)) is not none
}

pub spec fn Preference.has(self, winner: Name, loser: Name) -> Bool {
  winner == @winner and @losers.has(loser)
}

expect parse("a", "c,b") == Preference { winner: "a", losers: ["c", "b"] }
expect parse("a", each("*", "-", "b,", "b,b", "b,a")) fails refusal.Refusal { code: :bad, .. }
