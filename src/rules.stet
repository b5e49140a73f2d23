// A rule says that one mod, the winner, should win over another, the loser.
import server/store
import ./names { Name }

// A rule is all in its key, which is its winner and then its loser.
pub type Rules = store.Table<(Name, Name), Rule, store.InMemory, RuleIndexes>
pub data Rule {}
pub data RuleIndexes { loser: store.Index<Name> }

pub RuleIndexes is store.Indexes<(Name, Name), Rule> {
  fn add_keys(edit self, key: (Name, Name), _rule: Rule) { @loser.add(key.1) }
}

pub fn losers_to(rules: Rules, winner: Name) -> List<Name> {
  rules.all().under(winner).keys().map(key => key.1)
}
