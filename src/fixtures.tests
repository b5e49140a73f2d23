// Mods and packs for the tests that work on a State, with no server.
import ./mods { Mod }
import ./names { Name }
import ./rules
import ./state { State }

pub fn mod_of(lines: [Text]) -> Mod {
  var mod = Mod()
  for line in lines { mod.add_line(line) }
  mod
}

// It has 50,000 rules, which put each of winner0 to winner199 over each of loser0 to loser249. The
// losers are empty, and each winner sets the same two fields to a value of its own.
pub fn pack_with_most_rules() -> State {
  var state = State()
  losers = List.filled_by(250, i => "loser{i}")
  for loser in losers { state.upload(Name(loser), Mod()) }
  for i in 0..200 {
    state.upload(Name("winner{i}"), mod_of(["SET axe damage {i}", "SET bow range {i}"]))
    state.prefer(rules.parse("winner{i}", losers.join(",")))
  }

  state
}
