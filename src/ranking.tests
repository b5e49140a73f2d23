// Each rule is written as "winner>loser".
pub fn rules_of(spellings: [Str]) -> Rules {
  var saved = Rules()
  for spelling in spellings {
    (winner, loser) = spelling.cut('>')
    saved.put((Name(winner), Name(loser else "")), rules.Rule {})
  }

  saved
}

test "a mod outranks what its chains lead down to, even through mods that weren't asked for" {
  ranking = Ranking(rules_of(["a>b", "b>c", "d>c", "ab>d"]), ["c", "a", "d"])
  (upper, lower) = (each("a", "c", "d"), each("a", "ab", "b", "c", "d", "e"))
  expect ranking.outranks(Name(upper), Name(lower)) == ("{upper}>{lower}" is "a>b" | "a>c" | "d>c")
}

test "a chain passes the rules that lead nowhere" {
  saved = rules_of(["a>b", "a>c", "b>x", "c>d", "d>e", "d>z", "e>z"])
  expect find_chain(saved, ["b", "a", "e"], "z")?.join(">") == "a>c>d>z"
  expect find_chain(saved, ["b", "z"], "e") is none
}

test "a cycle is found among other rules, and two chains to one mod aren't taken for one" {
  expect find_cycle(rules_of([])) is none
  expect find_cycle(rules_of(["a>b", "a>c", "b>d", "c>d"])) is none
  expect find_cycle(rules_of(["a>b", "b>c", "b>x", "c>d", "d>b"]))?.join(">") == "b>c>d>b"
}

test "a chain may go through every mod of a full pack" {
  spellings = List.filled_by(3_999, i => "m{i}>m{i + 1}")
  expect find_chain(rules_of(spellings.map(rule => rule[..])), ["m0"], "m3999")?.size == 4_000
}
