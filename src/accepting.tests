import random
import ./model { Line, mod_names, random_lines, random_order }
import ./mods { Mod }
import ./refusal { Refusal }
import ./rules

fn State.upload_lines(edit self, name: Str, lines: [Text]) {
  var mod = Mod()
  for line in lines { mod.add_line(line) }
  @upload(Name(name), mod)
}

test "the open pairs are those that the model's PAIRS lists as OPEN" (seed: u64) {
  var rng = random.new(seed), state = State(), pack = List<Line>(), saved = List<model.Rule>()
  for mod in mod_names {
    lines = random_lines(edit rng, mod)
    state.upload_lines(mod, lines.map(line => line.as_uploaded()))
    pack += lines
  }

  for _ in 0..4 {
    order = random_order(edit rng, mod_names)
    found = open_pairs(state, order.map(mod => Name(mod)))
    expect found.map(((winner, loser)) => model.Rule { winner, loser })
      == model.open_pairs(pack, saved, order)

    rule = model.random_rule(edit rng, saved, mod_names)
    state.prefer(rules.parse(rule.winner, rule.loser))
    saved.push_unique(rule)
  }
}

test "the limit counts the saved rules, and each open pair once" {
  var state = State()
  losers = List.filled_by(250, i => "loser{i}")
  for loser in losers { state.upload_lines(loser, []) }
  for i in 0..200 {
    state.upload_lines("winner{i}", ["SET axe damage {i}", "SET bow range {i}"])
    state.prefer(rules.parse("winner{i}", losers.join(",")))
  }

  expect open_pairs(state, ["winner0"]) == []
  expect open_pairs(state, ["winner0", "winner1"]) fails Refusal { code: :limit, .. }

  state.unprefer(rules.parse("winner0", "loser0"))
  expect open_pairs(state, ["winner0", "winner1"]) == [("winner1", "winner0")]
  expect open_pairs(state, ["winner0", "winner1", "winner2"]) fails Refusal { code: :limit, .. }
}
