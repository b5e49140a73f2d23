import random
import ./fixtures { mod_of, pack_with_most_rules }
import ./model { Line, mod_names, random_lines, random_order }
import ./mods { Mod }
import ./reply
import ./rules

fn plan_for(state: State, order: [Text], max_bytes: Size = batch_bytes) -> Plan {
  var search = Search(Frozen.of(copy state), :proposed(order.map(mod => Name(mod))), none)
  while not search.is_done() { search.add(search.find_next(max_bytes)) }
  search.plan()
}

test "the reply matches the model, wherever the batches end" (seed: u64) {
  var rng = random.new(seed), state = State(), pack = List<Line>(), saved = List<model.Rule>()
  for mod in mod_names {
    lines = random_lines(edit rng, mod)
    state.upload(Name(mod), mod_of(lines.map(line => line.as_uploaded())))
    pack += lines
  }

  for _ in 0..4 {
    order = random_order(edit rng, mod_names)
    for max_bytes in [1, Size(rng.below(200)), batch_bytes] {
      expect reply.accepted("t", plan_for(state, order, max_bytes)).text
        == model.accept(pack, saved, state.revision + 1, order)
    }

    rule = model.random_rule(edit rng, saved, mod_names)
    state.prefer(rules.parse(rule.winner, rule.loser))
    saved.push_unique(rule)
  }
}

test "any order can be accepted, and then no pair is open and no mod outranks itself" (seed: u64) {
  var rng = random.new(seed), state = State(), pack = List<Line>(), saved = List<model.Rule>()
  mods = mod_names + List.filled_by(rng.below(6), i => "n{i}")
  for mod in mods { state.upload(Name(mod), Mod()) }

  var revision = mods.size
  for _ in 0..2 * mods.size {
    name = model.pick(edit rng, mods)
    lines = random_lines(edit rng, name)
    if rng.below(2) == 0 {
      state.drop(Name(name))
      saved.retain(rule => rule.winner != name and rule.loser != name)
      revision += 1
    }

    state.upload(Name(name), mod_of(lines.map(line => line.as_uploaded())))
    pack.retain(line => line.mod != name)
    pack += lines
    revision += 1

    order = random_order(edit rng, mods)
    plan = plan_for(state, order)
    plan.apply(edit state)
    revision += 1
    expect reply.accepted("t", plan).text == model.accept(pack, saved, revision, order)

    saved += model.rules_taken(pack, saved, order)
    expect reply.rules("t", state).text == model.list_rules(saved, revision)
    expect model.open_pairs(pack, saved, order) == [] and not model.has_cycle(saved)
  }
}

test "a plan isn't applied to another revision" {
  var state = State()
  state.upload("one", mod_of(["SET axe damage 1"]))
  state.upload("two", mod_of(["SET axe damage 2"]))
  plan = plan_for(state, ["one", "two"])
  state.upload("two", Mod())
  expect plan.apply(edit state) fails Refusal { code: :busy, .. }
}

test "the limit counts the saved rules, and each open pair once" {
  var state = pack_with_most_rules()
  expect plan_for(state, ["winner0"]).rules == []
  expect plan_for(state, ["winner0", "winner1"]) fails Refusal { code: :limit, .. }

  state.unprefer(rules.parse("winner0", "loser0"))
  expect plan_for(state, ["winner0", "winner1"]).rules == [("winner1", "winner0")]
  expect plan_for(state, ["winner0", "winner1", "winner2"]) fails Refusal { code: :limit, .. }
}
