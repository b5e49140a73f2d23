import ./fixtures { mod_of, pack_with_most_rules }

test "a record's quota covers all mods, and a replaced mod gives its share back" {
  half = mod_of(["SET a b {"x".repeat(max_record_bytes / 2 - 8)}"])
  var state = State()
  for name in ["one", "two", "two"] { state.upload(Name(name), half) }

  var draft = copy state
  expect draft.upload("three", mod_of(["ADD a"])) fails Refusal { code: :limit, .. }

  state.upload("one", Mod())
  state.upload("two", Mod())
  expect state.records.size() == 0 and state.patches.size() == 0
}

test "a full pack's mods can still be replaced" {
  var state = State()
  for i in 0..max_mods { state.upload(Name("mod{i}"), Mod()) }
  state.upload("mod0", mod_of(["ADD a"]))
  expect state.upload("another", Mod()) fails Refusal { code: :limit, .. }
}

test "the rules refuse a saved order with an unknown or a repeated mod" {
  var before = State()
  before.upload("a", Mod())

  var after = copy before, tx = saved_state.fake_tx("", Moment.epoch())
  after.saved_order.push(each("a", "b"))
  saved_state.run_rules(before, after, edit tx)
  expect tx.broken_rule is not none
}

test "a pack may have 50,000 rules, and a cycle is refused before the limit is" {
  var state = pack_with_most_rules()
  state.prefer(rules.parse("winner0", "loser0"))
  expect state.saved_rules.size() == 50_000
  expect state.prefer(rules.parse("loser0", "loser1,winner0")) fails Refusal { code: :cycle, .. }
  expect state.prefer(rules.parse("loser0", "loser1")) fails Refusal { code: :limit, .. }
}
