// Each line is a mod's name and a line of its upload, as in "sharp SET sword damage 9".
pub fn history_of(lines: [Str]) -> List<Step> {
  lines.map(line => {
    (mod, rest) = line.cut(' ')
    Step { mod: Name(mod), change: changes.parse(rest else "").1 }
  })
}

fn winners(lines: [Str]) -> List<Text> {
  resolve(history_of(lines)).winners.values().map(step => "{step.mod} {step.change.spelling()}")
}

test "each field goes to the last mod that sets it" {
  expect winners(["a SET r damage 9", "a SET r weight 3", "b SET r damage 12"])
    == ["b SET damage 12", "a SET weight 3"]
}

test "list edits are merged item by item" {
  expect winners(["a APPEND r tags x", "b APPEND r tags y", "c REMOVE r tags x"])
    == ["c REMOVE tags x", "b APPEND tags y"]
}

test "a change doesn't bring a deleted record back" {
  record = resolve(history_of(["a SET r damage 9", "b DELETE r", "c SET r damage 12"]))
  expect record == Record { status: :deleted("b") }
}

test "an ADD starts the record afresh" {
  lines = ["a SET r damage 9", each("b DELETE r", "b ADD r"), "c ADD r", "c SET r weight 3"]
  expect resolve(history_of(lines)).status == :added("c")
  expect winners(lines) == ["c SET weight 3"]
}
