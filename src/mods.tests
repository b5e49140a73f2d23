import ./fixtures { mod_of }
import ./refusal { Refusal }

fn changes_to_sword(lines: [Text]) -> List<Text> {
  mod = mod_of(lines)
  (mod.patches.get("sword") else return []).changes().map(change => change.spelling())
}

test "an ADD is applied first, wherever it's written" {
  expect changes_to_sword(["SET sword damage 9", "DELETE axe", "ADD sword"])
    == ["ADD", "SET damage 9"]
}

test "a line that's repeated counts once" {
  line = each("ADD sword", "DELETE sword", "SET sword damage 9", "REMOVE sword tags old")
  expect changes_to_sword([line, line]).size == 1
}

test "a field and a list may have the same name" {
  expect changes_to_sword(["SET sword tags a", "APPEND sword tags a", "REMOVE sword tags b"]).size
    == 3
}

test "lines that contradict each other are refused, in either order" {
  (first, second) = each(
    ("SET sword damage 9", "SET sword damage 10"),
    ("APPEND sword tags a", "REMOVE sword tags a"),
    ("ADD sword", "DELETE sword"),
    ("SET sword damage 9", "DELETE sword"),
  )
  expect changes_to_sword([first, second]) fails Refusal { code: :bad, .. }
  expect changes_to_sword([second, first]) fails Refusal { code: :bad, .. }
}
