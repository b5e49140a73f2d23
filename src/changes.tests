import ./refusal { Refusal }

test "each kind of change is read" {
  expect parse("ADD sword") == ("sword", :add)
  expect parse(" delete\tsword ") == ("sword", :delete)
  expect parse("SET sword name  Iron  Sword ") == ("sword", :set("name", :text("Iron  Sword")))
  expect parse("APPEND chest loot @gem") == ("chest", :append("loot", :reference("gem")))
  expect parse(`REMOVE chest loot "@gem"`) == ("chest", :remove("loot", :text("@gem")))
}

test "quotes and escapes don't make a value different" {
  expect parse("SET a b 10") == parse(each(`SET a b "10"`, `SET a b "\u00310"`))
}

test "a # after a value is part of it" {
  expect parse("SET x f 9 # note") == ("x", :set("f", :text("9 # note")))
}

test "a malformed line is refused" {
  line = each("ADD", "ADD a b", "DELETE a b", "MOVE a", "SET a b", "SET a,b c d", "SET a b @")
  expect parse(line) fails Refusal { code: :bad, .. }
  expect parse_value(each(`"open`, `"a" b`, `"\ud800"`, "@a b")) fails Refusal { code: :bad, .. }
}

expect Value.text("-1.5").spelling() == "-1.5"
expect Value.text("Iron Sword").spelling() == `"Iron Sword"`

test "a value is written on one line, and reads back the same" (value: Value) {
  spelling = value.spelling()
  expect not spelling.contains("\n") and not spelling.contains("\r")
  expect parse("SET a b {spelling}") == ("a", :set("b", value))
}
