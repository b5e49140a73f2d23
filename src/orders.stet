// Loading orders. Later mods load over earlier ones, and a mod that's left out isn't loaded.
import ./names { Name }
import ./refusal { bad, parse_name }

// An order in a request.
pub type Choice = saved | proposed(List<Name>)

// An order is mods' names with commas between them, `-` for no mods, or `*` for the saved order.
pub fn parse(word: Str) -> Choice {
  if word == "*" { return :saved }
  if word == "-" { return :proposed([]) }

  var mods = Set<Name>()
  for part in word.split(',') {
    mod = parse_name(part, "a mod")
    if not mods.add(mod) { fail bad("the order has {mod} twice") }
  }

  :proposed(mods.keys())
}

pub fn spelling(order: [Name]) -> Text {
  if order.is_empty() { "-" } else { order.join(",") }
}

expect parse("b,a") == :proposed(["b", "a"])
expect parse(spelling([])) == :proposed([])
expect parse(each("a,b,a", "a,", ",a", "a,*")) fails refusal.Refusal { code: :bad, .. }
