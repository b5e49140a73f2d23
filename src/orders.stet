// Loading orders. Later mods load over earlier ones, and a mod that's left out isn't loaded.
import ./names { Name }
import ./records { Step }
import ./refusal { bad, parse_name }

// An order in a request.
pub type Choice = saved | proposed(List<Name>)

pub type Order { positions: Map<Name, Int> }

pub fn Order.new(mods: [Name]) -> Order {
  var positions = Map<Name, Int>()
  for position, mod in mods { positions[mod] = position }
  Order { positions }
}

// Drops the steps of the mods that aren't loaded, and puts the rest in this order. One mod's steps
// stay in the order that they came.
pub fn Order.arrange(self, take steps: List<Step>) -> List<Step> {
  steps.retain(step => @positions.has(step.mod))
  steps.sort_by_int(step => @positions[step.mod])
  steps
}

// An order is mods' names with commas between them, `-` for no mods, or `*` for the saved order.
pub fn parse(word: Str) -> Choice {
  if word == "*" { return :saved }
  if word == "-" { return :proposed([]) }

  var mods = Set<Name>()
  for part in word.split(',') {
    mod = parse_name(part, "a mod")
    if not mods.add(mod) { fail bad("the order has {mod} twice") }
  }

  :proposed(mods.keys())
}

pub fn spelling(order: [Name]) -> Text {
  if order.is_empty() { "-" } else { order.join(",") }
}

expect parse("b,a") == :proposed(["b", "a"])
expect parse(spelling([])) == :proposed([])
expect parse(each("a,b,a", "a,", ",a", "a,*")) fails refusal.Refusal { code: :bad, .. }
