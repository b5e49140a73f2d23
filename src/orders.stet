// Loading orders. Later mods load over earlier ones, and a mod that's left out isn't loaded.
import ./names { Name }
import ./refusal { bad, parse_name }

// An order in a request.
pub type Choice = saved | proposed(List<Name>)

pub type Order { positions: Map<Name, Int> }
  claim every at, entry in @positions.entry_list() { entry.value == at }

pub fn Order.new(mods: [Name]) -> Order {
  claim result.is_for(mods)

  var positions = Map<Name, Int>()
  for mod in mods { _ = positions.get_or_insert(mod, positions.size) }

  Order { positions }
}

// Both mods have to be loaded.
pub fn Order.loads_after(self, mod: Name, other: Name) -> Bool {
  @positions[mod] > @positions[other]
}

// Each row is a mod and something of its own. This drops the mods that aren't loaded, and puts the
// rest in this order.
pub fn Order.arrange<T: Copy + Owned>(self, take rows: List<(Name, T)>) -> List<(Name, T)> {
  proved require has_no_repeats(mods_in(rows))
  claim mods_in(result) == @mods().filter(mod => mods_in(old rows).has(mod))
  claim every row in result {
    any given in old rows { identical(row, given) }
  }

  spec all = mods_in(rows)
  rows.retain(row => @positions.has(row.0))
  prove has_no_repeats(mods_in(rows))
  prove every mod: Name {
    mods_in(rows).has(mod) == (all.has(mod) and @mods().has(mod))
  }

  rows.sort_by_int(row => @positions[row.0])
  prove has_no_repeats(mods_in(rows))
  prove every mod: Name {
    mods_in(rows).has(mod) == (all.has(mod) and @mods().has(mod))
  }

  proof same_members_sorted(
    mods_in(rows),
    @mods().filter(mod => all.has(mod)),
    (a, b) => @position(a) < @position(b),
  )
  rows
}

// An order is mods' names with commas between them, `-` for no mods, or `*` for the saved order.
pub fn parse(word: Str) -> Choice {
  claim if succeeds and result is :proposed(mods) { has_no_repeats(mods) }

  if word == "*" { return :saved }
  if word == "-" { return :proposed([]) }

  var mods = Set<Name>()
  for part in word.split(',') {
    mod = parse_name(part, "a mod")
    if not mods.add(mod) { fail bad("the order has {mod} twice") }
  }

  :proposed(mods.keys())
}

pub fn spelling(order: [Name]) -> Text {
  if order.is_empty() { "-" } else { order.join(",") }
}

// ## What's proved

// The loaded mods, from first to last.
pub spec fn Order.mods(self) -> [Name] {
  claim has_no_repeats(result)

  @positions.keys()
}

// `parse` refuses an order that has a mod twice, and the pack's rules refuse to save one.
pub spec fn Order.is_for(self, mods: [Name]) -> Bool {
  if has_no_repeats(mods) { @mods() == mods }
}

spec fn Order.position(self, mod: Name) -> Int { @positions.get(mod) else -1 }

pub spec fn has_no_repeats<T: Exact>(items: [T]) -> Bool {
  every second in 0..items.size {
    every first in 0..second { not identical(items[first], items[second]) }
  }
}

pub spec fn mods_in<T: Exact>(rows: [(Name, T)]) -> [Name] { rows.map(row => row.0) }

expect parse("b,a") == :proposed(["b", "a"])
expect parse(spelling([])) == :proposed([])
expect parse(each("a,b,a", "a,", ",a", "a,*")) fails refusal.Refusal { code: :bad, .. }
