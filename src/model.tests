// A model of the queries, and random packs to try it on. It works on the words of the
// uploads, and calls none of the server's code.
import random

// With so few of each, mods often collide. A field and a list share each key's name.
pub const mod_names: List<Text> = ["m", "m.1", "m2", "Z"]
pub const record_names: List<Text> = ["r", "r.1", "s"]
const key_names: List<Text> = ["x", "y"]
const values: List<Text> = ["1", "@r", "@s"]

// ## Records

pub data Line { mod: Text, verb: Text, record: Text, key: Text = "", value: Text = "" }

pub fn Line.as_uploaded(self) -> Text { "{@verb} {@record} {@key} {@value}" }

fn Line.words(self) -> Text { "{@verb} {@key} {@value}".trim_end() }

fn Line.competes_with(self, other: Line) -> Bool {
  if @verb == "SET" or other.verb == "SET" { return @verb == other.verb and @key == other.key }
  @key == other.key and @value == other.value
}

// A record after loading: the line that last added or deleted it, and those that still apply.
data Loaded { whole: Line? = none, parts: List<Line> = [] }

fn Loaded.verb(self) -> Text { @whole?.verb else "" }

fn lines_about(record: Str, pack: [Line], order: [Text]) -> List<Line> {
  order.flat_map(mod => pack.filter(line => line.mod == mod and line.record == record))
}

fn load(record: Str, pack: [Line], order: [Text]) -> Loaded {
  var loaded = Loaded {}
  for line in lines_about(record, pack, order) {
    if line.key == "" {
      loaded = Loaded { whole: line }
    } else if loaded.verb() != "DELETE" {
      loaded.parts.retain(earlier => not earlier.competes_with(line))
      loaded.parts.push(line)
    }
  }

  loaded
}

fn Loaded.status(self) -> Text {
  whole = @whole else return "ORIGINAL"
  if whole.verb == "ADD" { "ADDED BY {whole.mod}" } else { "DELETED BY {whole.mod}" }
}

fn Line.as_final(self) -> Text {
  match @verb {
    "SET" => "FIELD {@key} {@value} FROM {@mod}"
    "APPEND" => "ITEM {@key} {@value} FROM {@mod}"
    else => "REMOVED {@key} {@value} BY {@mod}"
  }
}

fn Loaded.verdict(self, line: Line) -> Text {
  change = "{line.mod} {line.words()}"
  rival = @parts.first_where(part => part.competes_with(line))
  is_kept = line.verb == @verb()
    or rival?.words() == line.words()
    or (line.verb == "REMOVE" and rival is none)
  if is_kept { return "KEPT {change}" }

  winner = if rival is some(part) { copy part } else { @whole else panic("something undid it") }
  cause = if winner.verb == "DELETE" {
    "DELETED"
  } else if winner.verb == "ADD" and line.verb != "DELETE" {
    "REPLACED"
  } else {
    "OVERRIDDEN"
  }

  "LOST {change} {cause} BY {winner.mod}"
}

// Returns the mod to name if the record is missing.
fn missing_from(record: Str, pack: [Line], order: [Text]) -> Text? {
  whole = pack.filter(line => line.record == record and line.key == "")
  if whole.any(line => order.has(line.mod)) { return none }
  whole.filter(line => line.verb == "ADD").map(line => line.mod).sorted().first()
}

fn explanation(record: Str, pack: [Line], order: [Text]) -> List<Text> {
  loaded = load(record, pack, order)
  var orphaned = List<Text>(), dangling = List<Text>()
  for part in loaded.parts {
    if part.verb == "REMOVE" { continue }
    if missing_from(record, pack, order) is some(mod) {
      orphaned.push("ORPHANED {part.as_final()} UNLOADED {mod}")
    }

    target = part.value.strip_prefix("@") else continue
    if load(target, pack, order).whole is some(whole) and whole.verb == "DELETE" {
      dangling.push("DANGLING {part.as_final()} DELETED BY {whole.mod}")
    }

    if missing_from(target, pack, order) is some(mod) {
      dangling.push("DANGLING {part.as_final()} UNLOADED {mod}")
    }
  }

  var lines: List<Text> = ["RECORD {record}", loaded.status()]
  lines += loaded.parts.map(part => part.as_final()).sorted()
  lines += lines_about(record, pack, order).map(line => loaded.verdict(line))
  lines + orphaned.sorted() + dangling.sorted()
}

fn problems(record: Str, pack: [Line], order: [Text]) -> List<Text> {
  explanation(record, pack, order)
    .filter(line => line.cut(' ').0 is "LOST" | "ORPHANED" | "DANGLING")
}

// Returns what one side has that the other doesn't.
fn Loaded.beyond(self, other: Loaded, side: Str) -> List<Text> {
  parts = @parts.filter(part => {
    rival = other.parts.first_where(theirs => theirs.competes_with(part))
    is_absent_anyway = part.verb == "REMOVE" and rival is none and other.verb() != ""
    rival?.words() != part.words() and not is_absent_anyway
  })

  var lines = parts.map(part => "{side} {part.as_final()}").sorted()
  if @verb() != other.verb() { lines.insert(0, "{side} {@status()}") }
  lines
}

fn differences(record: Str, pack: [Line], first_order: [Text], second_order: [Text]) -> List<Text> {
  (first, second) = (load(record, pack, first_order), load(record, pack, second_order))
  first.beyond(second, "FIRST") + second.beyond(first, "SECOND")
}

// ## Rules

pub data Rule { winner: Text, loser: Text }

pub fn outranks(rules: [Rule], upper: Str, lower: Str) -> Bool {
  rules.any(
    rule => rule.winner == upper and (rule.loser == lower or outranks(rules, rule.loser, lower))
  )
}

// A rule that leads to no other is on no cycle, so a cycle is what's left once those are taken
// away.
pub fn has_cycle(rules: [Rule]) -> Bool {
  left = rules.filter(rule => rules.any(next => next.winner == rule.loser))
  if left.size == rules.size { not rules.is_empty() } else { has_cycle(left) }
}

// The mods that a scan's line names. A LOST line has its maker, and then the one that's blamed.
fn mods_named(line: Str) -> List<Text> {
  words = line.words().list()
  var mods = List<Text>()
  for at, word in words {
    if word is "LOST" | "FROM" | "BY" | "UNLOADED" { mods.push(words[at + 1]) }
  }

  mods
}

fn is_accepted(rules: [Rule], line: Str) -> Bool {
  line.starts_with("LOST ") and outranks(rules, mods_named(line)[1], mods_named(line)[0])
}

// A rule for each line of PAIRS that ends in OPEN, in byte order.
pub fn open_pairs(pack: [Line], rules: [Rule], order: [Text]) -> List<Rule> {
  listed = pairs(pack, rules, 0, order)
  listed.lines().filter(line => line.ends_with(" OPEN")).sorted().map(line => {
    words = line.words().list()
    Rule { winner: words[2], loser: words[4] }
  })
}

// The rules that an ACCEPT adds, in the order that it takes them.
pub fn rules_taken(pack: [Line], rules: [Rule], order: [Text]) -> List<Rule> {
  open = open_pairs(pack, rules, order)
  first = open.filter(pair => order[..order.find(pair.winner) else 0].has(pair.loser))
  var taken = List<Rule>()
  for pair in first + open.filter(pair => not first.has(pair)) {
    if not outranks(rules + taken, pair.loser, pair.winner) { taken.push(pair) }
  }

  taken
}

// ## Whole replies, with the tag `t`

pub fn explain(pack: [Line], revision: Int, record: Str, order: [Text]) -> Text {
  tagged(explanation(record, pack, order), "OK revision={revision}")
}

pub fn scan(pack: [Line], revision: Int, order: [Text]) -> Text {
  sweep(revision, record => problems(record, pack, order))
}

pub fn compare(pack: [Line], revision: Int, first: [Text], second: [Text]) -> Text {
  sweep(revision, record => differences(record, pack, first, second))
}

pub fn list_rules(rules: [Rule], revision: Int) -> Text {
  lines = rules.map(rule => "RULE {rule.winner} OVER {rule.loser}").sorted()
  tagged(lines, "OK revision={revision} rules={rules.size}")
}

// `revision` is the one that the ACCEPT makes.
pub fn accept(pack: [Line], rules: [Rule], revision: Int, order: [Text]) -> Text {
  taken = rules_taken(pack, rules, order)
  lines = open_pairs(pack, rules, order).map(
    pair => "{if taken.has(pair) { "RULE" } else { "SKIPPED" }} {pair.winner} OVER {pair.loser}"
  )
  tagged(lines.sorted(), "OK revision={revision} added={taken.size}")
}

pub fn triage(pack: [Line], rules: [Rule], revision: Int, order: [Text], mod: Text?) -> Text {
  accepted = record_names
    .flat_map(record => considered(record, pack, order, mod))
    .count(line => is_accepted(rules, line))
  left = sweep(
    revision,
    record => considered(record, pack, order, mod).filter(line => not is_accepted(rules, line)),
  )
  "{left.trim_end()} accepted={accepted}\n"
}

fn considered(record: Str, pack: [Line], order: [Text], mod: Text?) -> List<Text> {
  lines = problems(record, pack, order)
  name = mod else return lines
  lines.filter(line => mods_named(line).has(name))
}

pub fn pairs(pack: [Line], rules: [Rule], revision: Int, order: [Text]) -> Text {
  lost = record_names.map(
    record => problems(record, pack, order)
      .filter(line => line.starts_with("LOST "))
      .map(line => mods_named(line))
  )
  var found = List<(Int, Text)>()
  for blamed in order {
    for maker in order {
      counts = lost.map(in_record => in_record.count(mods => mods == [maker, blamed]))
      (changes, records) = (counts.sum(), counts.count(count => count > 0))
      if changes == 0 { continue }
      state = if outranks(rules, blamed, maker) {
        "ACCEPTED"
      } else if outranks(rules, maker, blamed) {
        "AGAINST"
      } else {
        "OPEN"
      }

      found.push(
        (-changes, "PAIR {blamed} OVER {maker} changes={changes} records={records} {state}")
      )
    }
  }

  tagged(found.sorted().map(pair => pair.1), "OK revision={revision} pairs={found.size}")
}

pub fn sort(rules: [Rule], revision: Int, order: [Text]) -> Text {
  var placed = List<Text>(), lines = List<Text>()
  for _ in order {
    unplaced = order.filter(mod => not placed.has(mod))
    placed.push(unplaced.filter(mod => not unplaced.any(other => outranks(rules, mod, other)))[0])
  }

  for mod in placed {
    was_at = order.find(mod) else panic("it came from the order")
    if order[was_at..].any(other => outranks(rules, mod, other)) {
      outranked = placed.filter(other => outranks(rules, mod, other))
      lines.push("MOVED {mod} AFTER {outranked[outranked.size - 1]}")
    }
  }

  spelling = if placed.is_empty() { "-" } else { placed.join(",") }
  tagged(lines, "OK revision={revision} order={spelling}")
}

fn sweep(revision: Int, findings_for: fn(Str) -> List<Text>) -> Text {
  var lines = List<Text>(), count = 0
  for record in record_names {
    found = findings_for(record)
    if found.is_empty() { continue }
    lines.push("RECORD {record}")
    lines += found
    count += 1
  }

  tagged(lines, "OK revision={revision} records={count}")
}

fn tagged(lines: [Text], last: Str) -> Text {
  lines.map(line => "t {line}\n").join("") + "t {last}\n"
}

// ## Random packs

pub fn pick(edit rng: random.Rng, choices: [Text]) -> Text { choices[rng.below(choices.size)] }

pub fn random_lines(edit rng: random.Rng, mod: Str) -> List<Line> {
  var lines = List<Line>()
  for record in record_names {
    verb = pick(edit rng, ["ADD", "DELETE", "", "", ""])
    if verb != "" { lines.push(Line { mod, verb, record }) }
    if verb == "DELETE" { continue }

    for _ in 0..rng.below(4) {
      line = Line {
        mod,
        verb: pick(edit rng, ["SET", "APPEND", "REMOVE"]),
        record,
        key: pick(edit rng, key_names),
        value: pick(edit rng, values),
      }

      if not lines.any(other => other.record == record and other.competes_with(line)) {
        lines.push(line)
      }
    }
  }

  lines
}

// Returns a rule that makes no cycle with the saved ones. It needs two mods or more.
pub fn random_rule(edit rng: random.Rng, saved: [Rule], mods: [Text]) -> Rule {
  one = pick(edit rng, mods)
  other = pick(edit rng, mods.filter(mod => mod != one))
  if outranks(saved, one, other) {
    Rule { winner: one, loser: other }
  } else {
    Rule { winner: other, loser: one }
  }
}

pub fn random_order(edit rng: random.Rng, mods: [Text]) -> List<Text> {
  var order = copy mods
  rng.shuffle(edit order)
  while rng.below(5) < 2 { _ = order.pop() }
  order
}
