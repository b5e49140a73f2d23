// A call's answer doesn't depend on what other calls ask.
import random
import tasks
import server/scenarios
import ../model { Line, mod_names, pick, random_lines, random_order, record_names }
import ./server { lines_of, send, upload, with_server }

with scenarios

test "a scan doesn't use what an earlier one learned under another order" {
  with_server(() => {
    for mod in ["a", "b", "c", "d"] { _ = upload("setup", mod, ["ADD gem"]) }
    _ = upload("setup", "cut", ["DELETE gem"])
    _ = upload("setup", "user", ["SET npc loot @gem"])

    expect send("ann", "s SCAN a,user") == "s OK revision=6 records=0"
    expect send("ann", "s SCAN cut,user") == """
      s RECORD npc
      s DANGLING FIELD loot @gem FROM user DELETED BY cut
      s OK revision=6 records=1
      """
    expect send("ann", "s SCAN user") == """
      s RECORD npc
      s DANGLING FIELD loot @gem FROM user UNLOADED a
      s OK revision=6 records=1
      """
  })
}

// The pack at one revision.
data Version {
  mods: Set<Text> = Set(),
  lines: List<Line> = [],
  saved_order: List<Text> = [],
  rules: List<model.Rule> = [],
}

// A query's order is none for the saved one.
type Query =
  | explain(record: Text, order: List<Text>?)
  | scan(List<Text>?)
  | compare(List<Text>?)
  | triage(order: List<Text>?, mod: Text?)
  | pairs(List<Text>?)
  | sort(List<Text>?)

fn spelling(order: List<Text>?) -> Text {
  mods = order else return "*"
  if mods.is_empty() { "-" } else { mods.join(",") }
}

fn Query.request(self) -> Text {
  match self {
    :explain(record, order) => "EXPLAIN {record} {spelling(order)}"
    :scan(order) => "SCAN {spelling(order)}"
    :compare(order) => "COMPARE * {spelling(order)}"
    :triage(order, mod) => "TRIAGE {spelling(order)} {mod else ""}"
    :pairs(order) => "PAIRS {spelling(order)}"
    :sort(order) => "SORT {spelling(order)}"
  }
}

fn Query.answer(self, versions: [Version], revision: Int) -> Text {
  (lines, saved) = (versions[revision].lines, versions[revision].saved_order)
  rules = versions[revision].rules
  match self {
    :explain(record, order) => model.explain(lines, revision, record, order else saved)
    :scan(order) => model.scan(lines, revision, order else saved)
    :compare(order) => model.compare(lines, revision, saved, order else saved)
    :triage(order, mod) => model.triage(lines, rules, revision, order else saved, mod)
    :pairs(order) => model.pairs(lines, rules, revision, order else saved)
    :sort(order) => model.sort(rules, revision, order else saved)
  }
}

// Returns the request, and adds the version that it makes.
fn plan_upload(edit versions: List<Version>, mod: Text, lines: [Line]) -> Text {
  var next = versions[versions.size - 1]
  if next.mods.add(mod) { next.saved_order.push(mod) }
  next.lines.retain(line => line.mod != mod)
  next.lines.extend(lines)
  versions.push(next)
  "w UPLOAD {mod}\n{lines.map(line => line.as_uploaded()).join("\n")}\nEND"
}

fn plan_reorder(edit versions: List<Version>, order: List<Text>) -> Text {
  versions.push(Version { ..versions[versions.size - 1], saved_order: order })
  "w REORDER {spelling(order)}"
}

fn plan_rule(edit rng: random.Rng, edit versions: List<Version>) -> Text {
  var next = versions[versions.size - 1]
  rule = model.random_rule(edit rng, next.rules, mod_names)
  is_saved = next.rules.has(rule)
  if is_saved { next.rules.retain(other => other != rule) } else { next.rules.push(rule) }
  versions.push(next)
  "w {if is_saved { "UNPREFER" } else { "PREFER" }} {rule.winner} {rule.loser}"
}

// These mods are never loaded. They make a scan remember whether each record is there, and end a
// batch at every record.
fn plan_unloaded_mods(edit versions: List<Version>) -> List<Text> {
  padding = record_names.map(record => Line {
    mod: "padding",
    verb: "SET",
    record,
    key: "x",
    value: "x".repeat(16 << 10),
  })

  var requests: List<Text> = [plan_upload(edit versions, "padding", padding)]
  for i in 0..5 {
    mod = "unloaded{i}"
    lines = record_names.map(record => Line { mod, verb: "DELETE", record })
    requests.push(plan_upload(edit versions, mod, lines))
  }

  requests
}

test "each answer depends only on its query and its revision, whatever else is asked" (seed: u64) {
  var rng = random.new(seed), versions: List<Version> = [Version {}]
  var setup = plan_unloaded_mods(edit versions)
  for mod in mod_names {
    setup.push(plan_upload(edit versions, mod, random_lines(edit rng, mod)))
  }

  setup.push(plan_reorder(edit versions, mod_names))
  for _ in 0..3 { setup.push(plan_rule(edit rng, edit versions)) }

  // With so few orders, the same query comes back at the same revision and at others.
  orders = List.filled_by(3, _ => random_order(edit rng, mod_names))
  with_server(() => {
    _ = send("setup", setup.join("\n"))
    for _ in 0..6 {
      // Three connections ask at once, and none waits for its answers. The first writes too.
      oldest = versions.size - 1
      queries = List.filled_by(3, _ => List.filled_by(8, _ => random_query(edit rng, orders)))
      var requests =
        queries.map(asked => List.filled_by(asked.size, i => "t{i} {asked[i].request()}"))
      write_at = rng.below(9)
      requests[0].insert(write_at, random_write(edit rng, edit versions, orders))

      replies = tasks.map_index(3, client => send("client-{client}", requests[client].join("\n")))
      for client, asked in queries {
        for i, query in asked {
          answer =
            lines_of("t{i}", replies[client]).map(line => "t{line.trim_prefix("t{i}")}\n").join("")

          // Another connection's call may begin before the write or after it.
          is_after = if client == 0 {
            i >= write_at
          } else {
            answer.contains("revision={oldest + 1}")
          }

          expect answer == query.answer(versions, if is_after { oldest + 1 } else { oldest })
        }
      }
    }
  })
}

fn random_query(edit rng: random.Rng, orders: [List<Text>]) -> Query {
  order = orders.get(rng.below(orders.size + 1)).map(order => copy order)
  match rng.below(8) {
    0 => :explain(pick(edit rng, record_names), order)
    1 => :compare(order)
    2 => :triage(order, none)
    3 => :triage(order, pick(edit rng, mod_names))
    4 => :pairs(order)
    5 => :sort(order)
    else => :scan(order)
  }
}

fn random_write(edit rng: random.Rng, edit versions: List<Version>, orders: [List<Text>]) -> Text {
  if rng.below(3) == 0 { return plan_rule(edit rng, edit versions) }
  if rng.below(3) == 0 {
    return plan_reorder(edit versions, orders[rng.below(orders.size)])
  }

  mod = pick(edit rng, mod_names)
  plan_upload(edit versions, mod, random_lines(edit rng, mod))
}
