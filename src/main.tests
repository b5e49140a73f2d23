// These tests run the real main on a simulated network, disk and clock.
import random
import tasks
import server/scenarios { send_sigterm, set_disk_fault, wait, write_bytes }
import ./model { Line, mod_names, pick, random_lines, random_order, record_names }
import ./scenes/packs { expected_scan, upload_conflicts, upload_four_mods }
import ./scenes/server {
  lines_of, receive, send, send_and_wait, upload, with_program, with_server, with_slow_server,
}

with scenarios

test "calls on one connection take turns, and a quick one doesn't wait for a scan" {
  with_server(() => {
    upload_conflicts(100)
    replies = send("ann", "a SCAN\nb SCAN\no ORDER")
    for tag in ["a", "b"] { expect lines_of(tag, replies) == expected_scan(tag, 100) }

    end_of_first = replies.find_bytes("a OK") else panic("the scan ended")
    expect replies[..end_of_first].contains("b RECORD") and replies[..end_of_first].contains("o OK")
  })
}

test "a scan describes the pack as it was when the scan began" {
  with_server(() => {
    upload_conflicts(100)
    replies = send("ann", "a SCAN\nd DROP two\nb SCAN")
    expect (replies.find_bytes("d OK") else panic("dropped"))
      < (replies.find_bytes("a OK") else panic("ended"))
    expect lines_of("a", replies) == expected_scan("a", 100)
    expect lines_of("b", replies) == ["b OK revision=3 records=0"]
  })
}

test "more scans than can run at once all finish" {
  with_server(() => {
    upload_conflicts(100)
    tags = List.filled_by(50, i => "t{i}")
    replies = send("ann", tags.map(tag => "{tag} SCAN two").join("\n"))
    expect replies.lines().sorted().join("\n")
      == tags.map(tag => "{tag} OK revision=2 records=0").sorted().join("\n")
  })
}

test "a canceled scan ends with an error, and the others go on" {
  with_server(() => {
    upload_conflicts(100)
    replies = send("ann", "a SCAN\nb SCAN\nx CANCEL a")
    expect lines_of("a", replies).last() == "a ERR canceled the findings are incomplete"
    expect lines_of("x", replies) == ["x OK revision=2"]
    expect lines_of("b", replies) == expected_scan("b", 100)
    expect send("ann", "x CANCEL b") == "x ERR unknown no call b is running"
  })
}

test "reusing a running call's tag closes the connection" {
  with_server(() => {
    upload_conflicts(100)
    reply = write_bytes("ann", "a SCAN\na DROP one\n", 1s)
    expect reply.bytes().ends_with("\n* BYE the tag a is in use\n") and reply.is_closed()
    expect send("bob", "o ORDER") == "o OK revision=2 order=one,two"
  })
}

// ## One call and another

test "a scan doesn't use what an earlier one learned under another order" {
  with_server(() => {
    for mod in ["a", "b", "c", "d"] { _ = upload("setup", mod, ["ADD gem"]) }
    _ = upload("setup", "cut", ["DELETE gem"])
    _ = upload("setup", "user", ["SET npc loot @gem"])

    expect send("ann", "s SCAN a,user") == "s OK revision=6 records=0"
    expect send("ann", "s SCAN cut,user") == """
      s RECORD npc
      s DANGLING FIELD loot @gem FROM user DELETED BY cut
      s OK revision=6 records=1
      """
    expect send("ann", "s SCAN user") == """
      s RECORD npc
      s DANGLING FIELD loot @gem FROM user UNLOADED a
      s OK revision=6 records=1
      """
  })
}

// The pack at one revision.
data Version {
  mods: Set<Text> = Set(),
  lines: List<Line> = [],
  saved_order: List<Text> = [],
  rules: List<model.Rule> = [],
}

// A query's order is none for the saved one.
type Query =
  | explain(record: Text, order: List<Text>?)
  | scan(List<Text>?)
  | compare(List<Text>?)
  | triage(order: List<Text>?, mod: Text?)
  | pairs(List<Text>?)
  | sort(List<Text>?)

fn spelling(order: List<Text>?) -> Text {
  mods = order else return "*"
  if mods.is_empty() { "-" } else { mods.join(",") }
}

fn Query.request(self) -> Text {
  match self {
    :explain(record, order) => "EXPLAIN {record} {spelling(order)}"
    :scan(order) => "SCAN {spelling(order)}"
    :compare(order) => "COMPARE * {spelling(order)}"
    :triage(order, mod) => "TRIAGE {spelling(order)} {mod else ""}"
    :pairs(order) => "PAIRS {spelling(order)}"
    :sort(order) => "SORT {spelling(order)}"
  }
}

fn Query.answer(self, versions: [Version], revision: Int) -> Text {
  (lines, saved) = (versions[revision].lines, versions[revision].saved_order)
  rules = versions[revision].rules
  match self {
    :explain(record, order) => model.explain(lines, revision, record, order else saved)
    :scan(order) => model.scan(lines, revision, order else saved)
    :compare(order) => model.compare(lines, revision, saved, order else saved)
    :triage(order, mod) => model.triage(lines, rules, revision, order else saved, mod)
    :pairs(order) => model.pairs(lines, rules, revision, order else saved)
    :sort(order) => model.sort(rules, revision, order else saved)
  }
}

// Returns the request, and adds the version that it makes.
fn plan_upload(edit versions: List<Version>, mod: Text, lines: [Line]) -> Text {
  var next = versions[versions.size - 1]
  if next.mods.add(mod) { next.saved_order.push(mod) }
  next.lines.retain(line => line.mod != mod)
  next.lines.extend(lines)
  versions.push(next)
  "w UPLOAD {mod}\n{lines.map(line => line.as_uploaded()).join("\n")}\nEND"
}

fn plan_reorder(edit versions: List<Version>, order: List<Text>) -> Text {
  versions.push(Version { ..versions[versions.size - 1], saved_order: order })
  "w REORDER {spelling(order)}"
}

fn plan_rule(edit rng: random.Rng, edit versions: List<Version>) -> Text {
  var next = versions[versions.size - 1]
  rule = model.random_rule(edit rng, next.rules, mod_names)
  is_saved = next.rules.has(rule)
  if is_saved { next.rules.retain(other => other != rule) } else { next.rules.push(rule) }
  versions.push(next)
  "w {if is_saved { "UNPREFER" } else { "PREFER" }} {rule.winner} {rule.loser}"
}

// These mods are never loaded. They make a scan remember every status, and end a batch at every
// record.
fn plan_unloaded_mods(edit versions: List<Version>) -> List<Text> {
  padding = record_names.map(record => Line {
    mod: "padding",
    verb: "SET",
    record,
    key: "x",
    value: "x".repeat(16 << 10),
  })

  var requests: List<Text> = [plan_upload(edit versions, "padding", padding)]
  for i in 0..5 {
    mod = "unloaded{i}"
    lines = record_names.map(record => Line { mod, verb: "DELETE", record })
    requests.push(plan_upload(edit versions, mod, lines))
  }

  requests
}

test "each answer depends only on its query and its revision, whatever else is asked" (seed: u64) {
  var rng = random.new(seed), versions: List<Version> = [Version {}]
  var setup = plan_unloaded_mods(edit versions)
  for mod in mod_names {
    setup.push(plan_upload(edit versions, mod, random_lines(edit rng, mod)))
  }

  setup.push(plan_reorder(edit versions, mod_names))
  for _ in 0..3 { setup.push(plan_rule(edit rng, edit versions)) }

  // With so few orders, the same query comes back at the same revision and at others.
  orders = List.filled_by(3, _ => random_order(edit rng, mod_names))
  with_server(() => {
    _ = send("setup", setup.join("\n"))
    for _ in 0..6 {
      // Three connections ask at once, and none waits for its answers. The first writes too.
      oldest = versions.size - 1
      queries = List.filled_by(3, _ => List.filled_by(8, _ => random_query(edit rng, orders)))
      var requests =
        queries.map(asked => List.filled_by(asked.size, i => "t{i} {asked[i].request()}"))
      write_at = rng.below(9)
      requests[0].insert(write_at, random_write(edit rng, edit versions, orders))

      replies = tasks.map_index(3, client => send("client-{client}", requests[client].join("\n")))
      for client, asked in queries {
        for i, query in asked {
          answer =
            lines_of("t{i}", replies[client]).map(line => "t{line.trim_prefix("t{i}")}\n").join("")

          // Another connection's call may begin before the write or after it.
          is_after = if client == 0 {
            i >= write_at
          } else {
            answer.contains("revision={oldest + 1}")
          }

          expect answer == query.answer(versions, if is_after { oldest + 1 } else { oldest })
        }
      }
    }
  })
}

fn random_query(edit rng: random.Rng, orders: [List<Text>]) -> Query {
  order = orders.get(rng.below(orders.size + 1)).map(order => copy order)
  match rng.below(8) {
    0 => :explain(pick(edit rng, record_names), order)
    1 => :compare(order)
    2 => :triage(order, none)
    3 => :triage(order, pick(edit rng, mod_names))
    4 => :pairs(order)
    5 => :sort(order)
    else => :scan(order)
  }
}

fn random_write(edit rng: random.Rng, edit versions: List<Version>, orders: [List<Text>]) -> Text {
  if rng.below(3) == 0 { return plan_rule(edit rng, edit versions) }
  if rng.below(3) == 0 {
    return plan_reorder(edit versions, orders[rng.below(orders.size)])
  }

  mod = pick(edit rng, mod_names)
  plan_upload(edit versions, mod, random_lines(edit rng, mod))
}

// ## Failures

// This runs many times, with a crash, a power loss or a bad disk at each write and sync in turn.
test "whatever fails, an upload is saved whole or not at all, and a confirmed one is kept" {
  with_server(() => {
    _ = upload("ann", "base", ["SET axe owner @bob", "SET bow range 1"])
    _ = upload("ann", "patch", ["DELETE bob"])
    reply = simulate(() => upload("ann", "patch", ["SET bow range 2", "DELETE cap"]))

    kept_old = """
      s RECORD axe
      s DANGLING FIELD owner @bob FROM base DELETED BY patch
      s OK revision=2 records=1
      m MOD base records=2 changes=2
      m MOD patch records=1 changes=1
      m OK revision=2 mods=2
      """
    saved_new = """
      s RECORD bow
      s LOST base SET range 1 OVERRIDDEN BY patch
      s OK revision=3 records=1
      m MOD base records=2 changes=2
      m MOD patch records=2 changes=2
      m OK revision=3 mods=2
      """
    found = "{send("bob", "s SCAN")}\n{send("bob", "m MODS")}"
    if reply == "u OK revision=3" {
      expect found == saved_new
    } else if reply.starts_with("u ERR unsaved") {
      expect found == kept_old
    } else {
      expect found == saved_new or found == kept_old
    }
  })
}

// With no allowance, nearly every write leads to a rewrite.
fn main_with_little_disk() -> u8 {
  run(disk_allowance: 0) catch _ { return 1 }
  0
}

test "whatever fails while the data folder is rewritten, each confirmed upload is kept" {
  with_program(main_with_little_disk, () => {
    for mod in ["a", "b"] { _ = upload("ann", mod, ["SET axe damage 0"]) }
    wait(1s)
    replies = simulate(() => ["a", "b"].map(mod => {
      reply = upload(mod, mod, ["SET axe damage 1"])
      wait(1s)
      reply
    }))

    found = send("bob", "e EXPLAIN axe")
    for i, mod in ["a", "b"] {
      is_new = found.contains(" {mod} SET damage 1")
      expect is_new != found.contains(" {mod} SET damage 0")
      if replies[i].starts_with("u OK") { expect is_new }
      if replies[i].starts_with("u ERR unsaved") { expect not is_new }
    }
  })
}

test "whatever fails, rules change all together or not at all, and a confirmed change is kept" {
  (request, changed) = each(
    (
      "PREFER b c,d",
      "r RULE a OVER b\nr RULE a OVER c\nr RULE b OVER c\nr RULE b OVER d\nr OK revision=6 rules=4",
    ),
    ("UNPREFER a b,c", "r OK revision=6 rules=0"),
  )
  with_server(() => {
    for mod in ["a", "b", "c", "d"] { _ = upload("ann", mod, []) }
    _ = send("ann", "p PREFER a b,c")
    reply = simulate(() => send("ann", "p {request}"))

    unchanged = "r RULE a OVER b\nr RULE a OVER c\nr OK revision=5 rules=2"
    found = send("bob", "r RULES")
    if reply == "p OK revision=6" {
      expect found == changed
    } else if reply.starts_with("p ERR unsaved") {
      expect found == unchanged
    } else {
      expect found == changed or found == unchanged
    }
  })
}

test "whatever fails, an ACCEPT is saved whole or not at all, and a confirmed one is kept" {
  with_server(() => {
    upload_four_mods()
    reply = simulate(() => send("ann", "r ACCEPT"))

    rules = "r RULE heavy OVER sharp\nr RULE patch OVER heavy\nr RULE patch OVER sharp"
    (unchanged, changed) = ("r OK revision=4 rules=0", "{rules}\nr OK revision=5 rules=3")
    found = send("bob", "r RULES")
    if reply.contains("RULE") {
      expect "{rules}\nr OK revision=5 added=3".starts_with(reply) and found == changed
    } else if reply.starts_with("r ERR unsaved") {
      expect found == unchanged
    } else {
      expect found == changed or found == unchanged
    }
  })
}

test "whatever became of a write that failed, the next ACCEPT takes the pairs that it left" {
  with_server(() => {
    for mod in ["a", "b"] { _ = upload("ann", mod, ["SET axe damage {mod}"]) }
    _ = simulate(() => send("ann", "r REORDER b,a"))
    expect "{send("bob", "a ACCEPT")}\n{send("bob", "o ORDER")}" is "a RULE a OVER b\na OK revision=4 added=1\no OK revision=4 order=b,a"
      | "a RULE b OVER a\na OK revision=3 added=1\no OK revision=3 order=a,b"
  })
}

// Leaves the scan `a` stuck partway, at revision 3, because its client isn't reading. The client
// reads whenever it writes, so a slow write holds the scan back until that's over.
fn start_unread_scan(connection: Str) {
  upload_conflicts(600)
  set_disk_fault(:slow(1s))
  expect write_bytes(connection, "r REORDER *\na SCAN\n", 100ms).bytes() == ""
  wait(5s)
  set_disk_fault(:ok)
}

test "a client that stops reading its scan doesn't hold up the others, and misses nothing" {
  with_server(() => {
    start_unread_scan("slow")
    expect send("ann", "d DROP two") == "d OK revision=4"
    expect lines_of("a", receive("slow")) == expected_scan("a", 600, revision: 3)
  })
}

test "a scan can be canceled after its findings have begun to arrive" {
  with_server(() => {
    start_unread_scan("ann")
    replies = send("ann", "x CANCEL a")
    expect replies.contains("a RECORD r000")
    expect replies.ends_with("a ERR canceled the findings are incomplete\nx OK revision=3")
  })
}

test "a shutdown lets a running scan finish" {
  with_server(() => {
    start_unread_scan("ann")
    (_, replies) = tasks.all(send_sigterm, () => {
      wait(1s)
      receive("ann")
    })

    expect lines_of("a", replies) == expected_scan("a", 600, revision: 3)
    expect replies.ends_with("\n* BYE the server is shutting down\n")
  })
}

// ## Slow sweeps

// Starts the scan `a`, which takes a quarter of an hour and finds nothing. That's longer than a
// request may take to arrive, and than a connection may be idle.
fn with_silent_scan(scenario: fn()) {
  with_slow_server(1m, () => {
    upload_conflicts(300)
    expect send("ann", "a SCAN two") == ""
    scenario()
  })
}

test "a long, silent scan isn't taken for an idle connection" {
  with_silent_scan(() => {
    expect write_bytes("ann", "", 14m).bytes() == ""
    expect write_bytes("ann", "", 2m).bytes() == "a OK revision=2 records=0\n"
  })
}

test "a long, silent scan doesn't use up the next request's time" {
  (first_piece, rest, answer) = each(
    ("o ORD", "ER", "o OK revision=2 order=one,two"),
    ("u UPLOAD late\nADD axe\n", "END", "u OK revision=3"),
  )
  with_silent_scan(() => {
    wait(11m)
    expect write_bytes("ann", first_piece, 4m).bytes() == ""
    expect send("ann", rest) == answer
    expect write_bytes("ann", "", 6m).bytes() == "a OK revision=2 records=0\n"
  })
}

test "a request that stalls during a scan is still timed out" {
  with_silent_scan(() => {
    wait(6m)
    expect write_bytes("ann", "o ORD", 7m).bytes() == "* BYE timed out\n"
  })
}

// ## Scans that wait

// A scan of this pack takes 15 turns, so 32 at once take five seconds.
fn with_busy_server(scenario: fn()) {
  with_slow_server(10ms, () => {
    lines = List.filled_by(15, i => "SET r{i} text {"x".repeat(16 << 10)}")
    _ = send("setup", "u UPLOAD books\n{lines.join("\n")}\nEND")
    scenario()
  })
}

fn canceled(tag: Str) -> Text { "{tag} ERR canceled the findings are incomplete" }

test "a waiting comparison is canceled at once, and then so are those before it" {
  with_busy_server(() => {
    calls = List.filled_by(40, i => "c{i + 1} COMPARE * *") + ["x40 CANCEL c40"]
    expect send_and_wait("ann", calls, 1s) == "{canceled("c40")}\nx40 OK revision=1\n"

    cancels = List.filled_by(39, i => "x{i + 1} CANCEL c{i + 1}")
    expect send_and_wait("ann", cancels, 2s)
      == List.filled_by(39, i => "{canceled("c{i + 1}")}\nx{i + 1} OK revision=1\n").join("")
    expect send("ann", "m MODS").ends_with("m OK revision=1 mods=1")
  })
}

test "a CANCEL gets past any 200 waiting scans, and other calls keep their order" (seed: u64) {
  var rng = random.new(seed)
  count = if rng.below(4) == 0 { 232 } else { 1 + rng.below(70) }
  kinds = List.filled_by(count, _ => pick(edit rng, ["SCAN", "COMPARE * *", "PAIRS", "TRIAGE"]))
  var targets = List.filled_by(count, i => "s{i}")
  rng.shuffle(edit targets)
  targets.truncate(Size(max(count - rng.below(40), 1)))

  scans = List.filled_by(count, i => "s{i} {kinds[i]}")
  cancels = targets.map(tag => "x CANCEL {tag}")
  with_busy_server(() => {
    at_once = send_and_wait("ann", scans + cancels + ["w REORDER *", "late SCAN"], 1s)
    expect lines_of("x", at_once) == List.filled(targets.size, "x OK revision=1")

    replies = at_once + send_and_wait("ann", [], 10s)
    for i in 0..count {
      [line] = lines_of("s{i}", replies) else panic("s{i} didn't end once")
      expect if targets.has("s{i}") {
        line == canceled("s{i}")
      } else {
        line.starts_with("s{i} OK revision=1 ")
      }
    }

    expect lines_of("late", replies) == ["late OK revision=2 records=0"]
  })
}

test "reusing a waiting scan's tag closes the connection" {
  with_busy_server(() => {
    calls = List.filled_by(40, i => "s{i} SCAN") + ["s39 MODS"]
    expect write_bytes("ann", "{calls.join("\n")}\n", 1s).bytes() == "* BYE the tag s39 is in use\n"
  })
}

test "a CANCEL waits behind a 201st waiting scan, or behind another kind of call" {
  (scans, other) = each((233, ""), (33, "o ORDER"))
  with_busy_server(() => {
    calls = List.filled_by(Size(scans), i => "s{i} SCAN") + [other, "x CANCEL s32"]
    expect send_and_wait("ann", calls, 1s) == ""
    expect send_and_wait("ann", [], 5s).contains("{canceled("s32")}\nx OK revision=1\n")
  })
}
