// Checks that the built server goes on answering when its memory is short, which it never is in a
// simulation.
import exec
import io
import random
import tasks
import ./built { Client, long_name, start_server, upload_request }

const no_room = "u ERR unsaved the server doesn't have the memory for this mod"
const no_memory = "ERR busy the server doesn't have the memory for this call"

fn small_changes(mod: Str) -> List<Text> {
  List.filled_by(100_000, i => "SET weapons/{mod}/{i.zero_pad(28)} damage 12")
}

// Uploads smaller and smaller mods until there's no room.
fn fill_pack() {
  var client = Client(), mod = 0
  for count in [4_000, 400, 40] {
    loop {
      mod += 1
      lines = List.filled_by(count, i => "SET book{mod}_{i} text {"x".repeat(900)}")
      (_, last) = client.try_call(upload_request("filler{mod}", lines))
      if last == no_room { break }
      if not last.starts_with("u OK ") { panic("filler{mod} got {last}") }
    }
  }
}

data Order { revision: Int, mods: List<Text> }

fn show_order() -> Order {
  var client = Client()
  (_, last) = client.try_call("o ORDER")
  [_, "OK", revision, order] = last.words().list() else panic("ORDER got {last}")
  Order {
    revision: revision.trim_prefix("revision=").to_int() else panic("ORDER got {last}"),
    mods: order.trim_prefix("order=").split(',').map(mod => copy mod),
  }
}

fn check_writes_to_full_pack() {
  var client = Client()
  client.upload("one", small_changes("one"), "u OK revision=1")
  client.upload("two", small_changes("two"), "u OK revision=2")
  fill_pack()

  before = show_order().revision
  client.call("d DROP one", 0, "d OK revision={before + 1}")
  client.upload("two", ["ADD axe"], "u OK revision={before + 2}")

  fill_pack()
  client.upload("large", List.filled_by(100_000, i => "SET {long_name(i)} damage 12"), no_room)
}

// Long names make a mod the costliest to remove.
fn check_dropping_long_names() {
  var client = Client()
  client.upload(long_name(1), List.filled_by(50_000, i => "ADD {long_name(i)}"), "u OK revision=1")
  fill_pack()
  client.call("d DROP {long_name(1)}", 0, "d OK revision={show_order().revision + 1}")
}

// Each of these calls fits by itself, and a few of them don't fit together.
fn check_large_calls_at_once() {
  var client = Client()
  items = 40_000
  client.upload(
    long_name(1),
    List.filled_by(items, i => "APPEND loot x{i} @gem"),
    "u OK revision=1",
  )
  client.upload(long_name(2), ["DELETE gem"], "u OK revision=2")

  _ = tasks.map_index(24, i => {
    var other = Client()
    match i % 3 {
      0 => other.call("e EXPLAIN loot", 2 + 3 * items, "e OK revision=2")
      1 => other.call("s SCAN", 1 + items, "s OK revision=2 records=1")
      else => other.call("c COMPARE * -", 4 + items, "c OK revision=2 records=2")
    }
  })

  client.upload("many", small_changes("many"), "u OK revision=3")
}

// This restarts on what that left, with less memory than any upload would have left free.
fn check_calls_that_cannot_fit() {
  var client = Client()
  client.call("e EXPLAIN loot", 0, "e {no_memory}")
  client.call("s SCAN", 0, "s {no_memory}")
  client.call("d DROP many", 0, "d ERR unsaved the write couldn't be saved, so nothing has changed")
  client.call("d DROP {long_name(2)}", 0, "d OK revision=4")
}

// These are the longest replies for a record's size, since each line is orphaned and dangles too.
fn check_missing_records_at_once() {
  var client = Client()
  (items, user, tag) = (30_000, long_name(1), long_name(0))
  client.upload(user, List.filled_by(items, i => "SET r {i.hex(4)} @g"), "u OK revision=1")
  client.upload(long_name(2), ["ADD r", "ADD g"], "u OK revision=2")

  _ = tasks.map_index(12, i => {
    var other = Client()
    if i % 2 == 0 {
      other.call("{tag} EXPLAIN r {user}", 2 + 4 * items, "{tag} OK revision=2")
    } else {
      other.call("{tag} SCAN {user}", 1 + 2 * items, "{tag} OK revision=2 records=1")
    }
  })
}

// Each of these calls has 95,000 pairs to keep, and they don't all fit at once.
fn check_pairs_at_once() {
  var client = Client()
  mods = List.filled_by(1_000, long_name)
  for i, mod in mods {
    lines = List.filled_by(min(100, mods.size - i), record => "SET r{record} x {i}")
    client.upload(mod, lines, "u OK revision={i + 1}")
  }

  ok = "OK revision=1000 pairs=94950"
  client.call("p PAIRS", 94_950, "p {ok}")
  _ = tasks.map_index(3, _ => {
    var other = Client()
    for i in 0..32 { other.socket.add("p{i} PAIRS\n") }
    for _ in 0..32 {
      (_, last) = other.read_reply()
      if not last.ends_with(ok) and not last.ends_with(no_memory) { panic("PAIRS got {last}") }
    }
  })
}

// This restarts on those mods. The first has a rule over each of the others.
fn check_rules_in_full_pack() {
  var client = Client()
  mods = List.filled_by(1_000, long_name)
  client.call("p PREFER {mods[0]} {mods[1..].join(",")}", 0, "p OK revision=1001")
  fill_pack()

  before = show_order().revision
  losers = mods[2..].join(",")
  cycle = "p ERR cycle the saved rules put {mods[0]} OVER {mods[1]}"
  unsaved = "p ERR unsaved the server doesn't have the memory for these rules"
  client.call("p PREFER {mods[1]} {losers},{mods[0]}", 0, cycle)
  client.call("p PREFER {mods[1]} {losers}", 0, unsaved)
  client.call("p PREFER {mods[0]} {losers}", 0, "p OK revision={before + 1}")
  client.call("d DROP {mods[0]}", 0, "d OK revision={before + 2}")
}

// Names and values of any length, about one record or about many.
fn random_lines(edit rng: random.Rng) -> List<Text> {
  name = "n{rng.below(1_000)}".pad_end(1 + rng.below(120), '_')
  count = 100_000 >> rng.below(5)
  match rng.below(4) {
    0 => List.filled_by(count, i => "ADD {name}{i}")
    1 => List.filled_by(count, i => "SET {name}{i} owner @hot0")
    2 => List.filled_by(count / 10, i => "SET {name}{i} text {"x".repeat(1_000)}")
    else => {
      record = "hot{rng.below(3)}"
      List.filled_by(count / 2, i => "APPEND {record} l {i}")
    }
  }
}

fn random_mod(edit rng: random.Rng) -> Text {
  number = rng.below(12)
  if number % 2 == 0 { long_name(number) } else { "m{number}" }
}

fn random_request(edit rng: random.Rng) -> Text {
  tag = "t".repeat(1 + rng.below(128))
  match rng.below(8) {
    0 => "{tag} DROP {random_mod(edit rng)}"
    1 => "{tag} SCAN"
    2 => "{tag} COMPARE {random_mod(edit rng)} -"
    3 | 4 => "{tag} EXPLAIN hot{rng.below(3)}"
    else => upload_request(random_mod(edit rng), random_lines(edit rng))
  }
}

// A call may be refused, but it's never left without a reply, and no pack is too full to be
// emptied.
fn check_any_calls_at_once() {
  _ = tasks.map_index(8, seed => {
    var client = Client(), rng = random.new(u64(seed))
    for _ in 0..12 {
      (_, last) = client.try_call(random_request(edit rng))
      if last.starts_with("* BYE") { panic("client {seed} got {last}") }
    }
  })

  fill_pack()
  var client = Client()
  for mod in show_order().mods {
    (_, last) = client.try_call("d DROP {mod}")
    if not last.starts_with("d OK ") { panic("dropping {mod} got {last}") }
  }
}

fn with_server<E>(megabytes: Int, check: fn() fails E) {
  server = start_server(megabytes << 20)
  check()
  if exec.stop(server, :term, 30s) is not :exited(0) { panic("the server didn't stop cleanly") }
}

fn main() {
  with_server(400, check_large_calls_at_once)
  with_server(70, check_calls_that_cannot_fit)
  io.remove_tree("data")
  with_server(400, check_missing_records_at_once)
  io.remove_tree("data")
  with_server(400, check_writes_to_full_pack)
  io.remove_tree("data")
  with_server(400, check_dropping_long_names)
  io.remove_tree("data")
  with_server(200, check_pairs_at_once)
  with_server(200, check_rules_in_full_pack)
  io.remove_tree("data")
  with_server(400, check_any_calls_at_once)
}
