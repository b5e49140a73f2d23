// Checks that the built server goes on answering when its memory is short, which it never is in a
// simulation.
import random
import tasks
import ./built {
  after_restart, Client, fill_memory, long_name, call_does_not_fit, no_room_for_mod, show_order,
  upload_request, with_server,
}

fn small_changes(mod: Str) -> List<Text> {
  List.filled_by(100_000, i => "SET weapons/{mod}/{i.zero_pad(28)} damage 12")
}

fn check_writes_to_full_pack() {
  var client = Client()
  client.upload("one", small_changes("one"), "u OK revision=1")
  client.upload("two", small_changes("two"), "u OK revision=2")
  fill_memory()

  before = show_order().revision
  client.call("d DROP one", 0, "d OK revision={before + 1}")
  client.upload("two", ["ADD axe"], "u OK revision={before + 2}")

  fill_memory()
  client.upload(
    "large",
    List.filled_by(100_000, i => "SET {long_name(i)} damage 12"),
    "u {no_room_for_mod}",
  )
}

// Long names make a mod the costliest to remove.
fn check_dropping_long_names() {
  var client = Client()
  client.upload(long_name(1), List.filled_by(50_000, i => "ADD {long_name(i)}"), "u OK revision=1")
  fill_memory()
  client.call("d DROP {long_name(1)}", 0, "d OK revision={show_order().revision + 1}")
}

const loot_items = 40_000

// These two mods give `loot` that many items, which all dangle.
fn upload_loot(edit client: Client) {
  items = List.filled_by(loot_items, i => "APPEND loot x{i} @gem")
  client.upload(long_name(1), items, "u OK revision=1")
  client.upload(long_name(2), ["DELETE gem"], "u OK revision=2")
}

// Each of these calls fits by itself, and a few of them don't fit together.
fn check_large_calls_at_once() {
  var client = Client()
  upload_loot(edit client)
  _ = tasks.map_index(24, i => {
    var other = Client()
    match i % 3 {
      0 => other.call("e EXPLAIN loot", 2 + 3 * loot_items, "e OK revision=2")
      1 => other.call("s SCAN", 1 + loot_items, "s OK revision=2 records=1")
      else => other.call("c COMPARE * -", 4 + loot_items, "c OK revision=2 records=2")
    }
  })

  client.upload("many", small_changes("many"), "u OK revision=3")
}

fn check_calls_that_cannot_fit() {
  with_server(400, () => {
    var client = Client()
    upload_loot(edit client)
    client.upload("many", small_changes("many"), "u OK revision=3")
  })

  // This is less memory than any upload would have left free.
  after_restart(70, () => {
    var client = Client()
    client.call("e EXPLAIN loot", 0, "e {call_does_not_fit}")
    client.call("s SCAN", 0, "s {call_does_not_fit}")
    client.call(
      "d DROP many",
      0,
      "d ERR unsaved the write couldn't be saved, so nothing has changed",
    )
    client.call("d DROP {long_name(2)}", 0, "d OK revision=4")
  })
}

// These are the longest replies for a record's size, since each line is orphaned and dangles too.
fn check_missing_records_at_once() {
  var client = Client()
  (items, user, tag) = (30_000, long_name(1), long_name(0))
  client.upload(user, List.filled_by(items, i => "SET r {i.hex(4)} @g"), "u OK revision=1")
  client.upload(long_name(2), ["ADD r", "ADD g"], "u OK revision=2")

  _ = tasks.map_index(12, i => {
    var other = Client()
    if i % 2 == 0 {
      other.call("{tag} EXPLAIN r {user}", 2 + 4 * items, "{tag} OK revision=2")
    } else {
      other.call("{tag} SCAN {user}", 1 + 2 * items, "{tag} OK revision=2 records=1")
    }
  })
}

// Names and values of any length, about one record or about many.
fn random_lines(edit rng: random.Rng) -> List<Text> {
  name = "n{rng.below(1_000)}".pad_end(1 + rng.below(120), '_')
  count = 100_000 >> rng.below(5)
  match rng.below(4) {
    0 => List.filled_by(count, i => "ADD {name}{i}")
    1 => List.filled_by(count, i => "SET {name}{i} owner @hot0")
    2 => List.filled_by(count / 10, i => "SET {name}{i} text {"x".repeat(1_000)}")
    else => {
      record = "hot{rng.below(3)}"
      List.filled_by(count / 2, i => "APPEND {record} l {i}")
    }
  }
}

fn random_mod(edit rng: random.Rng) -> Text {
  number = rng.below(12)
  if number % 2 == 0 { long_name(number) } else { "m{number}" }
}

fn random_request(edit rng: random.Rng) -> Text {
  tag = "t".repeat(1 + rng.below(128))
  match rng.below(8) {
    0 => "{tag} DROP {random_mod(edit rng)}"
    1 => "{tag} SCAN"
    2 => "{tag} COMPARE {random_mod(edit rng)} -"
    3 | 4 => "{tag} EXPLAIN hot{rng.below(3)}"
    else => upload_request(random_mod(edit rng), random_lines(edit rng))
  }
}

// A call may be refused, but it's never left without a reply, and no pack is too full to be
// emptied.
fn check_any_calls_at_once() {
  _ = tasks.map_index(8, seed => {
    var client = Client(), rng = random.new(u64(seed))
    for _ in 0..12 {
      (_, last) = client.try_call(random_request(edit rng))
      if last.starts_with("* BYE") { panic("client {seed} got {last}") }
    }
  })

  fill_memory()
  var client = Client()
  for mod in show_order().mods { client.expect_ok("d DROP {mod}") }
}

fn main() {
  with_server(400, check_large_calls_at_once)
  check_calls_that_cannot_fit()
  with_server(400, check_missing_records_at_once)
  with_server(400, check_writes_to_full_pack)
  with_server(400, check_dropping_long_names)
  with_server(400, check_any_calls_at_once)
}
