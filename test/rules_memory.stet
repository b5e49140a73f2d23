// Checks PAIRS, PREFER and ACCEPT on the built server when its memory is short.
import tasks
import ./built {
  after_restart, Client, fill_memory, long_name, call_does_not_fit, no_room_for_rules, show_order,
  with_server,
}

const crowd = 1_000

fn crowd_names() -> List<Text> { List.filled_by(crowd, long_name) }

// Each of the last 100 mods has the last word on one record, which makes 94,950 pairs.
fn upload_crowd() {
  var client = Client()
  for i, mod in crowd_names() {
    lines = List.filled_by(min(100, crowd - i), record => "SET r{record} x {i}")
    client.upload(mod, lines, "u OK revision={i + 1}")
  }
}

// Each of these calls has all of those pairs to keep, and they don't all fit at once.
fn check_pairs_at_once() {
  upload_crowd()
  var client = Client()
  ok = "OK revision={crowd} pairs=94950"
  client.call("p PAIRS", 94_950, "p {ok}")
  _ = tasks.map_index(3, _ => {
    var other = Client()
    for i in 0..32 { other.socket.add("p{i} PAIRS\n") }
    for _ in 0..32 {
      (_, last) = other.read_reply()
      if not last.ends_with(ok) and not last.ends_with(call_does_not_fit) {
        panic("PAIRS got {last}")
      }
    }
  })
}

// The first mod has a rule over each of the others.
fn check_rules_in_full_pack() {
  with_server(200, upload_crowd)
  after_restart(200, () => {
    var client = Client()
    mods = crowd_names()
    client.call("p PREFER {mods[0]} {mods[1..].join(",")}", 0, "p OK revision={crowd + 1}")
    fill_memory()

    before = show_order().revision
    losers = mods[2..].join(",")
    cycle = "p ERR cycle the saved rules put {mods[0]} OVER {mods[1]}"
    client.call("p PREFER {mods[1]} {losers},{mods[0]}", 0, cycle)
    client.call("p PREFER {mods[1]} {losers}", 0, "p {no_room_for_rules}")
    client.call("p PREFER {mods[0]} {losers}", 0, "p OK revision={before + 1}")
    client.call("d DROP {mods[0]}", 0, "d OK revision={before + 2}")
  })
}

// The last 101 mods have about 5,000 open pairs.
fn check_accepting_in_full_pack() {
  with_server(200, () => {
    upload_crowd()
    fill_memory()
  })

  after_restart(200, () => {
    var client = Client()
    mods = crowd_names().last_items(101)
    fill_memory()

    before = show_order().revision
    client.call("a ACCEPT {mods.join(",")}", 0, "a {no_room_for_rules}")
    client.call("a ACCEPT {mods[0]}", 0, "a OK revision={before + 1} added=0")
    client.call("d DROP {mods[0]}", 0, "d OK revision={before + 2}")
  })
}

fn main() {
  with_server(200, check_pairs_at_once)
  check_rules_in_full_pack()
  check_accepting_in_full_pack()
}
