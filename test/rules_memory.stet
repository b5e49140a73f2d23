// Checks PAIRS, PREFER and ACCEPT on the built server when its memory is short.
import tasks
import ./built {
  Client, fill_memory, long_name, call_does_not_fit, no_room_for_rules, show_order, with_server,
}

// Each of these calls has 95,000 pairs to keep, and they don't all fit at once.
fn check_pairs_at_once() {
  var client = Client()
  mods = List.filled_by(1_000, long_name)
  for i, mod in mods {
    lines = List.filled_by(min(100, mods.size - i), record => "SET r{record} x {i}")
    client.upload(mod, lines, "u OK revision={i + 1}")
  }

  ok = "OK revision=1000 pairs=94950"
  client.call("p PAIRS", 94_950, "p {ok}")
  _ = tasks.map_index(3, _ => {
    var other = Client()
    for i in 0..32 { other.socket.add("p{i} PAIRS\n") }
    for _ in 0..32 {
      (_, last) = other.read_reply()
      if not last.ends_with(ok) and not last.ends_with(call_does_not_fit) {
        panic("PAIRS got {last}")
      }
    }
  })
}

// This restarts on those mods. The first has a rule over each of the others.
fn check_rules_in_full_pack() {
  var client = Client()
  mods = List.filled_by(1_000, long_name)
  client.call("p PREFER {mods[0]} {mods[1..].join(",")}", 0, "p OK revision=1001")
  fill_memory()

  before = show_order().revision
  losers = mods[2..].join(",")
  cycle = "p ERR cycle the saved rules put {mods[0]} OVER {mods[1]}"
  client.call("p PREFER {mods[1]} {losers},{mods[0]}", 0, cycle)
  client.call("p PREFER {mods[1]} {losers}", 0, "p {no_room_for_rules}")
  client.call("p PREFER {mods[0]} {losers}", 0, "p OK revision={before + 1}")
  client.call("d DROP {mods[0]}", 0, "d OK revision={before + 2}")
}

// This restarts on that full pack. Its last 101 mods have about 5,000 open pairs.
fn check_accepting_in_full_pack() {
  var client = Client()
  mods = List.filled_by(101, i => long_name(899 + i))
  fill_memory()

  before = show_order().revision
  client.call("a ACCEPT {mods.join(",")}", 0, "a {no_room_for_rules}")
  client.call("a ACCEPT {mods[0]}", 0, "a OK revision={before + 1} added=0")
  client.call("d DROP {mods[0]}", 0, "d OK revision={before + 2}")
}

fn main() {
  with_server(200, check_pairs_at_once)
  with_server(200, check_rules_in_full_pack)
  with_server(200, check_accepting_in_full_pack)
}
