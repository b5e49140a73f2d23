// Checks ACCEPT on the built server, with the most rules that fit and while other organizers write.
import io
import tasks
import ./built { Client, long_name, show_order, with_server }

// Each of these mods loses one change to each later one, which makes 50,086 pairs.
fn upload_rivals(mods: [Text]) {
  var client = Client()
  for i, mod in mods {
    lines = List.filled_by(mods.size - i, later => "SET r{i + 1 + later} f {i + 1}")
    client.upload(mod, lines, "u OK revision={i + 1}")
  }
}

fn check_most_rules(tag: Str, mods: [Text]) {
  upload_rivals(mods)
  var client = Client()
  client.call("{tag} ACCEPT", 0, "{tag} ERR limit a pack may have 50000 rules")
  client.call("r RULES", 0, "r OK revision=317 rules=0")
  client.call("d DROP {mods[316]}", 0, "d OK revision=318")

  began = Clock.monotonic()
  client.call("p PAIRS", 49_770, "p OK revision=318 pairs=49770")
  paired = Clock.monotonic()
  client.call("{tag} ACCEPT", 49_770, "{tag} OK revision=319 added=49770")

  // It takes about half a second more. This leaves a margin for a busy machine.
  taken = Clock.monotonic() - paired
  if taken > paired - began + 5s { panic("the ACCEPT took {taken}") }
}

// This restarts on those rules. However often the others write, no ACCEPT is refused.
fn check_writes_at_once() {
  var client = Client()

  // With m317 gone, 315 mods also lose their change to r317 to m316.
  client.call("t TRIAGE", 0, "t OK revision=319 records=0 accepted={49_770 + 315}")
  _ = tasks.map_index(6, i => {
    var other = Client()
    for _ in 0..10 {
      (added, last) = other.try_call(if i < 2 { "w ACCEPT" } else { "w REORDER *" })
      if added != 0 or not last.starts_with("w OK ") { panic("client {i} got {last}") }
    }
  })

  if show_order().revision != 319 + 60 { panic("a write wasn't counted once") }
}

// Each of these mods loses a change to each of the others, so half of the pairs are skipped.
fn check_most_loops() {
  var client = Client()
  for i in 0..225 {
    lines =
      List.filled_by(225, other => if other == i { "DELETE r{i}" } else { "SET r{other} f 1" })
    client.upload("m{i}", lines, "u OK revision={i + 1}")
  }

  client.call("a ACCEPT", 0, "a ERR limit a pack may have 50000 rules")
  client.call("d DROP m0", 0, "d OK revision=226")
  client.call("a ACCEPT", 224 * 223, "a OK revision=227 added={224 * 223 / 2}")
  client.call("a ACCEPT", 0, "a OK revision=228 added=0")
}

fn main() {
  with_server(400, check_most_loops)
  io.remove_tree("data")
  with_server(400, () => check_most_rules("a", List.filled_by(317, i => "m{i + 1}")))
  with_server(400, check_writes_at_once)
  io.remove_tree("data")
  with_server(600, () => check_most_rules(long_name(0), List.filled_by(317, long_name)))
}
