// Checks ACCEPT on the built server, with the most rules that fit and while other organizers write.
import tasks
import ./built { after_restart, Client, long_name, show_order, with_server }

// Each rival loses one change to each later one. That's 50,086 pairs, or 49,770 without the last.
const rivals = 317
const pairs_without_last = (rivals - 1) * (rivals - 2) / 2

fn short_name(number: Int) -> Text { "m{number + 1}" }

fn upload_rivals(mods: [Text]) {
  var client = Client()
  for i, mod in mods {
    lines = List.filled_by(mods.size - i, later => "SET r{i + 1 + later} f {i + 1}")
    client.upload(mod, lines, "u OK revision={i + 1}")
  }
}

fn check_most_rules(megabytes: Int, tag: Str, mods: [Text]) {
  with_server(megabytes, () => {
    upload_rivals(mods)
    var client = Client()
    client.call("{tag} ACCEPT", 0, "{tag} ERR limit a pack may have 50000 rules")
    client.call("r RULES", 0, "r OK revision={rivals} rules=0")
    client.call("d DROP {mods[rivals - 1]}", 0, "d OK revision={rivals + 1}")

    pairs = pairs_without_last
    began = Clock.monotonic()
    client.call("p PAIRS", pairs, "p OK revision={rivals + 1} pairs={pairs}")
    paired = Clock.monotonic()
    client.call("{tag} ACCEPT", pairs, "{tag} OK revision={rivals + 2} added={pairs}")

    // It takes about half a second more. This leaves a margin for a busy machine.
    taken = Clock.monotonic() - paired
    if taken > paired - began + 5s { panic("the ACCEPT took {taken}") }
  })
}

// The rules survive a restart. Then, however often the others write, no ACCEPT is refused.
fn check_writes_at_once() {
  mods = List.filled_by(rivals, short_name)
  revision = rivals + 2
  with_server(400, () => {
    upload_rivals(mods)
    var client = Client()
    client.expect_ok("d DROP {mods[rivals - 1]}")
    client.expect_ok("a ACCEPT")
  })

  after_restart(400, () => {
    // The mod that's now last also wins the dropped one's record from each of the others.
    var client = Client()
    accepted = pairs_without_last + rivals - 2
    client.call("t TRIAGE", 0, "t OK revision={revision} records=0 accepted={accepted}")

    (writers, writes_each) = (6, 10)
    _ = tasks.map_index(writers, i => {
      var other = Client()
      for _ in 0..writes_each {
        (added, last) = other.try_call(if i < 2 { "w ACCEPT" } else { "w REORDER *" })
        if added != 0 or not last.starts_with("w OK ") { panic("client {i} got {last}") }
      }
    })

    if show_order().revision != revision + writers * writes_each {
      panic("a write wasn't counted once")
    }
  })
}

// Each of these mods loses a change to each of the others, so half of the pairs are skipped.
fn check_most_loops() {
  with_server(400, () => {
    var client = Client()
    mods = 225
    for i in 0..mods {
      lines =
        List.filled_by(mods, other => if other == i { "DELETE r{i}" } else { "SET r{other} f 1" })
      client.upload("m{i}", lines, "u OK revision={i + 1}")
    }

    client.call("a ACCEPT", 0, "a ERR limit a pack may have 50000 rules")
    client.call("d DROP m0", 0, "d OK revision={mods + 1}")

    pairs = (mods - 1) * (mods - 2)
    client.call("a ACCEPT", pairs, "a OK revision={mods + 2} added={pairs / 2}")
    client.call("a ACCEPT", 0, "a OK revision={mods + 3} added=0")
  })
}

fn main() {
  check_most_loops()
  check_most_rules(400, "a", List.filled_by(rivals, short_name))
  check_most_rules(600, long_name(0), List.filled_by(rivals, long_name))
  check_writes_at_once()
}
