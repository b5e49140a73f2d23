// Checks that calls which have ended leave a full pack free to change, whatever they were and
// however they overlapped with writes.
import io
import random
import tasks
import ./built { Client, expect_ok, fill_pack, no_room, show_order, upload_request, with_server }

// Every mod changes the same records, so a write copies rows all over the pack.
data Shape { records: Size, value: Text }

fn Shape.upload(self, mod: Str) -> Text {
  upload_request(mod, List.filled_by(@records, i => "SET r{i} {mod} {@value}"))
}

// Returns the mods' names.
fn Shape.fill(self) -> List<Text> {
  var client = Client(), mods = List<Text>()
  loop {
    (_, last) = client.try_call(@upload("m{mods.size}"))
    if last == no_room { return mods }
    if not last.starts_with("u OK ") { panic("an upload got {last}") }
    mods.push("m{mods.size}")
  }
}

// Each write is sent while the query before it is still running.
fn churn(edit rng: random.Rng, shape: Shape, mods: [Text]) {
  queries = ["SCAN", "COMPARE * *", "PAIRS", "TRIAGE"]
  var client = Client()
  for i, mod in mods {
    write = if rng.below(3) == 0 { shape.upload(mod) } else { "u DROP {mod}" }
    client.socket.add("q{i} {queries[rng.below(queries.size)]}\n{write}\n")
  }

  for _ in 0..2 * mods.size {
    (_, last) = client.read_reply()
    if not last.contains(" OK ") and not last.starts_with("u ERR unsaved ") {
      panic("a call got {last}")
    }
  }
}

fn check_shape(edit rng: random.Rng, shape: Shape) {
  var mods = shape.fill()
  fill_pack()
  rng.shuffle(edit mods)
  seed = rng.below(1_000)
  _ = tasks.map_index(3, i => {
    var own = random.new(u64(seed + i))
    churn(edit own, shape, mods[1 + 4 * i..][..4])
  })

  var client = Client()
  expect_ok(edit client, "d DROP {mods[0]}", 20s)
  expect_ok(edit client, upload_request("small", ["ADD x"]), 10s)

  // Small uploads may take all the room that they're given, and the pack can still be emptied.
  for i in 0..1_000 {
    lines = List.filled_by(60, line => "SET note{i}_{line} text {"x".repeat(900)}")
    if client.try_call(upload_request("small{i}", lines)).1 == no_room { break }
  }

  for mod in show_order().mods { expect_ok(edit client, "d DROP {mod}") }
}

fn main() {
  var rng = random.new(1)
  for records in [3_000, 6_000, 12_000] {
    shape = Shape { records: Size(records), value: "x".repeat(30 + rng.below(170)) }
    with_server(150, () => check_shape(edit rng, shape))
    io.remove_tree("data")
  }
}
