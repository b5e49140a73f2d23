// Checks that calls which have ended leave a full pack free to change, whatever they were and
// however they overlapped with writes.
import random
import tasks
import ./built {
  Client, fill_memory, no_room_for_mod, show_order, upload_request, upload_until_full, with_server,
}

// Every mod changes the same records, so a write copies rows all over the pack.
data Shape { records: Size, value: Text }

fn Shape.upload(self, mod: Str) -> Text {
  upload_request(mod, List.filled_by(@records, i => "SET r{i} {mod} {@value}"))
}

// Each write is sent while the query before it is still running.
fn churn(edit rng: random.Rng, shape: Shape, mods: [Text]) {
  queries = ["SCAN", "COMPARE * *", "PAIRS", "TRIAGE"]
  var client = Client()
  for i, mod in mods {
    write = if rng.below(3) == 0 { shape.upload(mod) } else { "u DROP {mod}" }
    client.socket.add("q{i} {queries[rng.below(queries.size)]}\n{write}\n")
  }

  for _ in 0..2 * mods.size { client.expect_answer("u") }
}

fn check_shape(edit rng: random.Rng, shape: Shape) {
  var mods = List.filled_by(upload_until_full(i => shape.upload("m{i}")), i => "m{i}")
  fill_memory()
  rng.shuffle(edit mods)
  seed = rng.below(1_000)
  _ = tasks.map_index(3, i => {
    var own = random.new(u64(seed + i))
    churn(edit own, shape, mods[1 + 4 * i..][..4])
  })

  var client = Client()
  client.expect_ok("d DROP {mods[0]}", 20s)
  client.expect_ok(upload_request("small", ["ADD x"]), 10s)

  // Small uploads may take all the room that they're given, and the pack can still be emptied.
  for i in 0..1_000 {
    lines = List.filled_by(60, line => "SET note{i}_{line} text {"x".repeat(900)}")
    if client.try_call(upload_request("small{i}", lines)).1 == "u {no_room_for_mod}" { break }
  }

  for mod in show_order().mods { client.expect_ok("d DROP {mod}") }
}

fn main() {
  var rng = random.new(1)
  for records in [3_000, 6_000, 12_000] {
    shape = Shape { records: Size(records), value: "x".repeat(30 + rng.below(170)) }
    with_server(150, () => check_shape(edit rng, shape))
  }
}
