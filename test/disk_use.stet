// Checks that the data folder stays in proportion to the pack, whatever its mods are like, and
// however they're replaced and dropped.
import random
import tasks
import ./built { after_restart, Client, folder_size, with_server, with_server_then_kill }

const allowance = 150 << 20

// The store rewrites its log by itself, but whether it keeps up depends on the mods' shape.
data Shape { records: Size, value_size: Size }

fn Shape.lines(self, edit rng: random.Rng, mod: Str) -> List<Text> {
  value = "{rng.float()}".pad_end(@value_size, 'x')
  List.filled_by(Size(@records / 2 + rng.below(@records)), i => "SET r{i} {mod} {value}")
}

// A pack that has just been rewritten takes a little more than its lines do.
fn check_size(line_bytes: Int) {
  size = folder_size()
  if size > 12 * line_bytes + allowance { panic("{line_bytes} bytes of lines take {size}") }
}

fn check_replacing(edit rng: random.Rng, shape: Shape) {
  var sizes = Map<Text, Int>(), revision = 0
  with_server_then_kill(4 << 10, () => {
    var client = Client(), sent = 0
    while sent < 2 * allowance {
      mod = "m{rng.below(4)}"
      lines = shape.lines(edit rng, mod)
      revision += 1
      client.upload(mod, lines, "u OK revision={revision}")
      sizes[mod] = lines.sum(line => line.size)
      sent += sizes[mod]
      check_size(sizes.values().sum())
    }
  })

  after_restart(4 << 10, () => {
    var client = Client()
    client.call("m MODS", sizes.size, "m OK revision={revision} mods={sizes.size}")
  })
}

// Replacing mods with empty ones writes little, but the folder has to follow the pack down.
fn check_shrinking(edit rng: random.Rng) {
  var client = Client()
  shape = Shape { records: 100, value_size: 100_000 }
  for i in 0..20 {
    client.upload(
      "m{i}",
      shape.lines(edit rng, "m").map(line => line.replace("SET r", "SET r{i}_")),
      "u OK revision={i + 1}",
    )
  }

  for i in 0..20 { client.upload("m{i}", [], "u OK revision={21 + i}") }
  for _ in 0..100 {
    if folder_size() > allowance { _ = tasks.sleep(200ms) }
  }

  check_size(0)
}

fn main() {
  var rng = random.new(1)
  for records in [30, 1_000, 8_000] {
    shape = Shape {
      records: Size(records),
      value_size: Size((1_000_000 + rng.below(1_000_000)) / records),
    }

    check_replacing(edit rng, shape)
  }

  with_server(4 << 10, () => check_shrinking(edit rng))
}
