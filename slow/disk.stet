// Checks that replacing mods 450 times doesn't fill the disk, and that a kill loses none of them.
import exec
import random
import tasks
import /test/built { Client, folder_size, start_server }

fn lines_of(edit rng: random.Rng, mod: Str) -> List<Text> {
  List.filled_by(20_000, i => "SET weapons/{i} f{mod} {rng.float()}")
    + List.filled_by(10_000, i => "SET weapons/{2 * i} d {mod}")
}

fn replace_mods() {
  var client = Client(), rng = random.new(1)
  for done in 0..475 {
    mod = "m{if done < 25 { done } else { rng.below(25) }}"
    client.upload(mod, lines_of(edit rng, mod), "u OK revision={done + 1}")
  }
}

fn main() {
  killed = start_server(4 << 30)
  tasks.cancel_when(replace_mods, () => {
    while tasks.sleep(20ms) is :woke {
      size = folder_size()
      if size > 500_000_000 { panic("the data folder has {size} bytes") }
    }
  })

  _ = exec.stop(killed, :kill, 10s)
  built.with_server(4 << 10, () => {
    var client = Client()
    client.call("m MODS", 25, "m OK revision=475 mods=25")
  })
}
