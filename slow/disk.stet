// Checks that replacing mods 450 times doesn't fill the disk, and that a kill loses none of them.
import random
import tasks
import /test/built { after_restart, Client, folder_size, with_server_then_kill }

const mods = 25
const uploads = mods + 450

fn lines_of(edit rng: random.Rng, mod: Str) -> List<Text> {
  List.filled_by(20_000, i => "SET weapons/{i} f{mod} {rng.float()}")
    + List.filled_by(10_000, i => "SET weapons/{2 * i} d {mod}")
}

fn replace_mods() {
  var client = Client(), rng = random.new(1)
  for done in 0..uploads {
    mod = "m{if done < mods { done } else { rng.below(mods) }}"
    client.upload(mod, lines_of(edit rng, mod), "u OK revision={done + 1}")
  }
}

fn watch_folder() {
  while tasks.sleep(20ms) is :woke {
    size = folder_size()
    if size > 500_000_000 { panic("the data folder has {size} bytes") }
  }
}

fn main() {
  with_server_then_kill(4 << 10, () => tasks.cancel_when(replace_mods, watch_folder))
  after_restart(4 << 10, () => {
    var client = Client()
    client.call("m MODS", mods, "m OK revision={uploads} mods={mods}")
  })
}
